// The files that the command reads, and those that it refuses.
import server/scenarios { run_command, write_file }
import ../main { with_tool }
import ../samples { cancel_header, credit_header, lamp, plain_header }
import ./helpers { expect_output, expect_refusal, totals_for_two }

test "other columns, quoted commas and quotes, CRLF and no last line ending all work"
    with scenarios {
  rows = [
    "{plain_header},gift_note,Order ID",
    `lamp,25.00,fit,false,0,"12"" shade, torn",A1`,
    `rug,30.00,damaged,false,0,"""",A2`,
  ]
  expected = """
    return  amount  item     attempts  settled  ending
    lamp     25.00  fit             1       22  refunded
    rug      30.00  damaged         1       23  refunded

    {totals_for_two(10)}
    """
  with_tool(() => {
    write_file("returns.csv", rows.join("\r\n"))
    ran = run_command("returns.csv --faults-stop 0")
    expect ran.exit_code == 0 and ran.stdout == expected
  })
}

test "a mistake in the file exits with 2, and says where it is" with scenarios {
  with_tool(() => {
    write_file("bad.csv", "{plain_header}\nlamp,0,fit,false,0\n")
    ran = run_command("bad.csv")
    expect ran.exit_code == 2 and ran.stdout == ""
    expect ran.stderr.contains("line 2") and ran.stderr.contains("amount")
  })
}

test "a bad cell about credit refuses the file, and names its column" with scenarios {
  (cells, column) = each(
    ("25.01,false,500.00", "gift"),
    ("-0.01,false,500.00", "gift"),
    ("5.005,false,500.00", "gift"),
    (",false,500.00", "gift"),
    ("5.00,maybe,500.00", "takes_credit"),
    ("5.00,,500.00", "takes_credit"),
    ("5.00,false,-0.01", "credit_limit"),
    ("5.00,false,500.005", "credit_limit"),
    ("5.00,false,", "credit_limit"),
  )
  expect_refusal("{credit_header}\nlamp,25.00,fit,false,0,{cells}\n", column)
}

test "a file with only some of the columns about credit is refused, rows or not" with scenarios {
  (columns, cells, missing) = each(
    ("gift,takes_credit", "5.00,true", "credit_limit"),
    ("gift,credit_limit", "5.00,9.00", "takes_credit"),
    ("takes_credit,credit_limit", "true,9.00", "gift"),
    ("gift", "5.00", "takes_credit"),
    ("takes_credit", "true", "gift"),
    ("credit_limit", "9.00", "gift"),
  )
  rows: Text = each("lamp,25.00,fit,false,0,{cells}\n", "")
  expect_refusal("{plain_header},{columns}\n{rows}", missing)
}

test "a bad cancel_after refuses the file, and names its column" with scenarios {
  cell = each("0", "-1", "4294967296", "99999999999999999999", "1.5", "1e3", "soon", " ")
  expect_refusal("{cancel_header}\n{lamp},{cell}\n", "cancel_after")
}

test "a nearly right heading refuses the file, and the error spells it" with scenarios {
  (headings, cells, column) = each(
    ("Gift,Takes_Credit,Credit_Limit", "20.00,true,100.00", "gift"),
    ("Cancel After", "1", "cancel_after"),
    (" cancel_after", "1", "cancel_after"),
    ("cancel_after,cancel_after ", ",1", "cancel_after"),
    ("Gift,Gift", "1,1", "gift"),
  )
  expect_refusal("{plain_header},{headings}\n{lamp},{cells}\n", column)
}

test "ditto marks that would swallow a return refuse the file" with scenarios {
  rows = "lamp,25,fit,false,0,wrong size\nrug,30,fit,false,0,\"\nvase,40,fit,false,0,\"\n"
  expect_refusal("{plain_header},note\n{rows}", "a cell can't hold a line break, on line 3 ")
}

test "columns in any order, blank rows and other ways to write a number all work" with scenarios {
  expect_output(
    "declines,shelf_full,condition,amount,name",
    ["+2,false,fit,25,lamp", "", ",,,,", "1.0,true,damaged,30.5,rug"],
    "--returns 1 --loss 100",
    """
      return  amount  item     attempts  settled  ending
      lamp     25.00  fit             3     2080  refunded
      rug      30.50  damaged         2     2070  refunded

          2  returns refunded
          0  of those, with the item held in the back room
          0  returns undone
      55.50  paid to cards
       0.00  issued as store credit
         48  messages sent
         32  messages lost
          0  messages repeated
          0  messages delayed
          6  crashes
          1  crashes between saving and sending
          0  refunds asked about that had been paid
          0  attempts asked about that hadn't arrived, and were voided
          0  late or repeated refund requests refused
          0  of those, refused after the return was undone

      """,
  )
}

test "a line break is reported before a bad cell in an earlier row" with scenarios {
  rows = "lamp,0,fit,false,0,\nrug,30,fit,false,0,\"torn\nstained\"\n"
  expect_refusal("{plain_header},note\n{rows}", "a cell can't hold a line break, on line 3 ")
}
