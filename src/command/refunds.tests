// How refunds to a card end, and how the doubtful ones are counted.
import server/scenarios { run_command, write_file }
import ../main { with_tool }
import ../samples { example, lamp, mixed_rows, plain_header }
import ./helpers { expect_output }

test "the example file's returns end the same way under any seed" with scenarios {
  seed = each(1..4)
  with_tool(() => {
    write_file("returns.csv", example)
    lines = run_command("returns.csv --seed {seed}").stdout.lines().map(line => "{line}")
    expect lines[1].starts_with("lamp ") and lines[1].ends_with("refunded")
    expect lines[2].starts_with("teapot ") and lines[2].ends_with("refunded")
    expect lines[3].starts_with("boots ") and lines[3].ends_with("refunded")
    expect lines[4].starts_with("sofa ") and lines[4].ends_with("refunded: item held")
    expect lines[5].starts_with("radio ") and lines[5].ends_with("undone: card declined")
  })
}

// Attempt 2 pays and is confirmed, and then a question about attempt 1 turns up.
test "a question about a voided attempt is answered, and isn't counted" with scenarios {
  expect_output(
    plain_header,
    [lamp],
    "--seed 69 --crashes 0 --trace",
    """
           6  lamp      coordinator opens the return
           6  lamp      coordinator sends "inspect"
          10  lamp      inspection gets "inspect" and finds the item fit
          10  lamp      inspection sends "fit" (repeated, delayed until 509)
          13  lamp      coordinator gets "fit"
          13  lamp      coordinator sends "restock"
          14  lamp      stock gets "restock" and shelves the item
          14  lamp      stock sends "shelved" (delayed until 55)
          55  lamp      coordinator gets "shelved"
          55  lamp      coordinator sends "refund #1 of 25.00" (lost)
         105  lamp      coordinator times out
         105  lamp      coordinator sends "how did #1 end?" (delayed until 230)
         155  lamp      coordinator times out
         155  lamp      coordinator sends "how did #1 end?"
         165  lamp      payment gets "how did #1 end?" and voids the attempt
         165  lamp      payment sends "#1 voided"
         172  lamp      coordinator gets "#1 voided"
         172  lamp      coordinator sends "refund #2 of 25.00"
         180  lamp      payment gets "refund #2 of 25.00" and PAYS 25.00
         180  lamp      payment sends "#2 paid"
         182  lamp      coordinator gets "#2 paid"
         182  lamp      SETTLED, refunded
         230  lamp      payment gets "how did #1 end?"
         230  lamp      payment sends "#2 paid"
         233  lamp      coordinator gets "#2 paid"
         509  lamp      coordinator gets "fit"
        2000            the faults stop

      return  amount  item  attempts  settled  ending
      lamp     25.00  fit          2      182  refunded

          1  returns refunded
          0  of those, with the item held in the back room
          0  returns undone
      25.00  paid to cards
       0.00  issued as store credit
         11  messages sent
          1  messages lost
          1  messages repeated
          3  messages delayed
          0  crashes
          0  crashes between saving and sending
          0  refunds asked about that had been paid
          1  attempts asked about that hadn't arrived, and were voided
          0  late or repeated refund requests refused
          0  of those, refused after the return was undone

      """,
  )
}

test "a question about the attempt that paid is counted" with scenarios {
  expect_output(
    plain_header,
    [lamp],
    "--seed 97 --crashes 0",
    """
      return  amount  item  attempts  settled  ending
      lamp     25.00  fit          1      659  refunded

          1  returns refunded
          0  of those, with the item held in the back room
          0  returns undone
      25.00  paid to cards
       0.00  issued as store credit
          9  messages sent
          2  messages lost
          2  messages repeated
          0  messages delayed
          0  crashes
          0  crashes between saving and sending
          1  refunds asked about that had been paid
          0  attempts asked about that hadn't arrived, and were voided
          0  late or repeated refund requests refused
          0  of those, refused after the return was undone

      """,
  )
}

test "the totals of many runs count held items and doubtful payments" with scenarios {
  expect_output(
    plain_header,
    mixed_rows,
    "--runs 200",
    """
             800  returns refunded
             400  of those, with the item held in the back room
             200  returns undone
      151,750.00  paid to cards
            0.00  issued as store credit
          23,570  messages sent
           4,594  messages lost
           3,678  messages repeated
           4,343  messages delayed
           1,695  crashes
             356  crashes between saving and sending
             256  refunds asked about that had been paid
           1,097  attempts asked about that hadn't arrived, and were voided
             651  late or repeated refund requests refused
              30  of those, refused after the return was undone

      """,
  )
}
