// The names that a file may have, and how --follow finds them.
import server/scenarios { run_command, write_file }
import ../main { with_tool }
import ../samples { lamp, plain_header }
import ../typing { Typing }
import ./helpers { expect_output, expect_refusal, output_for, totals_for_two }

test "a pasted Hebrew or Arabic name may carry a direction mark" with scenarios {
  expect_output(
    plain_header,
    [
      "\u{200f}\u{5de}\u{5e0}\u{5d5}\u{5e8}\u{5d4},25.00,fit,false,0",
      "rug\u{200e},30.00,fit,true,0",
      "\u{645}\u{635}\u{628}\u{627}\u{62d}\u{61c},40.00,fit,false,3",
    ],
    "--runs 2",
    """
           4  returns refunded
           2  of those, with the item held in the back room
           2  returns undone
      110.00  paid to cards
        0.00  issued as store credit
         154  messages sent
          33  messages lost
          23  messages repeated
          32  messages delayed
          19  crashes
           4  crashes between saving and sending
           1  refunds asked about that had been paid
           4  attempts asked about that hadn't arrived, and were voided
           5  late or repeated refund requests refused
           0  of those, refused after the return was undone

      """,
  )
}

test "a direction mark doesn't make another name" with scenarios {
  expect_refusal("{plain_header}\n{lamp}\nlamp\u{200f},25.00,fit,false,0\n", "two returns")
}

test "a blank Braille cell doesn't make another name" with scenarios {
  expect_refusal("{plain_header}\n{lamp}\nlamp\u{2800},25.00,fit,false,0\n", "two returns")
}

test "--follow finds a name that has a space after it, and not one in another case" with scenarios {
  expected = """
         0            the faults stop
         0  lamp      coordinator opens the return
         0  lamp      coordinator sends "inspect"
         6  lamp      inspection gets "inspect" and finds the item fit
         6  lamp      inspection sends "fit"
         9  lamp      coordinator gets "fit"
         9  lamp      coordinator sends "restock"
        13  lamp      stock gets "restock" and shelves the item
        13  lamp      stock sends "shelved"
        15  lamp      coordinator gets "shelved"
        15  lamp      coordinator sends "refund #1 of 25.00"
        19  lamp      payment gets "refund #1 of 25.00" and PAYS 25.00
        19  lamp      payment sends "#1 paid"
        22  lamp      coordinator gets "#1 paid"
        22  lamp      SETTLED, refunded

    return  amount  item  attempts  settled  ending
    lamp     25.00  fit          1       22  refunded
    Lamp     30.00  fit          1       28  refunded

    {totals_for_two(12)}
    """
  rows = ["lamp ,25.00,fit,false,0", "Lamp,30.00,fit,false,0"]
  with_tool(() => {
    expect output_for(plain_header, rows, "--faults-stop 0 --follow lamp") == expected
  })
}

test "--follow finds a return by just the names that would list it twice" (
  listed: Typing,
  other: Typing,
) with scenarios {
  if listed.is_blank() { return }
  asked = each(other, Typing { ..other, name: listed.name })
  (rug, row) = ("rug,1,fit,false,0", "{listed.typed()},1,fit,false,0")
  with_tool(() => {
    write_file("both.csv", "{plain_header}\n{row}\n{asked.typed()},1,fit,false,0\n")
    is_listed_twice = run_command("both.csv").stderr.contains("two returns are named")
    expect is_listed_twice == (asked.name == listed.name)

    traced = output_for(plain_header, [rug, row], "--trace")
    followed = run_command("returns.csv --follow '{asked.typed()}'")
    if is_listed_twice {
      expect followed.exit_code == 0
      expect followed.stdout.lines() == traced.lines().filter(line => not line.contains("  rug  "))
      expect followed.stdout.contains("  {listed.typed().pad_end(8)}  coordinator opens")
      expect followed.stdout.contains("\n{listed.typed()}  ")
    } else {
      expect followed.exit_code == 2 and followed.stdout == ""
      expect followed.stderr.contains("there's no return named")
    }
  })
}

test "--follow finds nothing by a name that a file couldn't have" with scenarios {
  name = each("r1\t", "r1\n", "r1\u{202e}", "\u{2066}r1", "")
  with_tool(() => {
    ran = run_command("--follow '{name}'")
    expect ran.exit_code == 2 and ran.stderr.contains("there's no return named")
  })
}
