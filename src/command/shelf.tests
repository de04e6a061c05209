// Runs in which the shelf is full, so that an item is held in the back room.
import server/scenarios
import ../main { with_tool }
import ../samples { mixed_rows, plain_header }
import ./helpers { expect_output, output_for, total }

test "only a fit item that's refunded with the shelf full ends as held" with scenarios {
  (condition, shelf_full, declines) = (each("fit", "damaged"), each(true, false), each(0..=4))
  is_held = condition == "fit" and shelf_full and declines < 3
  ending = if is_held {
    "refunded: item held"
  } else if declines < 3 {
    "refunded"
  } else {
    "undone: card declined"
  }

  with_tool(() => {
    output = output_for(plain_header, ["rug,9.00,{condition},{shelf_full},{declines}"], "--trace")
    expect output.count("SETTLED, {ending}\n") == 1 and output.count("  {ending}\n") == 1
    expect total(output, "returns refunded") == if declines < 3 { 1 } else { 0 }
    expect total(output, "of those, with the item held in the back room")
      == if is_held { 1 } else { 0 }
  })
}

test "a full shelf holds the item, and the refund goes ahead" with scenarios {
  expect_output(
    plain_header,
    ["sofa,640.00,fit,true,0"],
    "--faults-stop 0 --trace",
    """
           0            the faults stop
           0  sofa      coordinator opens the return
           0  sofa      coordinator sends "inspect"
           1  sofa      inspection gets "inspect" and finds the item fit
           1  sofa      inspection sends "fit"
          10  sofa      coordinator gets "fit"
          10  sofa      coordinator sends "restock"
          13  sofa      stock gets "restock" and holds the item in the back room
          13  sofa      stock sends "held"
          23  sofa      coordinator gets "held"
          23  sofa      coordinator sends "refund #1 of 640.00"
          31  sofa      payment gets "refund #1 of 640.00" and PAYS 640.00
          31  sofa      payment sends "#1 paid"
          34  sofa      coordinator gets "#1 paid"
          34  sofa      SETTLED, refunded: item held

      return  amount  item  attempts  settled  ending
      sofa    640.00  fit          1       34  refunded: item held

           1  returns refunded
           1  of those, with the item held in the back room
           0  returns undone
      640.00  paid to cards
        0.00  issued as store credit
           6  messages sent
           0  messages lost
           0  messages repeated
           0  messages delayed
           0  crashes
           0  crashes between saving and sending
           0  refunds asked about that had been paid
           0  attempts asked about that hadn't arrived, and were voided
           0  late or repeated refund requests refused
           0  of those, refused after the return was undone

      """,
  )
}

test "held items are told apart in the table and the totals" with scenarios {
  expect_output(
    plain_header,
    mixed_rows,
    "",
    """
      return  amount  item     attempts  settled  ending
      lamp     25.00  fit             1     1777  refunded
      teapot   18.50  damaged         2     1819  refunded
      sofa    640.00  fit             4     1721  refunded: item held
      chair    75.25  fit             4      915  refunded: item held
      desk    120.00  fit             4     1763  undone: card declined

           4  returns refunded
           2  of those, with the item held in the back room
           1  returns undone
      758.75  paid to cards
        0.00  issued as store credit
         177  messages sent
          43  messages lost
          25  messages repeated
          30  messages delayed
          11  crashes
           2  crashes between saving and sending
           2  refunds asked about that had been paid
           6  attempts asked about that hadn't arrived, and were voided
           6  late or repeated refund requests refused
           0  of those, refused after the return was undone

      """,
  )
}

test "a late \"restock\" doesn't shelve a held item" with scenarios {
  expect_output(
    plain_header,
    ["sofa,640.00,fit,true,0"],
    "--seed 48 --crashes 0 --trace",
    """
         638  sofa      coordinator opens the return
         638  sofa      coordinator sends "inspect"
         640  sofa      inspection gets "inspect" and finds the item fit
         640  sofa      inspection sends "fit" (repeated, delayed until 1196)
         650  sofa      coordinator gets "fit"
         650  sofa      coordinator sends "restock" (repeated, delayed until 755)
         652  sofa      stock gets "restock" and holds the item in the back room
         652  sofa      stock sends "held" (repeated)
         658  sofa      coordinator gets "held"
         658  sofa      coordinator sends "refund #1 of 640.00"
         659  sofa      coordinator gets "held"
         659  sofa      payment gets "refund #1 of 640.00" and PAYS 640.00
         659  sofa      payment sends "#1 paid"
         664  sofa      coordinator gets "#1 paid"
         664  sofa      SETTLED, refunded: item held
         755  sofa      stock gets "restock"
         755  sofa      stock sends "held"
         758  sofa      coordinator gets "held"
        1196  sofa      coordinator gets "fit"
        2000            the faults stop

      return  amount  item  attempts  settled  ending
      sofa    640.00  fit          1      664  refunded: item held

           1  returns refunded
           1  of those, with the item held in the back room
           0  returns undone
      640.00  paid to cards
        0.00  issued as store credit
           7  messages sent
           0  messages lost
           3  messages repeated
           2  messages delayed
           0  crashes
           0  crashes between saving and sending
           0  refunds asked about that had been paid
           0  attempts asked about that hadn't arrived, and were voided
           0  late or repeated refund requests refused
           0  of those, refused after the return was undone

      """,
  )
}

test "a held item leaves the back room before it's sent back" with scenarios {
  expect_output(
    plain_header,
    ["desk,120.00,fit,true,3"],
    "--seed 20 --crashes 0 --trace",
    """
         578  desk      coordinator opens the return
         578  desk      coordinator sends "inspect"
         579  desk      inspection gets "inspect" and finds the item fit
         579  desk      inspection sends "fit"
         584  desk      coordinator gets "fit"
         584  desk      coordinator sends "restock" (delayed until 787)
         634  desk      coordinator times out
         634  desk      coordinator sends "restock"
         638  desk      stock gets "restock" and holds the item in the back room
         638  desk      stock sends "held"
         643  desk      coordinator gets "held"
         643  desk      coordinator sends "refund #1 of 120.00" (repeated)
         645  desk      payment gets "refund #1 of 120.00" and the card declines
         645  desk      payment sends "#1 declined" (lost)
         645  desk      payment gets "refund #1 of 120.00" and REFUSES it: that attempt is closed
         645  desk      payment sends "#1 declined" (repeated)
         648  desk      coordinator gets "#1 declined"
         648  desk      coordinator sends "refund #2 of 120.00"
         655  desk      coordinator gets "#1 declined"
         656  desk      payment gets "refund #2 of 120.00" and the card declines
         656  desk      payment sends "#2 declined"
         658  desk      coordinator gets "#2 declined"
         658  desk      coordinator sends "refund #3 of 120.00"
         666  desk      payment gets "refund #3 of 120.00" and the card declines
         666  desk      payment sends "#3 declined" (lost)
         708  desk      coordinator times out
         708  desk      coordinator sends "how did #3 end?"
         711  desk      payment gets "how did #3 end?"
         711  desk      payment sends "#3 declined"
         712  desk      coordinator gets "#3 declined"
         712  desk      coordinator sends "unstock"
         721  desk      stock gets "unstock" and takes the item out of the back room
         721  desk      stock sends "withdrawn"
         728  desk      coordinator gets "withdrawn"
         728  desk      coordinator sends "send it back"
         731  desk      inspection gets "send it back" and sends the item back to the shopper
         731  desk      inspection sends "sent back"
         735  desk      coordinator gets "sent back"
         735  desk      SETTLED, undone: card declined
         787  desk      stock gets "restock"
         787  desk      stock sends "withdrawn" (lost)
        2000            the faults stop

      return  amount  item  attempts  settled  ending
      desk    120.00  fit          3      735  undone: card declined

         0  returns refunded
         0  of those, with the item held in the back room
         1  returns undone
      0.00  paid to cards
      0.00  issued as store credit
        19  messages sent
         3  messages lost
         2  messages repeated
         1  messages delayed
         0  crashes
         0  crashes between saving and sending
         0  refunds asked about that had been paid
         0  attempts asked about that hadn't arrived, and were voided
         1  late or repeated refund requests refused
         0  of those, refused after the return was undone

      """,
  )
}
