// Runs with store credit, for a gift part or for a dead card.
import server/scenarios
import ../main { with_tool }
import ../samples { credit_header, mixed_rows, plain_header }
import ./helpers { expect_output, output_for, total }

test "an ending says what was given as credit, or that credit was refused" with scenarios {
  (cells, ending) = each(
    ("false,0,0.00,true,45.00", "refunded"),
    ("true,2,0.00,true,0.00", "refunded: item held"),
    ("false,2,20.00,false,20.00", "refunded: 20.00 as credit"),
    ("true,0,20.00,true,45.00", "refunded: 20.00 as credit, item held"),
    ("false,3,45.00,false,45.00", "refunded: 45.00 as credit"),
    ("true,3,20.00,true,45.00", "refunded: 45.00 as credit, item held"),
    ("false,3,20.00,false,45.00", "undone: card declined"),
    ("true,0,20.00,true,19.99", "undone: credit refused"),
    ("false,3,0.00,true,44.99", "undone: credit refused"),
    ("false,3,20.00,true,44.99", "undone: credit refused"),
  )
  with_tool(() => {
    output = output_for(credit_header, ["radio,45.00,fit,{cells}"], "--trace")
    expect output.count("SETTLED, {ending}\n") == 1 and output.count("  {ending}\n") == 1
    expect total(output, "returns refunded") == Int(ending.starts_with("refunded"))
    expect total(output, "of those, with the item held in the back room")
      == Int(ending.ends_with("held"))
    expect total(output, "returns undone") == Int(ending.starts_with("undone"))
  })
}

test "the totals of money are exact for the largest amounts, over many runs" with scenarios {
  most = "92233720368547758.07"
  rows: List<Text> = [
    "a,{most},fit,false,0,0.00,false,0.00",
    "b,{most},fit,false,0,0.01,false,0.01",
    "c,{most},fit,false,0,{most},false,{most}",
    "d,{most},fit,false,3,0.01,true,{most}",
    "undone,{most},fit,false,3,0.01,false,{most}",
  ]
  with_tool(() => {
    output = output_for(credit_header, [rows.join("\n")], "--runs 11")
    expect output.contains("\n2,029,141,848,108,050,677.43  paid to cards\n")
    expect output.contains("\n2,029,141,848,108,050,677.65  issued as store credit\n")
  })
}

test "columns that give nobody credit change no tick or message, whatever the limit"
    with scenarios {
  arguments = "--seed {each(1..=5)} --trace"
  rows = mixed_rows.map(row => "{row},0.00,false,500.00").join("\n")
  with_tool(() => {
    expect output_for(credit_header, [rows], arguments)
      == output_for(plain_header, mixed_rows, arguments)
  })
}

test "a gift part is issued as credit once the card has paid the rest" with scenarios {
  expect_output(
    credit_header,
    ["boots,89.99,fit,false,0,20.00,false,500.00"],
    "--faults-stop 0 --trace",
    """
           0            the faults stop
           0  boots     coordinator opens the return
           0  boots     coordinator sends "inspect"
           1  boots     inspection gets "inspect" and finds the item fit
           1  boots     inspection sends "fit"
          10  boots     coordinator gets "fit"
          10  boots     coordinator sends "restock"
          13  boots     stock gets "restock" and shelves the item
          13  boots     stock sends "shelved"
          23  boots     coordinator gets "shelved"
          23  boots     coordinator sends "reserve 20.00"
          31  boots     credit gets "reserve 20.00" and reserves it
          31  boots     credit sends "reserved 20.00"
          34  boots     coordinator gets "reserved 20.00"
          34  boots     coordinator sends "refund #1 of 69.99"
          39  boots     payment gets "refund #1 of 69.99" and PAYS 69.99
          39  boots     payment sends "#1 paid"
          42  boots     coordinator gets "#1 paid"
          42  boots     coordinator sends "issue 20.00"
          47  boots     credit gets "issue 20.00" and ISSUES 20.00
          47  boots     credit sends "issued 20.00"
          57  boots     coordinator gets "issued 20.00"
          57  boots     SETTLED, refunded: 20.00 as credit

      return  amount  item  attempts  settled  ending
      boots    89.99  fit          1       57  refunded: 20.00 as credit

          1  returns refunded
          0  of those, with the item held in the back room
          0  returns undone
      69.99  paid to cards
      20.00  issued as store credit
         10  messages sent
          0  messages lost
          0  messages repeated
          0  messages delayed
          0  crashes
          0  crashes between saving and sending
          0  refunds asked about that had been paid
          0  attempts asked about that hadn't arrived, and were voided
          0  late or repeated refund requests refused
          0  of those, refused after the return was undone

      """,
  )
}

test "a dead card's refund goes to credit if the shopper takes it" with scenarios {
  expect_output(
    credit_header,
    ["sofa,640.00,fit,true,3,0.00,true,640.00"],
    "--faults-stop 0 --trace",
    """
           0            the faults stop
           0  sofa      coordinator opens the return
           0  sofa      coordinator sends "inspect"
           1  sofa      inspection gets "inspect" and finds the item fit
           1  sofa      inspection sends "fit"
          10  sofa      coordinator gets "fit"
          10  sofa      coordinator sends "restock"
          13  sofa      stock gets "restock" and holds the item in the back room
          13  sofa      stock sends "held"
          23  sofa      coordinator gets "held"
          23  sofa      coordinator sends "refund #1 of 640.00"
          31  sofa      payment gets "refund #1 of 640.00" and the card declines
          31  sofa      payment sends "#1 declined"
          34  sofa      coordinator gets "#1 declined"
          34  sofa      coordinator sends "refund #2 of 640.00"
          39  sofa      payment gets "refund #2 of 640.00" and the card declines
          39  sofa      payment sends "#2 declined"
          42  sofa      coordinator gets "#2 declined"
          42  sofa      coordinator sends "refund #3 of 640.00"
          47  sofa      payment gets "refund #3 of 640.00" and the card declines
          47  sofa      payment sends "#3 declined"
          57  sofa      coordinator gets "#3 declined"
          57  sofa      coordinator sends "reserve 640.00"
          64  sofa      credit gets "reserve 640.00" and reserves it
          64  sofa      credit sends "reserved 640.00"
          70  sofa      coordinator gets "reserved 640.00"
          70  sofa      coordinator sends "issue 640.00"
          76  sofa      credit gets "issue 640.00" and ISSUES 640.00
          76  sofa      credit sends "issued 640.00"
          79  sofa      coordinator gets "issued 640.00"
          79  sofa      SETTLED, refunded: 640.00 as credit, item held

      return  amount  item  attempts  settled  ending
      sofa    640.00  fit          3       79  refunded: 640.00 as credit, item held

           1  returns refunded
           1  of those, with the item held in the back room
           0  returns undone
        0.00  paid to cards
      640.00  issued as store credit
          14  messages sent
           0  messages lost
           0  messages repeated
           0  messages delayed
           0  crashes
           0  crashes between saving and sending
           0  refunds asked about that had been paid
           0  attempts asked about that hadn't arrived, and were voided
           0  late or repeated refund requests refused
           0  of those, refused after the return was undone

      """,
  )
}

test "a refusal of the whole amount frees the gift part, and undoes the return" with scenarios {
  expect_output(
    credit_header,
    ["radio,45.00,fit,false,3,20.00,true,44.99"],
    "--faults-stop 0 --trace",
    """
           0            the faults stop
           0  radio     coordinator opens the return
           0  radio     coordinator sends "inspect"
           1  radio     inspection gets "inspect" and finds the item fit
           1  radio     inspection sends "fit"
          10  radio     coordinator gets "fit"
          10  radio     coordinator sends "restock"
          13  radio     stock gets "restock" and shelves the item
          13  radio     stock sends "shelved"
          23  radio     coordinator gets "shelved"
          23  radio     coordinator sends "reserve 20.00"
          31  radio     credit gets "reserve 20.00" and reserves it
          31  radio     credit sends "reserved 20.00"
          34  radio     coordinator gets "reserved 20.00"
          34  radio     coordinator sends "refund #1 of 25.00"
          39  radio     payment gets "refund #1 of 25.00" and the card declines
          39  radio     payment sends "#1 declined"
          42  radio     coordinator gets "#1 declined"
          42  radio     coordinator sends "refund #2 of 25.00"
          47  radio     payment gets "refund #2 of 25.00" and the card declines
          47  radio     payment sends "#2 declined"
          57  radio     coordinator gets "#2 declined"
          57  radio     coordinator sends "refund #3 of 25.00"
          64  radio     payment gets "refund #3 of 25.00" and the card declines
          64  radio     payment sends "#3 declined"
          70  radio     coordinator gets "#3 declined"
          70  radio     coordinator sends "reserve 45.00"
          76  radio     credit gets "reserve 45.00" and finds it over the limit
          76  radio     credit sends "refused"
          79  radio     coordinator gets "refused"
          79  radio     coordinator sends "unreserve"
          89  radio     credit gets "unreserve" and frees 20.00
          89  radio     credit sends "freed"
          91  radio     coordinator gets "freed"
          91  radio     coordinator sends "unstock"
         100  radio     stock gets "unstock" and takes the item off the shelf
         100  radio     stock sends "withdrawn"
         110  radio     coordinator gets "withdrawn"
         110  radio     coordinator sends "send it back"
         114  radio     inspection gets "send it back" and sends the item back to the shopper
         114  radio     inspection sends "sent back"
         120  radio     coordinator gets "sent back"
         120  radio     SETTLED, undone: credit refused

      return  amount  item  attempts  settled  ending
      radio    45.00  fit          3      120  undone: credit refused

         0  returns refunded
         0  of those, with the item held in the back room
         1  returns undone
      0.00  paid to cards
      0.00  issued as store credit
        20  messages sent
         0  messages lost
         0  messages repeated
         0  messages delayed
         0  crashes
         0  crashes between saving and sending
         0  refunds asked about that had been paid
         0  attempts asked about that hadn't arrived, and were voided
         0  late or repeated refund requests refused
         0  of those, refused after the return was undone

      """,
  )
}

test "credit is told apart in the table and the totals" with scenarios {
  expect_output(
    credit_header,
    [
      "lamp,25.00,fit,false,0,0.00,true,500.00", "boots,89.99,fit,false,2,20.00,true,20.00",
      "scarf,30.00,fit,false,3,30.00,false,30.00", "sofa,1640.00,fit,true,3,0.00,true,1640.00",
      "teapot,18.50,damaged,false,3,5.00,true,500.00", "radio,45.00,fit,false,3,20.00,false,500.00",
      "desk,120.00,fit,true,0,60.00,true,59.99", "chair,75.25,fit,false,3,0.00,true,75.24",
      "rug,999.99,fit,true,0,0.01,false,0.01",
    ],
    "--crashes 0",
    """
      return   amount  item     attempts  settled  ending
      lamp      25.00  fit             4     1070  refunded
      boots     89.99  fit             6     1403  refunded: 20.00 as credit
      scarf     30.00  fit             0      995  refunded: 30.00 as credit
      sofa    1640.00  fit             3      349  refunded: 1640.00 as credit, item held
      teapot    18.50  damaged         5      975  refunded: 18.50 as credit
      radio     45.00  fit             5     1969  undone: card declined
      desk     120.00  fit             0      344  undone: credit refused
      chair     75.25  fit             5     1352  undone: credit refused
      rug      999.99  fit             2      422  refunded: 0.01 as credit, item held

             6  returns refunded
             2  of those, with the item held in the back room
             3  returns undone
      1,094.97  paid to cards
      1,708.51  issued as store credit
           277  messages sent
            64  messages lost
            41  messages repeated
            47  messages delayed
             0  crashes
             0  crashes between saving and sending
             1  refunds asked about that had been paid
            13  attempts asked about that hadn't arrived, and were voided
             7  late or repeated refund requests refused
             1  of those, refused after the return was undone

      """,
  )
}

test "a late \"reserve\" holds nothing once the return is undone" with scenarios {
  expect_output(
    credit_header,
    ["radio,45.00,fit,false,3,20.00,false,500.00"],
    "--seed 2882 --crashes 0 --trace",
    """
         565  radio     coordinator opens the return
         565  radio     coordinator sends "inspect"
         566  radio     inspection gets "inspect" and finds the item fit
         566  radio     inspection sends "fit" (repeated)
         567  radio     coordinator gets "fit"
         567  radio     coordinator sends "restock"
         571  radio     stock gets "restock" and shelves the item
         571  radio     stock sends "shelved"
         576  radio     coordinator gets "fit"
         576  radio     coordinator gets "shelved"
         576  radio     coordinator sends "reserve 20.00" (repeated, delayed until 839)
         583  radio     credit gets "reserve 20.00" and reserves it
         583  radio     credit sends "reserved 20.00"
         589  radio     coordinator gets "reserved 20.00"
         589  radio     coordinator sends "refund #1 of 25.00"
         595  radio     payment gets "refund #1 of 25.00" and the card declines
         595  radio     payment sends "#1 declined"
         605  radio     coordinator gets "#1 declined"
         605  radio     coordinator sends "refund #2 of 25.00"
         615  radio     payment gets "refund #2 of 25.00" and the card declines
         615  radio     payment sends "#2 declined"
         620  radio     coordinator gets "#2 declined"
         620  radio     coordinator sends "refund #3 of 25.00"
         629  radio     payment gets "refund #3 of 25.00" and the card declines
         629  radio     payment sends "#3 declined"
         632  radio     coordinator gets "#3 declined"
         632  radio     coordinator sends "unreserve"
         639  radio     credit gets "unreserve" and frees 20.00
         639  radio     credit sends "freed"
         643  radio     coordinator gets "freed"
         643  radio     coordinator sends "unstock" (lost)
         693  radio     coordinator times out
         693  radio     coordinator sends "unstock"
         694  radio     stock gets "unstock" and takes the item off the shelf
         694  radio     stock sends "withdrawn"
         703  radio     coordinator gets "withdrawn"
         703  radio     coordinator sends "send it back"
         709  radio     inspection gets "send it back" and sends the item back to the shopper
         709  radio     inspection sends "sent back" (repeated)
         712  radio     coordinator gets "sent back"
         712  radio     SETTLED, undone: card declined
         713  radio     coordinator gets "sent back"
         839  radio     credit gets "reserve 20.00"
         839  radio     credit sends "freed"
         845  radio     coordinator gets "freed"
        2000            the faults stop

      return  amount  item  attempts  settled  ending
      radio    45.00  fit          3      712  undone: card declined

         0  returns refunded
         0  of those, with the item held in the back room
         1  returns undone
      0.00  paid to cards
      0.00  issued as store credit
        20  messages sent
         1  messages lost
         3  messages repeated
         1  messages delayed
         0  crashes
         0  crashes between saving and sending
         0  refunds asked about that had been paid
         0  attempts asked about that hadn't arrived, and were voided
         0  late or repeated refund requests refused
         0  of those, refused after the return was undone

      """,
  )
}

test "late messages about the gift part don't confirm or lower the whole amount" with scenarios {
  expect_output(
    credit_header,
    ["teapot,45.00,damaged,false,3,20.00,true,45.00"],
    "--seed 1828 --crashes 0 --trace",
    """
         979  teapot    coordinator opens the return
         979  teapot    coordinator sends "inspect" (delayed until 1240)
        1029  teapot    coordinator times out
        1029  teapot    coordinator sends "inspect"
        1036  teapot    inspection gets "inspect" and finds the item damaged
        1036  teapot    inspection sends "damaged" (lost)
        1079  teapot    coordinator times out
        1079  teapot    coordinator sends "inspect"
        1087  teapot    inspection gets "inspect"
        1087  teapot    inspection sends "damaged"
        1090  teapot    coordinator gets "damaged"
        1090  teapot    coordinator sends "reserve 20.00"
        1093  teapot    credit gets "reserve 20.00" and reserves it
        1093  teapot    credit sends "reserved 20.00" (delayed until 1243)
        1140  teapot    coordinator times out
        1140  teapot    coordinator sends "reserve 20.00" (delayed until 1416)
        1190  teapot    coordinator times out
        1190  teapot    coordinator sends "reserve 20.00" (repeated)
        1195  teapot    credit gets "reserve 20.00"
        1195  teapot    credit sends "reserved 20.00"
        1197  teapot    credit gets "reserve 20.00"
        1197  teapot    credit sends "reserved 20.00"
        1197  teapot    coordinator gets "reserved 20.00"
        1197  teapot    coordinator sends "refund #1 of 25.00"
        1198  teapot    coordinator gets "reserved 20.00"
        1198  teapot    payment gets "refund #1 of 25.00" and the card declines
        1198  teapot    payment sends "#1 declined"
        1202  teapot    coordinator gets "#1 declined"
        1202  teapot    coordinator sends "refund #2 of 25.00"
        1204  teapot    payment gets "refund #2 of 25.00" and the card declines
        1204  teapot    payment sends "#2 declined" (repeated, delayed until 1739)
        1208  teapot    coordinator gets "#2 declined"
        1208  teapot    coordinator sends "refund #3 of 25.00" (repeated)
        1213  teapot    payment gets "refund #3 of 25.00" and the card declines
        1213  teapot    payment sends "#3 declined"
        1217  teapot    payment gets "refund #3 of 25.00" and REFUSES it: that attempt is closed
        1217  teapot    payment sends "#3 declined"
        1219  teapot    coordinator gets "#3 declined"
        1219  teapot    coordinator sends "reserve 45.00"
        1223  teapot    credit gets "reserve 45.00" and reserves it
        1223  teapot    credit sends "reserved 45.00" (delayed until 1573)
        1224  teapot    coordinator gets "#3 declined"
        1240  teapot    inspection gets "inspect"
        1240  teapot    inspection sends "damaged"
        1243  teapot    coordinator gets "reserved 20.00"
        1250  teapot    coordinator gets "damaged"
        1269  teapot    coordinator times out
        1269  teapot    coordinator sends "reserve 45.00" (lost)
        1319  teapot    coordinator times out
        1319  teapot    coordinator sends "reserve 45.00" (lost)
        1369  teapot    coordinator times out
        1369  teapot    coordinator sends "reserve 45.00"
        1372  teapot    credit gets "reserve 45.00"
        1372  teapot    credit sends "reserved 45.00" (lost)
        1416  teapot    credit gets "reserve 20.00"
        1416  teapot    credit sends "reserved 45.00" (repeated)
        1417  teapot    coordinator gets "reserved 45.00"
        1417  teapot    coordinator sends "issue 45.00"
        1419  teapot    credit gets "issue 45.00" and ISSUES 45.00
        1419  teapot    credit sends "issued 45.00"
        1420  teapot    coordinator gets "reserved 45.00"
        1424  teapot    coordinator gets "issued 45.00"
        1424  teapot    SETTLED, refunded: 45.00 as credit
        1573  teapot    coordinator gets "reserved 45.00"
        1739  teapot    coordinator gets "#2 declined"
        2000            the faults stop

      return  amount  item     attempts  settled  ending
      teapot   45.00  damaged         3     1424  refunded: 45.00 as credit

          1  returns refunded
          0  of those, with the item held in the back room
          0  returns undone
       0.00  paid to cards
      45.00  issued as store credit
         28  messages sent
          4  messages lost
          4  messages repeated
          5  messages delayed
          0  crashes
          0  crashes between saving and sending
          0  refunds asked about that had been paid
          0  attempts asked about that hadn't arrived, and were voided
          1  late or repeated refund requests refused
          0  of those, refused after the return was undone

      """,
  )
}
