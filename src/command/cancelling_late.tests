// Runs in which a shopper cancels after the card or the credit node has been asked for money.
import server/scenarios
import ../samples { cancel_header, full_header }
import ./helpers { expect_output }

test "a cancellation changes no ending that's already decided" with scenarios {
  expect_output(
    cancel_header,
    ["lamp,25.00,fit,false,0,23", "radio,45.00,fit,false,3,55"],
    "--faults-stop 0 --trace",
    """
           0            the faults stop
           0  lamp      coordinator opens the return
           0  lamp      coordinator sends "inspect"
           0  radio     coordinator opens the return
           0  radio     coordinator sends "inspect"
           2  radio     inspection gets "inspect" and finds the item fit
           2  radio     inspection sends "fit"
           6  lamp      inspection gets "inspect" and finds the item fit
           6  lamp      inspection sends "fit"
           9  lamp      coordinator gets "fit"
           9  lamp      coordinator sends "restock"
          11  radio     coordinator gets "fit"
          11  radio     coordinator sends "restock"
          13  lamp      stock gets "restock" and shelves the item
          13  lamp      stock sends "shelved"
          13  radio     stock gets "restock" and shelves the item
          13  radio     stock sends "shelved"
          15  lamp      coordinator gets "shelved"
          15  lamp      coordinator sends "refund #1 of 25.00"
          19  lamp      payment gets "refund #1 of 25.00" and PAYS 25.00
          19  lamp      payment sends "#1 paid"
          22  lamp      coordinator gets "#1 paid"
          22  lamp      SETTLED, refunded
          23  radio     coordinator gets "shelved"
          23  radio     coordinator sends "refund #1 of 45.00"
          27  radio     payment gets "refund #1 of 45.00" and the card declines
          27  radio     payment sends "#1 declined"
          28  radio     coordinator gets "#1 declined"
          28  radio     coordinator sends "refund #2 of 45.00"
          37  radio     payment gets "refund #2 of 45.00" and the card declines
          37  radio     payment sends "#2 declined"
          38  radio     coordinator gets "#2 declined"
          38  radio     coordinator sends "refund #3 of 45.00"
          40  radio     payment gets "refund #3 of 45.00" and the card declines
          40  radio     payment sends "#3 declined"
          46  radio     coordinator gets "#3 declined"
          46  radio     coordinator sends "unstock"
          51  radio     stock gets "unstock" and takes the item off the shelf
          51  radio     stock sends "withdrawn"
          55  radio     shopper cancels
          61  radio     coordinator gets "withdrawn"
          61  radio     coordinator sends "send it back"
          65  radio     inspection gets "send it back" and sends the item back to the shopper
          65  radio     inspection sends "sent back"
          73  radio     coordinator gets "sent back"
          73  radio     SETTLED, undone: card declined

      return  amount  item  attempts  settled  ending
      lamp     25.00  fit          1       22  refunded
      radio    45.00  fit          3       73  undone: card declined

          1  returns refunded
          0  of those, with the item held in the back room
          1  returns undone
      25.00  paid to cards
       0.00  issued as store credit
         20  messages sent
          0  messages lost
          0  messages repeated
          0  messages delayed
          0  crashes
          0  crashes between saving and sending
          0  refunds asked about that had been paid
          0  attempts asked about that hadn't arrived, and were voided
          0  late or repeated refund requests refused
          0  of those, refused after the return was undone

      """,
  )
}

test "a refund that pays after a cancellation has its gift part issued too" with scenarios {
  expect_output(
    full_header,
    ["boots,89.99,fit,false,0,20.00,false,500.00,36"],
    "--faults-stop 0 --trace",
    """
           0            the faults stop
           0  boots     coordinator opens the return
           0  boots     coordinator sends "inspect"
           1  boots     inspection gets "inspect" and finds the item fit
           1  boots     inspection sends "fit"
          10  boots     coordinator gets "fit"
          10  boots     coordinator sends "restock"
          13  boots     stock gets "restock" and shelves the item
          13  boots     stock sends "shelved"
          23  boots     coordinator gets "shelved"
          23  boots     coordinator sends "reserve 20.00"
          31  boots     credit gets "reserve 20.00" and reserves it
          31  boots     credit sends "reserved 20.00"
          34  boots     coordinator gets "reserved 20.00"
          34  boots     coordinator sends "refund #1 of 69.99"
          36  boots     shopper cancels
          39  boots     payment gets "refund #1 of 69.99" and PAYS 69.99
          39  boots     payment sends "#1 paid"
          42  boots     coordinator gets "#1 paid"
          42  boots     coordinator sends "issue 20.00"
          47  boots     credit gets "issue 20.00" and ISSUES 20.00
          47  boots     credit sends "issued 20.00"
          57  boots     coordinator gets "issued 20.00"
          57  boots     SETTLED, refunded: 20.00 as credit

      return  amount  item  attempts  settled  ending
      boots    89.99  fit          1       57  refunded: 20.00 as credit

          1  returns refunded
          0  of those, with the item held in the back room
          0  returns undone
      69.99  paid to cards
      20.00  issued as store credit
         10  messages sent
          0  messages lost
          0  messages repeated
          0  messages delayed
          0  crashes
          0  crashes between saving and sending
          0  refunds asked about that had been paid
          0  attempts asked about that hadn't arrived, and were voided
          0  late or repeated refund requests refused
          0  of those, refused after the return was undone

      """,
  )
}

test "a refund that's voided after a cancellation isn't retried, and never pays" with scenarios {
  expect_output(
    cancel_header,
    ["lamp,25.00,fit,false,0,45"],
    "--seed 3094 --crashes 0 --trace",
    """
         863  lamp      coordinator opens the return
         863  lamp      coordinator sends "inspect"
         864  lamp      inspection gets "inspect" and finds the item fit
         864  lamp      inspection sends "fit"
         872  lamp      coordinator gets "fit"
         872  lamp      coordinator sends "restock"
         879  lamp      stock gets "restock" and shelves the item
         879  lamp      stock sends "shelved"
         886  lamp      coordinator gets "shelved"
         886  lamp      coordinator sends "refund #1 of 25.00" (delayed until 1231)
         908  lamp      shopper cancels
         936  lamp      coordinator times out
         936  lamp      coordinator sends "how did #1 end?"
         945  lamp      payment gets "how did #1 end?" and voids the attempt
         945  lamp      payment sends "#1 voided"
         954  lamp      coordinator gets "#1 voided"
         954  lamp      coordinator sends "unstock"
         955  lamp      stock gets "unstock" and takes the item off the shelf
         955  lamp      stock sends "withdrawn"
         960  lamp      coordinator gets "withdrawn"
         960  lamp      coordinator sends "send it back"
         961  lamp      inspection gets "send it back" and sends the item back to the shopper
         961  lamp      inspection sends "sent back"
         963  lamp      coordinator gets "sent back"
         963  lamp      SETTLED, undone: cancelled
        1231  lamp      payment gets "refund #1 of 25.00" and REFUSES it: that attempt is closed
        1231  lamp      payment sends "#1 voided" (lost)
        2000            the faults stop

      return  amount  item  attempts  settled  ending
      lamp     25.00  fit          1      963  undone: cancelled

         0  returns refunded
         0  of those, with the item held in the back room
         1  returns undone
      0.00  paid to cards
      0.00  issued as store credit
        12  messages sent
         1  messages lost
         0  messages repeated
         1  messages delayed
         0  crashes
         0  crashes between saving and sending
         0  refunds asked about that had been paid
         1  attempts asked about that hadn't arrived, and were voided
         1  late or repeated refund requests refused
         1  of those, refused after the return was undone

      """,
  )
}

test "a third decline after a cancellation doesn't lead to credit" with scenarios {
  expect_output(
    full_header,
    ["sofa,640.00,fit,true,3,0.00,true,640.00,50"],
    "--faults-stop 0 --trace",
    """
           0            the faults stop
           0  sofa      coordinator opens the return
           0  sofa      coordinator sends "inspect"
           1  sofa      inspection gets "inspect" and finds the item fit
           1  sofa      inspection sends "fit"
          10  sofa      coordinator gets "fit"
          10  sofa      coordinator sends "restock"
          13  sofa      stock gets "restock" and holds the item in the back room
          13  sofa      stock sends "held"
          23  sofa      coordinator gets "held"
          23  sofa      coordinator sends "refund #1 of 640.00"
          31  sofa      payment gets "refund #1 of 640.00" and the card declines
          31  sofa      payment sends "#1 declined"
          34  sofa      coordinator gets "#1 declined"
          34  sofa      coordinator sends "refund #2 of 640.00"
          39  sofa      payment gets "refund #2 of 640.00" and the card declines
          39  sofa      payment sends "#2 declined"
          42  sofa      coordinator gets "#2 declined"
          42  sofa      coordinator sends "refund #3 of 640.00"
          47  sofa      payment gets "refund #3 of 640.00" and the card declines
          47  sofa      payment sends "#3 declined"
          50  sofa      shopper cancels
          57  sofa      coordinator gets "#3 declined"
          57  sofa      coordinator sends "unstock"
          64  sofa      stock gets "unstock" and takes the item out of the back room
          64  sofa      stock sends "withdrawn"
          70  sofa      coordinator gets "withdrawn"
          70  sofa      coordinator sends "send it back"
          76  sofa      inspection gets "send it back" and sends the item back to the shopper
          76  sofa      inspection sends "sent back"
          79  sofa      coordinator gets "sent back"
          79  sofa      SETTLED, undone: cancelled

      return  amount  item  attempts  settled  ending
      sofa    640.00  fit          3       79  undone: cancelled

         0  returns refunded
         0  of those, with the item held in the back room
         1  returns undone
      0.00  paid to cards
      0.00  issued as store credit
        14  messages sent
         0  messages lost
         0  messages repeated
         0  messages delayed
         0  crashes
         0  crashes between saving and sending
         0  refunds asked about that had been paid
         0  attempts asked about that hadn't arrived, and were voided
         0  late or repeated refund requests refused
         0  of those, refused after the return was undone

      """,
  )
}

test "it's too late to cancel once \"issue\" is sent, even if it's lost" with scenarios {
  expect_output(
    full_header,
    ["scarf,30.00,fit,false,0,30.00,false,30.00,60"],
    "--seed 7 --crashes 0 --trace",
    """
         726  scarf     coordinator opens the return
         726  scarf     coordinator sends "inspect"
         729  scarf     inspection gets "inspect" and finds the item fit
         729  scarf     inspection sends "fit"
         736  scarf     coordinator gets "fit"
         736  scarf     coordinator sends "restock"
         746  scarf     stock gets "restock" and shelves the item
         746  scarf     stock sends "shelved"
         754  scarf     coordinator gets "shelved"
         754  scarf     coordinator sends "reserve 30.00"
         757  scarf     credit gets "reserve 30.00" and reserves it
         757  scarf     credit sends "reserved 30.00"
         764  scarf     coordinator gets "reserved 30.00"
         764  scarf     coordinator sends "issue 30.00" (lost)
         786  scarf     shopper cancels
         814  scarf     coordinator times out
         814  scarf     coordinator sends "issue 30.00"
         816  scarf     credit gets "issue 30.00" and ISSUES 30.00
         816  scarf     credit sends "issued 30.00"
         819  scarf     coordinator gets "issued 30.00"
         819  scarf     SETTLED, refunded: 30.00 as credit
        2000            the faults stop

      return  amount  item  attempts  settled  ending
      scarf    30.00  fit          0      819  refunded: 30.00 as credit

          1  returns refunded
          0  of those, with the item held in the back room
          0  returns undone
       0.00  paid to cards
      30.00  issued as store credit
          9  messages sent
          1  messages lost
          0  messages repeated
          0  messages delayed
          0  crashes
          0  crashes between saving and sending
          0  refunds asked about that had been paid
          0  attempts asked about that hadn't arrived, and were voided
          0  late or repeated refund requests refused
          0  of those, refused after the return was undone

      """,
  )
}

test "a return ends cancelled though a refusal of credit was on its way" with scenarios {
  expect_output(
    full_header,
    ["radio,45.00,fit,false,0,20.00,true,19.99,32"],
    "--faults-stop 0 --trace",
    """
           0            the faults stop
           0  radio     coordinator opens the return
           0  radio     coordinator sends "inspect"
           1  radio     inspection gets "inspect" and finds the item fit
           1  radio     inspection sends "fit"
          10  radio     coordinator gets "fit"
          10  radio     coordinator sends "restock"
          13  radio     stock gets "restock" and shelves the item
          13  radio     stock sends "shelved"
          23  radio     coordinator gets "shelved"
          23  radio     coordinator sends "reserve 20.00"
          31  radio     credit gets "reserve 20.00" and finds it over the limit
          31  radio     credit sends "refused"
          32  radio     shopper cancels
          32  radio     coordinator sends "unreserve"
          34  radio     coordinator gets "refused"
          37  radio     credit gets "unreserve"
          37  radio     credit sends "freed"
          40  radio     coordinator gets "freed"
          40  radio     coordinator sends "unstock"
          45  radio     stock gets "unstock" and takes the item off the shelf
          45  radio     stock sends "withdrawn"
          55  radio     coordinator gets "withdrawn"
          55  radio     coordinator sends "send it back"
          62  radio     inspection gets "send it back" and sends the item back to the shopper
          62  radio     inspection sends "sent back"
          68  radio     coordinator gets "sent back"
          68  radio     SETTLED, undone: cancelled

      return  amount  item  attempts  settled  ending
      radio    45.00  fit          0       68  undone: cancelled

         0  returns refunded
         0  of those, with the item held in the back room
         1  returns undone
      0.00  paid to cards
      0.00  issued as store credit
        12  messages sent
         0  messages lost
         0  messages repeated
         0  messages delayed
         0  crashes
         0  crashes between saving and sending
         0  refunds asked about that had been paid
         0  attempts asked about that hadn't arrived, and were voided
         0  late or repeated refund requests refused
         0  of those, refused after the return was undone

      """,
  )
}
