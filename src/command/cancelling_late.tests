// Runs in which a shopper cancels after the card or the credit node has been asked for money.
import server/scenarios
import ../samples { cancel_header }
import ./helpers { expect_output }

test "a cancellation changes no ending that's already decided" with scenarios {
  expect_output(
    cancel_header,
    ["lamp,25.00,fit,false,0,23", "radio,45.00,fit,false,3,55"],
    "--faults-stop 0 --trace",
    """
           0            the faults stop
           0  lamp      coordinator opens the return
           0  lamp      coordinator sends "inspect"
           0  radio     coordinator opens the return
           0  radio     coordinator sends "inspect"
           2  radio     inspection gets "inspect" and finds the item fit
           2  radio     inspection sends "fit"
           6  lamp      inspection gets "inspect" and finds the item fit
           6  lamp      inspection sends "fit"
           9  lamp      coordinator gets "fit"
           9  lamp      coordinator sends "restock"
          11  radio     coordinator gets "fit"
          11  radio     coordinator sends "restock"
          13  lamp      stock gets "restock" and shelves the item
          13  lamp      stock sends "shelved"
          13  radio     stock gets "restock" and shelves the item
          13  radio     stock sends "shelved"
          15  lamp      coordinator gets "shelved"
          15  lamp      coordinator sends "refund #1 of 25.00"
          19  lamp      payment gets "refund #1 of 25.00" and PAYS 25.00
          19  lamp      payment sends "#1 paid"
          22  lamp      coordinator gets "#1 paid"
          22  lamp      SETTLED, refunded
          23  radio     coordinator gets "shelved"
          23  radio     coordinator sends "refund #1 of 45.00"
          27  radio     payment gets "refund #1 of 45.00" and the card declines
          27  radio     payment sends "#1 declined"
          28  radio     coordinator gets "#1 declined"
          28  radio     coordinator sends "refund #2 of 45.00"
          37  radio     payment gets "refund #2 of 45.00" and the card declines
          37  radio     payment sends "#2 declined"
          38  radio     coordinator gets "#2 declined"
          38  radio     coordinator sends "refund #3 of 45.00"
          40  radio     payment gets "refund #3 of 45.00" and the card declines
          40  radio     payment sends "#3 declined"
          46  radio     coordinator gets "#3 declined"
          46  radio     coordinator sends "unstock"
          51  radio     stock gets "unstock" and takes the item off the shelf
          51  radio     stock sends "withdrawn"
          55  radio     shopper cancels
          61  radio     coordinator gets "withdrawn"
          61  radio     coordinator sends "send it back"
          65  radio     inspection gets "send it back" and sends the item back to the shopper
          65  radio     inspection sends "sent back"
          73  radio     coordinator gets "sent back"
          73  radio     SETTLED, undone: card declined

      return  amount  item  attempts  settled  ending
      lamp     25.00  fit          1       22  refunded
      radio    45.00  fit          3       73  undone: card declined

          1  returns refunded
          0  of those, with the item held in the back room
          1  returns undone
      25.00  paid to cards
       0.00  issued as store credit
         20  messages sent
          0  messages lost
          0  messages repeated
          0  messages delayed
          0  crashes
          0  crashes between saving and sending
          0  refunds asked about that had been paid
          0  attempts asked about that hadn't arrived, and were voided
          0  late or repeated refund requests refused
          0  of those, refused after the return was undone

      """,
  )
}
