// Runs in which a shopper cancels before any money is asked for.
import server/scenarios
import ../main { with_tool }
import ../samples { cancel_header, full_header, mixed_rows, plain_header }
import ./helpers { expect_output, output_for }

test "a shopper who doesn't cancel, or would after it's settled, changes nothing" with scenarios {
  arguments = "--trace --seed {each(1..=3)}"
  cell = each("", "3000", "4294967295")
  rows = mixed_rows.map(row => "{row},{cell}")
  with_tool(() => {
    expect output_for(cancel_header, rows.map(row => row[..]), arguments)
      == output_for(plain_header, mixed_rows, arguments)
  })
}

test "a cancellation during restocking takes the item off the shelf, and sends it back"
    with scenarios {
  expect_output(
    cancel_header,
    ["lamp,25.00,fit,false,0,15"],
    "--faults-stop 0 --trace",
    """
           0            the faults stop
           0  lamp      coordinator opens the return
           0  lamp      coordinator sends "inspect"
           1  lamp      inspection gets "inspect" and finds the item fit
           1  lamp      inspection sends "fit"
          10  lamp      coordinator gets "fit"
          10  lamp      coordinator sends "restock"
          13  lamp      stock gets "restock" and shelves the item
          13  lamp      stock sends "shelved"
          15  lamp      shopper cancels
          15  lamp      coordinator sends "unstock"
          23  lamp      coordinator gets "shelved"
          23  lamp      stock gets "unstock" and takes the item off the shelf
          23  lamp      stock sends "withdrawn"
          26  lamp      coordinator gets "withdrawn"
          26  lamp      coordinator sends "send it back"
          31  lamp      inspection gets "send it back" and sends the item back to the shopper
          31  lamp      inspection sends "sent back"
          34  lamp      coordinator gets "sent back"
          34  lamp      SETTLED, undone: cancelled

      return  amount  item  attempts  settled  ending
      lamp     25.00  fit          0       34  undone: cancelled

         0  returns refunded
         0  of those, with the item held in the back room
         1  returns undone
      0.00  paid to cards
      0.00  issued as store credit
         8  messages sent
         0  messages lost
         0  messages repeated
         0  messages delayed
         0  crashes
         0  crashes between saving and sending
         0  refunds asked about that had been paid
         0  attempts asked about that hadn't arrived, and were voided
         0  late or repeated refund requests refused
         0  of those, refused after the return was undone

      """,
  )
}

test "only the returns whose shoppers cancel are undone" with scenarios {
  expect_output(
    cancel_header,
    ["lamp,25.00,fit,false,0,", "sofa,640.00,fit,true,0,14", "teapot,18.50,damaged,false,0,3"],
    "--faults-stop 0 --trace",
    """
           0            the faults stop
           0  lamp      coordinator opens the return
           0  lamp      coordinator sends "inspect"
           0  sofa      coordinator opens the return
           0  sofa      coordinator sends "inspect"
           0  teapot    coordinator opens the return
           0  teapot    coordinator sends "inspect"
           1  teapot    inspection gets "inspect" and finds the item damaged
           1  teapot    inspection sends "damaged"
           2  sofa      inspection gets "inspect" and finds the item fit
           2  sofa      inspection sends "fit"
           3  teapot    shopper cancels
           3  teapot    coordinator sends "send it back"
           4  teapot    coordinator gets "damaged"
           8  sofa      coordinator gets "fit"
           8  sofa      coordinator sends "restock"
           9  lamp      inspection gets "inspect" and finds the item fit
           9  lamp      inspection sends "fit"
           9  teapot    inspection gets "send it back" and sends the item back to the shopper
           9  teapot    inspection sends "sent back"
          13  sofa      stock gets "restock" and holds the item in the back room
          13  sofa      stock sends "held"
          13  lamp      coordinator gets "fit"
          13  lamp      coordinator sends "restock"
          14  sofa      shopper cancels
          14  sofa      coordinator sends "unstock"
          15  sofa      stock gets "unstock" and takes the item out of the back room
          15  sofa      stock sends "withdrawn"
          18  teapot    coordinator gets "sent back"
          18  teapot    SETTLED, undone: cancelled
          18  lamp      stock gets "restock" and shelves the item
          18  lamp      stock sends "shelved"
          21  sofa      coordinator gets "held"
          24  sofa      coordinator gets "withdrawn"
          24  sofa      coordinator sends "send it back"
          25  lamp      coordinator gets "shelved"
          25  lamp      coordinator sends "refund #1 of 25.00"
          29  sofa      inspection gets "send it back" and sends the item back to the shopper
          29  sofa      inspection sends "sent back"
          33  lamp      payment gets "refund #1 of 25.00" and PAYS 25.00
          33  lamp      payment sends "#1 paid"
          35  sofa      coordinator gets "sent back"
          35  sofa      SETTLED, undone: cancelled
          43  lamp      coordinator gets "#1 paid"
          43  lamp      SETTLED, refunded

      return  amount  item     attempts  settled  ending
      lamp     25.00  fit             1       43  refunded
      sofa    640.00  fit             0       35  undone: cancelled
      teapot   18.50  damaged         0       18  undone: cancelled

          1  returns refunded
          0  of those, with the item held in the back room
          2  returns undone
      25.00  paid to cards
       0.00  issued as store credit
         18  messages sent
          0  messages lost
          0  messages repeated
          0  messages delayed
          0  crashes
          0  crashes between saving and sending
          0  refunds asked about that had been paid
          0  attempts asked about that hadn't arrived, and were voided
          0  late or repeated refund requests refused
          0  of those, refused after the return was undone

      """,
  )
}

test "a cancellation comes before an answer at the same tick" with scenarios {
  expect_output(
    full_header,
    ["lamp,25.00,fit,false,0,10.00,true,500.00,10"],
    "--faults-stop 0 --trace",
    """
           0            the faults stop
           0  lamp      coordinator opens the return
           0  lamp      coordinator sends "inspect"
           1  lamp      inspection gets "inspect" and finds the item fit
           1  lamp      inspection sends "fit"
          10  lamp      shopper cancels
          10  lamp      coordinator sends "send it back"
          10  lamp      coordinator gets "fit"
          13  lamp      inspection gets "send it back" and sends the item back to the shopper
          13  lamp      inspection sends "sent back"
          23  lamp      coordinator gets "sent back"
          23  lamp      SETTLED, undone: cancelled

      return  amount  item  attempts  settled  ending
      lamp     25.00  fit          0       23  undone: cancelled

         0  returns refunded
         0  of those, with the item held in the back room
         1  returns undone
      0.00  paid to cards
      0.00  issued as store credit
         4  messages sent
         0  messages lost
         0  messages repeated
         0  messages delayed
         0  crashes
         0  crashes between saving and sending
         0  refunds asked about that had been paid
         0  attempts asked about that hadn't arrived, and were voided
         0  late or repeated refund requests refused
         0  of those, refused after the return was undone

      """,
  )
}

test "a late \"inspect\" does nothing to a cancelled return" with scenarios {
  expect_output(
    cancel_header,
    ["lamp,25.00,fit,false,0,30"],
    "--seed 677 --crashes 3 --faults-stop 300 --trace",
    """
          53  lamp      coordinator opens the return
          53  lamp      coordinator sends "inspect" (delayed until 327)
          83  lamp      shopper cancels
          83  lamp      coordinator sends "send it back" (lost)
         133  lamp      coordinator times out
         133  lamp      coordinator sends "send it back"
         134  lamp      inspection gets "send it back" and sends the item back to the shopper
         134  lamp      inspection sends "sent back"
         138  lamp      coordinator gets "sent back"
         138  lamp      SETTLED, undone: cancelled
         300            the faults stop
         327  lamp      inspection gets "inspect"
         327  lamp      inspection sends "sent back"
         333  lamp      coordinator gets "sent back"

      return  amount  item  attempts  settled  ending
      lamp     25.00  fit          0      138  undone: cancelled

         0  returns refunded
         0  of those, with the item held in the back room
         1  returns undone
      0.00  paid to cards
      0.00  issued as store credit
         5  messages sent
         1  messages lost
         0  messages repeated
         1  messages delayed
         0  crashes
         0  crashes between saving and sending
         0  refunds asked about that had been paid
         0  attempts asked about that hadn't arrived, and were voided
         0  late or repeated refund requests refused
         0  of those, refused after the return was undone

      """,
  )
}

test "a shopper who finds the coordinator down cancels 50 ticks later" with scenarios {
  expect_output(
    cancel_header,
    ["lamp,25.00,fit,false,0,30"],
    "--seed 1223 --crashes 3 --faults-stop 300 --trace",
    """
         132  lamp      coordinator opens the return
         132  lamp      coordinator is about to send "inspect"
         132            coordinator CRASHES
         210            coordinator restarts
         210  lamp      coordinator resumes the return
         210  lamp      coordinator sends "inspect" (lost)
         212  lamp      shopper cancels
         212  lamp      coordinator sends "send it back"
         219  lamp      inspection gets "send it back" and sends the item back to the shopper
         219  lamp      inspection sends "sent back"
         223  lamp      coordinator gets "sent back"
         223  lamp      SETTLED, undone: cancelled
         300            the faults stop

      return  amount  item  attempts  settled  ending
      lamp     25.00  fit          0      223  undone: cancelled

         0  returns refunded
         0  of those, with the item held in the back room
         1  returns undone
      0.00  paid to cards
      0.00  issued as store credit
         3  messages sent
         1  messages lost
         0  messages repeated
         0  messages delayed
         1  crashes
         1  crashes between saving and sending
         0  refunds asked about that had been paid
         0  attempts asked about that hadn't arrived, and were voided
         0  late or repeated refund requests refused
         0  of those, refused after the return was undone

      """,
  )
}

test "a crash just after a cancellation doesn't forget it" with scenarios {
  expect_output(
    cancel_header,
    ["lamp,25.00,fit,false,0,30"],
    "--seed 1090 --crashes 3 --faults-stop 300 --trace",
    """
          54  lamp      coordinator opens the return
          54  lamp      coordinator sends "inspect" (lost)
          84  lamp      shopper cancels
          84  lamp      coordinator is about to send "send it back"
          84            coordinator CRASHES
         300            the faults stop
         331            coordinator restarts
         331  lamp      coordinator resumes the return
         331  lamp      coordinator sends "send it back"
         341  lamp      inspection gets "send it back" and sends the item back to the shopper
         341  lamp      inspection sends "sent back"
         343  lamp      coordinator gets "sent back"
         343  lamp      SETTLED, undone: cancelled

      return  amount  item  attempts  settled  ending
      lamp     25.00  fit          0      343  undone: cancelled

         0  returns refunded
         0  of those, with the item held in the back room
         1  returns undone
      0.00  paid to cards
      0.00  issued as store credit
         3  messages sent
         1  messages lost
         0  messages repeated
         0  messages delayed
         1  crashes
         1  crashes between saving and sending
         0  refunds asked about that had been paid
         0  attempts asked about that hadn't arrived, and were voided
         0  late or repeated refund requests refused
         0  of those, refused after the return was undone

      """,
  )
}
