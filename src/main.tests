// These tests run the real main on a simulated machine.
import server/scenarios { run_command, write_file }
import ./command/helpers {
  all_well, expect_output, expect_refusal, output_for, total, totals_for_two,
}
import ./samples {
  cancel_header, credit_header, example, full_header, lamp, mixed_rows, plain_header,
}

pub fn with_tool(scene: fn()) { scenarios.run(main, autostart: false, scene) }

test "a shopper who doesn't cancel, or would after it's settled, changes nothing" with scenarios {
  arguments = "--trace --seed {each(1..=3)}"
  cell = each("", "3000", "4294967295")
  rows = mixed_rows.map(row => "{row},{cell}")
  with_tool(() => {
    expect output_for(cancel_header, rows.map(row => row[..]), arguments)
      == output_for(plain_header, mixed_rows, arguments)
  })
}

// The real simulation, except that seed 3 restocks its first return again, seed 5 never settles its
// last, and under seed 9 the payment node's answers about the second aren't seen to arrive.
fn forged_run(
  plan: Plan,
  items: [Return],
  observe: fn(Tick, Event) fails io.Error,
) -> List<Record> {
  var records = simulation.run(plan, items, (tick, event) => {
    is_hidden = plan.seed == 9 and event is :of_return(1, :delivered(:reply(:from_payment(_)), _))
    if not is_hidden { observe(tick, event) }
  })

  if plan.seed == 3 { records[0].actions.push(:by_stock(:restocked)) }
  if plan.seed == 5 { records[items.size - 1].settled_at = none }
  records
}

fn with_forged_runs(scene: fn()) {
  scenarios.run(() => run_tool(forged_run), autostart: false, files: [("in.csv", example)], scene)
}

test "a rule that any seed broke is reported, and the exit code is 1" with scenarios {
  third = "seed 3: lamp was restocked twice\n"
  fifth = "seed 5: radio didn't settle in time\n"
  ninth = "seed 9: teapot was retried, reversed or settled while its refund was uncertain\n"
  (arguments, broken): (Str, Text) = each(
    ("--seed 3", third),
    ("--seed 3 --runs 2", third),
    ("--seed 2 --runs 2", third),
    ("--runs 6", third + fifth),
    ("--seed 9 --runs 2", ninth),
  )
  with_forged_runs(() => {
    ran = run_command("in.csv {arguments}")
    expect ran.exit_code == 1 and ran.stdout.ends_with("\nRULES WERE BROKEN:\n{broken}")
    expect not ran.stdout.contains(all_well)
  })
}

test "only the seeds that were asked for are run" with scenarios {
  with_forged_runs(() => {
    ran = run_command("in.csv {each("--runs 2", "--seed 4", "--seed 6 --runs 2")}")
    expect ran.exit_code == 0 and ran.stdout.ends_with(all_well)
  })
}

// The real simulation, except that its first return never settles, under any seed.
fn stuck_run(plan: Plan, items: [Return], observe: fn(Tick, Event) fails io.Error) -> List<Record> {
  var records = simulation.run(plan, items, observe)
  records[0].settled_at = none
  records
}

test "the seed after the last can be run alone, to repeat a broken rule" with scenarios {
  scenarios.run(() => run_tool(stuck_run), autostart: false, () => {
    broken = run_command("--seed 4294967295 --runs 2").stdout.lines().map(line => "{line}").last()
      else panic("a broken rule is printed")
    seed = broken.trim_prefix("seed ").cut(':').0
    alone = run_command("--seed {seed}")
    expect alone.exit_code == 1 and alone.stdout.ends_with("\n{broken}\n")
  })
}

test "a cancellation during restocking takes the item off the shelf, and sends it back"
    with scenarios {
  expect_output(
    cancel_header,
    ["lamp,25.00,fit,false,0,15"],
    "--faults-stop 0 --trace",
    """
           0            the faults stop
           0  lamp      coordinator opens the return
           0  lamp      coordinator sends "inspect"
           1  lamp      inspection gets "inspect" and finds the item fit
           1  lamp      inspection sends "fit"
          10  lamp      coordinator gets "fit"
          10  lamp      coordinator sends "restock"
          13  lamp      stock gets "restock" and shelves the item
          13  lamp      stock sends "shelved"
          15  lamp      shopper cancels
          15  lamp      coordinator sends "unstock"
          23  lamp      coordinator gets "shelved"
          23  lamp      stock gets "unstock" and takes the item off the shelf
          23  lamp      stock sends "withdrawn"
          26  lamp      coordinator gets "withdrawn"
          26  lamp      coordinator sends "send it back"
          31  lamp      inspection gets "send it back" and sends the item back to the shopper
          31  lamp      inspection sends "sent back"
          34  lamp      coordinator gets "sent back"
          34  lamp      SETTLED, undone: cancelled

      return  amount  item  attempts  settled  ending
      lamp     25.00  fit          0       34  undone: cancelled

         0  returns refunded
         0  of those, with the item held in the back room
         1  returns undone
      0.00  paid to cards
      0.00  issued as store credit
         8  messages sent
         0  messages lost
         0  messages repeated
         0  messages delayed
         0  crashes
         0  crashes between saving and sending
         0  refunds asked about that had been paid
         0  attempts asked about that hadn't arrived, and were voided
         0  late or repeated refund requests refused
         0  of those, refused after the return was undone

      """,
  )
}

test "only the returns whose shoppers cancel are undone" with scenarios {
  expect_output(
    cancel_header,
    ["lamp,25.00,fit,false,0,", "sofa,640.00,fit,true,0,14", "teapot,18.50,damaged,false,0,3"],
    "--faults-stop 0 --trace",
    """
           0            the faults stop
           0  lamp      coordinator opens the return
           0  lamp      coordinator sends "inspect"
           0  sofa      coordinator opens the return
           0  sofa      coordinator sends "inspect"
           0  teapot    coordinator opens the return
           0  teapot    coordinator sends "inspect"
           1  teapot    inspection gets "inspect" and finds the item damaged
           1  teapot    inspection sends "damaged"
           2  sofa      inspection gets "inspect" and finds the item fit
           2  sofa      inspection sends "fit"
           3  teapot    shopper cancels
           3  teapot    coordinator sends "send it back"
           4  teapot    coordinator gets "damaged"
           8  sofa      coordinator gets "fit"
           8  sofa      coordinator sends "restock"
           9  lamp      inspection gets "inspect" and finds the item fit
           9  lamp      inspection sends "fit"
           9  teapot    inspection gets "send it back" and sends the item back to the shopper
           9  teapot    inspection sends "sent back"
          13  sofa      stock gets "restock" and holds the item in the back room
          13  sofa      stock sends "held"
          13  lamp      coordinator gets "fit"
          13  lamp      coordinator sends "restock"
          14  sofa      shopper cancels
          14  sofa      coordinator sends "unstock"
          15  sofa      stock gets "unstock" and takes the item out of the back room
          15  sofa      stock sends "withdrawn"
          18  teapot    coordinator gets "sent back"
          18  teapot    SETTLED, undone: cancelled
          18  lamp      stock gets "restock" and shelves the item
          18  lamp      stock sends "shelved"
          21  sofa      coordinator gets "held"
          24  sofa      coordinator gets "withdrawn"
          24  sofa      coordinator sends "send it back"
          25  lamp      coordinator gets "shelved"
          25  lamp      coordinator sends "refund #1 of 25.00"
          29  sofa      inspection gets "send it back" and sends the item back to the shopper
          29  sofa      inspection sends "sent back"
          33  lamp      payment gets "refund #1 of 25.00" and PAYS 25.00
          33  lamp      payment sends "#1 paid"
          35  sofa      coordinator gets "sent back"
          35  sofa      SETTLED, undone: cancelled
          43  lamp      coordinator gets "#1 paid"
          43  lamp      SETTLED, refunded

      return  amount  item     attempts  settled  ending
      lamp     25.00  fit             1       43  refunded
      sofa    640.00  fit             0       35  undone: cancelled
      teapot   18.50  damaged         0       18  undone: cancelled

          1  returns refunded
          0  of those, with the item held in the back room
          2  returns undone
      25.00  paid to cards
       0.00  issued as store credit
         18  messages sent
          0  messages lost
          0  messages repeated
          0  messages delayed
          0  crashes
          0  crashes between saving and sending
          0  refunds asked about that had been paid
          0  attempts asked about that hadn't arrived, and were voided
          0  late or repeated refund requests refused
          0  of those, refused after the return was undone

      """,
  )
}

test "a cancellation comes before an answer at the same tick" with scenarios {
  expect_output(
    full_header,
    ["lamp,25.00,fit,false,0,10.00,true,500.00,10"],
    "--faults-stop 0 --trace",
    """
           0            the faults stop
           0  lamp      coordinator opens the return
           0  lamp      coordinator sends "inspect"
           1  lamp      inspection gets "inspect" and finds the item fit
           1  lamp      inspection sends "fit"
          10  lamp      shopper cancels
          10  lamp      coordinator sends "send it back"
          10  lamp      coordinator gets "fit"
          13  lamp      inspection gets "send it back" and sends the item back to the shopper
          13  lamp      inspection sends "sent back"
          23  lamp      coordinator gets "sent back"
          23  lamp      SETTLED, undone: cancelled

      return  amount  item  attempts  settled  ending
      lamp     25.00  fit          0       23  undone: cancelled

         0  returns refunded
         0  of those, with the item held in the back room
         1  returns undone
      0.00  paid to cards
      0.00  issued as store credit
         4  messages sent
         0  messages lost
         0  messages repeated
         0  messages delayed
         0  crashes
         0  crashes between saving and sending
         0  refunds asked about that had been paid
         0  attempts asked about that hadn't arrived, and were voided
         0  late or repeated refund requests refused
         0  of those, refused after the return was undone

      """,
  )
}

test "a cancellation changes no ending that's already decided" with scenarios {
  expect_output(
    cancel_header,
    ["lamp,25.00,fit,false,0,23", "radio,45.00,fit,false,3,55"],
    "--faults-stop 0 --trace",
    """
           0            the faults stop
           0  lamp      coordinator opens the return
           0  lamp      coordinator sends "inspect"
           0  radio     coordinator opens the return
           0  radio     coordinator sends "inspect"
           2  radio     inspection gets "inspect" and finds the item fit
           2  radio     inspection sends "fit"
           6  lamp      inspection gets "inspect" and finds the item fit
           6  lamp      inspection sends "fit"
           9  lamp      coordinator gets "fit"
           9  lamp      coordinator sends "restock"
          11  radio     coordinator gets "fit"
          11  radio     coordinator sends "restock"
          13  lamp      stock gets "restock" and shelves the item
          13  lamp      stock sends "shelved"
          13  radio     stock gets "restock" and shelves the item
          13  radio     stock sends "shelved"
          15  lamp      coordinator gets "shelved"
          15  lamp      coordinator sends "refund #1 of 25.00"
          19  lamp      payment gets "refund #1 of 25.00" and PAYS 25.00
          19  lamp      payment sends "#1 paid"
          22  lamp      coordinator gets "#1 paid"
          22  lamp      SETTLED, refunded
          23  radio     coordinator gets "shelved"
          23  radio     coordinator sends "refund #1 of 45.00"
          27  radio     payment gets "refund #1 of 45.00" and the card declines
          27  radio     payment sends "#1 declined"
          28  radio     coordinator gets "#1 declined"
          28  radio     coordinator sends "refund #2 of 45.00"
          37  radio     payment gets "refund #2 of 45.00" and the card declines
          37  radio     payment sends "#2 declined"
          38  radio     coordinator gets "#2 declined"
          38  radio     coordinator sends "refund #3 of 45.00"
          40  radio     payment gets "refund #3 of 45.00" and the card declines
          40  radio     payment sends "#3 declined"
          46  radio     coordinator gets "#3 declined"
          46  radio     coordinator sends "unstock"
          51  radio     stock gets "unstock" and takes the item off the shelf
          51  radio     stock sends "withdrawn"
          55  radio     shopper cancels
          61  radio     coordinator gets "withdrawn"
          61  radio     coordinator sends "send it back"
          65  radio     inspection gets "send it back" and sends the item back to the shopper
          65  radio     inspection sends "sent back"
          73  radio     coordinator gets "sent back"
          73  radio     SETTLED, undone: card declined

      return  amount  item  attempts  settled  ending
      lamp     25.00  fit          1       22  refunded
      radio    45.00  fit          3       73  undone: card declined

          1  returns refunded
          0  of those, with the item held in the back room
          1  returns undone
      25.00  paid to cards
       0.00  issued as store credit
         20  messages sent
          0  messages lost
          0  messages repeated
          0  messages delayed
          0  crashes
          0  crashes between saving and sending
          0  refunds asked about that had been paid
          0  attempts asked about that hadn't arrived, and were voided
          0  late or repeated refund requests refused
          0  of those, refused after the return was undone

      """,
  )
}

test "a late \"inspect\" does nothing to a cancelled return" with scenarios {
  expect_output(
    cancel_header,
    ["lamp,25.00,fit,false,0,30"],
    "--seed 677 --crashes 3 --faults-stop 300 --trace",
    """
          53  lamp      coordinator opens the return
          53  lamp      coordinator sends "inspect" (delayed until 327)
          83  lamp      shopper cancels
          83  lamp      coordinator sends "send it back" (lost)
         133  lamp      coordinator times out
         133  lamp      coordinator sends "send it back"
         134  lamp      inspection gets "send it back" and sends the item back to the shopper
         134  lamp      inspection sends "sent back"
         138  lamp      coordinator gets "sent back"
         138  lamp      SETTLED, undone: cancelled
         300            the faults stop
         327  lamp      inspection gets "inspect"
         327  lamp      inspection sends "sent back"
         333  lamp      coordinator gets "sent back"

      return  amount  item  attempts  settled  ending
      lamp     25.00  fit          0      138  undone: cancelled

         0  returns refunded
         0  of those, with the item held in the back room
         1  returns undone
      0.00  paid to cards
      0.00  issued as store credit
         5  messages sent
         1  messages lost
         0  messages repeated
         1  messages delayed
         0  crashes
         0  crashes between saving and sending
         0  refunds asked about that had been paid
         0  attempts asked about that hadn't arrived, and were voided
         0  late or repeated refund requests refused
         0  of those, refused after the return was undone

      """,
  )
}

test "a shopper who finds the coordinator down cancels 50 ticks later" with scenarios {
  expect_output(
    cancel_header,
    ["lamp,25.00,fit,false,0,30"],
    "--seed 1223 --crashes 3 --faults-stop 300 --trace",
    """
         132  lamp      coordinator opens the return
         132  lamp      coordinator is about to send "inspect"
         132            coordinator CRASHES
         210            coordinator restarts
         210  lamp      coordinator resumes the return
         210  lamp      coordinator sends "inspect" (lost)
         212  lamp      shopper cancels
         212  lamp      coordinator sends "send it back"
         219  lamp      inspection gets "send it back" and sends the item back to the shopper
         219  lamp      inspection sends "sent back"
         223  lamp      coordinator gets "sent back"
         223  lamp      SETTLED, undone: cancelled
         300            the faults stop

      return  amount  item  attempts  settled  ending
      lamp     25.00  fit          0      223  undone: cancelled

         0  returns refunded
         0  of those, with the item held in the back room
         1  returns undone
      0.00  paid to cards
      0.00  issued as store credit
         3  messages sent
         1  messages lost
         0  messages repeated
         0  messages delayed
         1  crashes
         1  crashes between saving and sending
         0  refunds asked about that had been paid
         0  attempts asked about that hadn't arrived, and were voided
         0  late or repeated refund requests refused
         0  of those, refused after the return was undone

      """,
  )
}

test "a crash just after a cancellation doesn't forget it" with scenarios {
  expect_output(
    cancel_header,
    ["lamp,25.00,fit,false,0,30"],
    "--seed 1090 --crashes 3 --faults-stop 300 --trace",
    """
          54  lamp      coordinator opens the return
          54  lamp      coordinator sends "inspect" (lost)
          84  lamp      shopper cancels
          84  lamp      coordinator is about to send "send it back"
          84            coordinator CRASHES
         300            the faults stop
         331            coordinator restarts
         331  lamp      coordinator resumes the return
         331  lamp      coordinator sends "send it back"
         341  lamp      inspection gets "send it back" and sends the item back to the shopper
         341  lamp      inspection sends "sent back"
         343  lamp      coordinator gets "sent back"
         343  lamp      SETTLED, undone: cancelled

      return  amount  item  attempts  settled  ending
      lamp     25.00  fit          0      343  undone: cancelled

         0  returns refunded
         0  of those, with the item held in the back room
         1  returns undone
      0.00  paid to cards
      0.00  issued as store credit
         3  messages sent
         1  messages lost
         0  messages repeated
         0  messages delayed
         1  crashes
         1  crashes between saving and sending
         0  refunds asked about that had been paid
         0  attempts asked about that hadn't arrived, and were voided
         0  late or repeated refund requests refused
         0  of those, refused after the return was undone

      """,
  )
}
