// What each option does, and the mistakes that a command line can have.
import server/scenarios { run_command, write_file }
import ../made_up
import ../main { with_tool }
import ../network { Faults }
import ../samples { example, plain_header }
import ../simulation { Plan }
import ../story
import ../tally
import ./helpers { all_well, expect_output, total }

test "a run lists each return's ending, and repeats exactly" with scenarios {
  with_tool(() => {
    ran = run_command("--seed 5 --returns 3")
    expect ran.exit_code == 0 and ran.stdout.ends_with(all_well)
    expect ran.stdout.lines().count(line => line.contains(".") and line.starts_with("r")) == 3
    expect ran == run_command("--seed 5 --returns 3")
    expect ran != run_command("--seed 6 --returns 3")
  })
}

test "the ends of the options' ranges work" with scenarios {
  arguments = each(
    "--returns 0",
    "--faults-stop 0",
    "--loss 100",
    "--loss 0 --repeat 100 --delay 100",
    "--seed 4294967295 --loss 0 --faults-stop 4294967295",
  )
  with_tool(() => { expect run_command(arguments).stdout.ends_with(all_well) })
}

test "a mistake on the command line exits with 2" with scenarios {
  arguments = each(
    "--loss 101",
    "--delay -1",
    "--returns -1",
    "--seed x",
    "--runs 0",
    "--runs 2 --trace",
    "--follow r9",
    "--unknown",
    "missing.csv",
  )
  with_tool(() => {
    ran = run_command(arguments)
    expect ran.exit_code == 2 and ran.stdout == ""
  })
}

test "a trace only adds lines, and following a return picks some of them" with scenarios {
  with_tool(() => {
    plain = run_command("--returns 2").stdout
    traced = run_command("--returns 2 --trace").stdout
    expect traced.ends_with(plain) and traced.count("SETTLED") == 2
    expect run_command("--returns 2 --follow r2").stdout.lines()
      == traced.lines().filter(line => not line.contains("  r1  "))
  })
}

test "each fault option causes its own fault, and no other" with scenarios {
  faults = [
    ("--loss", "messages lost"),
    ("--repeat", "messages repeated"),
    ("--delay", "messages delayed"),
    ("--crashes", "crashes"),
  ]
  chosen = each(0..4)
  arguments = List.filled_by(4, at => "{faults[at].0} {if at == chosen { 50 } else { 0 }}")
  with_tool(() => {
    output = run_command(arguments.join(" ")).stdout
    for at, (_, label) in faults { expect (total(output, label) > 0) == (at == chosen) }
  })
}

fn trace_of(plan: Plan, count: Size) -> Text {
  items = made_up.generate(plan.seed, count)
  var lines = ""
  _ = simulation.run(plan, items, (tick, event) => lines.add(story.line(tick, event, items)))
  lines
}

test "every option reaches the simulation as it was given" with scenarios {
  arguments = "--seed 9 --returns 3 --loss 15 --repeat 35 --delay 55 --crashes 5 --faults-stop 700"
  faults = Faults { loss: 15, repeat: 35, delay: 55 }
  expected = trace_of(Plan { seed: 9, faults, crashes: 5, faults_stop: 700 }, 3)
  with_tool(() => {
    expect run_command("{arguments} --trace").stdout.starts_with("{expected}\n")
  })
}

test "several runs are the runs of their seeds" with scenarios {
  with_tool(() => {
    both = run_command("--seed 7 --runs 2").stdout
    (first, second) = (run_command("--seed 7").stdout, run_command("--seed 8").stdout)
    for count in tally.Count.all {
      expect total(both, count.label) == total(first, count.label) + total(second, count.label)
    }
  })
}

test "with a file, --returns is ignored" with scenarios {
  with_tool(() => {
    write_file("returns.csv", example)
    expect run_command("returns.csv --returns 1") == run_command("returns.csv")
  })
}

test "the runs go on past the last seed" with scenarios {
  expect_output(
    plain_header,
    ["lamp,25.00,fit,false,0", "radio,45.00,fit,false,3"],
    "--seed 4294967295 --runs 2",
    """
          2  returns refunded
          0  of those, with the item held in the back room
          2  returns undone
      50.00  paid to cards
       0.00  issued as store credit
        113  messages sent
         18  messages lost
         17  messages repeated
         17  messages delayed
         16  crashes
          4  crashes between saving and sending
          0  refunds asked about that had been paid
          4  attempts asked about that hadn't arrived, and were voided
          4  late or repeated refund requests refused
          0  of those, refused after the return was undone

      """,
  )
}
