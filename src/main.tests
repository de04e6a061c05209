// What the command does about a broken rule, which takes a forged run. Its other tests are in
// src/command.
import server/scenarios { run_command, write_file }
import ./command/helpers { all_well }
import ./samples { example }

// Runs the real main on a simulated machine. Only this file can name main, so the others call this.
pub fn with_tool(scene: fn()) { scenarios.run(main, autostart: false, scene) }

// The real simulation, except that seed 3 restocks its first return again, seed 5 never settles its
// last, and under seed 9 the payment node's answers about the second aren't seen to arrive.
fn forged_run(
  plan: Plan,
  items: [Return],
  observe: fn(Tick, Event) fails io.Error,
) -> List<Record> {
  var records = simulation.run(plan, items, (tick, event) => {
    is_hidden = plan.seed == 9 and event is :of_return(1, :delivered(:reply(:from_payment(_)), _))
    if not is_hidden { observe(tick, event) }
  })

  if plan.seed == 3 { records[0].actions.push(:by_stock(:restocked)) }
  if plan.seed == 5 { records[items.size - 1].settled_at = none }
  records
}

fn with_forged_runs(scene: fn()) {
  scenarios.run(() => run_tool(forged_run), autostart: false, files: [("in.csv", example)], scene)
}

test "a rule that any seed broke is reported, and the exit code is 1" with scenarios {
  third = "seed 3: lamp was restocked twice\n"
  fifth = "seed 5: radio didn't settle in time\n"
  ninth = "seed 9: teapot was retried, reversed or settled while its refund was uncertain\n"
  (arguments, broken): (Str, Text) = each(
    ("--seed 3", third),
    ("--seed 3 --runs 2", third),
    ("--seed 2 --runs 2", third),
    ("--runs 6", third + fifth),
    ("--seed 9 --runs 2", ninth),
  )
  with_forged_runs(() => {
    ran = run_command("in.csv {arguments}")
    expect ran.exit_code == 1 and ran.stdout.ends_with("\nRULES WERE BROKEN:\n{broken}")
    expect not ran.stdout.contains(all_well)
  })
}

test "only the seeds that were asked for are run" with scenarios {
  with_forged_runs(() => {
    ran = run_command("in.csv {each("--runs 2", "--seed 4", "--seed 6 --runs 2")}")
    expect ran.exit_code == 0 and ran.stdout.ends_with(all_well)
  })
}

// The real simulation, except that its first return never settles, under any seed.
fn stuck_run(plan: Plan, items: [Return], observe: fn(Tick, Event) fails io.Error) -> List<Record> {
  var records = simulation.run(plan, items, observe)
  records[0].settled_at = none
  records
}

test "the seed after the last can be run alone, to repeat a broken rule" with scenarios {
  scenarios.run(() => run_tool(stuck_run), autostart: false, () => {
    broken = run_command("--seed 4294967295 --runs 2").stdout.lines().map(line => "{line}").last()
      else panic("a broken rule is printed")
    seed = broken.trim_prefix("seed ").cut(':').0
    alone = run_command("--seed {seed}")
    expect alone.exit_code == 1 and alone.stdout.ends_with("\n{broken}\n")
  })
}
