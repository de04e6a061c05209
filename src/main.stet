// The command that drives the simulation. It exits with 1 if a rule was broken, with 2 for a
// mistake on the command line or in the file, and with 3 if output was lost.
import cli
import io
import system
import ./audit { Conduct }
import ./events { Event }
import ./made_up
import ./names
import ./network { Faults, Percent, Tick }
import ./report
import ./returns { Return }
import ./returns_file
import ./simulation { Plan, Record }
import ./story
import ./tally { Tally }

type Seed = u32
type Runs = u32 where it >= 1

// Simulates the refund of returned goods, over a faulty network and on nodes that crash.
data Options {
  file: cli.File?,           // a CSV file of returns, in place of made-up ones
  seed: Seed = 1,            // the same seed gives the same run
  runs: Runs = 1,            // how many seeds to try, counting up from --seed
  returns: u32 = 8,          // how many returns to make up, if there's no FILE
  loss: Percent = 20,        // the chance that a message is lost
  repeat: Percent = 20,      // the chance that a message arrives twice
  delay: Percent = 20,       // the chance that a message is delayed
  crashes: u32 = 12,         // how many times to try to crash a node
  faults_stop: u32 = 2_000,  // the tick at which the faults stop
  trace: Bool,               // print every event
  follow: Text?,             // print the events of one return, and the crashes
} where runs == 1 or (not trace and follow is none), "--trace and --follow are for a single run"

Options is cli.Cli {
  file as "FILE",
  loss as "--loss PERCENT",
  repeat as "--repeat PERCENT",
  delay as "--delay PERCENT",
  faults_stop as "--faults-stop TICK",
  follow as "--follow NAME"
}

fn Options.plan(self, seed: Seed) -> Plan {
  faults = Faults { loss: @loss, repeat: @repeat, delay: @delay }
  Plan { seed, faults, crashes: @crashes, faults_stop: @faults_stop }
}

// The position of the return to follow, or none without --follow.
fn Options.followed(self, items: [Return]) -> Size? {
  name = try @follow
  names.find(items.map(item => item.name[..]), name)
    else fail cli.invalid("refund-saga", "--follow: there's no return named {name}")
}

fn Options.shows(self, event: Event, followed: Size?) -> Bool {
  if followed is none { return @trace }
  if event is :of_return(index, _) { index == followed } else { true }
}

fn read_returns(file: cli.File?) -> List<Return>? {
  named = try file
  returns_file.parse(io.read_text(named.path()))
}

// Runs one seed, and returns the rules that it broke.
fn run_seed(
  options: Options,
  seed: Seed,
  items: [Return],
  edit tally: Tally,
  simulate: fn(Plan, [Return], fn(Tick, Event) fails io.Error) -> List<Record> fails io.Error,
  print: fn([u8]) fails io.Error,
) -> List<Text> {
  plan = options.plan(seed)
  followed = options.followed(items)
  var conducts = List.filled(items.size, Conduct())
  records = simulate(plan, items, (tick, event) => {
    if event is :of_return(index, step) { conducts[index].observe(step) }
    tally.observe(event)
    if options.shows(event, followed) { print(story.line(tick, event, items)) }
  })

  if options.trace or options.follow is not none { print("\n") }
  if options.runs == 1 { print("{report.endings(items, records)}\n") }
  report.violations(plan, items, records, conducts)
}

// Whether this seed's run was audited, with all the returns that were listed or asked for.
spec fn was_audited(seed: Seed, count: Int) -> Bool {
  any report.violations(plan, items, _, _) returned _ { plan.seed == seed and items.size == count }
}

spec fn has_passed_audits(count: Int) -> Bool {
  report.violations.calls.size == count
    and every report.violations returned broken { broken.is_empty() }
}

// Runs every seed, and returns the rules that they broke.
fn run_seeds(
  options: Options,
  listed: List<Return>?,
  simulate: fn(Plan, [Return], fn(Tick, Event) fails io.Error) -> List<Record> fails io.Error,
  print: fn([u8]) fails io.Error,
) -> List<Text> {
  // An empty result means that there was an audit for each seed, and that none found anything.
  claim if succeeds and result.is_empty() { has_passed_audits(options.runs) } except [
    simulate,
    print,
  ]

  claim if succeeds {
    every run in 0..options.runs {
      was_audited(options.seed +% run, listed?.size else Int(options.returns))
    }
  } except [simulate, print]

  // A broken rule is reported under a seed that --seed accepts, so that the run can be repeated.
  claim before report.violations(plan, _, _, _) { Seed.of(plan.seed) is not none } except [
    simulate,
    print,
  ]

  var violations = List<Text>(), tally = Tally()
  for run in 0..options.runs {
    seed = options.seed +% run
    items = listed else made_up.generate(seed, options.returns)
    violations.append(run_seed(options, seed, items, edit tally, simulate, print))
  }

  print("{tally.summary()}\n{report.verdict(violations)}")
  violations
}

// The real nodes never break a rule, so tests pass a `simulate` that forges a run which does.
fn run_tool(
  simulate: fn(Plan, [Return], fn(Tick, Event) fails io.Error) -> List<Record> fails io.Error,
) -> u8 {
  // Once the seeds have been run, the exit code is 0 only if no rule was broken.
  claim if result == 0 {
    not run_seeds called or (last run_seeds returned broken and broken.is_empty())
  } except [simulate]

  options = cli.read<Options>("refund-saga") catch e { return cli.report(e) }
  listed = read_returns(options.file) catch e {
    return io.report(2, "refund-saga: {system.unquoted_line("{e}")}")
  }

  var violations = List<Text>()
  io.with_stdout(print => { violations = run_seeds(options, listed, simulate, print) }) catch e {
    return match e {
      cli.Error(mistake) => cli.report(mistake)
      io.Error(reason) => io.report(3, "refund-saga: output was lost: {reason}")
    }
  }

  if violations.is_empty() { 0 } else { 1 }
}

fn main() -> u8 {
  claim last run_tool returned code and result == code

  run_tool(simulation.run)
}
