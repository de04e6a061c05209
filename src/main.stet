// The command that drives the simulation. It exits with 1 if a rule was broken, with 2 for a
// mistake on the command line, and with 3 if output was lost.
import cli
import io
import ./events { Event }
import ./network { Faults, Percent }
import ./report
import ./returns { Return }
import ./simulation { Plan }
import ./story

// Simulates the refund of returned goods, over a faulty network and on nodes that crash.
data Options {
  seed: u32 = 1,             // the same seed gives the same run
  returns: u32 = 8,          // how many returns to make up
  loss: Percent = 20,        // the chance that a message is lost
  repeat: Percent = 20,      // the chance that a message arrives twice
  delay: Percent = 20,       // the chance that a message is delayed
  crashes: u32 = 12,         // how many times to try to crash a node
  faults_stop: u32 = 2_000,  // the tick at which the faults stop
  trace: Bool,               // print every event
  follow: Text?,             // print the events of one return, and the crashes
}

Options is cli.Cli {
  loss as "--loss PERCENT",
  repeat as "--repeat PERCENT",
  delay as "--delay PERCENT",
  faults_stop as "--faults-stop TICK",
  follow as "--follow NAME"
}

fn Options.plan(self, seed: Int) -> Plan {
  faults = Faults { loss: @loss, repeat: @repeat, delay: @delay }
  Plan { seed, faults, crashes: @crashes, faults_stop: @faults_stop }
}

fn Options.shows(self, event: Event, items: [Return]) -> Bool {
  name = @follow else return @trace
  if event is :of_return(index, _) { items[index].name == name } else { true }
}

// Returns the rules that were broken.
fn run(options: Options, print: fn([u8]) fails io.Error) -> List<Text> {
  plan = options.plan(options.seed)
  items = returns.generate(plan.seed, options.returns)
  if options.follow is some(name) and not items.any(item => item.name == name) {
    fail cli.invalid("refund-saga", "--follow: there's no return named {name}")
  }

  records = simulation.run(plan, items, (tick, event) => {
    if options.shows(event, items) { print(story.line(tick, event, items)) }
  })

  if options.trace or options.follow is not none { print("\n") }
  print(report.endings(items, records))
  report.violations(plan, items, records)
}

fn main() -> u8 {
  options = cli.read<Options>("refund-saga") catch e { return cli.report(e) }
  var violations = List<Text>()
  io.with_stdout(print => {
    violations = run(options, print)
    print("\n{report.verdict(violations)}")
  }) catch e {
    return match e {
      cli.Error(mistake) => cli.report(mistake)
      io.Error(reason) => io.report(3, "refund-saga: output was lost: {reason}")
    }
  }

  if violations.is_empty() { 0 } else { 1 }
}
