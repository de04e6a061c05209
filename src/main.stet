// The command that drives the simulation. It exits with 1 if a rule was broken, with 2 for a
// mistake on the command line, and with 3 if output was lost.
import cli
import io
import ./network { Faults, Percent }
import ./report
import ./returns
import ./simulation { Plan }

// Simulates the refund of returned goods, over a faulty network and on nodes that crash.
data Options {
  seed: u32 = 1,             // the same seed gives the same run
  returns: u32 = 8,          // how many returns to make up
  loss: Percent = 20,        // the chance that a message is lost
  repeat: Percent = 20,      // the chance that a message arrives twice
  delay: Percent = 20,       // the chance that a message is delayed
  crashes: u32 = 12,         // how many times to try to crash a node
  faults_stop: u32 = 2_000,  // the tick at which the faults stop
}

Options is cli.Cli {
  loss as "--loss PERCENT",
  repeat as "--repeat PERCENT",
  delay as "--delay PERCENT",
  faults_stop as "--faults-stop TICK"
}

fn Options.plan(self, seed: Int) -> Plan {
  faults = Faults { loss: @loss, repeat: @repeat, delay: @delay }
  Plan { seed, faults, crashes: @crashes, faults_stop: @faults_stop }
}

// Returns the rules that were broken.
fn run(options: Options, print: fn([u8]) fails io.Error) -> List<Text> {
  plan = options.plan(options.seed)
  items = returns.generate(plan.seed, options.returns)
  records = simulation.run(plan, items, (_, _) => {})
  print(report.endings(items, records))
  report.violations(plan, items, records)
}

fn main() -> u8 {
  options = cli.read<Options>("refund-saga") catch e { return cli.report(e) }
  var violations = List<Text>()
  io.with_stdout(print => {
    violations = run(options, print)
    print("\n{report.verdict(violations)}")
  }) catch e {
    return io.report(3, "refund-saga: output was lost: {e}")
  }

  if violations.is_empty() { 0 } else { 1 }
}
