import ./cluster { Ending }
import ./made_up
import ./messages { Message }
import ./network { Faults }
import ./returns { Return }
import ./simulation { Plan }

test "a healthy run meets no hard case" {
  var tally = Tally()
  items = [
    Return { name: "lamp", amount: 25.00 },
    Return { name: "rug", amount: 9.00, declines: 3 },
  ]
  _ = simulation.run(Plan { seed: 1, faults_stop: 0 }, items, (_, event) => tally.observe(event))
  expect Count.all.map(count => tally.of(count)) == [1, 0, 1, 6 + 14, 0, 0, 0, 0, 0, 0, 0, 0, 0]
}

test "stormy runs meet every hard case" {
  var tally = Tally()
  faults = Faults { loss: 20, repeat: 20, delay: 20 }
  for seed in 1..=20 {
    plan = Plan { seed, faults, crashes: 12, faults_stop: 2_000 }
    _ = simulation.run(plan, made_up.generate(seed, 8), (_, event) => tally.observe(event))
  }

  expect tally.of(:refunded) + tally.of(:undone) == 160
  for count in Count.all { expect tally.of(count) > 0 }
}

// test/run.sh takes these counts as evidence, so an easy case mustn't pass for a hard one.
test "a hard case is counted only when it happens" {
  refund = Step.delivered(:request(:to_payment(:refund(1, 25.00))), none)
  old_question = Step.delivered(:request(:to_payment(:resolve(1))), none)
  question = Step.delivered(:request(:to_payment(:resolve(2))), none)
  payment = Step.delivered(:request(:to_payment(:refund(2, 25.00))), :by_payment(:paid_out(25.00)))
  (steps, expected): (List<Step>, List<Int>) = each(
    ([old_question, refund], [0, 1, 0]),
    ([payment, refund], [0, 1, 0]),
    ([payment, old_question, old_question], [0, 0, 0]),
    ([payment, old_question, question, question], [1, 0, 0]),
    ([payment, :missed(:request(:to_payment(:resolve(2))))], [0, 0, 0]),
    ([payment, :settled(Ending { stage: :refunded, stock: :shelved }), question], [1, 0, 0]),
    ([:settled(Ending { stage: :undone, stock: :withdrawn }), old_question, refund], [0, 1, 1]),
  )
  var tally = Tally()
  tally.observe(:of_return(0, :opened))
  for step in steps { tally.observe(:of_return(0, step)) }
  expect [Count.found_paid, :refused, :refused_undone].map(count => tally.of(count)) == expected
}

test "a crash before a reminder isn't one between saving and sending" {
  var tally = Tally()
  inspect = Message.request(:to_inspection(:inspect))
  for step in [Step.opened, :sent(inspect, []), :timed_out, :unsent(inspect)] {
    tally.observe(:of_return(0, step))
  }

  expect tally.of(:unsent) == 0
}

test "a crash after saving an early compensation is counted in each run, but not after a repeat" {
  (request, reply): (Message, Message) = each(
    (:request(:to_stock(:unstock)), :reply(:from_stock(:withdrawn))),
    (:request(:to_credit(:unreserve)), :reply(:from_credit(:freed))),
  )
  (arrives, crashes) = (Step.delivered(request, none), Step.unsent(reply))
  var tally = Tally()
  for run in 1..=2 {
    for step in [Step.opened, arrives, crashes, arrives, crashes] {
      tally.observe(:of_return(0, step))
    }

    expect tally.of(:unsent) == run
  }
}

expect money_text(0) == "0.00" and money_text(5) == "0.05" and money_text(999_99) == "999.99"
expect money_text(1_234_50) == "1,234.50"
