// Tells a simulation's events in words, a line for each.
import ./cluster { Action }
import ./events { Event, Step }
import ./messages { Message }
import ./network { Tick }
import ./report
import ./returns { Return }

pub fn line(tick: Tick, event: Event, items: [Return]) -> Text {
  (name, text): (Str, Text) = match event {
    :of_return(index, step) => (items[index].name, describe_step(tick, step))
    :crashed(node) => ("", "{node.name} CRASHES")
    :restarted(node) => ("", "{node.name} restarts")
    :faults_stopped => ("", "the faults stop")
  }

  "{"{tick}".pad_start(6)}  {name.pad_end(8)}  {text}\n"
}

fn describe_step(tick: Tick, step: Step) -> Text {
  match step {
    :opened => "coordinator opens the return"
    :sent(message, travel_times) =>
      "{message.sender().name} sends {quote(message)}{describe_fate(tick, travel_times)}"
    :delivered(message, some(action)) =>
      "{message.recipient().name} gets {quote(message)} and {describe_action(action)}"
    :delivered(message, none) if message is :request(:to_payment(:refund(_, _))) =>
      "payment gets {quote(message)} and REFUSES it: that attempt is closed"
    :delivered(message, none) => "{message.recipient().name} gets {quote(message)}"
    :unsent(message) => "{message.sender().name} is about to send {quote(message)}"
    :missed(message) => "{message.recipient().name} is down, and misses {quote(message)}"
    :timed_out => "coordinator times out"
    :resumed => "coordinator resumes the return"
    :cancelled => "shopper cancels"
    :settled(ending) => "SETTLED, {report.describe_ending(ending)}"
  }
}

fn describe_fate(tick: Tick, travel_times: [Tick]) -> Text {
  if travel_times.is_empty() { return " (lost)" }
  var faults = List<Text>()
  if travel_times.size > 1 { faults.push("repeated") }
  for time in travel_times {
    if network.is_delayed(time) { faults.push("delayed until {tick + time}") }
  }

  if faults.is_empty() { "" } else { " ({faults.join(", ")})" }
}

fn quote(message: Message) -> Text {
  words: Text = match message {
    :request(:to_inspection(:inspect)) => "inspect"
    :request(:to_inspection(:send_back)) => "send it back"
    :request(:to_stock(request)) => request.name
    :request(:to_payment(:refund(attempt, amount))) => "refund #{attempt} of {amount}"
    :request(:to_payment(:resolve(attempt))) => "how did #{attempt} end?"
    :request(:to_credit(:reserve(amount))) => "reserve {amount}"
    :request(:to_credit(:issue(amount))) => "issue {amount}"
    :request(:to_credit(:unreserve)) => "unreserve"
    :reply(:from_inspection(:unseen) | :from_credit(:unseen)) => "unseen"
    :reply(:from_inspection(:inspected(condition))) => condition.name
    :reply(:from_inspection(:sent_back)) => "sent back"
    :reply(:from_stock(status)) => status.name
    :reply(:from_payment(status)) => "#{status.attempt} {status.outcome.name}"
    :reply(:from_credit(:reserved(amount))) => "reserved {amount}"
    :reply(:from_credit(:refused(_))) => "refused"
    :reply(:from_credit(:issued(amount))) => "issued {amount}"
    :reply(:from_credit(:freed)) => "freed"
  }

  "\"{words}\""
}

fn describe_action(action: Action) -> Text {
  match action {
    :by_inspection(:found(condition)) => "finds the item {condition.name}"
    :by_inspection(:sent_item_back) => "sends the item back to the shopper"
    :by_stock(:restocked) => "shelves the item"
    :by_stock(:unstocked) => "takes the item off the shelf"
    :by_stock(:held_item) => "holds the item in the back room"
    :by_stock(:released_item) => "takes the item out of the back room"
    :by_payment(:paid_out(amount)) => "PAYS {amount}"
    :by_payment(:card_declined) => "the card declines"
    :by_payment(:voided_attempt) => "voids the attempt"
    :by_credit(:reserved_credit(_)) => "reserves it"
    :by_credit(:over_limit(_)) => "finds it over the limit"
    :by_credit(:issued_credit(amount)) => "ISSUES {amount}"
    :by_credit(:freed_credit(amount)) => "frees {amount}"
  }
}
