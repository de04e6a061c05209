// Counts what happened in one run or many. A run that breaks no rule only means something if it
// met the hard cases, so those are counted too.
import unicode
import ./events { Event, Step }
import ./messages { Node }
import ./network

pub table Count  | label: Str {
  refunded       | "returns refunded"
  held           | "of those, with the item held in the back room"
  undone         | "returns undone"
  sent           | "messages sent"
  lost           | "messages lost"
  repeated       | "messages repeated"
  delayed        | "messages delayed"
  crashes        | "crashes"
  unsent         | "crashes between saving and sending"
  found_paid     | "refunds asked about that had been paid"
  voided         | "attempts asked about that hadn't arrived, and were voided"
  refused        | "late or repeated refund requests refused"
  refused_undone | "of those, refused after the return was undone"
}

// As much of a return's past as the hard cases depend on.
type Progress = open | paid(attempt: Int) | asked_after_paying | undone

// Two amounts can add up to more than a Money holds. It would take 2^64 of them to fill this.
type Cents = i128

pub type Tally {
  counts: Map<Count, Int>,
  progress: Map<Size, Progress>,
  compensated: Set<(Size, Node)> = Set(),  // Each return's nodes that have had their compensation.
  card_cents: Cents = 0,
  credit_cents: Cents = 0,
  has_just_saved: Bool = false,  // In the latest step, which is the one that any sending follows.
}

pub fn Tally.new() -> Tally { Tally { counts: Map(), progress: Map() } }

pub fn Tally.of(self, count: Count) -> Int { @counts.get(count) else 0 }

pub fn Tally.observe(edit self, event: Event) {
  match event {
    :of_return(index, step) => @observe_step(index, step)
    :crashed(_) => @counts.increment(:crashes)
    :restarted(_) | :faults_stopped => {}
  }
}

// Inlining this saves about 3% of a run's time.
inline fn Tally.observe_step(edit self, index: Size, step: Step) {
  match step {
    :opened => {
      @progress[index] = :open
      for node in [Node.stock, :credit] { @compensated.swap_remove((index, node)) }
    }
    :sent(_, travel_times) => {
      @counts.increment(:sent)
      if travel_times.is_empty() { @counts.increment(:lost) }
      if travel_times.size > 1 { @counts.increment(:repeated) }
      if travel_times.any(network.is_delayed) { @counts.increment(:delayed) }
    }
    :unsent(_) => if @has_just_saved { @counts.increment(:unsent) }
    :delivered(
      :request(:to_payment(:refund(attempt, _))),
      some(:by_payment(:paid_out(amount))),
    ) => {
      @progress[index] = :paid(attempt)
      @card_cents += amount.units
    }
    :delivered(_, some(:by_credit(:issued_credit(amount)))) => @credit_cents += amount.units
    :delivered(_, some(:by_payment(:voided_attempt))) => @counts.increment(:voided)
    :delivered(:request(:to_payment(:resolve(attempt))), none)
        if @progress[index] == :paid(attempt) => {
      @progress[index] = :asked_after_paying
      @counts.increment(:found_paid)
    }
    :delivered(:request(:to_payment(:refund(_, _))), none) => {
      @counts.increment(:refused)
      if @progress[index] == :undone { @counts.increment(:refused_undone) }
    }
    :settled(ending) if ending.stage == :refunded => {
      @counts.increment(:refunded)
      if ending.stock == :held { @counts.increment(:held) }
    }
    :settled(_) => {
      @progress[index] = :undone
      @counts.increment(:undone)
    }
    :delivered(_, _) | :missed(_) | :timed_out | :resumed | :cancelled => {}
  }

  // The coordinator only sends after an answer or a cancellation if that changed its saga.
  @has_just_saved = step is :opened | :cancelled | :delivered(_, some(_)) | :delivered(:reply(_), _)

  // A node saves the first of these even if it overtook its step, and so has nothing to undo.
  if step is :delivered(message, _)
      and message is :request(:to_stock(:unstock) | :to_credit(:unreserve)) {
    @has_just_saved = @compensated.add((index, message.recipient()))
  }
}

pub fn Tally.summary(self) -> Text {
  var rows = List<List<Text>>()
  for count in Count.all {
    rows.push([@of(count).with_commas(), count.label])
    if count == :undone {
      rows.push([money_text(@card_cents), "paid to cards"])
      rows.push([money_text(@credit_cents), "issued as store credit"])
    }
  }

  unicode.format_table(rows, [:right])
}

fn money_text(cents: Cents) -> Text { "{cents / 100}.{Int(cents % 100).zero_pad(2)}".with_commas() }
