// Counts what happened in one run or many. A run that breaks no rule only means something if it
// met the hard cases, so those are counted too.
import unicode
import ./events { Event, Step }
import ./messages { Node }
import ./network

pub table Count  | is_ending: Bool | label: Str {
  refunded       | true            | "returns refunded"
  held           | true            | "of those, with the item held in the back room"
  undone         | true            | "returns undone"
  sent           | false           | "messages sent"
  lost           | false           | "messages lost"
  repeated       | false           | "messages repeated"
  delayed        | false           | "messages delayed"
  crashes        | false           | "crashes"
  unsent         | false           | "crashes between saving and sending"
  found_paid     | false           | "refunds asked about that had been paid"
  voided         | false           | "attempts asked about that hadn't arrived, and were voided"
  refused        | false           | "late or repeated refund requests refused"
  refused_undone | false           | "of those, refused after the return was undone"
}

// As much of a return's past as the hard cases depend on.
type Progress = open | paid(attempt: Int) | asked_after_paying | undone

// Two amounts can add up to more than a Money holds. It would take 2^64 of them to fill this.
type Cents = i128

pub type Tally {
  counts: Map<Count, Int>,
  progress: Map<Size, Progress>,
  saves: Saves = Saves {},
  card_cents: Cents = 0,
  credit_cents: Cents = 0,
}

pub fn Tally.new() -> Tally { Tally { counts: Map(), progress: Map() } }

pub fn Tally.of(self, count: Count) -> Int { @counts.get(count) else 0 }

pub fn Tally.observe(edit self, event: Event) {
  match event {
    :of_return(index, step) => {
      @count_step(step)
      @add_money(step)
      @follow_refund(index, step)
      @saves.observe(index, step)  // This is last, since `count_step` asks about the step before.
    }
    :crashed(_) => @counts.increment(:crashes)
    :restarted(_) | :faults_stopped => {}
  }
}

// This and the other three that see every step are inlined for speed.
inline fn Tally.count_step(edit self, step: Step) {
  match step {
    :sent(_, travel_times) => {
      @counts.increment(:sent)
      if travel_times.is_empty() { @counts.increment(:lost) }
      if travel_times.size > 1 { @counts.increment(:repeated) }
      if travel_times.any(network.is_delayed) { @counts.increment(:delayed) }
    }
    :unsent(_) => if @saves.has_just_saved { @counts.increment(:unsent) }
    :settled(ending) if ending.stage == :refunded => {
      @counts.increment(:refunded)
      if ending.stock == :held { @counts.increment(:held) }
    }
    :settled(_) => @counts.increment(:undone)
    :opened | :delivered(_, _) | :missed(_) | :timed_out | :resumed | :cancelled => {}
  }
}

inline fn Tally.add_money(edit self, step: Step) {
  match step {
    :delivered(_, some(:by_payment(:paid_out(amount)))) => @card_cents += amount.units
    :delivered(_, some(:by_credit(:issued_credit(amount)))) => @credit_cents += amount.units
    else => {}
  }
}

// Counts the hard cases that a return's refund meets at the payment node.
inline fn Tally.follow_refund(edit self, index: Size, step: Step) {
  match step {
    :opened => @progress[index] = :open
    :delivered(:request(:to_payment(request)), action) => match (request, action) {
      (:refund(attempt, _), some(:by_payment(:paid_out(_)))) => @progress[index] = :paid(attempt)
      (:refund(_, _), none) => {
        @counts.increment(:refused)
        if @progress[index] == :undone { @counts.increment(:refused_undone) }
      }
      (:resolve(_), some(:by_payment(:voided_attempt))) => @counts.increment(:voided)
      (:resolve(attempt), none) if @progress[index] == :paid(attempt) => {
        @progress[index] = :asked_after_paying
        @counts.increment(:found_paid)
      }
      else => {}
    }
    :settled(ending) if ending.stage == :undone => @progress[index] = :undone
    else => {}
  }
}

pub fn Tally.summary(self) -> Text {
  endings = @rows(Count.all.filter(count => count.is_ending))
  money: List<List<Text>> = [
    [money_text(@card_cents), "paid to cards"],
    [money_text(@credit_cents), "issued as store credit"],
  ]
  others = @rows(Count.all.filter(count => not count.is_ending))
  unicode.format_table(endings + money + others, [:right])
}

fn Tally.rows(self, counts: [Count]) -> List<List<Text>> {
  counts.map(count => [@of(count).with_commas(), count.label])
}

fn money_text(cents: Cents) -> Text { "{cents / 100}.{Int(cents % 100).zero_pad(2)}".with_commas() }

// Works out whether a node has just saved something new, which no event says.
type Saves {
  has_just_saved: Bool = false,  // In the latest step, which is the one that any sending follows.
  compensated: Set<(Size, Node)> = Set(),  // Each return's nodes that have had their compensation.
}

inline fn Saves.observe(edit self, index: Size, step: Step) {
  @has_just_saved = match step {
    :opened => {
      // One tally sees every seed's run, so this forgets the last run's return at the same index.
      for node in [Node.stock, :credit] { @compensated.swap_remove((index, node)) }
      true
    }
    // The coordinator only sends after an answer or a cancellation if that changed its saga.
    :cancelled | :delivered(:reply(_), _) => true
    // A node saves the first of these even if it overtook its step, and so has nothing to undo.
    :delivered(:request(:to_stock(:unstock)), _) => @compensated.add((index, :stock))
    :delivered(:request(:to_credit(:unreserve)), _) => @compensated.add((index, :credit))
    :delivered(:request(_), action) => action is not none
    :sent(_, _) | :unsent(_) | :missed(_) | :timed_out | :resumed | :settled(_) => false
  }
}
