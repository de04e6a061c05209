import ./audit { Conduct }
import ./cluster { Happening }
import ./coordinator { Stage }
import ./made_up
import ./messages { Message }
import ./returns { Credit, Wait }
import ./tally { Count, Tally }

const stormy = Plan {
  seed: 1,
  faults: Faults { loss: 20, repeat: 20, delay: 20 },
  crashes: 12,
  faults_stop: 2_000,
}

fn history(plan: Plan, items: [Return]) -> List<(Tick, Event)> {
  var seen = List<(Tick, Event)>()
  _ = run(plan, items, (tick, event) => seen.push((tick, event)))
  seen
}

// Made-up returns whose shoppers all cancel, each within `latest` ticks.
fn cancelling(seed: Int, count: Size, latest: Wait) -> List<Return> {
  var rng = random.stream(seed, 3)
  made_up.generate(seed, count).map(item => Return { ..item, cancel_after: rng.between(1, latest) })
}

// How a clerk would pay a return's money back, and whether that would work.
fn pay_by_hand(item: Return) -> (Bool, List<Action>) {
  var done = List<Action>()
  if item.gift > item.credit_limit { return (false, [:by_credit(:over_limit(item.gift))]) }
  if item.gift > 0 { done.push(:by_credit(:reserved_credit(item.gift))) }

  rest = item.amount - item.gift
  if rest > 0 {
    for _ in 0..min(item.declines, 3) { done.push(:by_payment(:card_declined)) }
  }

  if rest == 0 or item.declines < 3 {
    if rest > 0 { done.push(:by_payment(:paid_out(rest))) }
    if item.gift > 0 { done.push(:by_credit(:issued_credit(item.gift))) }
    return (true, done)
  }

  if item.takes_credit and item.amount <= item.credit_limit {
    done.push(:by_credit(:reserved_credit(item.amount)))
    return (true, done + [:by_credit(:issued_credit(item.amount))])
  }

  if item.takes_credit { done.push(:by_credit(:over_limit(item.amount))) }
  if item.gift > 0 { done.push(:by_credit(:freed_credit(item.gift))) }
  (false, done)
}

// What a store with one clerk and no network would do with a return.
fn by_hand(item: Return) -> (Stage, List<Action>) {
  var done: List<Action> = [:by_inspection(:found(item.condition))]
  if item.condition == :fit {
    done.push(if item.shelf_full { :by_stock(:held_item) } else { :by_stock(:restocked) })
  }

  (is_paid, paying) = pay_by_hand(item)
  done.append(paying)
  if is_paid { return (:refunded, done) }

  if item.condition == :fit {
    done.push(if item.shelf_full { :by_stock(:released_item) } else { :by_stock(:unstocked) })
  }

  (:undone, done + [:by_inspection(:sent_item_back)])
}

// Faults may add voided attempts and take time, and change nothing else.
fn expect_same_as_by_hand(plan: Plan, items: [Return]) {
  for index, record in run(plan, items, (_, _) => {}) {
    (stage, actions) = by_hand(items[index])
    expect record.ending?.stage == stage
    expect record.actions.filter(action => action != :by_payment(:voided_attempt)) == actions
    grace = if items[index].gift > 0 or items[index].takes_credit { 560 } else { 500 }
    expect record.settled_at is some(tick) and tick <= Int(plan.faults_stop) + grace
  }
}

type ShortTime = u32 where it <= 3_000

test "whatever the faults, each return ends as it would by hand" (
  seed: Int,
  faults: Faults,
  crashes: u8,
  faults_stop: ShortTime,
) {
  expect_same_as_by_hand(Plan { seed, faults, crashes, faults_stop }, made_up.generate(seed, 12))
}

test "gift parts and limits at the ends of their ranges end as they would by hand" {
  var items = List<Return>()
  amounts: [Credit; 5] = [0.00, 0.01, 20.00, 44.99, 45.00]
  (takes_credit, declines) = (each(true, false), each(0..=4))
  for gift in amounts {
    for credit_limit in amounts {
      items.push(Return {
        name: "radio",
        amount: 45.00,
        declines,
        gift,
        takes_credit,
        credit_limit,
      })
    }
  }

  expect_same_as_by_hand(Plan { ..stormy, seed: each(1..=3) }, items)
}

// The steps that pay a return back, without their amounts, and with a dead card's declines as one.
fn path_of(item: Return) -> Text {
  (_, paying) = pay_by_hand(item)
  var words = List<Text>()
  for action in paying {
    match action {
      :by_payment(:paid_out(_)) => words.push("pay")
      :by_credit(:reserved_credit(_)) => words.push("reserve")
      :by_credit(:over_limit(_)) => words.push("refuse")
      :by_credit(:issued_credit(_)) => words.push("issue")
      :by_credit(:freed_credit(_)) => words.push("free")
      else => if item.declines >= 3 { words.push_unique("dead") }
    }
  }

  words.join(" ")
}

test "made-up returns meet every path" {
  expect Set.of(made_up.generate(1, 2_000).map(path_of)) == Set<Text>.of([
    "pay",
    "dead",
    "dead reserve issue",
    "dead refuse",
    "refuse",
    "reserve issue",
    "reserve pay issue",
    "reserve dead free",
    "reserve dead reserve issue",
    "reserve dead refuse free",
  ])
}

// An event as it would have been if the item had been shelved, and not held.
fn as_if_shelved(event: Event) -> Event {
  :of_return(index, step) = event else return event
  held = Message.reply(:from_stock(:held))
  shelved = Message.reply(:from_stock(:shelved))
  :of_return(index, match step {
    :sent(message, travel_times) if message == held => :sent(shelved, travel_times)
    :unsent(message) if message == held => :unsent(shelved)
    :missed(message) if message == held => :missed(shelved)
    :delivered(message, none) if message == held => :delivered(shelved, none)
    :delivered(message, some(:by_stock(:held_item))) => :delivered(message, :by_stock(:restocked))
    :delivered(message, some(:by_stock(:released_item))) =>
      :delivered(message, :by_stock(:unstocked))
    :settled(ending) if ending.stock == :held => :settled(Ending { ..ending, stock: :shelved })
    else => step
  })
}

test "a full shelf changes no tick, message or refund, but only where the item is put" (
  seed: Int,
  faults: Faults,
  crashes: u8,
  faults_stop: ShortTime,
  is_full: [Bool; 6],
) {
  plan = Plan { seed, faults, crashes, faults_stop }
  roomy = made_up.generate(seed, 6).map(item => Return { ..item, shelf_full: false })
  crowded = List.filled_by(6, at => Return { ..roomy[at], shelf_full: is_full[at] })
  expect history(plan, crowded).map(((tick, event)) => (tick, as_if_shelved(event)))
    == history(plan, roomy)
}

// A copy of a message that's on its way, with its return and the tick at which it should arrive.
data Due { at: Tick, index: Size, message: Message }

fn expect_arrivals_as_planned(plan: Plan) {
  var on_the_way = List<Due>()
  for (tick, event) in history(plan, made_up.generate(plan.seed, 6)) {
    match event {
      :of_return(index, :sent(message, travel_times)) => for time in travel_times {
        on_the_way.push(Due { at: tick + time, index, message })
      }
      :of_return(index, :delivered(message, _) | :missed(message)) => {
        arrival = Due { at: tick, index, message }
        expect on_the_way.has(arrival)
        _ = on_the_way.swap_remove(on_the_way.find(arrival) else panic("it was just found"))
      }
      else => {}
    }
  }

  expect on_the_way == []
}

test "each copy of a message arrives once, at its planned tick, and nothing else arrives" (
  seed: Int,
  faults: Faults,
  crashes: u8,
  faults_stop: ShortTime,
) {
  expect_arrivals_as_planned(Plan { seed, faults, crashes, faults_stop })
}

test "copies arrive as planned in a storm, and when they outlast their return" {
  expect_arrivals_as_planned(stormy)
  expect_arrivals_as_planned(Plan {
    seed: 1,
    faults: Faults { repeat: 100, delay: 100 },
    faults_stop: 10,
  })
}

test "returns that wait out a dead network settle when it's back" {
  plan = Plan { ..stormy, faults: Faults { loss: 100 } }
  items = made_up.generate(1, 20)
  expect_same_as_by_hand(plan, items)
  expect run(plan, items, (_, _) => {}).all(record => record.settled_at is some(at) and at > 2_000)
}

test "nothing times out on a healthy network" (seed: Int) {
  seen = history(Plan { seed, faults_stop: 100 }, made_up.generate(seed, 12))
  expect not seen.any(((_, event)) => event is :of_return(_, :timed_out))
}

test "a seed repeats its run, and another seed doesn't" {
  items = made_up.generate(1, 12)
  expect history(stormy, items) == history(stormy, items)
  expect history(stormy, items) != history(Plan { ..stormy, seed: 2 }, items)
}

test "a run with no returns only stops the faults" {
  expect history(Plan { ..stormy, crashes: 0 }, []) == [(2_000, :faults_stopped)]
}

test "a node that's down neither hears nor speaks, and none crashes once the faults stop" (
  seed: Int,
) {
  var down = Set<Node>()
  for (tick, event) in history(Plan { ..stormy, seed }, made_up.generate(seed, 12)) {
    match event {
      :crashed(node) => {
        expect not down.has(node) and tick < 2_000
        down.add(node)
      }
      :restarted(node) => {
        expect down.has(node)
        down.swap_remove(node)
      }
      :of_return(_, :sent(message, _) | :unsent(message)) => expect not down.has(message.sender())
      :of_return(_, :delivered(message, _)) => expect not down.has(message.recipient())
      :of_return(_, :missed(message)) => expect down.has(message.recipient())
      :of_return(_, :opened | :timed_out | :resumed | :cancelled | :settled(_)) =>
        expect not down.has(:coordinator)
      :faults_stopped => {}
    }
  }

  expect down.is_empty()
}

test "the coordinator times out 50 ticks after its latest request, unless it settles or crashes" (
  seed: Int,
) {
  var timers = Map<Size, Tick>()
  for (tick, event) in history(Plan { ..stormy, seed }, made_up.generate(seed, 6)) {
    expect timers.all((_, at) => at >= tick)
    match event {
      :of_return(index, :sent(:request(_), _)) => timers[index] = tick + 50
      :of_return(index, :timed_out) => expect timers.swap_remove(index) == tick
      :of_return(index, :settled(_)) => _ = timers.swap_remove(index)
      :crashed(:coordinator) => timers.clear()
      else => {}
    }
  }

  expect timers.is_empty()
}

test "every node crashes, both while idle and before it sends, and is back within 300 ticks" {
  plan = Plan { ..stormy, crashes: 400, faults_stop: 60_000 }
  seen = history(plan, made_up.generate(1, 200))
  var crashed_at = Map<Node, Tick>(), kinds = Set<(Node, Bool)>()
  for at, (tick, event) in seen {
    if event is :restarted(node) { expect 1 <= tick - crashed_at[node] <= 300 }
    :crashed(node) = event else continue
    crashed_at[node] = tick
    kinds.add((node, at > 0 and seen[at - 1].1 is :of_return(_, :unsent(_))))
  }

  expect kinds.size == 5 * 2
}

test "the credit node crashes just if some return has a gift part or takes credit" {
  (gift, takes_credit): (Credit, Bool) = (each(0.00, 0.01), each(true, false))
  lamp = Return { name: "lamp", amount: 25.00, credit_limit: 500.00 }
  seen = history(Plan { ..stormy, crashes: 100 }, [lamp, Return { ..lamp, gift, takes_credit }])
  expect seen.any(((_, event)) => event == :crashed(:credit)) == (gift > 0 or takes_credit)
}

test "returns come in throughout the first half of the faults" {
  seen = history(Plan { seed: 1, faults_stop: 10 }, made_up.generate(1, 100))
  opened = seen.filter(((_, event)) => event is :of_return(_, :opened))
  expect opened.size == 100
  expect Set.of(opened.map(((tick, _)) => tick)) == Set.of([0, 1, 2, 3, 4, 5])
}

test "no message is lost, repeated or delayed once the faults stop" (seed: Int, faults: Faults) {
  for (tick, event) in history(Plan { seed, faults, faults_stop: 20 }, made_up.generate(seed, 6)) {
    if tick >= 20 and event is :of_return(_, :sent(_, travel_times)) {
      expect travel_times is [time] and 1 <= time <= 10
    }
  }
}

// This reads only what the coordinator sent and was told, as someone watching its cable would.
test "nothing is retried or reversed until the payment node has said how the refund ended" (
  seed: Int,
) {
  items = made_up.generate(seed, 12) + cancelling(seed, 6, 1_000)
  var uncertain = Map<Size, Int>()
  for (_, event) in history(Plan { ..stormy, seed }, items) {
    :of_return(index, step) = event else continue
    match step {
      :sent(:request(request), _) | :unsent(:request(request)) => {
        if uncertain.get(index) is some(attempt) {
          expect request == :to_payment(:resolve(attempt))
        }

        if request is :to_payment(:refund(attempt, _)) { uncertain[index] = attempt }
      }
      :delivered(:reply(:from_payment(status)), _) => if uncertain.get(index) == status.attempt {
        _ = uncertain.swap_remove(index)
      }
      else => {}
    }
  }

  expect uncertain.is_empty()
}

// One return's events, as the calls on its Cluster that they stand for. Opening and resuming it
// are timeouts.
fn happenings(seen: [(Tick, Event)], index: Size, item: Return) -> List<(Tick, Happening)> {
  var found = List<(Tick, Happening)>(), done = List<Action>()
  var on_the_way = List<(Due, MessageId)>(), next_id: MessageId = 0
  for (tick, event) in seen {
    :of_return(subject, step) = event else continue
    if subject != index { continue }
    match step {
      :opened | :timed_out | :resumed => found.push((tick, :timeout))
      :cancelled => found.push((tick, :cancellation))
      :sent(message, travel_times) => {
        for time in travel_times {
          on_the_way.push((Due { at: tick + time, index, message }, next_id))
        }

        next_id += 1
      }
      :unsent(_) => next_id += 1
      :delivered(message, action) => {
        at = on_the_way.find_where(((due, _)) => due == Due { at: tick, index, message })
        (_, id) = on_the_way.remove(at else panic("only a message that was sent arrives"))
        found.push((tick, :arrival(id, item.outside(done))))
        if action is some(new) { done.push(new) }
      }
      :missed(_) | :settled(_) => {}
    }
  }

  found
}

fn replay(item: Return, past: [(Tick, Happening)]) -> Cluster {
  var alone = Cluster(item.amount, item.gift, item.takes_credit)
  for (_, happening) in past {
    match happening {
      :timeout => _ = alone.remind()
      :cancellation => _ = alone.cancel()
      :arrival(id, outside) => _ = alone.deliver(id, outside)
    }
  }

  alone
}

// Replays each return alone on a new Cluster, and hands it to `recover` once all is calm.
fn expect_proved_recovery(plan: Plan) {
  items = made_up.generate(plan.seed, 4) + cancelling(plan.seed, 3, 300)
  var seen = List<(Tick, Event)>()
  records = run(plan, items, (tick, event) => seen.push((tick, event)))
  last_fault = seen.find_last_where(((_, event)) => event is :faults_stopped | :restarted(_))
    else panic("the faults always stop")
  calm = seen[last_fault].0
  expect calm <= Int(plan.faults_stop) + 300

  for index, item in items {
    all = happenings(seen, index, item)
    stormy_count = happenings(seen[..last_fault], index, item).size
    var alone = replay(item, all[..stormy_count])
    schedule = all[stormy_count..]
      .map(((tick, happening)) => (tick - calm, happening))
      .filter(((tick, _)) => tick <= alone.recovery_time())
    timer = schedule.first_where(((_, happening)) => happening == :timeout)?.0 else 50
    expect alone.recover(min(timer, 50), schedule)
    expect records[index].ending?.stage == alone.saga.stage
      and records[index].actions == alone.actions
  }
}

// The faults stop early here, so that most returns are still open and messages are still late.
test "the simulator's runs are among those that are proved to recover" (
  seed: Int,
  faults: Faults,
  faults_stop: u8,
) {
  expect_proved_recovery(Plan { seed, faults, crashes: 3, faults_stop })
}

test "runs are proved to recover while many late and repeated messages still arrive" {
  faults = Faults { repeat: 100, delay: 60 }
  expect_proved_recovery(Plan { seed: each(0..40), faults, crashes: each(0, 6), faults_stop: 400 })
}

// Whether the last thing that happened to a return opened it, or changed what a node has saved.
fn has_just_saved(item: Return, past: [(Tick, Happening)]) -> Bool {
  (before, after) = (replay(item, past[..past.size - 1]), replay(item, past))
  past.size == 1
    or (before.saga, before.inspection, before.stock, before.payment, before.credit)
      != (after.saga, after.inspection, after.stock, after.payment, after.credit)
}

test "a crash is counted as between saving and sending just if its node had saved something new" (
  seed: Int,
  faults: Faults,
) {
  items = made_up.generate(seed, 4) + cancelling(seed, 2, 300)
  seen = history(Plan { seed, faults, crashes: 40, faults_stop: 2_000 }, items)
  var totals = Tally(), expected = 0
  for at, (_, event) in seen {
    totals.observe(event)
    if event is :of_return(index, :unsent(_))
        and has_just_saved(items[index], happenings(seen[..at], index, items[index])) {
      expected += 1
    }

    expect totals.of(:unsent) == expected
  }
}

// The hard cases that one return met. Each request is judged by what the nodes had saved when it
// reached the payment node.
fn hard_refund_cases(item: Return, past: [(Tick, Happening)]) -> List<Count> {
  var met = List<Count>()
  for at, (_, happening) in past {
    :arrival(id, _) = happening else continue
    before = replay(item, past[..at])
    :request(:to_payment(request)) = before.sent[id] else continue
    is_new = request.attempt() > before.payment.attempt
    has_paid = request.attempt() == before.payment.attempt and before.payment.outcome == :paid
    match request {
      :resolve(_) => {
        if is_new { met.push(:voided) }
        if has_paid and not met.has(:found_paid) { met.push(:found_paid) }
      }
      :refund(_, _) => if not is_new {
        met.push(:refused)
        if before.saga.stage == :undone { met.push(:refused_undone) }
      }
    }
  }

  met
}

fn expect_true_refund_totals(plan: Plan) {
  items = made_up.generate(plan.seed, 4)
  seen = history(plan, items)
  var totals = Tally(), met = List<Count>()
  for (_, event) in seen { totals.observe(event) }
  for index, item in items {
    met.append(hard_refund_cases(item, happenings(seen, index, item)))
  }

  for count in [Count.found_paid, :voided, :refused, :refused_undone] {
    expect (count, totals.of(count)) == (count, met.count(case => case == count))
  }
}

test "the totals about refunds count just the hard cases that the payment node met" (
  seed: Int,
  faults: Faults,
) {
  expect_true_refund_totals(Plan { ..stormy, seed, faults })
  expect_true_refund_totals(Plan { ..stormy, seed })
}

// Checks each ending against how its return stood when the shopper cancelled. Returns the stages
// that a cancellation met, each with the stage that the return ended in.
fn expect_cancellations_kept(plan: Plan, items: [Return]) -> Set<(Stage, Stage)> {
  var seen = List<(Tick, Event)>(), conducts = List.filled(items.size, Conduct())
  records = run(plan, items, (tick, event) => {
    seen.push((tick, event))
    if event is :of_return(index, step) { conducts[index].observe(step) }
  })

  var met = Set<(Stage, Stage)>()
  for index, item in items {
    record = records[index]
    ending = record.ending else panic("every return is opened")
    expect audit.violations(item, record, conducts[index], plan.faults_stop) == []

    past = happenings(seen, index, item)
    heard_at = past.find_where(((_, happening)) => happening == :cancellation) else past.size
    before = replay(item, past[..heard_at]).saga
    met.add((before.stage, ending.stage))
    match before.stage {
      :inspecting | :restocking | :reserving =>
        expect ending.stage == :undone and ending.is_cancelled
      :refunding => {
        attempts = record.actions.filter(action => action is :by_payment(_))
        expect attempts.size == before.attempt and ending.is_cancelled
        expect (ending.stage == :refunded) == (attempts.last() is some(:by_payment(:paid_out(_))))
      }
      :issuing | :undoing | :refunded | :undone => {
        done = record.actions.filter(action => action != :by_payment(:voided_attempt))
        expect (ending.stage, done) == by_hand(item) and not ending.is_cancelled
      }
    }
  }

  met
}

test "whatever the faults, a cancellation undoes its return unless it's too late" (
  seed: Int,
  faults: Faults,
  crashes: u8,
  faults_stop: ShortTime,
) {
  items = cancelling(seed, 3, 100) + cancelling(seed, 3, 1_000)
  _ = expect_cancellations_kept(Plan { seed, faults, crashes, faults_stop }, items)
}

test "cancellations meet every stage, in a calm and in a storm" {
  (plan, latest): (Plan, Wait) = each((Plan { seed: 1, faults_stop: 0 }, 100), (stormy, 1_500))
  expect expect_cancellations_kept(plan, cancelling(1, 200, latest)) == Set<(Stage, Stage)>.of([
    (:inspecting, :undone),
    (:restocking, :undone),
    (:reserving, :undone),
    (:refunding, :undone),
    (:refunding, :refunded),
    (:issuing, :refunded),
    (:undoing, :undone),
    (:refunded, :refunded),
    (:undone, :undone),
  ])
}

// Follows one shopper, who tries at `next_try` and every 50 ticks after it.
fn expect_tries_on_time(seen: [(Tick, Event)], index: Size, wait: Wait) {
  var next_try: Tick? = none, is_first_try = true, is_down = false
  for (tick, event) in seen {
    // A try leaves no event if the coordinator is down. One at the tick of a restart may fall on
    // either side of it, so it counts as missed unless the shopper is heard at that tick.
    while is_down
        and next_try is some(at)
        and at <= tick
        and not seen.has((at, :of_return(index, :cancelled))) {
      next_try = at + 50
      is_first_try = false
    }

    if next_try is some(at) { expect tick <= at }
    match event {
      :crashed(:coordinator) => is_down = true
      :restarted(:coordinator) => is_down = false
      :of_return(subject, step) if subject == index => match step {
        :opened => next_try = tick + wait
        :cancelled => {
          expect next_try == tick and not is_down
          next_try = none
        }
        :settled(_) => next_try = none
        else => expect not (is_first_try and next_try == tick)
      }
      else => {}
    }
  }
}

test "a shopper is heard once, at the first try that finds the coordinator up and the return open" (
  seed: Int,
) {
  items = cancelling(seed, 4, 60) + cancelling(seed, 2, 300)
  seen = history(Plan { ..stormy, seed, faults_stop: 300 }, items)
  for index, item in items {
    expect_tries_on_time(seen, index, item.cancel_after else panic("they all cancel"))
  }
}

test "a cancellation comes before a timeout at the same tick, and starts the timer again" {
  lamp = Return { name: "lamp", amount: 25.00, cancel_after: 50 }
  seen = history(Plan { seed: 1, faults: Faults { loss: 100 }, faults_stop: 1_000 }, [lamp])
  past = happenings(seen, 0, lamp)
  opened_at = past[0].0
  expect past[1..3] == [(opened_at + 50, :cancellation), (opened_at + 100, :timeout)]
}
