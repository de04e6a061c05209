// Runs returns through the nodes on a simulated clock. Every choice comes from the seed.
import random { Rng }
import ./cluster { Action, Cluster, Ending, MessageId }
import ./coordinator { timeout }
import ./events { Event, Step }
import ./messages { Node }
import ./network { Faults, Tick }
import ./returns { Return }

// A crashed node is down for up to this long.
pub const max_downtime = 300

// A run that's still busy this long after the faults stop is cut off, with its returns as they are.
const cutoff = 5_000

// Returns come in during the first half of the time before `faults_stop`.
pub data Plan { seed: Int, faults: Faults = Faults {}, crashes: u32 = 0, faults_stop: u32 }

// What a run did with one return.
pub data Record {
  ending: Ending? = none,  // This is none if the return was never opened.
  settled_at: Tick? = none,
  actions: List<Action> = [],
}

type Task =
  | open(index: Size)
  | cancel(index: Size)
  | deliver(index: Size, MessageId)
  | check_timer(index: Size)
  | crash(Node)
  | doom(Node)
  | restart(Node)
  | stop_faults

// A doomed node will crash at the worst moment: as it's about to send, with any work saved.
type Health = up | doomed | down

// `order` breaks ties, so that tasks for the same tick run in the order they were planned.
type Planned { at: Tick, order: Int, task: Task }

fn is_sooner(a: Planned, b: Planned) -> Bool { (a.at, a.order) < (b.at, b.order) }

type Simulation {
  returns: [Return],
  rng: Rng,
  faults: Faults,
  now: Tick = 0,
  agenda: Heap<Planned> = Heap(),
  planned_count: Int = 0,
  health: [Health; 5] = [:up; 5],        // For each Node.
  clusters: Map<Size, Cluster> = Map(),  // All that's on disk, which survives a crash.
  timers: Map<Size, Tick> = Map(),       // The coordinator's memory, which doesn't.
  settled_at: Map<Size, Tick> = Map(),
  to_resume: List<Size> = [],  // Open at the coordinator's last restart, or opened since.
  events: List<Event> = [],    // Those that the observer hasn't been told of yet.
}

// Returns a record for each of `returns`, in the same order.
pub fn run<E>(plan: Plan, returns: [Return], observe: fn(Tick, Event) fails E) -> List<Record> {
  var simulation = Simulation { returns, rng: random.stream(plan.seed, 1), faults: plan.faults }
  simulation.start(plan)
  while simulation.agenda.pop(is_sooner) is some(next)
      and next.at <= Int(plan.faults_stop) + cutoff {
    simulation.now = next.at
    simulation.perform(next.task)
    for event in simulation.events { observe(next.at, event) }
    simulation.events.clear()
  }

  List.filled_by(returns.size, index => simulation.record(index))
}

fn Simulation.start(edit self, plan: Plan) {
  @schedule(plan.faults_stop, :stop_faults)
  for index in 0..@returns.size {
    @schedule(@rng.between(0, plan.faults_stop / 2), :open(index))
  }

  if plan.faults_stop == 0 { return }

  // The credit node takes no share of the crashes in a run that can't need it.
  needs_credit = @returns.any(item => item.may_use_credit())
  nodes = Node.all.filter(node => node != :credit or needs_credit)
  for _ in 0..plan.crashes {
    node = nodes[@rng.below(nodes.size)]
    @schedule(
      @rng.below(plan.faults_stop),
      if @rng.below(2) == 0 { :crash(node) } else { :doom(node) },
    )
  }
}

fn Simulation.schedule(edit self, at: Tick, task: Task) {
  @agenda.push(Planned { at, order: @planned_count, task }, is_sooner)
  @planned_count += 1
}

fn Simulation.perform(edit self, task: Task) {
  match task {
    :open(index) => @open(index)
    :cancel(index) => @cancel(index)
    :deliver(index, id) => @deliver(index, id)
    :check_timer(index) => if @timers.get(index) == @now {
      @note(index, :timed_out)
      @remind(index)
    }
    :crash(node) => if not @is_down(node) { @crash(node) }
    :doom(node) => if not @is_down(node) { @health[Int(node)] = :doomed }
    :restart(node) => @restart(node)
    :stop_faults => {
      @faults = Faults {}
      for edit health in @health {
        if health == :doomed { health = :up }
      }

      @events.push(:faults_stopped)
    }
  }
}

fn Simulation.is_down(self, node: Node) -> Bool { @health[Int(node)] == :down }

fn Simulation.crash(edit self, node: Node) {
  @health[Int(node)] = :down
  if node == :coordinator { @timers.clear() }
  @events.push(:crashed(node))
  @schedule(@now + @rng.between(1, max_downtime), :restart(node))
}

// Only the coordinator has work to pick up. The other nodes wait to be asked again.
fn Simulation.restart(edit self, node: Node) {
  @health[Int(node)] = :up
  @events.push(:restarted(node))
  if node != :coordinator { return }
  @to_resume.retain(index => not @clusters[index].saga.is_settled())
  for index in copy @to_resume {
    @note(index, :resumed)
    @remind(index)
  }
}

fn Simulation.open(edit self, index: Size) {
  if @is_down(:coordinator) {
    @schedule(@now + timeout, :open(index))  // The shopper waits, and tries again.
    return
  }

  item = @returns[index]
  @clusters[index] = Cluster(item.amount, item.gift, item.takes_credit)
  @to_resume.push(index)
  @note(index, :opened)

  // This is planned first, to come before the return's messages and timeouts at the same tick.
  if item.cancel_after is some(wait) { @schedule(@now + wait, :cancel(index)) }
  @remind(index)
}

fn Simulation.cancel(edit self, index: Size) {
  if @clusters[index].saga.is_settled() { return }
  if @is_down(:coordinator) {
    @schedule(@now + timeout, :cancel(index))  // The shopper waits, and tries again.
    return
  }

  @note(index, :cancelled)
  if @clusters[index].cancel() is some(id) { @send(index, id) }
}

fn Simulation.remind(edit self, index: Size) {
  if @clusters[index].remind() is some(id) { @send(index, id) }
}

fn Simulation.deliver(edit self, index: Size, id: MessageId) {
  message = @clusters[index].sent[id]
  if @is_down(message.recipient()) {
    @note(index, :missed(message))
    return
  }

  outside = @returns[index].outside(@clusters[index].actions)
  turn = @clusters[index].deliver(id, outside)
  @note(index, :delivered(message, turn.action))
  if @clusters[index].saga.is_settled() and not @settled_at.has(index) {
    @settled_at[index] = @now
    _ = @timers.swap_remove(index)
    @note(index, :settled(@clusters[index].ending()))
  }

  if turn.sent is some(next) { @send(index, next) }
}

fn Simulation.send(edit self, index: Size, id: MessageId) {
  message = @clusters[index].sent[id]
  if @health[Int(message.sender())] == :doomed {
    @note(index, :unsent(message))
    @crash(message.sender())
    return
  }

  travel_times = @faults.travel_times(edit @rng)
  for time in travel_times { @schedule(@now + time, :deliver(index, id)) }
  @note(index, :sent(message, travel_times))
  if message is :request(_) {
    @timers[index] = @now + timeout
    @schedule(@now + timeout, :check_timer(index))
  }
}

fn Simulation.note(edit self, index: Size, take step: Step) {
  @events.push(:of_return(index, step))
}

fn Simulation.record(self, index: Size) -> Record {
  opened = @clusters.get(index) else return Record {}
  Record { ending: opened.ending(), settled_at: @settled_at.get(index), actions: opened.actions }
}
