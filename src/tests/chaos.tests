// Runs whole worlds that are made up from a seed: actors that pass messages on, reply and set
// timers, traffic that shifts from host to host, and every kind of fault. The audit watches each
// run. Every world goes quiet in the end, so a model that knows nothing of hosts can say exactly
// what each actor must have counted.
import random
import ../parser
import ../protocol { Purpose }
import ../scenario { ActorId, Change, Crash, Cut, HostId, Scenario, Span }
import ../simulation

pub type World { text: Text, expected: List<List<i128>> }

// Each worker counts a job, replies, and reminds itself to pass the job to a later worker. There's
// one more actor for each host, which is pinned there and sends jobs.
pub fn World.new(seed: Int) -> World {
  var rng = random.new(seed)
  hosts = rng.between(2, 9)
  workers = rng.between(1, 6)
  var text = """
    hosts {List.filled_by(hosts, host => "h{host}").join(" ")}
    delay 1ms to {rng.between(1, 12)}ms
    loss {rng.below(35)}%
    duplicate {rng.below(50)}%
    window {rng.between(1, 60)}ms
    cost {rng.below(4)}
    run 1h

    """

  var jobs = List.filled(workers, 0), replies = List.filled(workers + hosts, 0), senders = ""
  for host in 0..hosts {
    senders.add("actor s{host} at h{host} pinned\non done: add replies 1\n")
    for _ in 0..6 {
      worker = rng.below(workers)
      count = rng.between(1, 20)
      start = rng.below(600)
      senders.add("traffic w{worker} job every 2ms from {start}ms until {start + 2 * count}ms\n")
      jobs[worker] += count
      replies[workers + host] += count
    }
  }

  for worker in 0..workers {
    text.add("actor w{worker} at h{rng.below(hosts)} takes {rng.between(1, 3)}ms\n")
    text.add("on done: add replies 1\n")
    text.add("on job: add jobs 1; reply done; after {rng.below(80)}ms pass\n")
    if worker == workers - 1 { continue }
    next = rng.between(worker + 1, workers - 1)
    text.add("on pass: send w{next} job\n")
    jobs[next] += jobs[worker]
    replies[worker] = jobs[worker]
  }

  text.add(senders)
  for _ in 0..rng.below(12) {
    host = rng.below(hosts)
    other = (host + rng.between(1, hosts - 1)) % hosts
    fault = if rng.below(3) == 0 { "cut h{host} h{other}" } else { "crash h{host}" }
    text.add("{fault} at {rng.below(900)}ms for {rng.between(1, 80)}ms\n")
  }

  expected = List.filled_by(workers + hosts, actor => {
    var counts: List<i128> = [replies[actor]]
    if actor < workers { counts.push(jobs[actor]) }
    counts
  })

  World { text, expected }
}

// Gives the actors sizes, and most hosts a capacity that leaves little to spare.
fn cramped(take scenario: Scenario, seed: Int) -> Scenario {
  var rng = random.new(seed)
  for edit script in scenario.actors { script.size = rng.between(1, 3) }
  for host, load in scenario.starting_loads() {
    if rng.below(5) > 0 { scenario.capacities[HostId(host)] = load + rng.below(5) }
  }

  scenario
}

// Gives each host some changes of capacity while the world is busy, often to less than its load.
fn resized(take scenario: Scenario, seed: Int) -> Scenario {
  var rng = random.new(seed)
  for host, load in scenario.starting_loads() {
    var at = rng.below(200) * 1ms
    for _ in 0..rng.below(8) {
      change = Change { at, capacity: rng.below(load + 8) }
      scenario.changes.get_or_insert(HostId(host), []).push(change)
      at += rng.between(1, 200) * 1ms
    }
  }

  scenario
}

pub type Capacities = unlimited | cramped | changing

pub fn World.scenario(self, seed: Int, capacities: Capacities) -> Scenario {
  scenario = parser.parse(@text)
  match capacities {
    :unlimited => scenario
    :cramped => cramped(scenario, seed)
    :changing => resized(cramped(scenario, seed), seed)
  }
}

// Says whether each host's actors fit it, going by the disks. One in transit is at its new host.
fn is_within_capacity(outcome: simulation.Simulation) -> Bool {
  var loads = List.filled(outcome.hosts.size, 0)
  for index, script in outcome.scenario.actors {
    loads[Int(outcome.find(ActorId(index)).host)] += script.size
  }

  expect loads == List.filled_by(loads.size, host => outcome.audit.load(HostId(host)).now)
  for index, host in outcome.hosts {
    if host.room?.capacity is some(capacity) and loads[index] > capacity { return false }
  }

  outcome.scenario.capacities.all((host, capacity) => {
    outcome.scenario.changes.has(host)
      or loads[Int(host)] <= outcome.audit.load(host).peak <= capacity
  })
}

// How much a run put the runtime through.
data Workout {
  moves: Int = 0,
  longest_trail: Int = 0,
  shortcuts: Int = 0,
  refusals: Int = 0,
  call_offs: Int = 0,
  changes: Int = 0,
  changes_that_waited: Int = 0,  // For a departure or a call-off.
}

fn check_world(seed: Int, capacities: Capacities = :unlimited) -> Workout {
  world = World(seed)
  var workout = Workout {}, has_just_freed_room = false
  outcome = simulation.run(world.scenario(seed, capacities), seed, entry => {
    expect entry.at < 10m  // The world goes quiet well before its time is up.
    if entry.event is :arrived(_) { workout.moves += 1 }
    if entry.event is :shortened(_, _) { workout.shortcuts += 1 }
    if entry.event is :refused(_) { workout.refusals += 1 }
    if entry.event is :freed_room(_) { workout.call_offs += 1 }
    if entry.event is :resized(_) { workout.changes += 1 }
    if entry.event is :resized(_) and has_just_freed_room { workout.changes_that_waited += 1 }
    has_just_freed_room = entry.event is :freed_room(_) | :departed(_, _, _)
    if entry.event is :straggler_arrived(_, trail) {
      workout.longest_trail = max(workout.longest_trail, trail.size)
    }
  })

  expect outcome.audit.handled == outcome.audit.sent
  expect is_within_capacity(outcome)
  for index, counts in world.expected {
    id = ActorId(index)
    expect outcome.find(id).actor.variables == counts
    expect outcome.hosts.count(host => host.active(id) is not none) == 1
    expect outcome.hosts.all(host => host.parcel(id) is none)
    expect outcome.find(id).actor.outboxes.all((_, outbox) => outbox.unacked.is_empty())
    for host in outcome.hosts {
      room = host.room else continue
      expect room.held_for(id) is none and room.places.has(id) == (host.active(id) is not none)
    }
  }

  workout
}

test "every world ends as the model says, with nothing left over" (seed: Int) {
  set_time_limit(120s)
  for capacities in [Capacities.unlimited, :cramped] { _ = check_world(seed, capacities) }
}

test "every world whose capacities change ends as the model says too" (seed: Int) {
  set_time_limit(120s)
  _ = check_world(seed, :changing)
}

test "the worlds are hard enough to matter" {
  set_time_limit(120s)
  workouts = List.filled_by(20, seed => check_world(seed))
  expect workouts.sum(workout => workout.moves) > 200
  expect workouts.sum(workout => workout.shortcuts) > 20
  expect workouts.any(workout => workout.longest_trail >= 3)
}

test "the cramped worlds are hard enough to matter" {
  set_time_limit(120s)
  workouts = List.filled_by(20, seed => check_world(seed, :cramped))
  expect workouts.sum(workout => workout.moves) > 100
  expect workouts.sum(workout => workout.refusals) > 100
  expect workouts.sum(workout => workout.call_offs) > 20
}

test "the worlds whose capacities change are hard enough to matter" {
  set_time_limit(120s)
  workouts = List.filled_by(20, seed => check_world(seed, :changing))
  expect workouts.sum(workout => workout.moves) > 100
  expect workouts.sum(workout => workout.changes) > 100
  expect workouts.sum(workout => workout.changes_that_waited) > 10
}

// This goes by the trace alone, and not by the audit or the hosts' rooms.
test "in a trace, no load exceeds its capacity, and no change is early or repeated" (seed: Int) {
  set_time_limit(120s)
  scenario = World(seed).scenario(seed, :changing)
  var loads = scenario.starting_loads(), made = Set<(HostId, Duration)>()
  var limits = List.filled_by(loads.size, host => scenario.capacity_of(HostId(host)))
  outcome = simulation.run(scenario, seed, entry => {
    if entry.event is :departed(actor, move, _) {
      loads[Int(move.from)] -= scenario.script(actor).size
      loads[Int(move.to)] += scenario.script(actor).size
    }

    if entry.event is :resized(capacity) {
      due = scenario.changes[entry.host].last_where(change => change.at <= entry.at)
        else panic("no change is due")
      expect capacity == due.capacity and not made.has((entry.host, due.at))
      made.add((entry.host, due.at))
      limits[Int(entry.host)] = capacity
    }

    for host, load in loads {
      if limits[host] is some(limit) { expect load <= limit }
    }
  })

  // Each host ends with the capacity that it last announced, and has made its last change if it
  // can.
  expect outcome.hosts.map(host => host.room?.capacity) == limits
  for host, changes in scenario.changes {
    last = changes[changes.size - 1]
    expect made.has((host, last.at)) == (loads[Int(host)] <= last.capacity)
  }
}

pub type Milliseconds = Int where 1 <= it <= 1000

// The audit's closing check finds nothing to look at in a world that has gone quiet.
test "a world that's stopped at any moment has lost nothing" (seed: Int, length: Milliseconds) {
  set_time_limit(120s)
  for capacities in Capacities.all {
    scenario = Scenario { ..World(seed).scenario(seed, capacities), length: length * 1ms }
    expect is_within_capacity(simulation.run(scenario, seed, _ => {}))
  }
}

// Adds an outage that never ends. It begins around one of the world's moves, if there are any.
fn stranded(take scenario: Scenario, seed: Int) -> Scenario {
  var rng = random.new(seed), moves = List<(Duration, HostId, HostId)>()
  _ = simulation.run(scenario, seed, entry => {
    if entry.event is :departed(_, move, _) { moves.push((entry.at, move.from, move.to)) }
  })

  (at, from, to) = rng.choice(moves) else (0s, HostId(0), HostId(1))
  span = Span { start: max(at + rng.between(-5, 5) * 1ms, 0s), end: 1h }
  match rng.below(3) {
    0 => scenario.crashes.push(Crash { host: from, span })
    1 => scenario.crashes.push(Crash { host: to, span })
    else => scenario.cuts.push(Cut { one: from, other: to, span })
  }

  scenario
}

// How many parcels, holds and outboxes are waiting for an answer.
fn unanswered(outcome: simulation.Simulation) -> Int {
  var count = 0
  for host in outcome.hosts {
    for index in 0..outcome.scenario.actors.size {
      id = ActorId(index)
      if host.parcel(id) is not none { count += 1 }
      if host.room?.held_for(id) is not none { count += 1 }
      actor = host.active(id) else continue
      count += actor.outboxes.count((_, outbox) => not outbox.unacked.is_empty())
    }
  }

  count
}

// Leaves out the packets that are only ever sent because another has arrived.
fn unprompted_packets(outcome: simulation.Simulation) -> Int {
  prompted = [Purpose.ack, :forward, :shortcut].sum(purpose => outcome.network.packets(purpose))
  outcome.network.all_packets() - prompted
}

// After five minutes, all that can be done has been.
test "in a long outage, whatever is waiting sends one packet in 32 usual waits" (seed: Int) {
  set_time_limit(120s)
  scenario = stranded(World(seed).scenario(seed, :cramped), seed)
  long_wait = scenario.delay.max * 4 * 32
  early = simulation.run(Scenario { ..scenario, length: 5m }, seed, _ => {})
  late = simulation.run(Scenario { ..scenario, length: 5m + long_wait * 10 }, seed, _ => {})
  expect unprompted_packets(late) - unprompted_packets(early) <= unanswered(early) * 10
}
