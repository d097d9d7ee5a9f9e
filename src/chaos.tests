// Runs whole worlds that are made up from a seed: actors that pass messages on, reply and set
// timers, traffic that shifts from host to host, and every kind of fault. The audit watches each
// run. Every world goes quiet in the end, so a model that knows nothing of hosts can say exactly
// what each actor must have counted.
import random
import ./parser
import ./scenario { ActorId, HostId, Scenario }
import ./simulation

type World { text: Text, expected: List<List<i128>> }

// Each worker counts a job, replies, and reminds itself to pass the job to a later worker. There's
// one more actor for each host, which is pinned there and sends jobs.
fn World.new(seed: Int) -> World {
  var rng = random.new(seed)
  hosts = rng.between(2, 9)
  workers = rng.between(1, 6)
  var text = """
    hosts {List.filled_by(hosts, host => "h{host}").join(" ")}
    delay 1ms to {rng.between(1, 12)}ms
    loss {rng.below(35)}%
    duplicate {rng.below(50)}%
    window {rng.between(1, 60)}ms
    cost {rng.below(4)}
    run 1h

    """

  var jobs = List.filled(workers, 0), replies = List.filled(workers + hosts, 0), senders = ""
  for host in 0..hosts {
    senders.add("actor s{host} at h{host} pinned\non done: add replies 1\n")
    for _ in 0..6 {
      worker = rng.below(workers)
      count = rng.between(1, 20)
      start = rng.below(600)
      senders.add("traffic w{worker} job every 2ms from {start}ms until {start + 2 * count}ms\n")
      jobs[worker] += count
      replies[workers + host] += count
    }
  }

  for worker in 0..workers {
    text.add("actor w{worker} at h{rng.below(hosts)} takes {rng.between(1, 3)}ms\n")
    text.add("on done: add replies 1\n")
    text.add("on job: add jobs 1; reply done; after {rng.below(80)}ms pass\n")
    if worker == workers - 1 { continue }
    next = rng.between(worker + 1, workers - 1)
    text.add("on pass: send w{next} job\n")
    jobs[next] += jobs[worker]
    replies[worker] = jobs[worker]
  }

  text.add(senders)
  for _ in 0..rng.below(12) {
    host = rng.below(hosts)
    other = (host + rng.between(1, hosts - 1)) % hosts
    fault = if rng.below(3) == 0 { "cut h{host} h{other}" } else { "crash h{host}" }
    text.add("{fault} at {rng.below(900)}ms for {rng.between(1, 80)}ms\n")
  }

  expected = List.filled_by(workers + hosts, actor => {
    var counts: List<i128> = [replies[actor]]
    if actor < workers { counts.push(jobs[actor]) }
    counts
  })

  World { text, expected }
}

// Gives the actors sizes, and most hosts a capacity that leaves little to spare.
fn cramped(take scenario: Scenario, seed: Int) -> Scenario {
  var rng = random.new(seed)
  for edit script in scenario.actors { script.size = rng.between(1, 3) }
  for host, load in scenario.starting_loads() {
    if rng.below(5) > 0 { scenario.capacities[HostId(host)] = load + rng.below(5) }
  }

  scenario
}

fn World.scenario(self, seed: Int, is_cramped: Bool) -> Scenario {
  scenario = parser.parse(@text)
  if is_cramped { cramped(scenario, seed) } else { scenario }
}

// Says whether each host's actors fit it, going by the disks. One in transit is at its new host.
fn is_within_capacity(outcome: simulation.Simulation) -> Bool {
  var loads = List.filled(outcome.hosts.size, 0)
  for index, script in outcome.scenario.actors {
    loads[Int(outcome.find(ActorId(index)).host)] += script.size
  }

  expect loads == outcome.audit.loads.map(load => load.now)
  outcome.scenario.capacities.all((host, capacity) => {
    loads[Int(host)] <= outcome.audit.loads[Int(host)].peak <= capacity
  })
}

// How much a run put the runtime through.
data Workout {
  moves: Int = 0,
  longest_trail: Int = 0,
  shortcuts: Int = 0,
  refusals: Int = 0,
  call_offs: Int = 0,
}

fn check_world(seed: Int, is_cramped: Bool = false) -> Workout {
  world = World(seed)
  var workout = Workout {}
  outcome = simulation.run(world.scenario(seed, is_cramped), seed, entry => {
    expect entry.at < 10m  // The world goes quiet well before its time is up.
    if entry.event is :arrived(_) { workout.moves += 1 }
    if entry.event is :shortened(_, _) { workout.shortcuts += 1 }
    if entry.event is :refused(_) { workout.refusals += 1 }
    if entry.event is :freed_room(_) { workout.call_offs += 1 }
    if entry.event is :caught_up(_, trail) {
      workout.longest_trail = max(workout.longest_trail, trail.size)
    }
  })

  expect outcome.audit.handled == outcome.audit.sent
  expect is_within_capacity(outcome)
  for index, counts in world.expected {
    id = ActorId(index)
    expect outcome.find(id).actor.variables == counts
    expect outcome.hosts.count(host => host.active(id) is not none) == 1
    expect outcome.hosts.all(host => host.parcel(id) is none)
    expect outcome.find(id).actor.outboxes.all((_, outbox) => outbox.unacked.is_empty())
    for host in outcome.hosts {
      room = host.room else continue
      expect room.held_for(id) is none and room.places.has(id) == (host.active(id) is not none)
    }
  }

  workout
}

test "every world ends as the model says, with nothing left over" (seed: Int) {
  set_time_limit(120s)
  for is_cramped in [false, true] { _ = check_world(seed, is_cramped) }
}

test "the worlds are hard enough to matter" {
  set_time_limit(120s)
  workouts = List.filled_by(20, seed => check_world(seed))
  expect workouts.sum(workout => workout.moves) > 200
  expect workouts.sum(workout => workout.shortcuts) > 20
  expect workouts.any(workout => workout.longest_trail >= 3)
}

test "the cramped worlds are hard enough to matter" {
  set_time_limit(120s)
  workouts = List.filled_by(20, seed => check_world(seed, is_cramped: true))
  expect workouts.sum(workout => workout.moves) > 100
  expect workouts.sum(workout => workout.refusals) > 100
  expect workouts.sum(workout => workout.call_offs) > 20
}

type Milliseconds = Int where 1 <= it <= 1000

// The audit's closing check finds nothing to look at in a world that has gone quiet.
test "a world that's stopped at any moment has lost nothing" (seed: Int, length: Milliseconds) {
  set_time_limit(120s)
  for is_cramped in [false, true] {
    scenario = Scenario { ..World(seed).scenario(seed, is_cramped), length: length * 1ms }
    expect is_within_capacity(simulation.run(scenario, seed, _ => {}))
  }
}
