// These tests are about the simulation itself. Those of the rules that it runs are in tests/.
import random
import ./actor { Timer }
import ./audit { Broken, Violation }
import ./channel { Letter, Word }
import ./parser
import ./tests/runs { Run }

const cart = ActorId(0)
const east = HostId(0)

test "a run that would never go quiet stops when its time is up" {
  result = Run("hosts h\nrun 50ms\nactor a at h\ntraffic a go every 1h\non go: add n 1; send a go")
  expect result.variables(ActorId(0)) == [49]
}

// The cart piles up timers or unread mail, and carries them through many moves or restarts.
test "a run's appointments stay in proportion to what happens in it" (seed: Int) {
  var rng = random.new(seed)
  turn = rng.between(20, 60)
  var text = """
    hosts east west
    delay 1ms
    window 5ms
    cost {rng.below(2) * 100}
    run 1s
    actor cart at west takes {rng.between(1, 4)}ms
      on put: after {rng.below(900)}ms ring

    """
  for index, host in ["east", "west"] {
    text.add("actor at_{host} at {host} pinned\n")
    for start in index * turn..1000 by 2 * turn {
      text.add("traffic cart put every 2ms from {start}ms until {start + turn}ms\n")
    }
  }

  for _ in 0..rng.below(60) { text.add("crash west at {rng.below(1000)}ms for 1ms\n") }
  result = Run(text, seed)
  happenings = result.entries.size + result.simulation.network.all_packets()
  expect result.simulation.appointments_made <= happenings
}

// The real hosts break no promise, so these tests tamper with a run before it starts.
fn quiet_world() -> Simulation {
  Simulation(Frozen.of(parser.parse("hosts east west\nactor cart at east")), 1)
}

test "a run fails if a message or a timer is missing at its end" {
  var simulation = quiet_world()
  (event, broken) = each<(Event, Broken)>(
    (:sent(cart, cart, Letter { number: 0, word: Word(0) }), :lost_mail),
    (:set_timer(cart, Timer { id: 0, due: 1h, purpose: :reminder(Word(0)) }), :lost_timer),
  )
  simulation.audit.observe(0s, east, event)
  expect simulation.play(_ => {}) fails Violation { actor: cart, broken }
}

test "a run fails if a second host has an actor, even one that does nothing" {
  var simulation = quiet_world()
  mistaken = parser.parse("hosts east west\nactor cart at west")
  simulation.hosts[1] = Host(HostId(1), Frozen.of(mistaken))
  expect simulation.play(_ => {}) fails Violation { actor: cart, broken: :place }
}

test "a run fails if a host misses a change of capacity, even if nothing else happens" {
  text = "hosts east west\ncapacity east 1 at 1s\nactor cart at east"
  var simulation = Simulation(Frozen.of(parser.parse(text)), 1)
  simulation.hosts = quiet_world().hosts
  expect simulation.play(_ => {}) fails Violation { actor: none, broken: :late_change }
}
