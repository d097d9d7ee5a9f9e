// How stragglers are forwarded, and how their trails are shortened.
import server/scenarios
import ../scenario { ActorId, HostId }
import ../simulation { Entry }
import ./cases { run_case }
import ./runs { Run }

const cart = ActorId(0)

// The cart follows its traffic from a to b, c and d. Hosts e and f hear nothing of that, until
// their actors write to it, at 1s and at 2s.
const tour = """
  hosts a b c d e f
  window 50ms
  actor cart at a
    on put: add items 1
  actor at_b at b pinned
    traffic cart put every 1ms until 50ms
  actor at_c at c pinned
    traffic cart put every 1ms from 200ms until 250ms
  actor at_d at d pinned
    traffic cart put every 1ms from 400ms until 450ms
  actor at_e at e pinned
    traffic cart put every 100ms from 1s until 1300ms
  actor at_f at f pinned
    traffic cart put every 100ms from 2s until 2300ms
  """

// Returns the trail of each straggler that reached its actor after `time`.
fn Run.trails_after(self, time: Duration) -> List<Text> {
  @entries.filter_map(entry => {
    :straggler_arrived(_, trail) = entry.event else return none
    if entry.at < time { return none }
    trail.map(host => @simulation.scenario.host_name(host)).join(" ")
  })
}

test "a trail is walked once, and is then one hop long" {
  result = Run(tour)
  expect result.moves().map(move => Int(move.to)) == [1, 2, 3]

  // Host a has pointed to c since d first wrote. Each writer is forwarded only once.
  expect result.trails_after(1s) == ["a c", "a"]
  expect result.variables(cart) == [156]
}

test "a bunch of stragglers causes one shortcut" {
  result = Run("{tour}\ndelay 5ms")
  expect result.trails_after(400ms).count(trail => trail == "a b") > 10

  // Host a is told once when d writes, and once when e does.
  expect result.simulation.network.packets(:shortcut) == 2
}

test "an old host still forwards after a restart, and despite losses" (seed: Int) {
  crash = "crash {each("a", "c")} at {each(600, 990, 1002)}ms for 50ms"
  result = Run("{tour}\nloss 20%\n{crash}", seed)
  expect result.variables(cart) == [156]
}

// Host a points to c, and c to d, but that link is cut. The first retry sets out at 1020ms.
test "a retry that doesn't get all the way still shortens the trail, by one packet" {
  result = Run("{tour}\ndelay 5ms\ncut c d at 1s for 1h")
  expect result.entries.any(entry => {
    entry == Entry { at: 1035ms, host: HostId(0), event: :shortened(cart, HostId(3)) }
  })

  expect result.trails_after(1s) == ["a", "a"] and result.variables(cart) == [156]
  expect result.simulation.network.packets(:shortcut) == 2
}

// The cart's parcel for d is lost until 1500ms, so only c may know that address.
test "a trail isn't shortened to a host that its actor hasn't reached" {
  result = Run("{tour}\ndelay 5ms\ncut c d at 472ms for 1028ms")
  expect result.entries.any(entry => entry.event is :arrived(_) and entry.at > 1500ms)
  expect result.variables(cart) == [156]
}

test "a straggler that's retried over one hop causes no other packet" with scenarios {
  scenario = """
    hosts a b c
    delay 5ms
    run 3s
    cut a b at 2s for 30ms
    actor ann at b pinned
      traffic cart put every 10ms until 500ms
    actor bo at c pinned
      traffic cart put at 2s
    actor cart at a
      on put: add items 1
    """
  output = run_case("trails/one-hop", scenario)
  expect output.packets("retries") == "2" and output.packets("shortening trails") == "0"
}

test "a straggler that arrives has the hosts on its trail pointed straight at its actor"
    with scenarios {
  scenario = """
    hosts a b c d e f
    delay 5ms
    window 50ms
    cost 1
    run 3s
    actor cart at a
      traffic bo hi every 1ms until 2ms
      traffic cy hi every 1ms from 200ms until 202ms
      traffic di hi every 1ms from 400ms until 402ms
      on put: add items 1
    actor bo at b pinned
    actor cy at c pinned
    actor di at d pinned
    actor ed at e pinned
      traffic cart put at 1s
    actor flo at f pinned
      traffic cart put at 2s
    """
  output = run_case("trails/shortened", scenario, "--trace")
  expect output.has("1.020000s d: a straggler reaches cart by way of a, b, c")
  expect output.has("1.025000s a: the trail of cart now leads straight to d")
  expect output.has("2.010000s d: a straggler reaches cart by way of a")
}

test "retries shorten a trail until it goes around a link that's cut" with scenarios {
  scenario = """
    hosts a b c d e f
    delay 5ms
    window 50ms
    cost 1
    run 3s
    cut c d at 1s for 1h
    actor cart at a
      traffic bo hi every 1ms until 2ms
      traffic cy hi every 1ms from 200ms until 202ms
      traffic di hi every 1ms from 400ms until 402ms
      on put: add items 1
    actor bo at b pinned
    actor cy at c pinned
    actor di at d pinned
    actor ed at e pinned
      traffic cart put at 1s
    actor flo at f pinned
      traffic cart put at 2s
    """
  output = run_case("trails/around-a-cut", scenario)
  expect output.column("Actors", "state") == ["items=2"]
  expect output.packets("retries") == "2" and output.packets("shortening trails") == "2"
}
