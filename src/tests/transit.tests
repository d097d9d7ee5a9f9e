// What an actor takes along when it moves, and how it catches up afterwards.
import server/scenarios
import ../scenario { ActorId, HostId }
import ./cases { run_case }
import ./runs { Run }

const cart = ActorId(0)
const east = HostId(0)

// The cart is slow, so it has unread mail and timers when it leaves, at about 45ms.
const busy_move = """
  hosts east west
  window 30ms
  cost 5
  actor cart at west takes 3ms
    on open if is_open = 0: set is_open 1; add in_order 1; after 50ms ring
    on close if is_open = 1: set is_open 0; add in_order 1
    on ring: add rings 1
  actor ann at east pinned
    traffic cart open every 2ms until 100ms
    traffic cart close every 2ms from 1ms until 100ms
  """

test "an actor takes its state, unread mail and timers along" {
  result = Run(busy_move)
  expect result.entries.any(entry => {
    entry.event is :departed(_, _, luggage) and luggage.mail > 0 and luggage.timers > 0
  })

  expect result.simulation.find(cart).host == east and result.variables(cart) == [0, 100, 50]
}

test "a move survives a crash or a cut at any moment" {
  fault = each("crash east", "crash west", "cut east west")
  result = Run("{busy_move}\n{fault} at {each(25..60)}ms for {each(1, 30)}ms")
  expect result.variables(cart) == [0, 100, 50]
}

test "a run that ends during a move has lost nothing" {
  result = Run("{busy_move}\nrun {each(25..60)}ms")
  expect result.variables(cart)[1] == result.simulation.audit.handled
}

// The cart is to set out at 2s, with timers running, and its parcel takes 250ms. The second
// line of traffic falls due during the outage.
test "a move, mail, timers and traffic all outlast a very long outage" {
  result = Run("""
    hosts east west
    delay 250ms
    window 1250ms
    cost 1
    run 3h
    {each("crash east", "crash west", "cut east west")} at {each(2001, 2000)}ms for 2h
    actor cart at west
      on put: add items 1; after 10s ring
      on ring: add rings 1
    actor ann at east pinned
      traffic cart put every 100ms until 3s
      traffic cart put every 1m from 1m until 11m
    """)
  expect result.variables(cart) == [40, 40] and result.simulation.find(cart).host == east
}

// Ann's messages are all lost, and she moves before she has had a chance to send them again.
test "an actor that joins its correspondent hands over its backlog" {
  result = Run("""
    hosts east west
    window 510ms
    cut east west at 0s for 505ms
    actor cart at west pinned
      on put: add items 1
    actor ann at east
      traffic cart put every 500us until 500ms
    """)
  expect result.moves().size == 1 and result.variables(cart) == [1000]
}

// The cart writes to east and west by turns, and moves every 200ms to follow that.
fn restless(cart_options: Str) -> Text {
  """
    hosts east west north
    delay 50ms
    window 50ms
    cost 1
    actor cart at east {cart_options}
      on put: add items 1
      traffic at_west hello every 400ms from 10ms
      traffic at_west hello every 400ms from 11ms
      traffic at_east hello every 400ms from 210ms
      traffic at_east hello every 400ms from 211ms

    """
}

const pen_pals = "actor at_east at east pinned\nactor at_west at west pinned\n"

test "an actor that keeps moving still finishes a slow message" {
  result = Run("{restless("takes 300ms")}traffic cart put at 0s\n{pen_pals}")
  expect result.moves().size > 10 and result.variables(cart) == [1]
}

test "an actor that keeps moving still sends a lost letter again" {
  result = Run("""
    {restless("")}traffic log note at 0s
    actor log at north pinned
      on note: add notes 1
    {pen_pals}cut east north at 0s for 1ms
    """)
  expect result.moves().size > 10 and result.variables(ActorId(1)) == [1]
}

// The cart's host restarts at 100ms. Its windows then close at 131ms and at 166ms, and an offer and
// its answer take 10ms.
fn departures_after_restart(first_ping: Duration, until: Duration) -> List<(Duration, Int)> {
  result = Run("""
    hosts a b
    delay 5ms
    window 30ms
    cost 2
    crash a at 50ms for 50ms
    actor ann at b pinned
    actor cart at a
      traffic ann ping at {first_ping}
      traffic ann ping every 7ms from 101ms until {until}
    """)
  result.entries.filter_map(entry => {
    if entry.event is :departed(_, move, _) { (entry.at, move.saved) } else { none }
  })
}

test "an actor whose acknowledgement was lost in a crash lets a window pass before it moves" {
  expect departures_after_restart(48ms, 165ms) == [(176ms, 5)]
}

test "an actor with nothing to catch up on moves after the first window of a restart" {
  expect departures_after_restart(10ms, 130ms) == [(141ms, 5)]
}

test "a message that a move interrupts starts again, and the timers ring at the new host"
    with scenarios {
  scenario = """
    hosts a b
    delay 5ms
    window 100ms
    cost 2
    run 1s
    actor ann at b pinned
      traffic cart put every 10ms until 30ms
      on ok: add oks 1
    actor cart at a takes 40ms
      on put if items = 2: set items 0; add orders 1; reply ok
      on put: add items 1; after 200ms check
      on check: add checks 1; reply ok
    """
  output = run_case("transit/mail-and-timers", scenario, "--trace")
  expect output.column("Moves", "mail") == ["1"] and output.column("Moves", "timers") == ["2"]
  expect output.has("0.160000s b: cart handles put #3 from ann")
  expect output.has("0.285000s b: cart handles check from its timer")
}
