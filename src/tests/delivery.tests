// Each sender's messages are handled once and in order, whatever the network and the hosts do.
import server/scenarios
import ../scenario { ActorId }
import ./cases { run_case }
import ./runs { Run }

// The cart counts a message only if it's the one that has to come next.
pub const alternating = """
  hosts east west
  cost 100
  actor cart at west
    on open if is_open = 0: set is_open 1; add in_order 1
    on close if is_open = 1: set is_open 0; add in_order 1
  actor ann at east
    traffic cart open every 2ms until 100ms
    traffic cart close every 2ms from 1ms until 100ms
  """

const cart = ActorId(0)

test "a perfect network carries each message once, with its acknowledgement" {
  result = Run(alternating)
  network = result.simulation.network
  expect result.variables(cart) == [0, 100]
  expect network.packets(:message) == 100 and network.packets(:ack) == 100
  expect network.all_packets() == 200
}

test "losses, repeats and reordering don't change what's handled" (seed: Int) {
  result = Run("{alternating}\nloss 30%\nduplicate 30%\ndelay 1ms to 20ms\nrun 1m", seed)
  expect result.variables(cart) == [0, 100]
  expect result.simulation.network.lost > 0 and result.simulation.network.duplicated > 0
}

test "a run that's cut short has lost nothing" {
  result = Run("{alternating}\nloss 30%\nrun {each(1..100)}ms")
  expect result.simulation.audit.sent > result.simulation.audit.handled
}

test "a crash or a cut at any moment changes nothing that's handled" {
  fault = each("crash east", "crash west", "cut east west")
  result = Run("{alternating}\n{fault} at {each(0..110)}ms for 30ms")
  expect result.variables(cart) == [0, 100]
}

test "when every packet arrives twice, each message is still counted and handled once"
    with scenarios {
  scenario = """
    hosts a b
    delay 5ms
    duplicate 100%
    window 100ms
    cost 2
    run 1s
    actor ann at b pinned
      traffic cart put every 10ms until 30ms
    actor bo at a pinned
      traffic cart put every 10ms from 500ms until 520ms
    actor cart at a
      on put: add items 1
    """
  output = run_case("delivery/repeats", scenario)
  expect output.column("Moves", "savings") == ["3"]
  expect output.column("Actors", "state") == ["items=5"]
}
