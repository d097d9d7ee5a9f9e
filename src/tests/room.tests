// Who gets the room on a host with a capacity, and what an actor does when it's refused.
import server/scenarios
import ../scenario { ActorId, HostId }
import ./cases { run_case }
import ./runs { Moved, Run }

const cart = ActorId(0)

// Each refusal, as when it was made, the host and the actor.
fn Run.refusals(self) -> List<Text> {
  scenario = @simulation.scenario
  @entries.filter_map(entry => {
    :refused(actor) = entry.event else return none
    "{entry.at.ms()} {scenario.host_name(entry.host)} {scenario.script(actor).name}"
  })
}

// In each of two windows, the cart would save 50 at b, 25 at c or d, and too little at e.
const choosy = """
  hosts a b c d e
  delay 5ms
  capacity 1
  capacity e 2
  actor cart at a
    traffic at_b ping every 10ms until 1s
    traffic at_d ping every 20ms until 1s
    traffic at_c ping every 20ms until 1s
    traffic at_e ping every 25ms until 1s
  actor at_b at b pinned
  actor at_c at c pinned
  actor at_d at d pinned
  actor at_e at e pinned
  """

test "a refused actor tries each host that pays, and starts from the best after its next window" {
  result = Run(choosy)
  expect result.refusals()
    == ["505 b cart", "515 c cart", "525 d cart", "1005 b cart", "1015 c cart", "1025 d cart"]
  expect result.moves() == [] and result.simulation.network.packets(:moving) == 6 * 2
  expect result.simulation.audit.handled == 240
}

test "a refused actor goes to the next best host with room, even if each refusal comes twice" {
  result = Run("{choosy}\ncapacity d 2\nduplicate {each(0, 100)}%")
  expect result.moves() == [Moved { actor: cart, to: HostId(3), saved: 25 }]
}

test "an offer that goes unanswered is the last of its window" {
  result = Run("{choosy}\ncapacity d 2\ncut a c at 510ms for 1ms")
  expect result.refusals() == ["505 b cart", "1005 b cart", "1015 c cart"]
  expect result.moves().size == 1
}

// The refusal comes back at 15ms. A second window, of one message, closes around then.
test "the next offer goes by the same count, even if another window has closed since" {
  result = Run("""
    hosts a b c
    delay 5ms
    window 5ms
    cost 1
    capacity b 1
    actor cart at a
      traffic at_b ping every 1ms until 3ms
      traffic at_c ping every 1ms until 2ms
      traffic at_c ping at {each(9, 10, 11)}ms
    actor at_b at b pinned
    actor at_c at c pinned
    """)
  expect result.moves() == [Moved { actor: cart, to: HostId(2), saved: 2 }]
}

// At 13ms, the cart hears b's refusal and offers to c, gives way to ann, and closes a window that
// would take it to d. If it offered to d then, it would take c's answer for d's.
test "an actor never makes two offers at one moment" {
  result = Run("""
    hosts a b c d e
    delay 5ms
    window 3ms
    cost 0
    capacity b 1
    capacity d 1
    actor cart at a cost 1
      traffic at_b ping every 1ms until 3ms
      traffic at_c ping every 1ms until 2ms
      traffic at_d ping every 1ms from 10ms until 13ms
    actor ann at e
      traffic cart ping every 1ms from 5ms until 7ms
      traffic at_a ping at 6ms
    actor at_a at a pinned
    actor at_b at b pinned
    actor at_c at c pinned
    actor at_d at d pinned
    """)
  expect result.refusals() == ["8 b cart"]
  expect result.moves() == [Moved { actor: ActorId(1), to: HostId(0), saved: 3 }]
}

// Each also has a second choice, which is always full. If both hosts start full, then one gains
// room when its guest leaves, at about 600ms.
test "two that want to join each other end up where there's room, however their offers cross" {
  set_time_limit(120s)
  roomy = each(0, 1)
  lag = each(0, 1, 5, 6, 10, 15)
  result = Run("""
    hosts h0 h1 full spare
    delay 5ms
    window 100ms
    cost 1
    run 1s
    capacity 1
    capacity spare 2
    capacity h{roomy} {each(2, 3)}
    actor a at h0
      traffic b hello every 5ms
      traffic aside hello every {each(4, 1000)}ms
    actor b at h1
      traffic a hello every 5ms from {lag}ms
      traffic aside hello every 20ms from {lag}ms
    actor aside at full pinned
    actor guest at h{roomy}
      traffic friend hello every 5ms from 500ms
    actor friend at spare pinned
    """)
  for actor in 0..2 {
    expect result.simulation.find(ActorId(actor)).host == HostId(roomy)
  }

  expect result.moves().size == 2
}

// The cart would save more than ann, and has an offer open whenever hers arrives.
test "an actor that keeps being refused doesn't keep a correspondent from joining it" {
  result = Run("""
    {choosy}
    hosts f
    capacity a 2
    actor ann at f cost 5
      traffic cart ping every 50ms from {each(0..30)}ms until 1s
    """)
  expect result.moves() == [Moved { actor: ActorId(5), to: HostId(0), saved: 10 }]
}

test "a refusal takes two packets, and is in the trace and the report" with scenarios {
  scenario = """
    hosts a b
    delay 5ms
    window 100ms
    cost 1
    capacity b 1
    actor cart at a
      traffic db put at 0s
      traffic db put at 10ms
    actor db at b pinned
    """
  output = run_case("room/refusal", scenario, "--trace")
  expect output.has("0.105000s b: has no room for cart")
  expect output.column("Hosts", "refused") == ["0", "1"]
  expect output.packets("arranging moves") == "2"
}

test "the first offer gets the last room, and an actor that's refused twice counts once"
    with scenarios {
  scenario = """
    hosts a b
    delay 5ms
    capacity b 2
    actor doc at a
      traffic db put every 5ms from 2ms until 1s
    actor cart at a
      traffic db put every 10ms until 500ms
      traffic db put every 10ms from 600ms until 1s
    actor db at b pinned
    """
  output = run_case("room/first-offer", scenario)
  expect output.moves() == ["cart to b at 0.510s"]
  expect output.column("Hosts", "refused") == ["0", "1"]
}

test "loads go by size, and an actor in transit counts at its new host" with scenarios {
  scenario = """
    capacity 5000
    hosts a b spare
    capacity spare 0
    delay 5ms
    run 612ms
    actor big at a size 2001
      traffic db put every 10ms until 500ms
    actor small at a cost 30 size 2000 takes 2ms
      traffic db put every 10ms from 100ms until 600ms
    actor db at b pinned size 3000
    """
  output = run_case("room/sizes", scenario)
  expect output.column("Moves", "pause") == ["unfinished"]
  expect output.column("Hosts", "end") == ["2,001", "5,000", "0"]
}

test "an actor goes to the best host that has room" with scenarios {
  scenario = """
    hosts a b c d
    delay 5ms
    capacity d 2
    capacity 1
    actor cart at a
      traffic ann ping every 10ms until 500ms
      traffic cy ping every 20ms until 500ms
      traffic bo ping every 20ms until 500ms
      traffic cy ping every 20ms from 600ms until 1s
    actor ann at b pinned
    actor bo at c pinned
    actor cy at d pinned
    """
  output = run_case("room/next-best", scenario)
  expect output.moves() == ["cart to d at 0.530s"]
}

test "an actor's room is free as soon as it sets out" with scenarios {
  scenario = """
    hosts a b c
    delay 5ms
    capacity b 2
    actor cart at a
      traffic db put every 10ms until 1s
    actor db at b pinned
    actor guest at b
      traffic cy ping every 10ms from 493ms until 990ms
    actor cy at c pinned
    """
  output = run_case("room/freed-on-departure", scenario)
  expect output.moves() == ["guest to c at 1.003s", "cart to b at 1.010s"]
}

test "two full hosts don't trade actors" with scenarios {
  scenario = """
    hosts a b
    delay 5ms
    capacity 2
    actor ann at a pinned
    actor bo at b pinned
    actor cart at a
      traffic bo ping every 10ms until 500ms
    actor doc at b
      traffic ann ping every 10ms until 500ms
    """
  output = run_case("room/no-trade", scenario)
  expect output.moves() == [] and output.column("Hosts", "refused") == ["1", "1"]
}

test "if one of two actors is refused, the other joins it" with scenarios {
  scenario = """
    hosts a b
    delay 5ms
    capacity a 3
    capacity b 1
    actor ann at a
      traffic log note at 0s
      traffic bo ping every 10ms from 100ms until 600ms
    actor log at a pinned
    actor bo at b
    """
  output = run_case("room/other-joins", scenario)
  expect output.moves() == ["bo to a at 0.615s"]
}
