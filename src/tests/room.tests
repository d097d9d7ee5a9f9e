// Who gets the room on a host with a capacity, and what an actor does when it's refused.
import ../scenario { ActorId, HostId }
import ./runs { Moved, Run }

const cart = ActorId(0)

// Each refusal, as when it was made, the host and the actor.
fn Run.refusals(self) -> List<Text> {
  scenario = @simulation.scenario
  @entries.filter_map(entry => {
    :refused(actor) = entry.event else return none
    "{entry.at.ms()} {scenario.host_name(entry.host)} {scenario.script(actor).name}"
  })
}

// In each of two windows, the cart would save 50 at b, 25 at c or d, and too little at e.
const choosy = """
  hosts a b c d e
  delay 5ms
  capacity 1
  capacity e 2
  actor cart at a
    traffic at_b ping every 10ms until 1s
    traffic at_d ping every 20ms until 1s
    traffic at_c ping every 20ms until 1s
    traffic at_e ping every 25ms until 1s
  actor at_b at b pinned
  actor at_c at c pinned
  actor at_d at d pinned
  actor at_e at e pinned
  """

test "a refused actor tries each host that pays, and starts from the best after its next window" {
  result = Run(choosy)
  expect result.refusals()
    == ["505 b cart", "515 c cart", "525 d cart", "1005 b cart", "1015 c cart", "1025 d cart"]
  expect result.moves() == [] and result.simulation.network.packets(:moving) == 6 * 2
  expect result.simulation.audit.handled == 240
}

test "a refused actor goes to the next best host with room, even if each refusal comes twice" {
  result = Run("{choosy}\ncapacity d 2\nduplicate {each(0, 100)}%")
  expect result.moves() == [Moved { actor: cart, to: HostId(3), saved: 25 }]
}

test "an offer that goes unanswered is the last of its window" {
  result = Run("{choosy}\ncapacity d 2\ncut a c at 510ms for 1ms")
  expect result.refusals() == ["505 b cart", "1005 b cart", "1015 c cart"]
  expect result.moves().size == 1
}

// The refusal comes back at 15ms. A second window, of one message, closes around then.
test "the next offer goes by the same count, even if another window has closed since" {
  result = Run("""
    hosts a b c
    delay 5ms
    window 5ms
    cost 1
    capacity b 1
    actor cart at a
      traffic at_b ping every 1ms until 3ms
      traffic at_c ping every 1ms until 2ms
      traffic at_c ping at {each(9, 10, 11)}ms
    actor at_b at b pinned
    actor at_c at c pinned
    """)
  expect result.moves() == [Moved { actor: cart, to: HostId(2), saved: 2 }]
}

// At 13ms, the cart hears b's refusal and offers to c, gives way to ann, and closes a window that
// would take it to d. If it offered to d then, it would take c's answer for d's.
test "an actor never makes two offers at one moment" {
  result = Run("""
    hosts a b c d e
    delay 5ms
    window 3ms
    cost 0
    capacity b 1
    capacity d 1
    actor cart at a cost 1
      traffic at_b ping every 1ms until 3ms
      traffic at_c ping every 1ms until 2ms
      traffic at_d ping every 1ms from 10ms until 13ms
    actor ann at e
      traffic cart ping every 1ms from 5ms until 7ms
      traffic at_a ping at 6ms
    actor at_a at a pinned
    actor at_b at b pinned
    actor at_c at c pinned
    actor at_d at d pinned
    """)
  expect result.refusals() == ["8 b cart"]
  expect result.moves() == [Moved { actor: ActorId(1), to: HostId(0), saved: 3 }]
}

// Each also has a second choice, which is always full. If both hosts start full, then one gains
// room when its guest leaves, at about 600ms.
test "two that want to join each other end up where there's room, however their offers cross" {
  set_time_limit(120s)
  roomy = each(0, 1)
  lag = each(0, 1, 5, 6, 10, 15)
  result = Run("""
    hosts h0 h1 full spare
    delay 5ms
    window 100ms
    cost 1
    run 1s
    capacity 1
    capacity spare 2
    capacity h{roomy} {each(2, 3)}
    actor a at h0
      traffic b hello every 5ms
      traffic aside hello every {each(4, 1000)}ms
    actor b at h1
      traffic a hello every 5ms from {lag}ms
      traffic aside hello every 20ms from {lag}ms
    actor aside at full pinned
    actor guest at h{roomy}
      traffic friend hello every 5ms from 500ms
    actor friend at spare pinned
    """)
  for actor in 0..2 {
    expect result.simulation.find(ActorId(actor)).host == HostId(roomy)
  }

  expect result.moves().size == 2
}

// The cart would save more than ann, and has an offer open whenever hers arrives.
test "an actor that keeps being refused doesn't keep a correspondent from joining it" {
  result = Run("""
    {choosy}
    hosts f
    capacity a 2
    actor ann at f cost 5
      traffic cart ping every 50ms from {each(0..30)}ms until 1s
    """)
  expect result.moves() == [Moved { actor: ActorId(5), to: HostId(0), saved: 10 }]
}
