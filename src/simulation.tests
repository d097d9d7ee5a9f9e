import random
import ./actor { Timer }
import ./audit { Broken, Violation }
import ./channel { Letter, Word }
import ./parser
import ./tests/runs { Moved, Run }

const cart = ActorId(0)
const east = HostId(0)

test "a run that would never go quiet stops when its time is up" {
  result = Run("hosts h\nrun 50ms\nactor a at h\ntraffic a go every 1h\non go: add n 1; send a go")
  expect result.variables(ActorId(0)) == [49]
}

// The cart piles up timers or unread mail, and carries them through many moves or restarts.
test "a run's appointments stay in proportion to what happens in it" (seed: Int) {
  var rng = random.new(seed)
  turn = rng.between(20, 60)
  var text = """
    hosts east west
    delay 1ms
    window 5ms
    cost {rng.below(2) * 100}
    run 1s
    actor cart at west takes {rng.between(1, 4)}ms
      on put: after {rng.below(900)}ms ring

    """
  for index, host in ["east", "west"] {
    text.add("actor at_{host} at {host} pinned\n")
    for start in index * turn..1000 by 2 * turn {
      text.add("traffic cart put every 2ms from {start}ms until {start + turn}ms\n")
    }
  }

  for _ in 0..rng.below(60) { text.add("crash west at {rng.below(1000)}ms for 1ms\n") }
  result = Run(text, seed)
  happenings = result.entries.size + result.simulation.network.all_packets()
  expect result.simulation.appointments_made <= happenings
}

// The real hosts break no promise, so these tests tamper with a run before it starts.
fn quiet_world() -> Simulation {
  Simulation(Frozen.of(parser.parse("hosts east west\nactor cart at east")), 1)
}

test "a run fails if a message or a timer is missing at its end" {
  var simulation = quiet_world()
  (event, broken) = each<(Event, Broken)>(
    (:sent(cart, cart, Letter { number: 0, word: Word(0) }), :lost_mail),
    (:set_timer(cart, Timer { id: 0, due: 1h, purpose: :reminder(Word(0)) }), :lost_timer),
  )
  simulation.audit.observe(0s, east, event)
  expect simulation.play(_ => {}) fails Violation { actor: cart, broken }
}

test "a run fails if a second host has an actor, even one that does nothing" {
  var simulation = quiet_world()
  mistaken = parser.parse("hosts east west\nactor cart at west")
  simulation.hosts[1] = Host(HostId(1), Frozen.of(mistaken))
  expect simulation.play(_ => {}) fails Violation { actor: cart, broken: :place }
}

test "a run fails if a host misses a change of capacity, even if nothing else happens" {
  text = "hosts east west\ncapacity east 1 at 1s\nactor cart at east"
  var simulation = Simulation(Frozen.of(parser.parse(text)), 1)
  simulation.hosts = quiet_world().hosts
  expect simulation.play(_ => {}) fails Violation { actor: none, broken: :late_change }
}

// Each refusal, as when it was made, the host and the actor.
fn Run.refusals(self) -> List<Text> {
  scenario = @simulation.scenario
  @entries.filter_map(entry => {
    :refused(actor) = entry.event else return none
    "{entry.at.ms()} {scenario.host_name(entry.host)} {scenario.script(actor).name}"
  })
}

// In each of two windows, the cart would save 50 at b, 25 at c or d, and too little at e.
const choosy = """
  hosts a b c d e
  delay 5ms
  capacity 1
  capacity e 2
  actor cart at a
    traffic at_b ping every 10ms until 1s
    traffic at_d ping every 20ms until 1s
    traffic at_c ping every 20ms until 1s
    traffic at_e ping every 25ms until 1s
  actor at_b at b pinned
  actor at_c at c pinned
  actor at_d at d pinned
  actor at_e at e pinned
  """

test "a refused actor tries each host that pays, and starts from the best after its next window" {
  result = Run(choosy)
  expect result.refusals()
    == ["505 b cart", "515 c cart", "525 d cart", "1005 b cart", "1015 c cart", "1025 d cart"]
  expect result.moves() == [] and result.simulation.network.packets(:moving) == 6 * 2
  expect result.simulation.audit.handled == 240
}

test "a refused actor goes to the next best host with room, even if each refusal comes twice" {
  result = Run("{choosy}\ncapacity d 2\nduplicate {each(0, 100)}%")
  expect result.moves() == [Moved { actor: cart, to: HostId(3), saved: 25 }]
}

test "an offer that goes unanswered is the last of its window" {
  result = Run("{choosy}\ncapacity d 2\ncut a c at 510ms for 1ms")
  expect result.refusals() == ["505 b cart", "1005 b cart", "1015 c cart"]
  expect result.moves().size == 1
}

// The refusal comes back at 15ms. A second window, of one message, closes around then.
test "the next offer goes by the same count, even if another window has closed since" {
  result = Run("""
    hosts a b c
    delay 5ms
    window 5ms
    cost 1
    capacity b 1
    actor cart at a
      traffic at_b ping every 1ms until 3ms
      traffic at_c ping every 1ms until 2ms
      traffic at_c ping at {each(9, 10, 11)}ms
    actor at_b at b pinned
    actor at_c at c pinned
    """)
  expect result.moves() == [Moved { actor: cart, to: HostId(2), saved: 2 }]
}

// At 13ms, the cart hears b's refusal and offers to c, gives way to ann, and closes a window that
// would take it to d. If it offered to d then, it would take c's answer for d's.
test "an actor never makes two offers at one moment" {
  result = Run("""
    hosts a b c d e
    delay 5ms
    window 3ms
    cost 0
    capacity b 1
    capacity d 1
    actor cart at a cost 1
      traffic at_b ping every 1ms until 3ms
      traffic at_c ping every 1ms until 2ms
      traffic at_d ping every 1ms from 10ms until 13ms
    actor ann at e
      traffic cart ping every 1ms from 5ms until 7ms
      traffic at_a ping at 6ms
    actor at_a at a pinned
    actor at_b at b pinned
    actor at_c at c pinned
    actor at_d at d pinned
    """)
  expect result.refusals() == ["8 b cart"]
  expect result.moves() == [Moved { actor: ActorId(1), to: HostId(0), saved: 3 }]
}

// Each also has a second choice, which is always full. If both hosts start full, then one gains
// room when its guest leaves, at about 600ms.
test "two that want to join each other end up where there's room, however their offers cross" {
  set_time_limit(120s)
  roomy = each(0, 1)
  lag = each(0, 1, 5, 6, 10, 15)
  result = Run("""
    hosts h0 h1 full spare
    delay 5ms
    window 100ms
    cost 1
    run 1s
    capacity 1
    capacity spare 2
    capacity h{roomy} {each(2, 3)}
    actor a at h0
      traffic b hello every 5ms
      traffic aside hello every {each(4, 1000)}ms
    actor b at h1
      traffic a hello every 5ms from {lag}ms
      traffic aside hello every 20ms from {lag}ms
    actor aside at full pinned
    actor guest at h{roomy}
      traffic friend hello every 5ms from 500ms
    actor friend at spare pinned
    """)
  for actor in 0..2 {
    expect result.simulation.find(ActorId(actor)).host == HostId(roomy)
  }

  expect result.moves().size == 2
}

// The cart would save more than ann, and has an offer open whenever hers arrives.
test "an actor that keeps being refused doesn't keep a correspondent from joining it" {
  result = Run("""
    {choosy}
    hosts f
    capacity a 2
    actor ann at f cost 5
      traffic cart ping every 50ms from {each(0..30)}ms until 1s
    """)
  expect result.moves() == [Moved { actor: ActorId(5), to: HostId(0), saved: 10 }]
}

// Each change of capacity, as when it was made, the host and what it changed to.
fn Run.changes(self) -> List<Text> {
  @entries.filter_map(entry => {
    :resized(capacity) = entry.event else return none
    "{entry.at.ms()} {@simulation.scenario.host_name(entry.host)} {capacity}"
  })
}

// The cart's offer reaches b at 105ms. If it's answered, the cart sets out at 110ms, and arrives at
// 115ms. A usual wait is 20ms.
const newcomer = """
  hosts a b c
  delay 5ms
  window 100ms
  cost 0
  run 1s
  actor db at b pinned
  actor cy at c pinned
  actor cart at a
    traffic db put at 0s
  """

// Returns the changes that are made, and where the cart ends up.
fn resizing(lines: Str) -> (List<Text>, Text) {
  result = Run("{newcomer}\n{lines}")
  (result.changes(), result.simulation.scenario.host_name(result.simulation.find(ActorId(2)).host))
}

test "a change comes before an offer of the same moment, even one sent before a restart" {
  crash = each("", "crash b at 101ms for 1ms", "crash b at 101ms for 4ms")
  expect resizing("capacity b 1\ncapacity b 2 at 105ms\n{crash}") == (["105 b 2"], "b")
  expect resizing("capacity b 1\ncapacity b 2 at 106ms\n{crash}") == (["106 b 2"], "a")
  expect resizing("capacity b 1 at 105ms\n{crash}") == (["105 b 1"], "a")
}

test "each change is made once, even to the same capacity, and not by a host that's crashing" {
  changes = "capacity b 2 at 0s\ncapacity b 2 at 300ms"
  crashes = "crash b at 300ms for 50ms\ncrash b at 350ms for 50ms"
  expect resizing("{changes}\n{crashes}") == (["0 b 2", "350 b 2"], "b")
}

test "a smaller capacity waits for an actor that was promised room to come, and to leave" {
  lines = "{each("", "capacity b 2")}\ncapacity b 1 at {each(106..120)}ms"
  leaving = "traffic cy hi at 500ms\n{each("", "crash b at 300ms for 50ms")}"
  expect resizing(lines) == ([], "b")
  expect resizing("{lines}\n{leaving}") == (["610 b 1"], "c")
}

test "a smaller capacity waits for room that's held, only until the move is called off" {
  lost_answer = "{each("", "capacity b 2")}\ncut a b at 105ms for 1ms"
  expect resizing("{lost_answer}\ncapacity b 1 at 110ms") == (["135 b 1"], "a")
  expect resizing("{lost_answer}\ncapacity b 1 at 500ms") == (["500 b 1"], "a")
}

// The answer and the inquiries are lost, so the room is still held when a second offer comes.
test "a change that's waiting gets held room ahead of the same actor's next offer" {
  lines = "traffic db put at 101ms\ncut a b at 105ms for 90ms\nduplicate {each(0, 100)}%"
  expect resizing("{lines}\ncapacity b 1 at {each(110, 206)}ms") == (["206 b 1"], "a")
  expect resizing("{lines}\ncapacity b 2 at 110ms") == (["110 b 2"], "b")
}

test "a host refuses offers while a change waits, unless a later one has taken its place" {
  lines = "{each("", "capacity b 9")}\ncapacity b 0 at 10ms"
  expect resizing(lines) == ([], "a")
  expect resizing("{lines}\ncapacity b 2 at 50ms") == (["50 b 2"], "b")
}

test "a change that has been replaced isn't made when there's room for it" {
  time = each(300, 610)
  expect resizing("traffic cy hi at 500ms\ncapacity b 1 at 200ms\ncapacity b 5 at {time}ms")
    == (["{time} b 5"], "c")
}

test "a change that's too late for the run makes no difference to it" {
  lost_answer = "{newcomer}\ncut a b at 105ms for 1ms"
  plain = Run(lost_answer)
  changed = Run("{lost_answer}\ncapacity b 1 at {each("1s", "1h")}")
  expect changed.entries == plain.entries
  expect changed.simulation.network.all_packets() == plain.simulation.network.all_packets()
}
