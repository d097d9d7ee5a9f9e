import random
import ./actor { Timer }
import ./audit { Broken, Violation }
import ./channel { Letter, Word }
import ./parser
import ./tests/runs { Moved, Run }

const cart = ActorId(0)

test "a run that would never go quiet stops when its time is up" {
  result = Run("hosts h\nrun 50ms\nactor a at h\ntraffic a go every 1h\non go: add n 1; send a go")
  expect result.variables(ActorId(0)) == [49]
}

const east = HostId(0)

// Lines for an actor that sends the cart `count` messages, all in the first window.
fn burst(name: Str, host: Str, count: Int) -> Text {
  "actor {name} at {host} pinned\ntraffic cart put every 1ms until {count}ms\n"
}

test "an actor moves exactly when its savings exceed its cost" {
  there = each(1..8)
  here = each(1..4)
  cost = each(0..4)
  result = Run(
    "hosts east west\nactor cart at west cost {cost}\n"
      + burst("far", "east", there)
      + burst("near", "west", here)
  )
  if there - here > cost {
    expect result.moves() == [Moved { actor: cart, to: east, saved: there - here }]
  } else {
    expect result.moves() == []
  }
}

test "retries, repeats and messages to oneself aren't counted" (seed: Int) {
  text = "hosts east west\nloss 10%\nduplicate 100%\nactor cart at west cost 30\n"
  expect Run(text + burst("far", "east", 30), seed).moves() == []

  musing = "hosts east west\nactor cart at west\non put: send cart think; send cart think\n"
  expect Run(musing + burst("far", "east", 30), seed).moves()[0].saved == 30
}

test "two actors that want to join each other don't swap places" (seed: Int) {
  result = Run(
    """
      hosts east west
      loss {each(0, 20)}%
      window 100ms
      run 3s
      actor a at east
        traffic b hello every 4ms
      actor b at west
        traffic a hello every 4ms
      """,
    seed,
  )
  expect result.moves().size == 1
}

// Each of two actors talks most to the other, and also to a pinned actor on the other's host. Once
// they're together, nothing can pay for parting them.
fn couple(name: Str, edit rng: random.Rng) -> Text {
  var text = ""
  for (home, away) in [("east", "west"), ("west", "east")] {
    start = rng.below(10)
    text.add("""
      actor {name}-{home} at {home}
        traffic {name}-{away} hello every 10ms from {start}ms
        traffic post-{away} hello every {rng.between(15, 50)}ms from {start}ms

      """)
  }

  text
}

test "a couple gets together in one move, whoever else they talk to" (seed: Int) {
  set_time_limit(120s)
  var rng = random.new(seed)
  var text = """
    hosts east west
    delay 1ms to {rng.between(1, 10)}ms
    loss {rng.below(20)}%
    duplicate {rng.below(50)}%
    window 100ms
    cost {rng.below(3)}
    run 3s

    """
  couples = 3
  for i in 0..couples { text.add(couple("c{i}", edit rng)) }
  text.add("actor post-east at east pinned\nactor post-west at west pinned")
  movers = Run(text, seed).moves().map(move => Int(move.actor) / 2)
  expect movers.sorted() == List.filled_by(couples, i => i)
}

// Bo has offered to go to c by the time that the cart's offer reaches b.
test "a correspondent that's leaving for a third host doesn't count against a move" {
  result = Run("""
    hosts a b c
    delay 5ms
    actor cart at a
      traffic ann ping every 10ms until 500ms
      traffic bo ping every 10ms from 100ms until 500ms
    actor ann at b pinned
    actor bo at b
      traffic cy ping every 5ms from 2ms until 500ms
    actor cy at c pinned
    """)
  expect result.moves() == [
    Moved { actor: cart, to: HostId(1), saved: 50 },
    Moved { actor: ActorId(2), to: HostId(2), saved: 100 },
  ]
}

// The cart is slow, so it has unread mail and timers when it leaves, at about 45ms.
const busy_move = """
  hosts east west
  window 30ms
  cost 5
  actor cart at west takes 3ms
    on open if is_open = 0: set is_open 1; add in_order 1; after 50ms ring
    on close if is_open = 1: set is_open 0; add in_order 1
    on ring: add rings 1
  actor ann at east pinned
    traffic cart open every 2ms until 100ms
    traffic cart close every 2ms from 1ms until 100ms
  """

test "an actor takes its state, unread mail and timers along" {
  result = Run(busy_move)
  expect result.entries.any(entry => {
    entry.event is :departed(_, _, luggage) and luggage.mail > 0 and luggage.timers > 0
  })

  expect result.simulation.find(cart).host == east and result.variables(cart) == [0, 100, 50]
}

test "a move survives a crash or a cut at any moment" {
  fault = each("crash east", "crash west", "cut east west")
  result = Run("{busy_move}\n{fault} at {each(25..60)}ms for {each(1, 30)}ms")
  expect result.variables(cart) == [0, 100, 50]
}

test "a run that ends during a move has lost nothing" {
  result = Run("{busy_move}\nrun {each(25..60)}ms")
  expect result.variables(cart)[1] == result.simulation.audit.handled
}

// The cart is to set out at 2s, with timers running, and its parcel takes 250ms. The second
// line of traffic falls due during the outage.
test "a move, mail, timers and traffic all outlast a very long outage" {
  result = Run("""
    hosts east west
    delay 250ms
    window 1250ms
    cost 1
    run 3h
    {each("crash east", "crash west", "cut east west")} at {each(2001, 2000)}ms for 2h
    actor cart at west
      on put: add items 1; after 10s ring
      on ring: add rings 1
    actor ann at east pinned
      traffic cart put every 100ms until 3s
      traffic cart put every 1m from 1m until 11m
    """)
  expect result.variables(cart) == [40, 40] and result.simulation.find(cart).host == east
}

// Ann's messages are all lost, and she moves before she has had a chance to send them again.
test "an actor that joins its correspondent hands over its backlog" {
  result = Run("""
    hosts east west
    window 510ms
    cut east west at 0s for 505ms
    actor cart at west pinned
      on put: add items 1
    actor ann at east
      traffic cart put every 500us until 500ms
    """)
  expect result.moves().size == 1 and result.variables(cart) == [1000]
}

// The cart writes to east and west by turns, and moves every 200ms to follow that.
fn restless(cart_options: Str) -> Text {
  """
    hosts east west north
    delay 50ms
    window 50ms
    cost 1
    actor cart at east {cart_options}
      on put: add items 1
      traffic at_west hello every 400ms from 10ms
      traffic at_west hello every 400ms from 11ms
      traffic at_east hello every 400ms from 210ms
      traffic at_east hello every 400ms from 211ms

    """
}

const pen_pals = "actor at_east at east pinned\nactor at_west at west pinned\n"

test "an actor that keeps moving still finishes a slow message" {
  result = Run("{restless("takes 300ms")}traffic cart put at 0s\n{pen_pals}")
  expect result.moves().size > 10 and result.variables(cart) == [1]
}

test "an actor that keeps moving still sends a lost letter again" {
  result = Run("""
    {restless("")}traffic log note at 0s
    actor log at north pinned
      on note: add notes 1
    {pen_pals}cut east north at 0s for 1ms
    """)
  expect result.moves().size > 10 and result.variables(ActorId(1)) == [1]
}

// The cart's host restarts at 100ms. Its windows then close at 131ms and at 166ms, and an offer and
// its answer take 10ms.
fn departures_after_restart(first_ping: Duration, until: Duration) -> List<(Duration, Int)> {
  result = Run("""
    hosts a b
    delay 5ms
    window 30ms
    cost 2
    crash a at 50ms for 50ms
    actor ann at b pinned
    actor cart at a
      traffic ann ping at {first_ping}
      traffic ann ping every 7ms from 101ms until {until}
    """)
  result.entries.filter_map(entry => {
    if entry.event is :departed(_, move, _) { (entry.at, move.saved) } else { none }
  })
}

test "an actor whose acknowledgement was lost in a crash lets a window pass before it moves" {
  expect departures_after_restart(48ms, 165ms) == [(176ms, 5)]
}

test "an actor with nothing to catch up on moves after the first window of a restart" {
  expect departures_after_restart(10ms, 130ms) == [(141ms, 5)]
}

// The cart follows its traffic from a to b, c and d. Hosts e and f hear nothing of that, until
// their actors write to it, at 1s and at 2s.
const tour = """
  hosts a b c d e f
  window 50ms
  actor cart at a
    on put: add items 1
  actor at_b at b pinned
    traffic cart put every 1ms until 50ms
  actor at_c at c pinned
    traffic cart put every 1ms from 200ms until 250ms
  actor at_d at d pinned
    traffic cart put every 1ms from 400ms until 450ms
  actor at_e at e pinned
    traffic cart put every 100ms from 1s until 1300ms
  actor at_f at f pinned
    traffic cart put every 100ms from 2s until 2300ms
  """

// Returns the trail of each envelope that caught up with its actor after `time`.
fn Run.trails_after(self, time: Duration) -> List<Text> {
  @entries.filter_map(entry => {
    :caught_up(_, trail) = entry.event else return none
    if entry.at < time { return none }
    trail.map(host => @simulation.scenario.host_name(host)).join(" ")
  })
}

test "a trail is walked once, and is then one hop long" {
  result = Run(tour)
  expect result.moves().map(move => Int(move.to)) == [1, 2, 3]

  // Host a has pointed to c since d first wrote. Each writer is forwarded only once.
  expect result.trails_after(1s) == ["a c", "a"]
  expect result.variables(cart) == [156]
}

test "a bunch of stragglers causes one shortcut" {
  result = Run("{tour}\ndelay 5ms")
  expect result.trails_after(400ms).count(trail => trail == "a b") > 10

  // Host a is told once when d writes, and once when e does.
  expect result.simulation.network.packets(:shortcut) == 2
}

test "an old host still forwards after a restart, and despite losses" (seed: Int) {
  crash = "crash {each("a", "c")} at {each(600, 990, 1002)}ms for 50ms"
  result = Run("{tour}\nloss 20%\n{crash}", seed)
  expect result.variables(cart) == [156]
}

// Host a points to c, and c to d, but that link is cut. The first retry sets out at 1020ms.
test "a retry that doesn't get all the way still shortens the trail, by one packet" {
  result = Run("{tour}\ndelay 5ms\ncut c d at 1s for 1h")
  expect result.entries.any(entry => {
    entry == Entry { at: 1035ms, host: HostId(0), event: :shortened(cart, HostId(3)) }
  })

  expect result.trails_after(1s) == ["a", "a"] and result.variables(cart) == [156]
  expect result.simulation.network.packets(:shortcut) == 2
}

// The cart's parcel for d is lost until 1500ms, so only c may know that address.
test "a trail isn't shortened to a host that its actor hasn't reached" {
  result = Run("{tour}\ndelay 5ms\ncut c d at 472ms for 1028ms")
  expect result.entries.any(entry => entry.event is :arrived(_) and entry.at > 1500ms)
  expect result.variables(cart) == [156]
}

// The cart piles up timers or unread mail, and carries them through many moves or restarts.
test "a run's appointments stay in proportion to what happens in it" (seed: Int) {
  var rng = random.new(seed)
  turn = rng.between(20, 60)
  var text = """
    hosts east west
    delay 1ms
    window 5ms
    cost {rng.below(2) * 100}
    run 1s
    actor cart at west takes {rng.between(1, 4)}ms
      on put: after {rng.below(900)}ms ring

    """
  for index, host in ["east", "west"] {
    text.add("actor at_{host} at {host} pinned\n")
    for start in index * turn..1000 by 2 * turn {
      text.add("traffic cart put every 2ms from {start}ms until {start + turn}ms\n")
    }
  }

  for _ in 0..rng.below(60) { text.add("crash west at {rng.below(1000)}ms for 1ms\n") }
  result = Run(text, seed)
  happenings = result.entries.size + result.simulation.network.all_packets()
  expect result.simulation.appointments_made <= happenings
}

// The real hosts break no promise, so these tests tamper with a run before it starts.
fn quiet_world() -> Simulation {
  Simulation(Frozen.of(parser.parse("hosts east west\nactor cart at east")), 1)
}

test "a run fails if a message or a timer is missing at its end" {
  var simulation = quiet_world()
  (event, broken) = each<(Event, Broken)>(
    (:sent(cart, cart, Letter { number: 0, word: Word(0) }), :lost_mail),
    (:set_timer(cart, Timer { id: 0, due: 1h, purpose: :reminder(Word(0)) }), :lost_timer),
  )
  simulation.audit.observe(0s, east, event)
  expect simulation.play(_ => {}) fails Violation { actor: cart, broken }
}

test "a run fails if a second host has an actor, even one that does nothing" {
  var simulation = quiet_world()
  mistaken = parser.parse("hosts east west\nactor cart at west")
  simulation.hosts[1] = Host(HostId(1), Frozen.of(mistaken))
  expect simulation.play(_ => {}) fails Violation { actor: cart, broken: :place }
}

test "a run fails if a host misses a change of capacity, even if nothing else happens" {
  text = "hosts east west\ncapacity east 1 at 1s\nactor cart at east"
  var simulation = Simulation(Frozen.of(parser.parse(text)), 1)
  simulation.hosts = quiet_world().hosts
  expect simulation.play(_ => {}) fails Violation { actor: none, broken: :late_change }
}

// Each refusal, as when it was made, the host and the actor.
fn Run.refusals(self) -> List<Text> {
  scenario = @simulation.scenario
  @entries.filter_map(entry => {
    :refused(actor) = entry.event else return none
    "{entry.at.ms()} {scenario.host_name(entry.host)} {scenario.script(actor).name}"
  })
}

// In each of two windows, the cart would save 50 at b, 25 at c or d, and too little at e.
const choosy = """
  hosts a b c d e
  delay 5ms
  capacity 1
  capacity e 2
  actor cart at a
    traffic at_b ping every 10ms until 1s
    traffic at_d ping every 20ms until 1s
    traffic at_c ping every 20ms until 1s
    traffic at_e ping every 25ms until 1s
  actor at_b at b pinned
  actor at_c at c pinned
  actor at_d at d pinned
  actor at_e at e pinned
  """

test "a refused actor tries each host that pays, and starts from the best after its next window" {
  result = Run(choosy)
  expect result.refusals()
    == ["505 b cart", "515 c cart", "525 d cart", "1005 b cart", "1015 c cart", "1025 d cart"]
  expect result.moves() == [] and result.simulation.network.packets(:moving) == 6 * 2
  expect result.simulation.audit.handled == 240
}

test "a refused actor goes to the next best host with room, even if each refusal comes twice" {
  result = Run("{choosy}\ncapacity d 2\nduplicate {each(0, 100)}%")
  expect result.moves() == [Moved { actor: cart, to: HostId(3), saved: 25 }]
}

test "an offer that goes unanswered is the last of its window" {
  result = Run("{choosy}\ncapacity d 2\ncut a c at 510ms for 1ms")
  expect result.refusals() == ["505 b cart", "1005 b cart", "1015 c cart"]
  expect result.moves().size == 1
}

// The refusal comes back at 15ms. A second window, of one message, closes around then.
test "the next offer goes by the same count, even if another window has closed since" {
  result = Run("""
    hosts a b c
    delay 5ms
    window 5ms
    cost 1
    capacity b 1
    actor cart at a
      traffic at_b ping every 1ms until 3ms
      traffic at_c ping every 1ms until 2ms
      traffic at_c ping at {each(9, 10, 11)}ms
    actor at_b at b pinned
    actor at_c at c pinned
    """)
  expect result.moves() == [Moved { actor: cart, to: HostId(2), saved: 2 }]
}

// At 13ms, the cart hears b's refusal and offers to c, gives way to ann, and closes a window that
// would take it to d. If it offered to d then, it would take c's answer for d's.
test "an actor never makes two offers at one moment" {
  result = Run("""
    hosts a b c d e
    delay 5ms
    window 3ms
    cost 0
    capacity b 1
    capacity d 1
    actor cart at a cost 1
      traffic at_b ping every 1ms until 3ms
      traffic at_c ping every 1ms until 2ms
      traffic at_d ping every 1ms from 10ms until 13ms
    actor ann at e
      traffic cart ping every 1ms from 5ms until 7ms
      traffic at_a ping at 6ms
    actor at_a at a pinned
    actor at_b at b pinned
    actor at_c at c pinned
    actor at_d at d pinned
    """)
  expect result.refusals() == ["8 b cart"]
  expect result.moves() == [Moved { actor: ActorId(1), to: HostId(0), saved: 3 }]
}

// Each also has a second choice, which is always full. If both hosts start full, then one gains
// room when its guest leaves, at about 600ms.
test "two that want to join each other end up where there's room, however their offers cross" {
  set_time_limit(120s)
  roomy = each(0, 1)
  lag = each(0, 1, 5, 6, 10, 15)
  result = Run("""
    hosts h0 h1 full spare
    delay 5ms
    window 100ms
    cost 1
    run 1s
    capacity 1
    capacity spare 2
    capacity h{roomy} {each(2, 3)}
    actor a at h0
      traffic b hello every 5ms
      traffic aside hello every {each(4, 1000)}ms
    actor b at h1
      traffic a hello every 5ms from {lag}ms
      traffic aside hello every 20ms from {lag}ms
    actor aside at full pinned
    actor guest at h{roomy}
      traffic friend hello every 5ms from 500ms
    actor friend at spare pinned
    """)
  for actor in 0..2 {
    expect result.simulation.find(ActorId(actor)).host == HostId(roomy)
  }

  expect result.moves().size == 2
}

// The cart would save more than ann, and has an offer open whenever hers arrives.
test "an actor that keeps being refused doesn't keep a correspondent from joining it" {
  result = Run("""
    {choosy}
    hosts f
    capacity a 2
    actor ann at f cost 5
      traffic cart ping every 50ms from {each(0..30)}ms until 1s
    """)
  expect result.moves() == [Moved { actor: ActorId(5), to: HostId(0), saved: 10 }]
}

// Each change of capacity, as when it was made, the host and what it changed to.
fn Run.changes(self) -> List<Text> {
  @entries.filter_map(entry => {
    :resized(capacity) = entry.event else return none
    "{entry.at.ms()} {@simulation.scenario.host_name(entry.host)} {capacity}"
  })
}

// The cart's offer reaches b at 105ms. If it's answered, the cart sets out at 110ms, and arrives at
// 115ms. A usual wait is 20ms.
const newcomer = """
  hosts a b c
  delay 5ms
  window 100ms
  cost 0
  run 1s
  actor db at b pinned
  actor cy at c pinned
  actor cart at a
    traffic db put at 0s
  """

// Returns the changes that are made, and where the cart ends up.
fn resizing(lines: Str) -> (List<Text>, Text) {
  result = Run("{newcomer}\n{lines}")
  (result.changes(), result.simulation.scenario.host_name(result.simulation.find(ActorId(2)).host))
}

test "a change comes before an offer of the same moment, even one sent before a restart" {
  crash = each("", "crash b at 101ms for 1ms", "crash b at 101ms for 4ms")
  expect resizing("capacity b 1\ncapacity b 2 at 105ms\n{crash}") == (["105 b 2"], "b")
  expect resizing("capacity b 1\ncapacity b 2 at 106ms\n{crash}") == (["106 b 2"], "a")
  expect resizing("capacity b 1 at 105ms\n{crash}") == (["105 b 1"], "a")
}

test "each change is made once, even to the same capacity, and not by a host that's crashing" {
  changes = "capacity b 2 at 0s\ncapacity b 2 at 300ms"
  crashes = "crash b at 300ms for 50ms\ncrash b at 350ms for 50ms"
  expect resizing("{changes}\n{crashes}") == (["0 b 2", "350 b 2"], "b")
}

test "a smaller capacity waits for an actor that was promised room to come, and to leave" {
  lines = "{each("", "capacity b 2")}\ncapacity b 1 at {each(106..120)}ms"
  leaving = "traffic cy hi at 500ms\n{each("", "crash b at 300ms for 50ms")}"
  expect resizing(lines) == ([], "b")
  expect resizing("{lines}\n{leaving}") == (["610 b 1"], "c")
}

test "a smaller capacity waits for room that's held, only until the move is called off" {
  lost_answer = "{each("", "capacity b 2")}\ncut a b at 105ms for 1ms"
  expect resizing("{lost_answer}\ncapacity b 1 at 110ms") == (["135 b 1"], "a")
  expect resizing("{lost_answer}\ncapacity b 1 at 500ms") == (["500 b 1"], "a")
}

// The answer and the inquiries are lost, so the room is still held when a second offer comes.
test "a change that's waiting gets held room ahead of the same actor's next offer" {
  lines = "traffic db put at 101ms\ncut a b at 105ms for 90ms\nduplicate {each(0, 100)}%"
  expect resizing("{lines}\ncapacity b 1 at {each(110, 206)}ms") == (["206 b 1"], "a")
  expect resizing("{lines}\ncapacity b 2 at 110ms") == (["110 b 2"], "b")
}

test "a host refuses offers while a change waits, unless a later one has taken its place" {
  lines = "{each("", "capacity b 9")}\ncapacity b 0 at 10ms"
  expect resizing(lines) == ([], "a")
  expect resizing("{lines}\ncapacity b 2 at 50ms") == (["50 b 2"], "b")
}

test "a change that has been replaced isn't made when there's room for it" {
  time = each(300, 610)
  expect resizing("traffic cy hi at 500ms\ncapacity b 1 at 200ms\ncapacity b 5 at {time}ms")
    == (["{time} b 5"], "c")
}

test "a change that's too late for the run makes no difference to it" {
  lost_answer = "{newcomer}\ncut a b at 105ms for 1ms"
  plain = Run(lost_answer)
  changed = Run("{lost_answer}\ncapacity b 1 at {each("1s", "1h")}")
  expect changed.entries == plain.entries
  expect changed.simulation.network.all_packets() == plain.simulation.network.all_packets()
}
