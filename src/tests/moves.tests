// When an actor moves, and where to.
import random
import server/scenarios
import ../scenario { ActorId, HostId }
import ./cases { run_case }
import ./runs { Moved, Run }

const cart = ActorId(0)
const east = HostId(0)

// Lines for an actor that sends the cart `count` messages, all in the first window.
fn burst(name: Str, host: Str, count: Int) -> Text {
  "actor {name} at {host} pinned\ntraffic cart put every 1ms until {count}ms\n"
}

test "an actor moves exactly when its savings exceed its cost" {
  there = each(1..8)
  here = each(1..4)
  cost = each(0..4)
  result = Run(
    "hosts east west\nactor cart at west cost {cost}\n"
      + burst("far", "east", there)
      + burst("near", "west", here)
  )
  if there - here > cost {
    expect result.moves() == [Moved { actor: cart, to: east, saved: there - here }]
  } else {
    expect result.moves() == []
  }
}

test "retries, repeats and messages to oneself aren't counted" (seed: Int) {
  text = "hosts east west\nloss 10%\nduplicate 100%\nactor cart at west cost 30\n"
  expect Run(text + burst("far", "east", 30), seed).moves() == []

  musing = "hosts east west\nactor cart at west\non put: send cart think; send cart think\n"
  expect Run(musing + burst("far", "east", 30), seed).moves()[0].saved == 30
}

test "two actors that want to join each other don't swap places" (seed: Int) {
  result = Run(
    """
      hosts east west
      loss {each(0, 20)}%
      window 100ms
      run 3s
      actor a at east
        traffic b hello every 4ms
      actor b at west
        traffic a hello every 4ms
      """,
    seed,
  )
  expect result.moves().size == 1
}

// Each of two actors talks most to the other, and also to a pinned actor on the other's host. Once
// they're together, nothing can pay for parting them.
fn couple(name: Str, edit rng: random.Rng) -> Text {
  var text = ""
  for (home, away) in [("east", "west"), ("west", "east")] {
    start = rng.below(10)
    text.add("""
      actor {name}-{home} at {home}
        traffic {name}-{away} hello every 10ms from {start}ms
        traffic post-{away} hello every {rng.between(15, 50)}ms from {start}ms

      """)
  }

  text
}

test "a couple gets together in one move, whoever else they talk to" (seed: Int) {
  set_time_limit(120s)
  var rng = random.new(seed)
  var text = """
    hosts east west
    delay 1ms to {rng.between(1, 10)}ms
    loss {rng.below(20)}%
    duplicate {rng.below(50)}%
    window 100ms
    cost {rng.below(3)}
    run 3s

    """
  couples = 3
  for i in 0..couples { text.add(couple("c{i}", edit rng)) }
  text.add("actor post-east at east pinned\nactor post-west at west pinned")
  movers = Run(text, seed).moves().map(move => Int(move.actor) / 2)
  expect movers.sorted() == List.filled_by(couples, i => i)
}

// Bo has offered to go to c by the time that the cart's offer reaches b.
test "a correspondent that's leaving for a third host doesn't count against a move" {
  result = Run("""
    hosts a b c
    delay 5ms
    actor cart at a
      traffic ann ping every 10ms until 500ms
      traffic bo ping every 10ms from 100ms until 500ms
    actor ann at b pinned
    actor bo at b
      traffic cy ping every 5ms from 2ms until 500ms
    actor cy at c pinned
    """)
  expect result.moves() == [
    Moved { actor: cart, to: HostId(1), saved: 50 },
    Moved { actor: ActorId(2), to: HostId(2), saved: 100 },
  ]
}

test "if two offers cross and would save the same, the actor that was declared first moves"
    with scenarios {
  scenario = """
    hosts a b
    delay 5ms
    window 100ms
    cost 2
    run 1s
    actor ann at b
      traffic bo hi every 10ms until 50ms
      traffic bo hi every 10ms from 200ms until 300ms
    actor bo at a
      traffic ann hi every 10ms until 50ms
      traffic ann hi every 10ms from 200ms until 300ms
    """
  output = run_case("moves/tie", scenario)
  expect output.moves() == ["ann to a at 0.110s"]
}
