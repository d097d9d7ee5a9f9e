// The audit is content with mail that waits forever, so these tests say how long it may wait.
import random
import ../parser
import ../scenario { ActorId, HostId }
import ../simulation

// Actors that write to each other in bursts, and outages that are over by `calm`. No packet is lost
// otherwise, and each takes 5ms.
fn stormy_world(seed: Int, calm: Duration) -> Text {
  var rng = random.new(seed)
  hosts = rng.between(2, 4)
  actors = rng.between(2, 5)
  var text = """
    hosts {List.filled_by(hosts, host => "h{host}").join(" ")}
    delay 5ms
    window {rng.between(20, 150)}ms
    cost {rng.below(10)}
    run {(calm + 10s).ms()}ms

    """

  for actor in 0..actors {
    text.add(
      "actor a{actor} at h{rng.below(hosts)} {if rng.below(3) == 0 { "pinned" } else { "" }} takes 1us\n"
    )
    start = rng.below(100)
    end = start + rng.between(1, 100)
    text.add("traffic a{rng.below(actors)} job every 1ms from {start}ms until {end}ms\n")
  }

  for _ in 0..rng.between(1, 4) {
    host = rng.below(hosts)
    other = (host + rng.between(1, hosts - 1)) % hosts
    fault = if rng.below(3) == 0 { "crash h{host}" } else { "cut h{host} h{other}" }
    text.add("{fault} at {rng.below(50)}ms for {rng.between(50, calm.ms() - 50)}ms\n")
  }

  text
}

// Returns the longest that a message waited to be handled, not counting the time before `calm`. One
// that's never handled waits until the end of the run.
fn longest_wait(text: Str, calm: Duration = 200ms) -> Duration {
  scenario = parser.parse(text)
  var waiting = Map<(ActorId, ActorId, Size), Duration>(), longest = 0s
  _ = simulation.run(scenario, 1, entry => {
    if entry.event is :sent(from, to, letter) {
      waiting[(from, to, letter.number)] = max(entry.at, calm)
    }

    if entry.event is :handled(to, :message(from, letter)) {
      since = waiting.swap_remove((from, to, letter.number)) else panic("it was sent")
      longest = max(longest, entry.at - since)
    }
  })

  for _, since in waiting { longest = max(longest, scenario.length - since) }
  longest
}

// That's ten usual waits. It doesn't depend on the size of a backlog, or where the actors end up.
test "once the faults are over, no message waits more than 200ms" (seed: Int) {
  expect longest_wait(stormy_world(seed, 200ms)) <= 200ms
}

// A usual wait is 20ms. Once an actor has tried again, it catches up as it does after a short
// outage.
test "after a long outage, no message waits more than 32 usual waits longer" (seed: Int) {
  set_time_limit(120s)
  calm = each(1s, 30s)
  expect longest_wait(stormy_world(seed, calm), calm) <= 20ms * 32 + 200ms
}

// The rover writes to each host in turn for the whole run, and follows its traffic around. It has
// one slow message to handle, and a few letters that may be lost at the start.
fn restless_world(seed: Int) -> Text {
  var rng = random.new(seed)
  hosts = rng.between(2, 4)
  window = rng.between(1, 20)
  turn = window + rng.between(15, 25)
  var text = """
    hosts {List.filled_by(hosts, host => "h{host}").join(" ")} far
    delay 5ms
    window {window}ms
    cost 0
    run 2s
    cut h0 far at 0s for {rng.between(1, 5)}ms
    actor log at far pinned takes 1us
    actor rover at h0 takes {rng.between(1, 80)}ms
      traffic rover job at {rng.below(300)}ms
      traffic log note every 1ms until {rng.between(1, 10)}ms

    """

  for host in 0..hosts {
    text.add("traffic p{host} hello every {hosts * turn}ms from {host * turn}ms\n")
  }

  for host in 0..hosts { text.add("actor p{host} at h{host} pinned takes 1us\n") }
  text
}

test "no message waits more than 200ms, even for an actor that never stops moving" (seed: Int) {
  expect longest_wait(restless_world(seed)) <= 200ms
}

// The job visits each shard in turn, on a host of its own. At `calm`, when the job has finished,
// the boss writes to its first address. A usual wait is 4ms.
fn trail_world(shards: Size, calm: Duration, edit rng: random.Rng) -> Text {
  var text = """
    hosts home first {List.filled_by(shards, shard => "h{shard}").join(" ")}
    delay 1us to 1ms
    duplicate {rng.below(30)}%
    window 5ms
    cost 0
    actor boss at home pinned
      traffic job status every 1ms from {calm.ms()}ms until {calm.ms() + rng.between(1, 3)}ms
    actor job at first

    """

  for shard in 0..shards {
    text.add("traffic s{shard} scan every 10ms from {shard * 100}ms until {shard * 100 + 100}ms\n")
  }

  for shard in 0..shards { text.add("actor s{shard} at h{shard} pinned\n") }
  text
}

// A hop may cost as many tries as it takes to get three packets in a row through. Luck is allowed
// for by doubling that, and adding 30 hops. Tries are at most 32 usual waits apart.
test "under steady losses, each move on a trail only adds to a message's wait" (seed: Int) {
  set_time_limit(120s)
  var rng = random.new(seed)
  shards = rng.between(1, 60)
  loss = rng.between(0, 60)
  tries = (2 * (shards + 30) * 100.pow(3)).ceil_div((100 - loss).pow(3))
  allowed = 4ms * 32 * tries
  calm = 1m
  text = "{trail_world(shards, calm, edit rng)}loss {loss}%\nrun {(calm + allowed * 2).ms()}ms"
  expect longest_wait(text, calm) <= allowed
}

// The cart's offer reaches b at 105ms, and with no fault, its parcel does at 115ms. A usual wait is
// 20ms. The doc's offer comes just 40 of them after the fault is over.
test "once the faults are over, room that wasn't used is free within 40 usual waits" {
  set_time_limit(120s)
  start = each(100..122) * 1ms
  length = each(1ms, 30ms, 400ms, 1030ms, 1m)
  late = start + length + 20ms * 40 - 105ms
  text = """
    hosts a b c
    delay 5ms
    window 100ms
    cost 0
    run 2m
    duplicate {each(0, 100)}%
    capacity b 2
    {each("crash a", "crash b", "cut a b")} at {start.ms()}ms for {length.ms()}ms
    actor cart at a
      traffic db put at 0s
    actor doc at c
      traffic db put at {late.ms()}ms
    actor db at b pinned
    """
  outcome = simulation.run(parser.parse(text), 1, _ => {})
  expect [0, 1].count(actor => outcome.find(ActorId(actor)).host == HostId(1)) == 1
}
