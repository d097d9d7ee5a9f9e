// What the report says, section by section. Besides the cases, these tests stop made-up worlds at
// any moment, and hold the report against what happened.
import random
import server/scenarios
import ./channel { Word }
import ./main { command }
import ./scenario { ActorId, HostId, Traffic }
import ./simulation { Entry }
import ./tests/cases { run_case }
import ./tests/chaos { Milliseconds, World }
import ./tests/runs { Run }

fn report_on(run: Run, seed: Int) -> List<Text> {
  var history = History()
  for entry in run.entries { history.record(entry) }
  baseline = simulation.run(run.simulation.scenario.without_moves(), seed, _ => {})
  report(Findings(run.simulation, history, baseline))
}

fn stopped_world(seed: Int, length: Milliseconds) -> Run {
  var scenario = Scenario { ..World(seed).scenario(seed, :changing), length: length * 1ms }

  // The worlds have no traffic that's endless, or whose sender moves.
  var rng = random.new(seed)
  for edit script in scenario.actors {
    interval = rng.between(20, 400) * 1ms
    start = rng.below(1000) * 1ms
    end: Duration? = if rng.below(2) == 0 { start + rng.between(1, 500) * 1ms } else { none }
    script.traffic.push(Traffic { to: ActorId(0), word: Word(0), interval, start, end })
  }

  Run.of(scenario, seed)
}

// Returns the lines after the last that fits, as far as the end of its section.
fn lines_after(lines: [Text], fits: fn(Str) -> Bool) -> List<Text> {
  rest = lines[(lines.find_last_where(line => fits(line)) else panic("no line fits")) + 1..]
  rest[..rest.find_where(line => line.is_empty()) else rest.size]
}

// The summary

test "the summary says which hosts are still down, and what's overdue" with scenarios {
  scenario = """
    hosts a b c
    delay 5ms
    run 24h
    crash c at 0s for 24h
    crash a at 1s for 25h
    crash b at 24h for 1s
    actor db at b pinned
      traffic ann start at 0s
    actor ann at a pinned
      traffic db put every 10ms until 10s
      traffic db put at 24h
      on start: after 2s bill; after 24h bill
    actor cy at c pinned
      traffic db put every 1us
    """
  output = run_case("report/overdue", scenario)
  expect output.has("Still down: a, c.")
  expect output.has("Overdue: 86,400,000,900 messages of traffic and 1 timer.")
}

test "nothing is overdue if a host that's down has no traffic or timers" with scenarios {
  scenario = """
    hosts a b
    delay 5ms
    run 4s
    crash b at 1ms for 1h
    crash a at 2s for 100ms
    actor ann at a pinned
      traffic db put at 10ms
    actor db at b pinned
      on put: add rows 1
    """
  output = run_case("report/nothing-overdue", scenario)
  expect output.has("Still down: b.") and not output.mentions("Overdue")
}

test "an actor in transit is overdue and loads its new host, and the warning comes first"
    with scenarios {
  scenario = """
    hosts a b
    delay 5ms
    run 2s
    capacity b 1 at 1s
    cut a b at 512ms for 1h
    actor ann at b pinned
      traffic cart put every 10ms until 500ms
    actor cart at a
      traffic ann bye at 1500ms
    """
  output = run_case("report/in-transit", scenario)
  expect output.has("Overdue: 1 message of traffic and 0 timers.")
  expect output.has("b is still waiting for a capacity of 1 (load 2, room held 0).")
  expect output.has("But all packets between hosts grew from 119 to 143.")
}

test "overdue traffic is counted exactly, even past 64 bits" with scenarios {
  length = "1000000000000000000us"
  traffic = "traffic ann hi every 1us\n".repeat(20)
  input = "hosts a\nrun {length}\ncrash a at 0s for {length}\nactor ann at a\n{traffic}"
  expect command("", input).stdout
    .contains("\nOverdue: 20,000,000,000,000,000,000 messages of traffic and 0 timers.\n")
}

// Counts what falls due one message or timer at a time, and takes off what was seen to happen.
test "whatever fell due has happened or is overdue, and each host is up or is named" (
  seed: Int,
  length: Milliseconds,
) {
  set_time_limit(120s)
  run = stopped_world(seed, length)
  scenario = run.simulation.scenario
  var messages = 0, timers = 0, is_down = List.filled(scenario.hosts.size, false)
  for script in scenario.actors {
    for traffic in script.traffic {
      var at = traffic.start
      while at < scenario.length and at < (traffic.end else 1h) {
        messages += 1
        at += traffic.interval
      }
    }
  }

  for Entry { host, event, .. } in run.entries {
    match event {
      :crashed | :started => is_down[Int(host)] = event is :crashed
      :rang(_, timer) => if timer.purpose is :traffic(_) { messages -= 1 } else { timers -= 1 }
      :set_timer(_, timer) => if timer.purpose is :reminder(_) and timer.due < scenario.length {
        timers += 1
      }
      else => {}
    }
  }

  var down = List<Text>(), expected = List<Text>()
  for index, name in scenario.hosts {
    if is_down[index] { down.push(name) }
  }

  if not down.is_empty() { expected.push("Still down: {down.join(", ")}.") }
  if messages + timers > 0 {
    expected.push(
      "Overdue: {messages.with_noun("message")} of traffic and {timers.with_noun("timer")}."
    )
  }

  expect lines_after(report_on(run, seed), line => line.starts_with("Faults: ")) == expected
}

// The table of moves

// Returns the last column of the report's table of moves.
fn pauses(report: Str) -> List<Text> {
  rows = report.lines().filter(line => line.ends_with("ms") or line.ends_with(" unfinished"))
  rows.map(row => "{row.words().last() else panic("the row isn't blank")}")
}

// The second parcel is lost until the cut is over, and next goes after 1,006 usual waits of 1200us.
const fast_moves = """
  hosts a b c
  delay 300us
  cut a c at 600500us for 1200ms
  actor cart at a
    traffic ann ping every 10ms until 500ms
  actor doc at a
    traffic bo ping every 10ms from 100ms until 600ms
  actor ann at b pinned
  actor bo at c pinned
  """

test "a pause is given to the microsecond, unless the move is unfinished" with scenarios {
  expect pauses(command("", fast_moves).stdout) == ["0.300ms", "1,207.500ms"]
  expect pauses(command("", "{fast_moves}\nrun 1s").stdout) == ["0.300ms", "unfinished"]
}

// The cart's parcel takes one delay, which has any number of digits that a run has room for.
test "every pause reads back as the time that its actor was stopped" (seed: Int) with scenarios {
  var rng = random.new(seed)
  micros = rng.between(1, 10.pow(rng.between(1, 17)))
  text = """
    hosts a b
    delay {micros}us
    run {4 * micros + 1_000_000}us
    actor cart at a cost 0
      traffic ann ping at 0s
    actor ann at b pinned
    """
  [pause] = pauses(command("", text).stdout) else panic("the cart moves once")
  (whole, decimals) = pause.trim_suffix("ms").cut('.')
  expect decimals?.size == 3
  expect pause.trim_suffix("ms").replace(",", "").replace(".", "").to_int() == micros
  expect whole.replace(",", "").to_int().map(ms => ms.with_commas()) == "{whole}"
}

// The table of hosts

test "each host whose latest due change isn't made gets a line" with scenarios {
  scenario = """
    hosts a b c
    delay 5ms
    run 3s
    capacity 5000
    capacity c 0 at 500ms
    capacity b 1 at 1s
    capacity b 1500 at 2s
    capacity b 9000 at 3s
    capacity a 1 at 1s
    actor ann at b pinned size 1000
    actor bo at b pinned size 1000
    actor log at c pinned
    actor cart at a
      traffic ann hi every 10ms from 1500ms
    """
  output = run_case("report/waiting-changes", scenario)
  expect output.has("b is still waiting for a capacity of 1,500 (load 2,000, room held 0).")
  expect output.has("c is still waiting for a capacity of 0 (load 1, room held 0).")
}

test "a host that's down waits for its capacity too, and so does one that holds room"
    with scenarios {
  scenario = """
    hosts a b
    delay 5ms
    capacity b 5
    capacity b 2 at 1s
    capacity a 9 at 2s
    crash a at 508ms for 1h
    actor ann at b pinned
      traffic cart put every 10ms until 500ms
    actor cart at a size 3
    """
  output = run_case("report/room-held", scenario)
  expect output.has("a is still waiting for a capacity of 9 (load 3, room held 0).")
  expect output.has("b is still waiting for a capacity of 2 (load 1, room held 3).")
}

// This goes by the trace for what was made, and by the disks for who takes up the room.
test "each host's latest due change was made, or else is reported" (
  seed: Int,
  length: Milliseconds,
) {
  set_time_limit(120s)
  run = stopped_world(seed, length)
  scenario = run.simulation.scenario
  var expected = List<Text>()
  for index, name in scenario.hosts {
    host = HostId(index)
    changes = scenario.changes.get(host) else continue
    due = changes.last_where(change => change.at < scenario.length) else continue
    is_made = run.entries.any(entry => {
      entry.host == host and entry.at >= due.at and entry.event == :resized(due.capacity)
    })

    if is_made { continue }
    var load = 0, held = 0
    for actor, script in scenario.actors {
      if run.simulation.find(ActorId(actor)).host == host {
        load += script.size
      } else if run.simulation.hosts[index].room?.held_for(ActorId(actor)) is not none {
        held += script.size
      }
    }

    reason = "load {load}, room held {held}"
    expected.push("  {name} is still waiting for a capacity of {due.capacity} ({reason}).")
  }

  section = lines_after(report_on(run, seed), line => line == "Hosts")
  expect section[1 + scenario.hosts.size..] == expected
}

// The verdict

test "a move that turns out badly is reported as a loss" with scenarios {
  // The cart leaves for ann, who has finished. Then it takes a window to get back to bo.
  fickle = """
    hosts east west
    actor cart at west
    actor ann at east pinned
      traffic cart put every 1ms until 30ms
    actor bo at west pinned
      traffic cart put every 1ms from 1s until 1100ms
    """
  expect command("", fickle).stdout
    .ends_with("2 moves added 100 to the 30 messages between hosts, for a stated cost of 40.\n")
}

test "a saving is followed by a warning if all packets grew" with scenarios {
  scenario = """
    hosts a b
    delay 5ms
    actor ann at b pinned
    actor cart at a
      traffic ann put every 1ms until 500ms
      traffic ann put at 2s
    """
  output = run_case("report/warning", scenario)
  expect output.has("But all packets between hosts grew from 1,002 to 1,004.")
}

// After its move, the cart has a few messages that it saves and a few that it adds, so the messages
// and all packets may each go either way. This reads the report as a user would.
test "no saving is claimed without a warning if all packets grew" (seed: Int) {
  var rng = random.new(seed)
  text = """
    hosts a b
    cost 0
    loss {rng.below(2) * rng.below(40)}%
    actor far at b pinned
    actor near at a pinned
    actor cart at a
      traffic far put every 1ms until 20ms
      traffic far put every 1ms from 9900ms until {9900 + rng.between(1, 7)}ms
      traffic near put every 1ms from 9900ms until {9900 + rng.between(1, 3)}ms
    """
  lines = report_on(Run(text, seed), seed)
  row = lines.find_where(line => line.starts_with("  all packets")) else panic("there's a table")
  [_, _, without, with_moves, saved] = lines[row].words().list() else panic("it has three numbers")
  is_saving = lines[row + 2].contains(" saved ") and not lines[row + 2].contains(" saved 0 ")
  warning = "But all packets between hosts grew from {without} to {with_moves}."
  expected: List<Text> = if is_saving and saved.starts_with("-") { [warning] } else { [] }
  expect lines[row + 3..] == expected
}

test "the report says so if the two runs did different work" with scenarios {
  rally = """
    hosts east west
    delay 4ms
    run 1s
    actor a at east
      traffic b ball every 1h
      on ball: reply ball
    actor b at west
      on ball: reply ball
    """
  expect command("", rally).stdout
    .ends_with("different amounts of work: without moves, the actors sent 200 messages.\n")
}

test "actors that answer each other get more done after a move, and the report says so"
    with scenarios {
  scenario = """
    hosts a b
    delay 4ms
    window 97ms
    cost 2
    run 200ms
    actor ann at a pinned takes 6ms
      traffic bo ball at 0s
      on ball: reply ball
    actor bo at b takes 6ms
      on ball: reply ball
    """
  output = run_case("report/different-work", scenario)
  expect output.has("Messages: 25 sent, 24 handled once and in order, 1 still waiting.")
  expect output.mentions("without moves, the actors sent 20 messages.")
}
