// When a change of capacity is made, and what happens while it waits.
import server/scenarios
import ../scenario { ActorId }
import ./cases { run_case }
import ./runs { Run }

// Each change of capacity, as when it was made, the host and what it changed to.
fn Run.changes(self) -> List<Text> {
  @entries.filter_map(entry => {
    :resized(capacity) = entry.event else return none
    "{entry.at.ms()} {@simulation.scenario.host_name(entry.host)} {capacity}"
  })
}

// The cart's offer reaches b at 105ms. If it's answered, the cart sets out at 110ms, and arrives at
// 115ms. A usual wait is 20ms.
const newcomer = """
  hosts a b c
  delay 5ms
  window 100ms
  cost 0
  run 1s
  actor db at b pinned
  actor cy at c pinned
  actor cart at a
    traffic db put at 0s
  """

// Returns the changes that are made, and where the cart ends up.
fn resizing(lines: Str) -> (List<Text>, Text) {
  result = Run("{newcomer}\n{lines}")
  (result.changes(), result.simulation.scenario.host_name(result.simulation.find(ActorId(2)).host))
}

test "a change comes before an offer of the same moment, even one sent before a restart" {
  crash = each("", "crash b at 101ms for 1ms", "crash b at 101ms for 4ms")
  expect resizing("capacity b 1\ncapacity b 2 at 105ms\n{crash}") == (["105 b 2"], "b")
  expect resizing("capacity b 1\ncapacity b 2 at 106ms\n{crash}") == (["106 b 2"], "a")
  expect resizing("capacity b 1 at 105ms\n{crash}") == (["105 b 1"], "a")
}

test "each change is made once, even to the same capacity, and not by a host that's crashing" {
  changes = "capacity b 2 at 0s\ncapacity b 2 at 300ms"
  crashes = "crash b at 300ms for 50ms\ncrash b at 350ms for 50ms"
  expect resizing("{changes}\n{crashes}") == (["0 b 2", "350 b 2"], "b")
}

test "a smaller capacity waits for an actor that was promised room to come, and to leave" {
  lines = "{each("", "capacity b 2")}\ncapacity b 1 at {each(106..120)}ms"
  leaving = "traffic cy hi at 500ms\n{each("", "crash b at 300ms for 50ms")}"
  expect resizing(lines) == ([], "b")
  expect resizing("{lines}\n{leaving}") == (["610 b 1"], "c")
}

test "a smaller capacity waits for room that's held, only until the move is called off" {
  lost_answer = "{each("", "capacity b 2")}\ncut a b at 105ms for 1ms"
  expect resizing("{lost_answer}\ncapacity b 1 at 110ms") == (["135 b 1"], "a")
  expect resizing("{lost_answer}\ncapacity b 1 at 500ms") == (["500 b 1"], "a")
}

// The answer and the inquiries are lost, so the room is still held when a second offer comes.
test "a change that's waiting gets held room ahead of the same actor's next offer" {
  lines = "traffic db put at 101ms\ncut a b at 105ms for 90ms\nduplicate {each(0, 100)}%"
  expect resizing("{lines}\ncapacity b 1 at {each(110, 206)}ms") == (["206 b 1"], "a")
  expect resizing("{lines}\ncapacity b 2 at 110ms") == (["110 b 2"], "b")
}

test "a host refuses offers while a change waits, unless a later one has taken its place" {
  lines = "{each("", "capacity b 9")}\ncapacity b 0 at 10ms"
  expect resizing(lines) == ([], "a")
  expect resizing("{lines}\ncapacity b 2 at 50ms") == (["50 b 2"], "b")
}

test "a change that has been replaced isn't made when there's room for it" {
  time = each(300, 610)
  expect resizing("traffic cy hi at 500ms\ncapacity b 1 at 200ms\ncapacity b 5 at {time}ms")
    == (["{time} b 5"], "c")
}

test "a change that's too late for the run makes no difference to it" {
  lost_answer = "{newcomer}\ncut a b at 105ms for 1ms"
  plain = Run(lost_answer)
  changed = Run("{lost_answer}\ncapacity b 1 at {each("1s", "1h")}")
  expect changed.entries == plain.entries
  expect changed.simulation.network.all_packets() == plain.simulation.network.all_packets()
}

test "a change is in the trace and the report" with scenarios {
  scenario = """
    hosts a b
    delay 5ms
    window 100ms
    cost 0
    run 1s
    capacity b 1
    capacity b 2000 at 105ms
    actor ann at b pinned
    actor cart at a
      traffic ann hi at 0s
    """
  output = run_case("changes/traced", scenario, "--trace")
  expect output.has("0.105000s b: now has a capacity of 2000")
  expect output.column("Hosts", "capacity") == ["none", "2,000"]
}

test "a refused actor moves in after its host is given more room" with scenarios {
  scenario = """
    hosts a b
    delay 5ms
    window 100ms
    cost 2
    run 1s
    capacity b 1
    capacity b 2 at 300ms
    actor ann at b pinned
      traffic cart put every 10ms until 50ms
      traffic cart put every 10ms from 400ms until 450ms
      traffic cart put every 10ms from 700ms until 750ms
    actor cart at a
      on put: add items 1
    """
  output = run_case("changes/more-room", scenario)
  expect output.column("Hosts", "refused") == ["0", "1"]
  expect output.moves() == ["cart to b at 0.515s"]
}

test "a host that's given less room refuses an actor" with scenarios {
  scenario = """
    hosts a b
    delay 5ms
    window 100ms
    cost 2
    run 1s
    capacity b 3
    capacity b 1 at 50ms
    actor ann at b pinned
      traffic cart put every 10ms until 50ms
      traffic cart put every 10ms from 400ms until 450ms
      traffic cart put every 10ms from 700ms until 750ms
    actor cart at a
      on put: add items 1
    """
  output = run_case("changes/less-room", scenario)
  expect output.moves() == [] and output.column("Hosts", "refused") == ["0", "1"]
}

test "a host that had no limit can be given one" with scenarios {
  scenario = """
    hosts a b c
    delay 5ms
    window 100ms
    cost 2
    run 1s
    capacity b 3 at 600ms
    actor ann at b pinned
    actor bo at c pinned
    actor cart at a size 4
      traffic ann hi every 10ms until 50ms
      traffic bo hi every 10ms from 300ms until 350ms
      traffic ann hi every 10ms from 700ms until 750ms
    """
  output = run_case("changes/first-limit", scenario)
  expect output.moves() == ["cart to b at 0.110s", "cart to c at 0.410s"]
  expect output.column("Hosts", "refused") == ["0", "1", "0"]
}

test "a host that was down makes only the latest change, and keeps it" with scenarios {
  scenario = """
    hosts a b
    delay 5ms
    window 100ms
    cost 0
    run 1s
    capacity b 2 at 300ms
    capacity b 5 at 250ms
    capacity b 1
    crash b at 200ms for 200ms
    crash b at 450ms for 20ms
    actor ann at b pinned
    actor cart at a
      traffic ann hi at 500ms
    """
  output = run_case("changes/after-an-outage", scenario, "--trace")
  expect output.has("0.400000s b: now has a capacity of 2")
  expect output.column("Hosts", "capacity") == ["none", "2"]
}

test "a change at the end of the run never happens" with scenarios {
  scenario = """
    hosts a b
    delay 5ms
    window 100ms
    cost 2
    run 1s
    capacity b 9 at 1s
    capacity a 7 at 999ms
    capacity 1
    actor ann at b pinned
      traffic cart put every 10ms until 50ms
      traffic cart put every 10ms from 400ms until 450ms
      traffic cart put every 10ms from 700ms until 750ms
    actor cart at a
      on put: add items 1
    """
  output = run_case("changes/at-the-end", scenario)
  expect output.column("Hosts", "capacity") == ["7", "1"]
}
