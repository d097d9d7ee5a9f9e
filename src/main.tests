// These tests run the real main on a simulated machine.
import random
import server/scenarios { CommandResult, run_command }

const shop = """
  hosts east west
  delay 2ms
  run 1s
  window 195ms
  cost 10
  actor ann at east pinned
    traffic cart put every 10ms until 300ms
  actor cart at west takes 15ms
    on put: add items 1; after 100ms check
  """

fn with_tool(scene: fn()) {
  scenarios.run(main, autostart: false, files: [("shop", shop)], scene)
}

// Runs the command once, with `input` as its standard input.
pub fn command(arguments: Str, input: Str = "") -> CommandResult {
  var result = CommandResult {}
  with_tool(() => { result = run_command(arguments, input: input) })
  result
}

// The window closes at 197ms with 20 messages counted, and the offer and its answer take 4ms. The
// next message is sent at 200ms, so it's a straggler. The nine after it are local.
const shop_report = """
  Ran 2 actors on 2 hosts for 1s.
  Messages: 30 sent, 30 handled once and in order, 0 still waiting.
  Faults: 0 packets lost, 0 duplicated, 0 crashes.

  Moves
        at  actor  from  to    savings  cost  mail  timers    pause
    0.201s  cart   west  east       20    10    13       6  2.000ms

  Forwarding
    stragglers delivered after 1 hop  1
    shortcuts taken                   0

  Actors
    actor  host  state
    ann    east
    cart   east  items=30

  Hosts
    host  capacity  start  peak  end  refused
    east      none      1     2    2        0
    west      none      1     1    0        0

  Traffic between hosts
                       without moves  with moves  saved
    messages                      30          21      9
    acknowledgements              30          20     10
    retries                        0           0      0
    forwarding hops                0           1     -1
    shortening trails              0           0      0
    arranging moves                0           4     -4
    all packets                   60          46     14

  1 move saved 9 of the 30 messages between hosts, for a stated cost of 10.

  """

test "reports on a scenario from a file, or from standard input" with scenarios {
  with_tool(() => {
    expect run_command("shop") == CommandResult { stdout: shop_report }
    expect run_command("", input: shop) == CommandResult { stdout: shop_report }
  })
}

test "a trace comes before the same report" with scenarios {
  with_tool(() => {
    output = run_command("shop --trace").stdout
    expect output.starts_with("0.000000s east: starts\n") and output.ends_with("\n\n{shop_report}")
    for line in [
      "0.000000s east: ann sends put #1 to cart",
      "0.017000s west: cart handles put #1 from ann",
      "0.017000s west: cart sets a timer for 0.117000s",
      "0.197000s west: cart handles check from its timer",
      "0.201000s west: cart leaves for east, to save 20 at a cost of 10",
      "0.203000s east: cart arrives",
      "0.204000s east: a straggler reaches cart by way of west",
    ] {
      expect output.contains("\n{line}\n")
    }
  })
}

test "a move that turns out badly is reported as a loss" with scenarios {
  // The cart leaves for ann, who has finished. Then it takes a window to get back to bo.
  fickle = """
    hosts east west
    actor cart at west
    actor ann at east pinned
      traffic cart put every 1ms until 30ms
    actor bo at west pinned
      traffic cart put every 1ms from 1s until 1100ms
    """
  with_tool(() => {
    expect run_command("", input: fickle).stdout
      .ends_with("2 moves added 100 to the 30 messages between hosts, for a stated cost of 40.\n")
  })
}

// Returns the last column of the report's table of moves.
fn pauses(report: Str) -> List<Text> {
  rows = report.lines().filter(line => line.ends_with("ms") or line.ends_with(" unfinished"))
  rows.map(row => "{row.words().last() else panic("the row isn't blank")}")
}

// The second parcel is lost until the cut is over, and next goes after 1,006 usual waits of 1200us.
const fast_moves = """
  hosts a b c
  delay 300us
  cut a c at 600500us for 1200ms
  actor cart at a
    traffic ann ping every 10ms until 500ms
  actor doc at a
    traffic bo ping every 10ms from 100ms until 600ms
  actor ann at b pinned
  actor bo at c pinned
  """

test "a pause is given to the microsecond, unless the move is unfinished" with scenarios {
  with_tool(() => {
    expect pauses(run_command("", input: fast_moves).stdout) == ["0.300ms", "1,207.500ms"]
    expect pauses(run_command("", input: "{fast_moves}\nrun 1s").stdout)
      == ["0.300ms", "unfinished"]
  })
}

// The cart's parcel takes one delay, which has any number of digits that a run has room for.
test "every pause reads back as the time that its actor was stopped" (seed: Int) with scenarios {
  var rng = random.new(seed)
  micros = rng.between(1, 10.pow(rng.between(1, 17)))
  text = """
    hosts a b
    delay {micros}us
    run {4 * micros + 1_000_000}us
    actor cart at a cost 0
      traffic ann ping at 0s
    actor ann at b pinned
    """
  with_tool(() => {
    [pause] = pauses(run_command("", input: text).stdout) else panic("the cart moves once")
    (whole, decimals) = pause.trim_suffix("ms").cut('.')
    expect decimals?.size == 3
    expect pause.trim_suffix("ms").replace(",", "").replace(".", "").to_int() == micros
    expect whole.replace(",", "").to_int().map(ms => ms.with_commas()) == "{whole}"
  })
}

test "the report says so if the two runs did different work" with scenarios {
  rally = """
    hosts east west
    delay 4ms
    run 1s
    actor a at east
      traffic b ball every 1h
      on ball: reply ball
    actor b at west
      on ball: reply ball
    """
  with_tool(() => {
    expect run_command("", input: rally).stdout
      .ends_with("different amounts of work: without moves, the actors sent 200 messages.\n")
  })
}

test "the run without moves has the same luck, so it saves nothing if nothing moves"
    with scenarios {
  with_tool(() => {
    still = shop.replace("cost 10", "cost 1000\nloss 30%")
    lines = run_command("--seed {each(1..5)}", input: still).stdout.lines().map(line => copy line)
    expect lines.any(line => line.starts_with("  all packets") and line.ends_with(" 0"))
  })
}

fn refusal(message: Str) -> CommandResult {
  CommandResult { exit_code: 2, stderr: "movehouse: {message}\n" }
}

test "bad input is refused" with scenarios {
  with_tool(() => {
    expect run_command("x") == refusal("\"x\": no such file or folder")
    expect run_command("", input: "hosts a\nrun")
      == refusal("line 2: expected a time above zero, such as 250ms or 3s, but the line ends")
    expect run_command("shop --seed many").exit_code == 2
  })
}

const shop_example: [u8] = embed "../examples/shop.txt"
const sun_example: [u8] = embed "../examples/follow-the-sun.txt"

fn report_on(example: [u8], options: Str = "") -> Text {
  run_command(options, input: example.utf8_lossy()).stdout
}

test "the examples do what their comments say" with scenarios {
  with_tool(() => {
    shopping = report_on(shop_example)
    expect shopping.contains("ann-cart    north  items=0 orders=160 receipts=160\n")
    expect shopping.contains("bo-cart     west   items=0 orders=4 receipts=4\n")
    expect report_on(shop_example) == shopping and report_on(shop_example, "--seed 2") != shopping

    editing = report_on(sun_example, "--trace")
    expect editing.contains("tokyo: the trail of document now leads straight to boston\n")
    expect editing.contains("boston: a straggler reaches document by way of tokyo\n")
  })
}

test "a host that starts over its capacity is bad input" with scenarios {
  input = """
    hosts east west
    capacity 3
    actor ann at east size 3
    actor db at west pinned size 3
    actor cart at west
    """
  message = "line 2: host `west` starts with a load of 4, over its capacity of 3"
  with_tool(() => { expect run_command("", input: input) == refusal(message) })
}

test "two changes for one host at one time are bad input, and so is one for no host"
    with scenarios {
  twice = """
    hosts east west
    capacity west 2 at 1s
    capacity east 2 at 1s
    capacity west 3 at 1000ms
    actor cart at east
    """
  with_tool(() => {
    expect run_command("", input: twice)
      == refusal("line 4: host `west` already has a change of capacity at 1s")
    expect run_command("", input: "hosts a b\ncapacity 3 at 1s\nactor cart at a")
      == refusal("line 2: a capacity with `at` needs a host")
  })
}

test "overdue traffic is counted exactly, even past 64 bits" with scenarios {
  length = "1000000000000000000us"
  traffic = "traffic ann hi every 1us\n".repeat(20)
  input = "hosts a\nrun {length}\ncrash a at 0s for {length}\nactor ann at a\n{traffic}"
  with_tool(() => {
    expect run_command("", input: input).stdout
      .contains("\nOverdue: 20,000,000,000,000,000,000 messages of traffic and 0 timers.\n")
  })
}
