// These tests run the real main on a simulated machine, and are about its input, options and exit
// codes. Those of the rules are in tests/, by subject.
import server/scenarios { CommandResult, run_command }

// Runs the command once, with `input` as its standard input.
pub fn command(arguments: Str, input: Str = "", files: [(Str, [u8])] = []) -> CommandResult {
  var result = CommandResult {}
  scenarios.run(main, autostart: false, files: files, () => {
    result = run_command(arguments, input: input)
  })

  result
}

const shop = """
  hosts east west
  delay 2ms
  run 1s
  window 195ms
  cost 10
  actor ann at east pinned
    traffic cart put every 10ms until 300ms
  actor cart at west takes 15ms
    on put: add items 1; after 100ms check
  """

// The window closes at 197ms with 20 messages counted, and the offer and its answer take 4ms. The
// next message is sent at 200ms, so it's a straggler. The nine after it are local.
const shop_report: Str = embed "tests/outputs/main/shop.txt"

test "reports on a scenario from a file, or from standard input" with scenarios {
  expect command("shop", files: [("shop", shop)]) == CommandResult { stdout: shop_report }
  expect command("", shop) == CommandResult { stdout: shop_report }
}

test "a trace comes before the same report" with scenarios {
  output = command("shop --trace", files: [("shop", shop)]).stdout
  expect output.starts_with("0.000000s east: starts\n") and output.ends_with("\n\n{shop_report}")
  for line in [
    "0.000000s east: ann sends put #1 to cart",
    "0.017000s west: cart handles put #1 from ann",
    "0.017000s west: cart sets a timer for 0.117000s",
    "0.197000s west: cart handles check from its timer",
    "0.201000s west: cart leaves for east, to save 20 at a cost of 10",
    "0.203000s east: cart arrives",
    "0.204000s east: a straggler reaches cart by way of west",
  ] {
    expect output.contains("\n{line}\n")
  }
}

test "the run without moves has the same luck, so it saves nothing if nothing moves"
    with scenarios {
  still = shop.replace("cost 10", "cost 1000\nloss 30%")
  lines = command("--seed {each(1..5)}", still).stdout.lines().map(line => copy line)
  expect lines.any(line => line.starts_with("  all packets") and line.ends_with(" 0"))
}

fn refusal(message: Str) -> CommandResult {
  CommandResult { exit_code: 2, stderr: "movehouse: {message}\n" }
}

test "bad input is refused" with scenarios {
  expect command("x") == refusal("\"x\": no such file or folder")
  expect command("", "hosts a\nrun")
    == refusal("line 2: expected a time above zero, such as 250ms or 3s, but the line ends")
  expect command("shop --seed many", files: [("shop", shop)]).exit_code == 2
}

test "a host that starts over its capacity is bad input" with scenarios {
  input = """
    hosts east west
    capacity 3
    actor ann at east size 3
    actor db at west pinned size 3
    actor cart at west
    """
  message = "line 2: host `west` starts with a load of 4, over its capacity of 3"
  expect command("", input) == refusal(message)
}

test "two changes for one host at one time are bad input, and so is one for no host"
    with scenarios {
  twice = """
    hosts east west
    capacity west 2 at 1s
    capacity east 2 at 1s
    capacity west 3 at 1000ms
    actor cart at east
    """
  expect command("", twice) == refusal("line 4: host `west` already has a change of capacity at 1s")
  expect command("", "hosts a b\ncapacity 3 at 1s\nactor cart at a")
    == refusal("line 2: a capacity with `at` needs a host")
}

const shop_example: Str = embed "../examples/shop.txt"
const sun_example: Str = embed "../examples/follow-the-sun.txt"

test "the examples do what their comments say" with scenarios {
  shopping = command("", shop_example).stdout
  expect shopping.contains("ann-cart    north  items=0 orders=160 receipts=160\n")
  expect shopping.contains("bo-cart     west   items=0 orders=4 receipts=4\n")
  expect command("", shop_example).stdout == shopping
  expect command("--seed 2", shop_example).stdout != shopping

  editing = command("--trace", sun_example).stdout
  expect editing.contains("tokyo: the trail of document now leads straight to boston\n")
  expect editing.contains("boston: a straggler reaches document by way of tokyo\n")
}

const readme: Str = embed "../README.md"
const cart_example: Str = embed "../examples/cart.txt"

// Returns the text as a block of code in Markdown.
fn indented(text: Str) -> Text {
  text.lines().map(line => if line.is_empty() { "\n" } else { "    {line}\n" }).join("")
}

test "README.md shows its example, and the report that it prints" with scenarios {
  expect readme.contains(":\n\n{indented(cart_example)}\n")
  expect readme.contains(":\n\n{indented(command("", cart_example).stdout)}\n")
}
