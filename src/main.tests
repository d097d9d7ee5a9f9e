// These tests run the real main on a simulated machine.
import server/scenarios { CommandResult, run_command }

const shop = """
  hosts east west
  delay 2ms
  run 1s
  actor ann at east pinned
    traffic cart put every 10ms until 500ms
  actor cart at west cost 50
    on put: add items 1
  """

fn with_tool(scene: fn()) {
  scenarios.run(main, autostart: false, files: [("shop", shop)], scene)
}

const shop_report = """
  Ran 2 actors on 2 hosts for 1s.
  Messages: 50 sent, 50 handled once and in order, 0 still waiting.
  Faults: 0 packets lost, 0 duplicated, 0 crashes.

  Actors
    actor  host  state
    ann    east
    cart   west  items=50

  Traffic between hosts
    messages            50
    acknowledgements    50
    retries              0
    forwarding hops      0
    shortening trails    0
    arranging moves      0
    all packets        100

  """

test "reports on a scenario from a file, or from standard input" with scenarios {
  with_tool(() => {
    expect run_command("shop") == CommandResult { stdout: shop_report }
    expect run_command("", input: shop) == CommandResult { stdout: shop_report }
  })
}

fn refusal(message: Str) -> CommandResult {
  CommandResult { exit_code: 2, stderr: "movehouse: {message}\n" }
}

test "bad input is refused" with scenarios {
  with_tool(() => {
    expect run_command("x") == refusal("\"x\": no such file or folder")
    expect run_command("", input: "hosts a\nrun")
      == refusal("line 2: expected a time above zero, such as 250ms or 3s, but the line ends")
    expect run_command("shop --seed many").exit_code == 2
  })
}
