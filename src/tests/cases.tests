// A case runs the real command, and compares all that it prints with a file in outputs/. Its test
// then picks out the lines that it's named for.
import server/scenarios { CommandResult }
import ../main { command }

const outputs: [(Str, Str)] = embed "outputs/"

// Each line is kept as its cells, without the padding that lines up a table.
pub type Output { lines: List<List<Text>> }

// Expects the command to succeed, and to print exactly what's in outputs/NAME.txt.
pub fn run_case(name: Str, scenario: Str, options: Str = "") -> Output {
  (_, stdout) = outputs.first_where(file => file.0 == "{name}.txt") else panic("no such output")
  expect command(options, scenario) == CommandResult { stdout }
  Output { lines: stdout.lines().map(line => cells(line)) }
}

fn cells(line: Str) -> List<Text> {
  line.split_text("  ").filter_map(cell => if cell.is_blank() { none } else { "{cell.trim()}" })
}

// Says whether there's such a sentence, or such a line of the trace.
pub fn Output.has(self, line: Str) -> Bool { @lines.has([line]) }

pub fn Output.mentions(self, words: Str) -> Bool {
  @lines.any(line => line.any(cell => cell.contains(words)))
}

// Returns the lines under a title, as far as the next blank one.
fn Output.section(self, title: Str) -> [List<Text>] {
  rest = @lines[(@lines.find([title]) else panic("no such section")) + 1..]
  rest[..rest.find([]) else rest.size]
}

fn Output.row(self, title: Str, label: Str) -> read List<Text> {
  @section(title).first_where(row => row[0] == label) else panic("no such row")
}

// Returns each move, as in "cart to b at 0.510s".
pub fn Output.moves(self) -> List<Text> {
  @section("Moves")[1..].map(row => "{row[1]} to {row[3]} at {row[0]}")
}

// Returns one column of the table with that title, without its heading.
pub fn Output.column(self, title: Str, heading: Str) -> List<Text> {
  rows = @section(title)
  position = rows[0].find(heading) else panic("no such column")
  rows[1..].filter_map(row => row.get(position).map(cell => copy cell))
}

// Returns how many packets of that kind the run with moves sent.
pub fn Output.packets(self, kind: Str) -> Text { @row("Traffic between hosts", kind)[2] }
