// movehouse [FILE] [--seed N] [--trace]
import cli
import io
import system
import ./findings { Findings }
import ./history { History }
import ./parser
import ./report
import ./scenario { Scenario }
import ./simulation { Entry, Simulation }
import ./tracing

// Simulates actors that move toward their most frequent correspondents, and reports what that
// saved.
data Options {
  file: cli.File?,  // the scenario, or standard input if there's none
  seed: Int = 1,    // decides which packets are lost, repeated or late
  trace: Bool,      // print each event, before the report
}

Options is cli.Cli { file as "FILE", seed as "--seed N" }

// Only the scenario and the seed decide what's printed.
claim never uses Random
claim never uses Clock

type Failure = broken_promise(Text) | bad_input(Text)

fn read_scenario(file: cli.File?) -> Scenario {
  bytes = io.reader_or_stdin(file?.path()).read_all() catch e { fail Failure.bad_input("{e}") }
  text = bytes.utf8() else fail Failure.bad_input("the scenario isn't UTF-8")
  parser.parse(text) catch e { fail Failure.bad_input("line {e.line}: {e.message}") }
}

fn run_audited(scenario: Scenario, seed: Int, watch: fn(Entry)) -> Simulation {
  simulation.run(scenario, seed, watch) catch violation {
    name = if violation.actor is some(actor) { scenario.script(actor).name } else { "a host" }
    fail Failure.broken_promise("a bug in the runtime: {name} {violation.broken.message}")
  }
}

fn run(options: Options) {
  scenario = read_scenario(options.file)
  var history = History()
  outcome = run_audited(scenario, options.seed, entry => {
    history.record(entry)
    if options.trace and tracing.describe(scenario, entry) is some(line) { Console.print(line) }
  })

  if options.trace { Console.print("") }
  baseline = run_audited(scenario.without_moves(), options.seed, _ => {})
  for line in report.report(Findings(outcome, history, baseline)) { Console.print(line) }
}

fn main() -> u8 {
  options = cli.read<Options>("movehouse") catch e { return cli.report(e) }
  run(options) catch failure {
    return match failure {
      :broken_promise(message) => complain(1, message)
      :bad_input(message) => complain(2, message)
    }
  }

  0
}

fn complain(exit_code: u8, message: Str) -> u8 {
  io.report(exit_code, "movehouse: {system.unquoted_line(message)}")
}
