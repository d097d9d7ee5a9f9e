// Puts the outcome of a run into words.
import unicode { Align }
import ./protocol { Purpose }
import ./scenario { ActorId }
import ./simulation { Simulation }

pub fn report(run: Simulation) -> Text { [summary(run), actors(run), traffic(run)].join("\n") }

fn summary(run: Simulation) -> Text {
  host_count = run.scenario.hosts.size.with_noun("host", "hosts")
  actor_count = run.scenario.actors.size.with_noun("actor", "actors")
  sent = run.audit.sent.with_commas()
  handled = run.audit.handled.with_commas()
  unhandled = (run.audit.sent - run.audit.handled).with_commas()
  lost = run.network.lost.with_noun("packet", "packets")
  duplicated = run.network.duplicated.with_commas()
  crashes = run.crashes.with_noun("crash", "crashes")
  """
    Ran {actor_count} on {host_count} for {run.scenario.length}.
    Messages: {sent} sent, {handled} handled once and in order, {unhandled} still waiting.
    Faults: {lost} lost, {duplicated} duplicated, {crashes}.

    """
}

fn actors(run: Simulation) -> Text {
  var rows: List<List<Text>> = [["actor", "host", "state"]]
  for index, script in run.scenario.actors {
    found = run.find(ActorId(index))
    var state = List<Text>()
    for i, name in script.variables { state.push("{name}={found.actor.variables[i]}") }
    rows.push([script.name, run.scenario.host_name(found.host), state.join(" ")])
  }

  section("Actors", rows, [])
}

fn traffic(run: Simulation) -> Text {
  var rows = List<List<Text>>()
  for purpose in Purpose.all {
    rows.push([purpose.label, run.network.packets(purpose).with_commas()])
  }

  rows.push(["all packets", run.network.all_packets().with_commas()])
  section("Traffic between hosts", rows, [:left, :right])
}

fn section(title: Str, rows: [List<Text>], alignments: [Align]) -> Text {
  var text = "{title}\n"
  for line in unicode.format_table(rows, alignments).lines() { text.add("  {line.trim_end()}\n") }
  text
}
