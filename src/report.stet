// Puts the findings of a run into words. Each section is a list of lines.
import unicode { Align }
import ./findings { Caveat, Counts, FinalActor, FinalHost, Findings, Overdue, Verdict }
import ./history { History, Relocation }
import ./scenario { Scenario }

pub fn report(findings: Findings) -> List<Text> {
  [
    summary(findings),
    moves(findings.scenario, findings.history),
    forwarding(findings.history),
    actors(findings.actors),
    hosts(findings.hosts),
    traffic(findings),
    conclusion(findings.verdict),
  ].join([""])
}

fn summary(findings: Findings) -> List<Text> {
  Findings { scenario, totals, .. } = findings
  host_count = scenario.hosts.size.with_noun("host", "hosts")
  actor_count = scenario.actors.size.with_noun("actor", "actors")
  sent = totals.sent.with_commas()
  handled = totals.handled.with_commas()
  unhandled = (totals.sent - totals.handled).with_commas()
  lost = totals.lost.with_noun("packet", "packets")
  duplicated = totals.duplicated.with_commas()
  crashes = totals.crashes.with_noun("crash", "crashes")
  var lines: List<Text> = [
    "Ran {actor_count} on {host_count} for {scenario.length}.",
    "Messages: {sent} sent, {handled} handled once and in order, {unhandled} still waiting.",
    "Faults: {lost} lost, {duplicated} duplicated, {crashes}.",
  ]
  if still_down(findings.hosts) is some(line) { lines.push(line) }
  if overdue_line(findings.overdue) is some(line) { lines.push(line) }
  lines
}

fn still_down(all: [FinalHost]) -> Text? {
  names = all.filter(host => not host.is_up).map(host => host.name)
  if names.is_empty() { none } else { "Still down: {names.join(", ")}." }
}

fn overdue_line(overdue: Overdue) -> Text? {
  Overdue { messages, timers } = overdue
  if messages == 0 and timers == 0 { return none }
  unsent = "{messages.text().with_commas()} {if messages == 1 { "message" } else { "messages" }}"
  "Overdue: {unsent} of traffic and {timers.with_noun("timer", "timers")}."
}

fn moves(scenario: Scenario, history: History) -> List<Text> {
  if history.relocations.is_empty() { return section("Moves", ["none"]) }
  var rows: List<List<Text>> = [
    ["at", "actor", "from", "to", "savings", "cost", "mail", "timers", "pause"],
  ]
  for Relocation { actor, move, luggage, departed, arrived } in history.relocations {
    rows.push([
      "{departed.float_seconds().to_fixed(3)}s",
      scenario.script(actor).name,
      scenario.host_name(move.from),
      scenario.host_name(move.to),
      move.saved.with_commas(),
      move.cost.with_commas(),
      luggage.mail.with_commas(),
      luggage.timers.with_commas(),
      if arrived is some(time) { milliseconds(time - departed) } else { "unfinished" },
    ])
  }

  lines = line_up(rows, [:right, :left, :left, :left, :right, :right, :right, :right, :right])
  section("Moves", lines)
}

// Times are whole microseconds, so three decimals are exact.
fn milliseconds(time: Duration) -> Text {
  "{(time.micros() / 1000).with_commas()}.{(time.micros() % 1000).zero_pad(3)}ms"
}

fn forwarding(history: History) -> List<Text> {
  if history.stragglers.is_empty() { return section("Forwarding", ["no stragglers delivered"]) }
  var rows = List<List<Text>>()
  for hops in history.stragglers.keys().sorted() {
    label = "stragglers delivered after {hops.with_noun("hop", "hops")}"
    rows.push([label, history.stragglers[hops].with_commas()])
  }

  rows.push(["shortcuts taken", history.shortcuts.with_commas()])
  section("Forwarding", line_up(rows, [:left, :right]))
}

fn actors(all: [FinalActor]) -> List<Text> {
  var rows: List<List<Text>> = [["actor", "host", "state"]]
  for actor in all {
    state = actor.variables.map(((name, value)) => "{name}={value}")
    rows.push([actor.name, actor.host, state.join(" ")])
  }

  section("Actors", line_up(rows, []))
}

fn hosts(all: [FinalHost]) -> List<Text> {
  var rows: List<List<Text>> = [["host", "capacity", "start", "peak", "end", "refused"]]
  var notes = List<Text>()
  for host in all {
    rows.push([
      host.name,
      if host.capacity is some(limit) { limit.with_commas() } else { "none" },
      host.load.start.with_commas(),
      host.load.peak.with_commas(),
      host.load.now.with_commas(),
      host.refused.with_commas(),
    ])
    if still_waiting(host) is some(note) { notes.push(note) }
  }

  section("Hosts", line_up(rows, [:left, :right, :right, :right, :right, :right]) + notes)
}

fn still_waiting(host: FinalHost) -> Text? {
  capacity = (try host.waiting_for).with_commas()
  reason = "load {host.load.now.with_commas()}, room held {host.room_held.with_commas()}"
  "{host.name} is still waiting for a capacity of {capacity} ({reason})."
}

fn traffic(findings: Findings) -> List<Text> {
  var rows: List<List<Text>> = [["", "without moves", "with moves", "saved"]]
  for (purpose, counts) in findings.packets { rows.push(traffic_row(purpose.label, counts)) }
  rows.push(traffic_row("all packets", findings.all_packets))
  section("Traffic between hosts", line_up(rows, [:left, :right, :right, :right]))
}

fn traffic_row(label: Str, counts: Counts) -> List<Text> {
  Counts { without_moves, with_moves } = counts
  [label, without_moves.with_commas(), with_moves.with_commas(), counts.saved().with_commas()]
}

fn conclusion(verdict: Verdict) -> List<Text> {
  [headline(verdict)] + verdict.caveats.map(caveat => warning(caveat))
}

fn headline(verdict: Verdict) -> Text {
  count = verdict.moves.with_noun("move", "moves")
  saved = verdict.messages.saved()
  outcome = if saved < 0 {
    "added {(-saved).with_commas()} to"
  } else {
    "saved {saved.with_commas()} of"
  }

  total = verdict.messages.without_moves.with_noun("message", "messages")
  "{count} {outcome} the {total} between hosts, for a stated cost of {verdict.cost.with_commas()}."
}

fn warning(caveat: Caveat) -> Text {
  match caveat {
    :packets_grew(counts) => {
      growth = "from {counts.without_moves.with_commas()} to {counts.with_moves.with_commas()}"
      "But all packets between hosts grew {growth}."
    }
    :different_work(sent) => {
      messages = sent.with_noun("message", "messages")
      "The runs did different amounts of work: without moves, the actors sent {messages}."
    }
  }
}

fn section(title: Str, lines: [Text]) -> List<Text> {
  var indented: List<Text> = [title]
  for line in lines { indented.push("  {line}") }
  indented
}

fn line_up(rows: [List<Text>], alignments: [Align]) -> List<Text> {
  unicode.format_table(rows, alignments).lines().map(line => copy line.trim_end())
}
