// Puts the outcome of a run into words.
import unicode { Align }
import ./history { History, Relocation }
import ./protocol { Purpose }
import ./scenario { ActorId, HostId, Scenario }
import ./simulation { Simulation }

// `baseline` is a run of the same scenario in which no actor moved.
pub fn report(run: Simulation, history: History, baseline: Simulation) -> Text {
  [
    summary(run) + still_down(run) + overdue(run),
    moves(run.scenario, history),
    forwarding(history),
    actors(run),
    hosts(run, history),
    traffic(run, baseline),
    verdict(run, baseline, history),
  ].join("\n")
}

fn summary(run: Simulation) -> Text {
  host_count = run.scenario.hosts.size.with_noun("host", "hosts")
  actor_count = run.scenario.actors.size.with_noun("actor", "actors")
  sent = run.audit.sent.with_commas()
  handled = run.audit.handled.with_commas()
  unhandled = (run.audit.sent - run.audit.handled).with_commas()
  lost = run.network.lost.with_noun("packet", "packets")
  duplicated = run.network.duplicated.with_commas()
  crashes = run.crashes.with_noun("crash", "crashes")
  """
    Ran {actor_count} on {host_count} for {run.scenario.length}.
    Messages: {sent} sent, {handled} handled once and in order, {unhandled} still waiting.
    Faults: {lost} lost, {duplicated} duplicated, {crashes}.

    """
}

fn still_down(run: Simulation) -> Text {
  var names = List<Text>()
  for index, name in run.scenario.hosts {
    if not run.is_up(HostId(index)) { names.push(name) }
  }

  if names.is_empty() { "" } else { "Still down: {names.join(", ")}.\n" }
}

// A line of traffic has a timer for just its next message. In the longest run, a few such lines
// would overflow an Int.
fn overdue(run: Simulation) -> Text {
  end = run.scenario.length
  var messages: i128 = 0, timers = 0
  for index, script in run.scenario.actors {
    for timer in run.find(ActorId(index)).actor.timers.unordered() {
      match timer.purpose {
        :traffic(line) => messages += script.traffic[line].count_due(timer.due, end)
        :reminder(_) => if timer.due < end { timers += 1 }
      }
    }
  }

  if messages == 0 and timers == 0 { return "" }
  unsent = "{messages.text().with_commas()} {if messages == 1 { "message" } else { "messages" }}"
  "Overdue: {unsent} of traffic and {timers.with_noun("timer", "timers")}.\n"
}

fn actors(run: Simulation) -> Text {
  var rows: List<List<Text>> = [["actor", "host", "state"]]
  for index, script in run.scenario.actors {
    found = run.find(ActorId(index))
    var state = List<Text>()
    for i, name in script.variables { state.push("{name}={found.actor.variables[i]}") }
    rows.push([script.name, run.scenario.host_name(found.host), state.join(" ")])
  }

  section("Actors", rows, [])
}

fn hosts(run: Simulation, history: History) -> Text {
  var rows: List<List<Text>> = [["host", "capacity", "start", "peak", "end", "refused"]]
  for index in 0..run.hosts.size {
    host = HostId(index)
    load = run.audit.load(host)
    rows.push([
      run.scenario.host_name(host),
      if run.hosts[index].room?.capacity is some(limit) { limit.with_commas() } else { "none" },
      load.start.with_commas(),
      load.peak.with_commas(),
      load.now.with_commas(),
      history.refused_by(host).with_commas(),
    ])
  }

  section("Hosts", rows, [:left, :right, :right, :right, :right, :right]) + waiting_changes(run)
}

// A host that's down may not have heard of its change, so this goes by the scenario.
fn waiting_changes(run: Simulation) -> Text {
  var text = ""
  for index, name in run.scenario.hosts {
    host = HostId(index)
    change = run.scenario.final_change(host) else continue
    if run.hosts[index].room is some(room) and room.has_made(change) { continue }
    capacity = change.capacity.with_commas()
    load = run.audit.load(host).now.with_commas()
    held = run.audit.room_held(host).with_commas()
    text.add(
      "  {name} is still waiting for a capacity of {capacity} (load {load}, room held {held}).\n"
    )
  }

  text
}

fn moves(scenario: Scenario, history: History) -> Text {
  if history.relocations.is_empty() { return "Moves\n  none\n" }
  var rows: List<List<Text>> = [
    ["at", "actor", "from", "to", "savings", "cost", "mail", "timers", "pause"],
  ]
  for Relocation { actor, move, luggage, departed, arrived } in history.relocations {
    rows.push([
      "{departed.float_seconds().to_fixed(3)}s",
      scenario.script(actor).name,
      scenario.host_name(move.from),
      scenario.host_name(move.to),
      move.saved.with_commas(),
      move.cost.with_commas(),
      luggage.mail.with_commas(),
      luggage.timers.with_commas(),
      if arrived is some(time) { milliseconds(time - departed) } else { "unfinished" },
    ])
  }

  section("Moves", rows, [:right, :left, :left, :left, :right, :right, :right, :right, :right])
}

// Times are whole microseconds, so three decimals are exact.
fn milliseconds(time: Duration) -> Text {
  "{(time.micros() / 1000).with_commas()}.{(time.micros() % 1000).zero_pad(3)}ms"
}

fn forwarding(history: History) -> Text {
  if history.stragglers.is_empty() { return "Forwarding\n  no stragglers delivered\n" }
  var rows = List<List<Text>>()
  for hops in history.stragglers.keys().sorted() {
    label = "stragglers delivered after {hops.with_noun("hop", "hops")}"
    rows.push([label, history.stragglers[hops].with_commas()])
  }

  rows.push(["shortcuts taken", history.shortcuts.with_commas()])
  section("Forwarding", rows, [:left, :right])
}

fn traffic(run: Simulation, baseline: Simulation) -> Text {
  var rows: List<List<Text>> = [["", "without moves", "with moves", "saved"]]
  for purpose in Purpose.all {
    rows.push(
      compare(purpose.label, baseline.network.packets(purpose), run.network.packets(purpose))
    )
  }

  rows.push(compare("all packets", baseline.network.all_packets(), run.network.all_packets()))
  section("Traffic between hosts", rows, [:left, :right, :right, :right])
}

fn compare(label: Str, before: Int, after: Int) -> List<Text> {
  [label, before.with_commas(), after.with_commas(), (before - after).with_commas()]
}

// Past traffic doesn't promise future traffic, so the moves may turn out to have been a loss.
fn verdict(run: Simulation, baseline: Simulation, history: History) -> Text {
  before = baseline.network.packets(:message)
  saved = before - run.network.packets(:message)
  cost = history.relocations.sum(relocation => relocation.move.cost).with_commas()
  count = history.relocations.size.with_noun("move", "moves")
  outcome = if saved < 0 {
    "added {(-saved).with_commas()} to"
  } else {
    "saved {saved.with_commas()} of"
  }

  total = before.with_noun("message", "messages")
  var text = "{count} {outcome} the {total} between hosts, for a stated cost of {cost}.\n"
  (without, with_moves) = (baseline.network.all_packets(), run.network.all_packets())
  if saved > 0 and with_moves > without {
    growth = "from {without.with_commas()} to {with_moves.with_commas()}"
    text.add("But all packets between hosts grew {growth}.\n")
  }

  if baseline.audit.sent != run.audit.sent {
    sent = baseline.audit.sent.with_noun("message", "messages")
    text.add("The runs did different amounts of work: without moves, the actors sent {sent}.\n")
  }

  text
}

fn section(title: Str, rows: [List<Text>], alignments: [Align]) -> Text {
  var text = "{title}\n"
  for line in unicode.format_table(rows, alignments).lines() { text.add("  {line.trim_end()}\n") }
  text
}
