// Works out what there is to report of a run. report.stet puts it into words.
import ./audit { Load }
import ./history { History }
import ./protocol { Purpose }
import ./scenario { ActorId, Capacity, HostId, Scenario }
import ./simulation { Simulation }

pub data Findings {
  scenario: Frozen<Scenario>,
  history: History,
  totals: Totals,
  overdue: Overdue,
  actors: List<FinalActor>,
  hosts: List<FinalHost>,
  packets: List<(Purpose, Counts)>,
  all_packets: Counts,
  verdict: Verdict,
}

// `baseline` is a run of the same scenario in which no actor moved.
pub fn Findings.new(run: Simulation, take history: History, baseline: Simulation) -> Findings {
  actors = List.filled_by(run.scenario.actors.size, index => FinalActor(run, ActorId(index)))
  hosts = List.filled_by(run.scenario.hosts.size, index => FinalHost(run, history, HostId(index)))
  verdict = Verdict(run, history, baseline)
  Findings {
    scenario: run.scenario,
    history,
    totals: Totals(run),
    overdue: Overdue(run),
    actors,
    hosts,
    packets: Purpose.all.map(purpose => (purpose, count_packets(run, baseline, purpose))),
    all_packets: count_all_packets(run, baseline),
    verdict,
  }
}

pub data Totals { sent: Int, handled: Int, lost: Int, duplicated: Int, crashes: Int }

fn Totals.new(run: Simulation) -> Totals {
  Totals {
    sent: run.audit.sent,
    handled: run.audit.handled,
    lost: run.network.lost,
    duplicated: run.network.duplicated,
    crashes: run.crashes,
  }
}

// The messages of traffic and the `after` timers that fell due before the end, and didn't happen.
// In the longest run, a few lines of traffic would overflow an Int.
pub data Overdue { messages: i128, timers: Int }

// A line of traffic has a timer for just its next message, so the later ones are worked out.
fn Overdue.new(run: Simulation) -> Overdue {
  end = run.scenario.length
  var messages: i128 = 0, timers = 0
  for index, script in run.scenario.actors {
    for timer in run.find(ActorId(index)).actor.timers.unordered() {
      match timer.purpose {
        :traffic(line) => messages += script.traffic[line].count_due(timer.due, end)
        :reminder(_) => if timer.due < end { timers += 1 }
      }
    }
  }

  Overdue { messages, timers }
}

// An actor at the end of the run. One that's in transit is at its new host.
pub data FinalActor { name: Text, host: Text, variables: List<(Text, i128)> }

fn FinalActor.new(run: Simulation, id: ActorId) -> FinalActor {
  script = run.scenario.script(id)
  found = run.find(id)
  var variables = List<(Text, i128)>()
  for i, name in script.variables { variables.push((name, found.actor.variables[i])) }
  FinalActor { name: script.name, host: run.scenario.host_name(found.host), variables }
}

// A host at the end of the run.
pub data FinalHost {
  name: Text,
  is_up: Bool,
  capacity: Capacity?,
  waiting_for: Capacity?,  // Its latest due change, if that hasn't been made.
  load: Load,
  room_held: Int,
  refused: Size,
}

fn FinalHost.new(run: Simulation, history: History, id: HostId) -> FinalHost {
  FinalHost {
    name: run.scenario.host_name(id),
    is_up: run.is_up(id),
    capacity: run.hosts[Int(id)].room?.capacity,
    waiting_for: unmade_change(run, id),
    load: run.audit.load(id),
    room_held: run.audit.room_held(id),
    refused: history.refused_by(id),
  }
}

// A host that's down may not have heard of its change, so this goes by the scenario.
fn unmade_change(run: Simulation, id: HostId) -> Capacity? {
  change = try run.scenario.final_change(id)
  if run.hosts[Int(id)].room is some(room) and room.has_made(change) { return none }
  change.capacity
}

// How many packets each of the two runs sent between hosts.
pub data Counts { without_moves: Int, with_moves: Int }

// Past traffic doesn't promise future traffic, so the moves may turn out to have been a loss.
pub fn Counts.saved(self) -> Int { @without_moves - @with_moves }

fn count_packets(run: Simulation, baseline: Simulation, purpose: Purpose) -> Counts {
  Counts {
    without_moves: baseline.network.packets(purpose),
    with_moves: run.network.packets(purpose),
  }
}

fn count_all_packets(run: Simulation, baseline: Simulation) -> Counts {
  Counts { without_moves: baseline.network.all_packets(), with_moves: run.network.all_packets() }
}

// Whether the moves paid, going by messages alone.
pub data Verdict { moves: Size, cost: Int, messages: Counts, caveats: List<Caveat> }

// A reason not to take the verdict at its word.
pub type Caveat = packets_grew(Counts) | different_work(sent_without_moves: Int)

fn Verdict.new(run: Simulation, history: History, baseline: Simulation) -> Verdict {
  messages = count_packets(run, baseline, :message)
  all_packets = count_all_packets(run, baseline)
  var caveats = List<Caveat>()
  if messages.saved() > 0 and all_packets.saved() < 0 { caveats.push(:packets_grew(all_packets)) }
  if baseline.audit.sent != run.audit.sent { caveats.push(:different_work(baseline.audit.sent)) }
  cost = history.relocations.sum(relocation => relocation.move.cost)
  Verdict { moves: history.relocations.size, cost, messages, caveats }
}
