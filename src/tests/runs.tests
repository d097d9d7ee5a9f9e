// Runs a scenario for a test, and keeps all that happened in it.
import ../parser
import ../scenario { ActorId, HostId, Scenario }
import ../simulation { Entry, Simulation }

pub data Run { simulation: Simulation, entries: List<Entry> }

pub fn Run.new(text: Str, seed: Int = 1) -> Run { Run.of(parser.parse(text), seed) }

pub fn Run.of(scenario: Scenario, seed: Int) -> Run {
  var entries = List<Entry>()
  finished = simulation.run(scenario, seed, entry => entries.push(entry))
  Run { simulation: finished, entries }
}

pub fn Run.variables(self, id: ActorId) -> List<i128> { @simulation.find(id).actor.variables }

pub fn Run.times_handled(self) -> List<Duration> {
  @entries.filter(entry => entry.event is :handled(_, _)).map(entry => entry.at)
}

pub data Moved { actor: ActorId, to: HostId, saved: Int }

pub fn Run.moves(self) -> List<Moved> {
  @entries.filter_map(entry => {
    :departed(actor, move, _) = entry.event else return none
    Moved { actor, to: move.to, saved: move.saved }
  })
}
