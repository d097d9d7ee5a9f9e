// Keeps what the report needs from the events of a run.
import ./placement { Move }
import ./protocol { Luggage }
import ./scenario { ActorId, HostId }
import ./simulation { Entry }

pub data Relocation {
  actor: ActorId,
  move: Move,
  luggage: Luggage,
  departed: Duration,
  arrived: Duration? = none,
}

pub type History {
  pub readonly relocations: List<Relocation> = [],
  // How many stragglers reached their actor after each number of hops.
  pub readonly stragglers: Map<Size, Int> = Map(),
  pub readonly shortcuts: Int = 0,
  refused: Map<HostId, Set<ActorId>> = Map(),
  latest_relocation: Map<ActorId, Size> = Map(),
}

pub fn History.new() -> History { History {} }

pub fn History.record(edit self, entry: Entry) {
  match entry.event {
    :departed(actor, move, luggage) => {
      @latest_relocation[actor] = @relocations.size
      @relocations.push(Relocation { actor, move, luggage, departed: entry.at })
    }
    :arrived(actor) => @relocations[@latest_relocation[actor]].arrived = entry.at
    :straggler_arrived(_, trail) => @stragglers.increment(trail.size)
    :refused(actor) => _ = @refused.get_or_insert(entry.host, Set()).add(actor)
    :shortened(_, _) => @shortcuts += 1
    :sent(_, _, _) | :received(_, _, _) | :set_timer(_, _) | :handled(_, _) => {}
    :rang(_, _) | :closed_window(_) | :crashed | :started => {}
    :freed_room(_) | :heard_refusal(_) | :resized(_) => {}
  }
}

// How many different actors the host turned away.
pub fn History.refused_by(self, host: HostId) -> Size { @refused.get(host)?.size else 0 }
