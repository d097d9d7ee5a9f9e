// Decides whether an actor should move, and where to. Savings and costs are counted in messages.
import ./scenario { ActorId, HostId }

// Another actor, where it lives, and how many messages went either way in one window.
pub data Correspondent { actor: ActorId, host: HostId, messages: Size }

// Permission to move. Only `approve` makes one.
pub type Move {
  pub readonly from: HostId,
  pub readonly to: HostId,
  pub readonly saved: Int,
  pub readonly cost: Size,
}
  claim @saved > @cost and @from != @to

// How many of the counted messages would cross the network if the actor lived on `host`.
pub spec fn crossing(tally: [Correspondent], host: HostId) -> Int {
  tally.sum(peer => if peer.host == host { 0 } else { peer.messages })
}

pub fn approve(tally: [Correspondent], from: HostId, to: HostId, cost: Size) -> Move? {
  // A move is approved exactly when the same traffic would have been cheaper, cost included.
  claim (result is not none) == (crossing(tally, to) + cost < crossing(tally, from))
  claim if result is some(move) {
    move.from == from
      and move.to == to
      and move.cost == cost
      and move.saved == crossing(tally, from) - crossing(tally, to)
  }

  var saved = 0
  for peer in tally {
    if peer.host == to { saved += peer.messages }
    if peer.host == from { saved -= peer.messages }
  }

  if saved > cost { Move { from, to, saved, cost } } else { none }
}

// Returns a move to the host that the actor talks to most, if that pays. The host that was declared
// first wins a tie.
pub fn best_move(tally: [Correspondent], from: HostId, cost: Size) -> Move? {
  var by_host = Map<HostId, Int>()
  for peer in tally { by_host.get_or_insert(peer.host, 0) += peer.messages }
  busiest = try by_host.keys().min_by(host => (-by_host[host], Int(host)))
  approve(tally, from, busiest, cost)
}

// An actor that wants to move, and what it expects to save.
pub data Bid {
  actor: ActorId,
  saved: Int,
  was_refused: Bool = false,  // The host that it wants had no room for it last time.
}

// Two actors that each want to join the other would only swap places, so one has to stay. A bid
// that's likely to be refused again comes last, or it could hold the other back in every window.
pub fn Bid.gives_way_to(self, other: Bid) -> Bool {
  if @was_refused != other.was_refused { return @was_refused }
  @saved < other.saved or (@saved == other.saved and Int(@actor) > Int(other.actor))
}

pub proof fn exactly_one_gives_way(one: Bid, other: Bid) {
  require one.actor != other.actor

  claim one.gives_way_to(other) != other.gives_way_to(one)
}
