// What one host has on disk about one actor: the actor itself, or else where it went. A host can
// only run an actor that `resident` gives it, so these few rules decide where an actor is active.
import ./actor { Actor }
import ./placement { Move }
import ./scenario { HostId, Script }

// Where an actor lived after it had moved `moves` times. Of two addresses, the one with more moves
// is newer, so old news can always be told from new.
pub data Address { host: HostId, moves: Size }

// An actor on its way to a new address.
pub data Parcel { to: Address, actor: Frozen<Actor> }

pub type Custody {
  pub readonly host: HostId,
  pub readonly address: Address,  // The newest that this host knows.
  pub readonly actor: Actor?,
  pub readonly parcel: Parcel? = none,  // Kept until the new host is known to have adopted it.
}

// At first, every host knows each actor's home, and only that host has the actor.
pub fn Custody.new(host: HostId, script: Script) -> Custody {
  Custody {
    host,
    address: Address { host: script.home, moves: 0 },
    actor: if host == script.home { Actor(script) } else { none },
  }
}

pub fn Custody.resident(self) -> edit Actor? { @actor }

// Stops the actor and packs it up. There's no way back, since once the parcel has been sent, this
// host can't tell whether it was adopted.
pub fn Custody.depart(edit self, move: Move) {
  require move.from == @host

  actor = @actor.take() else panic("only a resident actor departs")
  @address = Address { host: move.to, moves: @address.moves + 1 }
  @parcel = Parcel { to: @address, actor: Frozen.of(actor) }
}

// Starts the actor here. Returns false for a parcel that was adopted before, even if the actor has
// since left.
pub fn Custody.adopt(edit self, parcel: Parcel) -> Bool {
  require parcel.to.host == @host

  // It arrives with exactly the state, mail and timers that were packed.
  claim result == (parcel.to.moves > old @address.moves)
  claim if result {
    @actor is some(actor) and identical(actor, parcel.actor.value)
  } else {
    identical(self, old self)
  }

  if parcel.to.moves <= @address.moves { return false }
  @address = parcel.to
  @actor = parcel.actor.value
  @parcel = none
  true
}

// Takes note of an address at which the actor has been active. That shows that every parcel up to
// that address was adopted. Returns true if the address is news.
pub fn Custody.learn(edit self, seen: Address) -> ignorable Bool {
  // A parcel is kept until its actor has been seen at that address, or a later one.
  claim if seen.moves < old @address.moves { identical(self, old self) }
  claim identical(@actor, old @actor)

  if seen.moves >= @address.moves { @parcel = none }
  if seen.moves <= @address.moves { return false }
  @address = seen
  true
}

// Returns the address, if other hosts may learn it. While there's a parcel, the actor may not have
// got there, and a new host that had learned the address would take the parcel for a repeat.
pub fn Custody.sighting(self) -> Address? {
  if @parcel is none { @address } else { none }
}

pub type Route = deliver | forward(to: Address) | wait

// Decides what to do with a message that was sent to this host, for the address `aim`.
pub fn Custody.route(self, aim: Address) -> Route {
  claim (result is :deliver) == (@actor is not none)

  // Each hop aims at a newer address than the last, so no message goes in a circle.
  claim if result is :forward(to) { to == @address and to.moves > aim.moves }

  // A message waits only if this host knows of nothing newer, which means that it overtook the
  // actor.
  claim if result is :wait { aim.moves >= @address.moves }

  if @actor is not none { return :deliver }
  if @address.moves > aim.moves { :forward(@address) } else { :wait }
}
