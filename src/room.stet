// What a host with a capacity has on disk about its room: who lives there, and who it's held for.
// An actor that's on its way has a place here already, so the places cover the host's whole load.
import ./scenario { ActorId, ActorSize, Capacity }

pub type Room {
  pub readonly capacity: Capacity,
  pub readonly places: Map<ActorId, Place> = Map(),
  taken: Int = 0,
}

pub data Place {
  size: ActorSize,
  // When the offer that it's held for was made. It's none once the actor is here.
  offer: Duration?,
}

pub fn Room.new(capacity: Capacity) -> Room { Room { capacity } }

// Returns false if the actor doesn't fit. One that has a place keeps it, for its newest offer.
pub fn Room.hold(edit self, id: ActorId, size: ActorSize, made_at: Duration) -> Bool {
  if edit @places.get(id) is some(place) {
    if place.offer is some(earlier) { place.offer = max(earlier, made_at) }
    return true
  }

  if @taken + size > @capacity { return false }
  @places[id] = Place { size, offer: made_at }
  @taken += size
  true
}

pub fn Room.move_in(edit self, id: ActorId) {
  edit place = @places.get(id) else panic("an actor only sets out if room is held for it")
  place.offer = none
}

pub fn Room.free(edit self, id: ActorId) {
  place = @places.swap_remove(id) else panic("the caller knows that the actor has a place")
  @taken -= place.size
}
