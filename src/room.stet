// What a host with a capacity has on disk about its room: who lives there, and who it's held for.
// An actor that's on its way has a place here already, so the places cover the host's whole load.
// A host that only gets its capacity later keeps this from the start, so that it misses none.
import ./scenario { ActorId, ActorSize, Capacity, Change, HostId }

pub type Room {
  pub readonly capacity: Capacity?,         // It's none while there's no limit.
  pub readonly pending: Capacity? = none,   // A change that has fallen due, and isn't yet made.
  pub readonly last_due: Duration? = none,  // The time of the latest change that it has been given.
  pub readonly places: Map<ActorId, Place> = Map(),
  pub readonly taken: Int = 0,
}
  // Those who live here and those that room is held for all fit together.
  claim @taken == @places.values().sum(place => place.size)
  claim if @capacity is some(limit) { @taken <= limit }

  // The capacity only ever changes to the one that was waiting, and that's then used up.
  claim every method {
    @capacity == old @capacity
      or (old @pending is some(next) and @capacity == next and @pending is none)
  }

  // One that's waiting stays until it's made, unless a later one takes its place.
  claim every method {
    if @last_due == old @last_due {
      @pending == old @pending or (@pending is none and @capacity == old @pending)
    } else {
      if old @last_due is some(earlier) { @last_due is some(later) and later > earlier }
    }
  }

// There's no hold once the actor is here.
pub data Place { size: ActorSize, hold: Hold? }

// The offer that room is held for.
pub data Hold { from: HostId, made_at: Duration }

pub fn Room.new(capacity: Capacity?) -> Room { Room { capacity } }

// Adds an actor whose home this is.
pub fn Room.start_with(edit self, id: ActorId, size: ActorSize) {
  if not @add(id, Place { size, hold: none }) { panic("no host starts over its capacity") }
}

// Returns false if the actor doesn't fit. One that has a place keeps it, for its newest offer.
pub fn Room.hold(edit self, id: ActorId, size: ActorSize, hold: Hold) -> Bool {
  // An actor is refused exactly when it has no place, and either doesn't fit beside those who do,
  // or would keep a change waiting.
  spec needed = (old @places).values().sum(other => other.size) + size
  spec fits = if old @capacity is some(limit) { needed <= limit } else { true }
  claim result == ((old @places).has(id) or (fits and @pending is none))
  claim @places.has(id) == result and @keeps_others(old self, id)

  edit place = @places.get(id) else return @add(id, Place { size, hold })
  if place.hold is some(earlier) and earlier.made_at < hold.made_at { place.hold = hold }
  true
}

fn Room.add(edit self, id: ActorId, place: Place) -> Bool {
  require not @places.has(id)

  if @pending is not none { return false }
  if @capacity is some(limit) and @taken + place.size > limit { return false }
  @places[id] = place
  @taken += place.size
  true
}

pub fn Room.held_for(self, id: ActorId) -> Hold? { (try @places.get(id)).hold }

// Frees the room that's held for that offer. Returns false if there's none.
pub fn Room.call_off(edit self, id: ActorId, made_at: Duration) -> Bool {
  // It never takes the place of an actor that has arrived, or one that's held for another offer.
  claim result == ((old @places).get(id)?.hold is some(hold) and hold.made_at == made_at)
  claim @places.get(id) == if result { none } else { (old @places).get(id) }
  claim @keeps_others(old self, id)

  if @held_for(id)?.made_at != made_at { return false }
  @free(id)
  true
}

pub fn Room.move_in(edit self, id: ActorId) {
  edit place = @places.get(id) else panic("an actor only sets out if room is held for it")
  place.hold = none
}

pub fn Room.free(edit self, id: ActorId) {
  place = @places.swap_remove(id) else panic("the caller knows that the actor has a place")
  @taken -= place.size
}

// Takes on a change, in place of any that's waiting. One that it has had before does nothing.
pub fn Room.plan(edit self, change: Change) {
  // Only a later change counts, so the one that a restart finds is never made again.
  spec is_news = if old @last_due is some(latest) { change.at > latest } else { true }
  claim if is_news {
    @pending == change.capacity and @last_due == change.at
  } else {
    identical(self, old self)
  }

  if @last_due is some(time) and change.at <= time { return }
  @last_due = change.at
  @pending = change.capacity
}

// Makes the change that's waiting, if the places fit it, and returns the new capacity.
pub fn Room.resize(edit self) -> Capacity? {
  // It's made exactly when they fit, and otherwise it goes on waiting. Nobody loses a place.
  claim if old @pending is some(next) and @places.values().sum(place => place.size) <= next {
    result == next and @capacity == next and @pending is none
  } else {
    result is none and identical(self, old self)
  }

  claim identical(@places, old @places)

  capacity = try @pending
  if @taken > capacity { return none }
  @capacity = capacity
  @pending = none
  capacity
}

// Says whether the capacity in force is from that change.
pub fn Room.has_made(self, change: Change) -> Bool { @last_due == change.at and @pending is none }

// Nobody else has gained or lost a place since `before`.
spec fn Room.keeps_others(self, before: Room, id: ActorId) -> Bool {
  every other: ActorId {
    other == id or @places.get(other) == before.places.get(other)
  }
}
