// A proof that a host's load never exceeds its capacity. A Booking has one host's real Room, any
// number of actors that come and go, and a wire that never forgets: any offer, answer or call-off
// that was ever sent may arrive at any time, any number of times, or never. A restart leaves a Room
// as it was, and at worst withdraws an offer. The capacity may be changed at any time.
import ../room { Hold, Place, Room }
import ../scenario { ActorId, ActorSize, Capacity, Change }

// Where an actor stands with this host.
type Stage = away | offering | heading | here

type Guest {
  size: ActorSize,
  stage: Stage,
  has_place: Bool,
  latest: Duration = 0s,  // When it made its latest offer.
  // The offers that have been answered, and those that have been called off.
  answers: List<Duration> = [],
  call_offs: List<Duration> = [],
}

pub type Booking { room: Room, guests: List<Guest> = [] }
  // The actors that are here or on their way always fit.
  claim if @room.capacity is some(limit) {
    @guests.sum(guest => if guest.stage is :heading | :here { guest.size } else { 0 }) <= limit
  }

  // One that has set out finds its room.
  claim every i, guest in @guests {
    if guest.stage is :heading { @room.places.has(ActorId(i)) }
  }

  // The rest say why.
  claim @room.taken == @guests.sum(guest => if guest.has_place { guest.size } else { 0 })
  claim every guest in @guests { guest.has_place or guest.stage is :away | :offering }
  claim every id: ActorId { not @room.places.has(id) or 0 <= Int(id) < @guests.size }
  claim every i, guest in @guests { guest.is_in_step(@room.places.get(ActorId(i))) }

spec fn Guest.is_in_step(self, place: Place?) -> Bool {
  is_under_way = @stage is :offering | :heading
  @has_place == (place is not none)
    and (place is none or place?.size == @size)
    and (@stage is :here) == (place is some(own) and own.hold is none)
    and (place?.hold?.made_at else @latest) <= @latest
    and (every made_at in @answers { made_at <= @latest })
    and (every made_at in @call_offs { made_at <= @latest })
    and not (is_under_way and @call_offs.has(@latest))
    and (@stage is not :heading or @answers.has(@latest))
    and (not (is_under_way and @answers.has(@latest)) or place?.hold?.made_at == @latest)
}

pub fn Booking.new(capacity: Capacity?) -> Booking { Booking { room: Room(capacity) } }

pub fn Booking.add_actor(edit self, size: ActorSize, is_at_home: Bool) {
  if is_at_home { @room.start_with(ActorId(@guests.size), size) }
  @guests.push(Guest { size, stage: if is_at_home { :here } else { :away }, has_place: is_at_home })
}

// No two of an actor's offers are made at the same time.
pub fn Booking.offer(edit self, actor: Size, now: Duration) {
  edit guest = @guests[actor]
  if guest.stage is not :away or now <= guest.latest { return }
  guest.stage = :offering
  guest.latest = now
}

// The offer is refused, expires, gives way, no longer pays or is forgotten in a crash.
pub fn Booking.withdraw(edit self, actor: Size) {
  if @guests[actor].stage is :offering { @guests[actor].stage = :away }
}

pub fn Booking.deliver_offer(edit self, actor: Size, offer: Hold) {
  edit guest = @guests[actor]
  if offer.made_at > guest.latest or not @room.hold(ActorId(actor), guest.size, offer) { return }
  guest.has_place = true
  guest.answers.push(offer.made_at)
}

// An answer to an earlier offer does nothing.
pub fn Booking.deliver_answer(edit self, actor: Size) {
  edit guest = @guests[actor]
  if guest.stage is :offering and guest.answers.has(guest.latest) { guest.stage = :heading }
}

pub fn Booking.deliver_inquiry(edit self, actor: Size, made_at: Duration) {
  edit guest = @guests[actor]
  if made_at <= guest.latest and guest.stage is :away | :here { guest.call_offs.push(made_at) }
}

pub fn Booking.deliver_call_off(edit self, actor: Size, which: Size) {
  edit guest = @guests[actor]
  if @room.call_off(ActorId(actor), guest.call_offs[which]) { guest.has_place = false }
}

// A parcel is adopted just once, as journey.stet proves.
pub fn Booking.deliver_parcel(edit self, actor: Size) {
  if @guests[actor].stage is not :heading { return }
  @room.move_in(ActorId(actor))
  @guests[actor].stage = :here
}

pub fn Booking.leave(edit self, actor: Size) {
  edit guest = @guests[actor]
  if guest.stage is not :here { return }
  @room.free(ActorId(actor))
  guest.stage = :away
  guest.has_place = false
}

pub fn Booking.plan(edit self, change: Change) { @room.plan(change) }

pub fn Booking.resize(edit self) { _ = @room.resize() }

// While a change waits, the host takes an offer as calling off an earlier one.
pub fn Booking.supersede(edit self, actor: Size, made_at: Duration) {
  edit guest = @guests[actor]
  hold = @room.held_for(ActorId(actor)) else return
  if made_at > guest.latest or made_at <= hold.made_at { return }
  if @room.call_off(ActorId(actor), hold.made_at) { guest.has_place = false }
}
