// Keeps a host within its capacity. It holds room before it answers an offer, or else refuses it.
//
// Room that's held never just runs out, since the actor may be on its way, however late. Only the
// old host knows, so if no parcel comes, this one asks until it has the actor or the move is off.
//
// Nobody is pushed out, and no promise is taken back. So a change to a capacity that the places
// don't fit waits until enough of them are freed, and meanwhile no new ones are given.
part of host

// A refusal comes before the answer, so it makes no correspondent give way.
fn Host.take_offer(edit self, offer: Offer) {
  // A host with a capacity only answers for an actor that has a place there.
  claim before Host.answer_offer(host, answered) {
    old @room is none or (host.room is some(room) and room.places.has(answered.bid.actor))
  }

  // An offer that isn't answered changes no actor's plans.
  claim if Host.answer_offer never called { identical(@stays, old @stays) }

  if @room is none { return @answer_offer(offer) }
  if @is_late_repeat(offer) { return }
  @call_off_superseded(offer)
  if @hold_room(offer) { @answer_offer(offer) } else { @refuse(offer) }
}

// Says whether the actor has moved since it made the offer. Looking it up also puts the actor on
// the disk, which is how a restart finds the room that's held for it.
fn Host.is_late_repeat(edit self, offer: Offer) -> Bool {
  @address_of(offer.bid.actor).moves > offer.from.moves
}

// A newer offer shows that the earlier one is off. If it inherited the room, an actor that kept
// offering could keep a change waiting for good.
fn Host.call_off_superseded(edit self, offer: Offer) {
  if @room?.pending is none { return }
  earlier = @held_for(offer.bid.actor) else return
  if earlier.made_at < offer.made_at { @take_call_off(offer.bid.actor, earlier.made_at) }
}

fn Host.hold_room(edit self, offer: Offer) -> Bool {
  id = offer.bid.actor
  hold = Hold { from: offer.from.host, made_at: offer.made_at }
  earlier = @held_for(id)
  if not @limited_room().hold(id, @scenario.script(id).size, hold) { return false }
  if @held_for(id) != earlier { @watch_hold(id, hold, 0) }
  true
}

fn Host.refuse(edit self, offer: Offer) {
  @announce(:refused(offer.bid.actor))
  @transmit(offer.from.host, :refusal(offer.bid.actor, offer.made_at))
}

// With no faults, a parcel comes well within the first wait.
fn Host.watch_hold(edit self, id: ActorId, hold: Hold, unanswered: Size) {
  @effects.push(:alarm(@next_try(unanswered), :inquire(id, hold, unanswered)))
}

fn Host.inquire(edit self, id: ActorId, hold: Hold, unanswered: Size) {
  if @held_for(id) != hold { return }
  @transmit(hold.from, :inquiry(Inquiry { actor: id, made_at: hold.made_at, from: @id }))
  @watch_hold(id, hold, unanswered + 1)
}

// A move that's still on needs no reply, since its parcel is sent until it arrives.
fn Host.take_inquiry(edit self, inquiry: Inquiry) {
  // A move is called off exactly when there's neither an open offer nor a parcel for that host.
  claim (Host.transmit called) == not (old self).is_bound_for(inquiry.actor, inquiry.from)
  claim before Host.transmit(_, to, packet) {
    to == inquiry.from and packet == :call_off(inquiry.actor, inquiry.made_at)
  }

  if @destination_of(inquiry.actor) == inquiry.from { return }
  @transmit(inquiry.from, :call_off(inquiry.actor, inquiry.made_at))
}

fn Host.take_call_off(edit self, id: ActorId, made_at: Duration) {
  if not @limited_room().call_off(id, made_at) { return }
  @announce(:freed_room(id))
  @resize()
}

fn Host.take_change(edit self) {
  // A change is never early.
  claim before Room.plan(_, planned) { planned.at <= old @now }

  change = @scenario.latest_change(@id, @now) else return
  @limited_room().plan(change)
  @resize()
}

fn Host.resize(edit self) {
  if edit @room is some(room) and room.resize() is some(capacity) { @announce(:resized(capacity)) }
}

fn Host.held_for(self, id: ActorId) -> Hold? { (try @room).held_for(id) }

fn Host.limited_room(self) -> edit Room {
  @room else panic("only a host that ever has a capacity holds room")
}
