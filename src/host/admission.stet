// Keeps a host within its capacity. It holds room before it answers an offer, or else refuses it.
part of host

// A refusal comes before the answer, so it makes no correspondent give way.
fn Host.take_offer(edit self, offer: Offer) {
  id = offer.bid.actor
  if @room is not none {
    // A repeat can be so late that its actor has moved since.
    if @address_of(id).moves > offer.from.moves { return }
    if not @hold_room(id, offer.made_at) {
      @announce(:refused(id))
      @transmit(offer.from.host, :refusal(id, offer.made_at))
      return
    }
  }

  @answer_offer(offer)
}

fn Host.hold_room(edit self, id: ActorId, made_at: Duration) -> Bool {
  edit room = @room else panic("only a host with a capacity holds room")
  room.hold(id, @scenario.script(id).size, made_at)
}
