// Counts who each actor talks to, and moves it when that pays. A move takes four packets:
//
//   offer    The old host names the correspondents that it believes are on the new one.
//   answer   The new host says which of them are really there, and staying.
//   parcel   If the move still pays, the old host stops the actor and sends it.
//   receipt  The new host has it on disk, so the old one can stop sending it.
//
// The first two change nothing on disk, and if one is lost, the actor just stays for another
// window. They also keep an actor from setting out for a host that's down.
part of host

// An offer that hasn't been answered yet.
type Proposal { made_at: Duration, move: Move, counts: Map<ActorId, Size> }

// A window opens with the first message that's counted, so an idle actor costs nothing.
fn Host.count_message(edit self, id: ActorId, peer: ActorId) {
  // What an actor sends to itself never crosses the network, wherever it lives.
  if peer == id or @scenario.script(id).is_pinned { return }
  if @stays[id].counts.is_empty() { @set_alarm(@now + @scenario.window, id, :close_window) }
  @stays[id].counts.get_or_insert(peer, 0) += 1
}

fn Host.close_window(edit self, id: ActorId) {
  counts = replace(edit @stays[id].counts, Map())
  @announce(:closed_window(id))
  if @stays[id].proposal is not none { return }
  tally = counts.map((actor, messages) => {
    Correspondent { actor, host: @address_of(actor).host, messages }
  })

  move = placement.best_move(tally, @id, @scenario.cost_of(id)) else return
  peers = tally.filter(peer => peer.host == move.to).map(peer => peer.actor)
  bid = Bid { actor: id, saved: move.saved }
  @stays[id].proposal = Proposal { made_at: @now, move, counts }
  @transmit(move.to, :offer(Offer { bid, from: @id, made_at: @now, peers }))
  @set_alarm(@now + @timeout(), id, :expire_proposal(@now))
}

// Removes the actor's proposal, if it's still the one that was made at that time.
fn Host.withdraw(edit self, id: ActorId, made_at: Duration) -> ignorable Proposal? {
  edit stay = try @stays.get(id)
  if stay.proposal?.made_at == made_at { stay.proposal.take() } else { none }
}

// A correspondent that wants to move too either gives up its plan, or isn't counted.
fn Host.answer_offer(edit self, offer: Offer) {
  var staying = Set<ActorId>()
  for peer in offer.peers {
    edit stay = @stays.get(peer) else continue
    if stay.proposal is some(proposal) {
      if not Bid { actor: peer, saved: proposal.move.saved }.gives_way_to(offer.bid) { continue }
      stay.proposal = none
    }

    staying.add(peer)
  }

  @transmit(offer.from, :answer(Answer { actor: offer.bid.actor, made_at: offer.made_at, staying }))
}

// Works out the savings again, from who is really on each of the two hosts.
fn Host.take_answer(edit self, answer: Answer) {
  id = answer.actor
  proposal = @withdraw(id, answer.made_at) else return
  to = proposal.move.to
  var tally = List<Correspondent>()
  for actor, messages in proposal.counts {
    if @stays.has(actor) {
      tally.push(Correspondent { actor, host: @id, messages })
    } else if answer.staying.has(actor) {
      tally.push(Correspondent { actor, host: to, messages })
    }
  }

  move = placement.approve(tally, @id, to, @scenario.cost_of(id)) else return
  luggage = Luggage { mail: @resident(id).mailbox.size, timers: @resident(id).timers.size }
  @disk[id].depart(move)
  _ = @stays.swap_remove(id)
  @announce(:departed(id, move, luggage))
  @send_parcel(id)
}

fn Host.send_parcel(edit self, id: ActorId) {
  parcel = @disk[id].parcel else return
  @transmit(parcel.to.host, :parcel(Shipment { actor: id, from: @id, parcel }))
  @set_alarm(@now + @timeout(), id, :send_parcel)
}

// A repeat gets a receipt too, since the first one may have been lost.
fn Host.take_parcel(edit self, shipment: Shipment) {
  id = shipment.actor
  is_new = @custody(id).adopt(shipment.parcel)
  @transmit(shipment.from, :receipt(id, shipment.parcel.to))
  if not is_new { return }
  @announce(:arrived(id))
  @resume(id)
  for envelope in @waiting.swap_remove(id) else [] { @receive(envelope) }
}
