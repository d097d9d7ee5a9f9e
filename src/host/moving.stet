// Counts who each actor talks to, and moves it when that pays. A move takes four packets:
//
//   offer    The old host names the actor's correspondents.
//   answer   The new host says which of them are staying there, and which are coming the other way.
//   parcel   If the move still pays, the old host stops the actor and sends it.
//   receipt  The new host has it on disk, so the old one can stop sending it.
//
// If one of the first two is lost, the actor just stays for another window. They also keep an actor
// from setting out for a host that's down, or that has no room for it (admission.stet).
part of host

// An offer that hasn't been answered yet.
type Proposal {
  made_at: Duration,
  move: Move,
  bid: Bid,
  counts: Map<ActorId, Size>,
  tried: Set<HostId>,  // The hosts that have refused the actor, on these counts.
}

// A window opens with the first message that's counted, so an idle actor costs nothing.
fn Host.count_message(edit self, id: ActorId, peer: ActorId) {
  // One message adds one to that correspondent's count, and to no other.
  claim every other: ActorId {
    is_counted = other == peer and peer != id and not @scenario.script(id).is_pinned
    @counted(id, other) == (old self).counted(id, other) + if is_counted { 1 } else { 0 }
  }

  // What an actor sends to itself never crosses the network, wherever it lives.
  if peer == id or @scenario.script(id).is_pinned { return }
  if @stays[id].counts.is_empty() { @set_alarm(@now + @scenario.window, id, :close_window) }
  @stays[id].counts.get_or_insert(peer, 0) += 1
}

spec fn Host.counted(self, id: ActorId, peer: ActorId) -> Int {
  stay = @stays.get(id) else return 0
  stay.counts.get(peer) else 0
}

fn Host.close_window(edit self, id: ActorId) {
  claim @has_same_actors(old self)

  // The next window starts from nothing, and a new proposal has just this window's counts.
  claim @stays[id].counts.is_empty()
  claim if (old @stays)[id].proposal is none and @stays[id].proposal is some(proposal) {
    proposal.counts == (old @stays)[id].counts
  }

  counts = replace(edit @stays[id].counts, Map())
  @announce(:closed_window(id))
  if @stays[id].may_offer(@now) { @make_offer(id, counts, Set()) }
}

// An offer is known by its time, so there mustn't be two at one moment, even if the first has
// already been withdrawn.
fn Stay.may_offer(self, now: Duration) -> Bool {
  @proposal is none and now >= @catching_up_until and @last_offer_at != now
}

// Offers the actor to the best host that it hasn't tried, if a move there would pay.
fn Host.make_offer(
  edit self,
  id: ActorId,
  take counts: Map<ActorId, Size>,
  take tried: Set<HostId>,
) {
  claim @has_same_actors(old self)

  var tally = counts.map((actor, messages) => {
    Correspondent { actor, host: @address_of(actor).host, messages }
  })

  tally.retain(peer => not tried.has(peer.host))
  move = placement.best_move(tally, @id, @scenario.cost_of(id)) else return
  peers = counts.keys()
  bid = Bid { actor: id, saved: move.saved, was_refused: @stays[id].refused_by.has(move.to) }
  @stays[id].proposal = Proposal { made_at: @now, move, bid, counts, tried }
  @stays[id].last_offer_at = @now
  @transmit(move.to, :offer(Offer { bid, from: @disk[id].address, made_at: @now, peers }))
  @set_alarm(@now + @usual_wait(), id, :expire_proposal(@now))
}

fn Host.take_refusal(edit self, id: ActorId, made_at: Duration) {
  var proposal = @withdraw(id, made_at) else return
  @announce(:heard_refusal(id))
  _ = @stays[id].refused_by.add(proposal.move.to)
  _ = proposal.tried.add(proposal.move.to)
  @make_offer(id, proposal.counts, proposal.tried)
}

// Removes the actor's proposal, if it's still the one that was made at that time.
fn Host.withdraw(edit self, id: ActorId, made_at: Duration) -> ignorable Proposal? {
  edit stay = try @stays.get(id)
  if stay.proposal?.made_at == made_at { stay.proposal.take() } else { none }
}

// A correspondent that wants to move too either gives up its plan, or isn't vouched for.
fn Host.answer_offer(edit self, offer: Offer) {
  // The answer vouches only for actors that are on this host.
  claim before Host.transmit(_, _, packet) {
    packet is :answer(answer) and every peer in answer.staying { (old @stays).has(peer) }
  }

  // It says that a correspondent is coming exactly when that's bound for the offer's host.
  claim before Host.transmit(host, _, packet) {
    packet is :answer(answer) and every peer: ActorId {
      answer.coming.has(peer)
        == (offer.peers.has(peer) and host.is_bound_for(peer, offer.from.host))
    }
  }

  var staying = Set<ActorId>()
  for peer in offer.peers {
    edit stay = @stays.get(peer) else continue
    if stay.proposal is some(proposal) {
      if not proposal.bid.gives_way_to(offer.bid) { continue }
      stay.proposal = none
    }

    staying.add(peer)
  }

  coming = Set.of(offer.peers.filter(peer => @destination_of(peer) == offer.from.host))
  answer = Answer { actor: offer.bid.actor, made_at: offer.made_at, staying, coming }
  @transmit(offer.from.host, :answer(answer))
}

// Where an actor has offered to go from here, or has gone and isn't yet known to have arrived.
fn Host.destination_of(self, id: ActorId) -> HostId? {
  @stays.get(id)?.proposal?.move.to else @parcel(id)?.to.host
}

spec fn Host.is_bound_for(self, id: ActorId, to: HostId) -> Bool {
  if @stays.get(id)?.proposal is some(proposal) { return proposal.move.to == to }
  @disk.get(id)?.parcel is some(parcel) and parcel.to.host == to
}

// Works out the savings again, from who is really on each of the two hosts.
fn Host.take_answer(edit self, answer: Answer) {
  // The actor departs exactly when this answers its open offer, and the savings exceed its cost.
  claim (Custody.depart called)
    == ((old self).proposal_for(answer) is some(proposal)
      and proposal.move.to != @id
      and (old self).savings(proposal, answer) > @scenario.cost_of(answer.actor))

  // It goes to the host that it made the offer to, and reports those savings.
  claim before Custody.depart(_, move) {
    (old self).proposal_for(answer) is some(proposal)
      and move.to == proposal.move.to
      and move.saved == (old self).savings(proposal, answer)
  }

  claim every id: ActorId { @moves_of(id) >= (old self).moves_of(id) }
  claim every id: ActorId {
    @has_actor(id) == (old self).has_actor(id) or (not @has_actor(id) and @has_packed(old self, id))
  }

  id = answer.actor
  proposal = @withdraw(id, answer.made_at) else return
  _ = @stays[id].refused_by.swap_remove(proposal.move.to)
  tally = @confirmed_tally(proposal, answer)
  move = placement.approve(tally, @id, proposal.move.to, @scenario.cost_of(id)) else return
  luggage = Luggage { mail: @resident(id).mailbox.size, timers: @resident(id).timers.size }
  @disk[id].depart(move)
  if edit @room is some(room) { room.free(id) }
  _ = @stays.swap_remove(id)
  @announce(:departed(id, move, luggage))
  @resize()
  @send_parcel(id, 0)
}

// Leaves out the correspondents on other hosts, whose messages cross the network either way. One
// that's coming counts as if it were here, or the two could swap places and be no closer.
fn Host.confirmed_tally(self, proposal: Proposal, answer: Answer) -> List<Correspondent> {
  claim if proposal.move.to != @id {
    crossing(result, @id) - crossing(result, proposal.move.to) == @savings(proposal, answer)
  }

  to = proposal.move.to
  counts = proposal.counts.entry_list()
  var tally = List<Correspondent>()
  for i, MapEntry { key: actor, value: messages } in counts {
    invariant if to != @id {
      crossing(tally, @id) - crossing(tally, to) == counts[..i].sum(count => @gain(count, answer))
    }

    if @stays.has(actor) or answer.coming.has(actor) {
      tally.push(Correspondent { actor, host: @id, messages })
    } else if answer.staying.has(actor) {
      tally.push(Correspondent { actor, host: to, messages })
    }
  }

  tally
}

spec fn Host.proposal_for(self, answer: Answer) -> Proposal? {
  proposal = try (try @stays.get(answer.actor)).proposal
  if proposal.made_at == answer.made_at { proposal } else { none }
}

spec fn Host.savings(self, proposal: Proposal, answer: Answer) -> Int {
  proposal.counts.entry_list().sum(count => @gain(count, answer))
}

// Messages with an actor that's on this host, or coming to it, would cross the network after the
// move, and those with one that the new host vouches for would stop.
spec fn Host.gain(self, count: MapEntry<ActorId, Size>, answer: Answer) -> Int {
  if @stays.has(count.key) or answer.coming.has(count.key) { return -count.value }
  if answer.staying.has(count.key) { count.value } else { 0 }
}

// A parcel keeps to the timetable of retries. Its count is only in the alarm, so a restart begins
// it again.
fn Host.send_parcel(edit self, id: ActorId, unanswered: Size) {
  // A parcel that's on disk is always set to go again, and at most 32 usual waits from now.
  claim if (old self).parcel(id) is not none { Host.set_alarm called }
  claim before Host.set_alarm(_, at, actor, chore) {
    actor == id and chore is :send_parcel(_) and at <= old @now + old @scenario.delay.max * 4 * 32
  }

  parcel = @disk[id].parcel else return
  @transmit(parcel.to.host, :parcel(Shipment { actor: id, from: @id, parcel }))
  @set_alarm(@next_try(unanswered), id, :send_parcel(unanswered + 1))
}

// A repeat gets a receipt too, since the first one may have been lost.
fn Host.take_parcel(edit self, shipment: Shipment) {
  claim every id: ActorId { @moves_of(id) >= (old self).moves_of(id) }
  claim every id: ActorId {
    @has_actor(id) == (old self).has_actor(id)
      or (@has_actor(id) and @has_adopted(old self, id, shipment))
  }

  // A parcel that's news is never turned away.
  claim if shipment.parcel.to.moves > (old self).moves_of(shipment.actor) {
    @has_actor(shipment.actor)
  }

  id = shipment.actor
  is_new = @custody(id).adopt(shipment.parcel)
  if is_new { @announce(:arrived(id)) }
  @transmit(shipment.from, :receipt(id, shipment.parcel.to))
  if not is_new { return }
  if edit @room is some(room) { room.move_in(id) }
  spec adopted = self
  @resume(id)
  for envelope in @waiting.swap_remove(id) else [] {
    invariant @has_same_actors(adopted)

    @receive(envelope)
  }
}
