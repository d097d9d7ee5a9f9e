// Passes stragglers along the trail that an actor has left, and shortens that trail.
//
// Every envelope has its sender's address, so an acknowledgement tells the first host where to
// write next time. A shortcut does the same for the hosts in between. Both need a straggler that
// has got all the way, so a retry also shortens the trail behind it as it goes.
part of host

// What's waiting is only kept in memory. It hasn't been acknowledged, so its sender still has it.
fn Host.receive(edit self, envelope: Envelope) {
  claim @has_same_actors(old self)

  // An envelope is never dropped. If its actor is here, it's delivered.
  claim if (old @disk).get(envelope.to)?.actor is not none { Host.deliver(_, envelope) called }

  // Otherwise it goes on to a newer address than it was aimed at, or waits if none is known.
  claim if Host.deliver never called {
    known = @disk[envelope.to].address
    if known.moves > envelope.aim.moves {
      // Nothing else is sent, except that a later hop may give the first host that address.
      (@effects.size == old @effects.size + 1
          or (@effects.size == old @effects.size + 2
            and envelope.trail.first() is some(first)
            and @effects[old @effects.size] == :transmit(first, :shortcut(envelope.to, known))))
        and @effects.last() is some(:transmit(host, :envelope(next)))
        and host == known.host
        and next.aim == known
        and next.trail == envelope.trail + [@id]
        and Envelope { ..next, aim: envelope.aim, trail: envelope.trail } == envelope
    } else {
      @effects.size == old @effects.size and @waiting[envelope.to].last() == envelope
    }
  }

  @custody(envelope.from).learn(envelope.origin)
  match @custody(envelope.to).route(envelope.aim) {
    :deliver => {
      if not envelope.trail.is_empty() { @shorten_trail(envelope.to, envelope.trail) }
      @deliver(envelope)
    }
    :forward(aim) => {
      if envelope.content is :retry(_) { @shorten_behind(envelope) }
      @transmit(aim.host, :envelope(Envelope { ..envelope, aim, trail: envelope.trail + [@id] }))
    }
    :wait => @waiting.get_or_insert(envelope.to, []).push(envelope)
  }
}

// Points the trail's first host past this one, so that the next try needn't survive the same hops
// again. It's not the sender's host that's told, since the sender may move, and others may write.
fn Host.shorten_behind(edit self, envelope: Envelope) {
  first = envelope.trail.first() else return
  address = @disk[envelope.to].sighting() else return
  if first != @id { @transmit(first, :shortcut(envelope.to, address)) }
}

// The last host on the trail already points here. A shortcut isn't retried, because a later
// straggler that takes the long way causes another.
fn Host.shorten_trail(edit self, id: ActorId, trail: List<HostId>) {
  claim @has_same_actors(old self)

  @announce(:straggler_arrived(id, trail))
  address = @address_of(id)
  last = trail[trail.size - 1]
  for host in Set.of(trail) {
    if host == last or host == @id { continue }

    // Stragglers come in bunches, and one shortcut serves them all.
    if @stays[id].shortcut_times.get(host) is some(sent) and @now < sent + @usual_wait() {
      continue
    }

    @stays[id].shortcut_times[host] = @now
    @transmit(host, :shortcut(id, address))
  }
}

fn Host.take_shortcut(edit self, id: ActorId, address: Address) {
  if @custody(id).learn(address) { @announce(:shortened(id, address.host)) }
}
