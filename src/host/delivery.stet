// Gets each letter to its actor, and sends it again until it's acknowledged. Letters between actors
// on one host take the same path, but never reach the network.
part of host

// An outbox that has an alarm set.
type Retry {
  overdue_below: Size,  // Letters with lower numbers were sent before the alarm was set.
  has_heard: Bool,      // An acknowledgement has come since then.
}

fn Host.send_letter(edit self, from: ActorId, to: ActorId, letter: Letter) {
  @announce(:sent(from, to, letter))
  @count_message(from, to)
  @post(from, to, :letter(letter))
  @watch_outbox(from, to)
}

fn Host.post(edit self, from: ActorId, to: ActorId, content: Content) {
  claim @has_same_actors(old self)

  aim = @address_of(to)
  envelope = Envelope { from, to, content, origin: @disk[from].address, aim }
  if aim.host == @id { @deliver(envelope) } else { @transmit(aim.host, :envelope(envelope)) }
}

fn Host.deliver(edit self, envelope: Envelope) {
  claim @has_same_actors(old self)

  // A letter, or a retry of one, is given to an actor as coming from its sender.
  claim if envelope.content is :letter(carried) | :retry(carried) {
    Actor.accept(_, envelope.from, carried) called
  }

  Envelope { from, to, .. } = envelope
  match envelope.content {
    :letter(letter) | :retry(letter) => {
      if @resident(to).accept(from, letter) {
        @announce(:received(to, from, letter))
        @count_message(to, from)
      }

      @post(to, from, :ack(letter.number))
      @start_work(to)
    }
    :ack(number) => {
      @resident(to).acknowledge(from, number)
      if edit @stays[to].retries.get(from) is some(retry) { retry.has_heard = true }
    }
  }
}

fn Host.watch_outbox(edit self, id: ActorId, peer: ActorId) {
  outbox = @resident(id).outboxes[peer]
  if outbox.unacked.is_empty() or @stays[id].retries.has(peer) { return }
  retry = Retry { overdue_below: outbox.sent, has_heard: false }
  @stays[id].retries[peer] = retry
  @set_alarm(@now + @timeout(), id, :retry(peer))
}

// While the peer is silent, only one letter is sent again, so an outage doesn't cause a flood.
fn Host.retry(edit self, id: ActorId, peer: ActorId) {
  claim @has_same_actors(old self)

  retry = @stays[id].retries.swap_remove(peer) else panic("an alarm's outbox is being watched")
  outbox = @resident(id).outboxes[peer]
  limit = if retry.has_heard { outbox.unacked.size } else { 1 }
  overdue = outbox.unacked_below(retry.overdue_below, limit)

  // This comes first, because a peer on this host answers at once, and has to be heard.
  @watch_outbox(id, peer)
  for letter in overdue {
    invariant @has_same_actors(old self)

    @post(id, peer, :retry(letter))
  }
}
