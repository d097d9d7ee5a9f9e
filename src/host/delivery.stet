// Gets each letter to its actor, and sends it again until it's acknowledged. Letters between actors
// on one host take the same path, but never reach the network.
part of host

// An outbox that has an alarm set.
type Retry {
  due: Duration,        // An alarm for any other time has been called off.
  overdue_below: Size,  // Letters with lower numbers were sent before the alarm was set.
  pace: Pace,
}

// What an actor has lately heard from a correspondent, which decides how it retries.
type Pace {
  unanswered: Size = 0,  // How many times it has retried since the last acknowledgement.
  // How many of its next retries send every overdue letter, and not just one.
  full_rounds: Size = 0,
}

fn Host.send_letter(edit self, from: ActorId, to: ActorId, letter: Letter) {
  @announce(:sent(from, to, letter))
  @count_message(from, to)
  @post(from, to, :letter(letter))
  @watch_outbox(from, to)
}

fn Host.post(edit self, from: ActorId, to: ActorId, content: Content) {
  claim @has_same_actors(old self)

  aim = @address_of(to)
  envelope = Envelope { from, to, content, origin: @disk[from].address, aim }
  if aim.host == @id { @deliver(envelope) } else { @transmit(aim.host, :envelope(envelope)) }
}

fn Host.deliver(edit self, envelope: Envelope) {
  claim @has_same_actors(old self)

  // A letter, or a retry of one, is given to an actor as coming from its sender.
  claim if envelope.content is :letter(carried) | :retry(carried) {
    Actor.accept(_, envelope.from, carried) called
  }

  Envelope { from, to, .. } = envelope
  match envelope.content {
    :letter(letter) | :retry(letter) => {
      if @resident(to).accept(from, letter) {
        @announce(:received(to, from, letter))
        @count_message(to, from)
      }

      @post(to, from, :ack(letter.number))
      @start_work(to)
    }
    :ack(number) => {
      @resident(to).acknowledge(from, number)
      @hear_from(to, from)
    }
  }
}

// An acknowledgement starts the count again, and has the other lost letters sent together.
fn Host.hear_from(edit self, id: ActorId, peer: ActorId) {
  usual_due = @now + @usual_wait()
  edit retry = @stays[id].retries.get(peer) else return
  if retry.due > usual_due {
    _ = @stays[id].retries.swap_remove(peer)
    @watch_outbox(id, peer, Pace { full_rounds: 1 })
    return
  }

  // The alarm is soon enough. But the letters that were sent during a long wait won't be overdue
  // until the one after it.
  rounds = if slowdown(retry.pace.unanswered) > 1 { 2 } else { 1 }
  retry.pace = Pace { full_rounds: max(retry.pace.full_rounds, rounds) }
}

fn Host.watch_outbox(edit self, id: ActorId, peer: ActorId, pace: Pace = Pace {}) {
  // No retry is set for more than 32 usual waits away, and the first 16 in a row take just one.
  claim before Host.set_alarm(_, at, _, _) {
    usual = old @scenario.delay.max * 4
    at <= old @now + usual * 32 and (pace.unanswered >= 16 or at == old @now + usual)
  }

  outbox = @resident(id).outboxes[peer]
  if outbox.unacked.is_empty() or @stays[id].retries.has(peer) { return }
  due = @next_try(pace.unanswered)
  @stays[id].retries[peer] = Retry { due, overdue_below: outbox.sent, pace }
  @set_alarm(due, id, :retry(peer))
}

// While the peer is silent, only one letter is sent again, so an outage doesn't cause a flood.
fn Host.retry(edit self, id: ActorId, peer: ActorId) {
  claim @has_same_actors(old self)

  if @stays[id].retries.get(peer)?.due != @now { return }
  Retry { overdue_below, pace, .. } =
    @stays[id].retries.swap_remove(peer) else panic("it was just found")
  outbox = @resident(id).outboxes[peer]
  limit = if pace.full_rounds > 0 { outbox.unacked.size } else { 1 }
  overdue = outbox.unacked_below(overdue_below, limit)
  next = Pace {
    unanswered: pace.unanswered + if overdue.is_empty() { 0 } else { 1 },
    full_rounds: max(pace.full_rounds - 1, 0),
  }

  // This comes first, because a peer on this host answers at once, and has to be heard.
  @watch_outbox(id, peer, next)
  for letter in overdue { @post(id, peer, :retry(letter)) }
}
