// Follows each letter from when it's sent until it's handled.
part of audit

data Pair { from: ActorId, to: ActorId }
data Unhandled { letter: Letter, has_arrived: Bool }

fn Audit.note_sent(edit self, pair: Pair, letter: Letter) {
  @sent += 1
  @unhandled.get_or_insert(pair, Deque()).push_back(Unhandled { letter, has_arrived: false })
}

fn Audit.check_received(edit self, pair: Pair, letter: Letter) {
  violation = Violation { actor: pair.to, broken: :arrival }
  edit waiting = @unhandled.get(pair) else fail violation
  oldest = waiting.first()?.letter.number else fail violation
  edit entry = waiting.get(letter.number - oldest) else fail violation
  if entry != Unhandled { letter, has_arrived: false } { fail violation }
  entry.has_arrived = true
}

// A sender drops its copy when it's acknowledged, so the receiver must have the letter by then.
fn Audit.check_ack(self, pair: Pair, number: Size) {
  violation = Violation { actor: pair.to, broken: :ack }
  waiting = @unhandled.get(pair) else fail violation
  oldest = waiting.first()?.letter.number else return
  if number >= oldest and waiting.get(number - oldest)?.has_arrived != true { fail violation }
}

// Only the oldest of a sender's letters may be handled, and only once it has been received.
fn Audit.check_handled(edit self, pair: Pair, letter: Letter) {
  @handled += 1
  oldest = @unhandled.get_or_insert(pair, Deque()).pop_front()
  if oldest != Unhandled { letter, has_arrived: true } {
    fail Violation { actor: pair.to, broken: :order }
  }
}

// At the end, some actor still keeps each letter that hasn't been handled.
fn Audit.check_remaining_mail(self, outcomes: [Outcome]) {
  kept = kept_letters(outcomes)
  for pair, waiting in @unhandled {
    if waiting.any(entry => not kept.has((pair, entry.letter))) {
      fail Violation { actor: pair.to, broken: :lost_mail }
    }
  }
}

// Returns the letters that are unread, are held back for an earlier one, or could be sent again.
fn kept_letters(outcomes: [Outcome]) -> Set<(Pair, Letter)> {
  var letters = Set<(Pair, Letter)>()
  for index, Outcome { actor, .. } in outcomes {
    id = ActorId(index)
    for mail in actor.mailbox {
      if mail is :message(from, letter) { letters.add((Pair { from, to: id }, letter)) }
    }

    for from, inbox in actor.inboxes {
      for number, word in inbox.held {
        letters.add((Pair { from, to: id }, Letter { number, word }))
      }
    }

    for to, outbox in actor.outboxes {
      // The receiver would drop a letter below this number as a repeat.
      wanted = outcomes[Int(to)].actor.inboxes.get(id)?.released else 0
      for number, word in outbox.unacked {
        if number >= wanted {
          letters.add((Pair { from: id, to }, Letter { number, word }))
        }
      }
    }
  }

  letters
}
