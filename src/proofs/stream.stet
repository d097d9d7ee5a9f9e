// A proof that each actor handles each sender's messages once and in order. Streams joins any
// number of real Actors by a wire that never forgets: any letter or acknowledgement that was ever
// sent may arrive at any time, any number of times, or never. There's a step for each way in which
// a host can change an Actor. A move or a restart isn't one, since it leaves the Actor as it was.
// The claims hold after every step.
import ../actor { Actor, Deed, letters_from, letters_to, released_to }
import ../channel { Letter }
import ../scenario { ActorId, Script }

data Posted { from: ActorId, to: ActorId, letter: Letter }

pub type Streams {
  actors: Map<ActorId, Actor>,
  letters: List<Posted> = [],
  acks: List<Posted> = [],
}
  // Nothing is lost: the receiver has each letter that was sent, or the sender can send it again.
  claim every from, sender in @actors {
    every to, receiver in @actors {
      every number: Size {
        if number < sender.sent_to(to).size {
          receiver.word_from(from, number) is not none or sender.keeps(to, number)
        }
      }
    }
  }

  // Nothing is made up or altered.
  claim every from, sender in @actors {
    every to, receiver in @actors {
      every number: Size {
        if receiver.word_from(from, number) is some(word) {
          sender.sent_to(to).get(number) == Letter { number, word }
        }
      }
    }
  }

  // These say why.
  claim every posted in @letters {
    @actors.get(posted.from) is some(sender)
      and sender.sent_to(posted.to).get(posted.letter.number) == posted.letter
  }

  claim every posted in @acks {
    @actors.get(posted.to) is some(receiver)
      and receiver.word_from(posted.from, posted.letter.number) is not none
  }

// What an actor has handled from a sender is the start of what that sender sent it: no repeat, no
// gap and no reordering. The two may be the same actor.
pub proof fn once_and_in_order(streams: Streams, from: ActorId, to: ActorId) {
  require streams.actors.has(from), streams.actors.has(to)

  claim letters_from(streams.actors[to].handled, from)
    .is_prefix_of(streams.actors[from].sent_to(to))

  receiver = streams.actors[to]
  released = released_to(receiver.inboxes, from)
  prove every i, letter in released {
    receiver.word_from(from, letter.number) == letter.word and letter.number == i
  }

  prove every i, letter in released { streams.actors[from].sent_to(to).get(i) == letter }
}

pub fn Streams.new(scripts: [Script]) -> Streams {
  var actors = Map<ActorId, Actor>()
  for index, script in scripts {
    invariant every _, actor in actors { actor.inboxes.is_empty() and actor.outboxes.is_empty() }

    actors[ActorId(index)] = Actor(script)
  }

  Streams { actors }
}

pub fn Streams.handle_next(edit self, id: ActorId, script: Script, now: Duration) {
  (_, deeds) = @actors[id].handle_next(script, now) else return
  @letters.append(posted_by(id, deeds))
}

pub fn Streams.ring_timers(edit self, id: ActorId, script: Script, now: Duration) {
  deeds = @actors[id].ring_timers(script, now)
  @letters.append(posted_by(id, deeds))
}

fn posted_by(from: ActorId, deeds: [Deed]) -> List<Posted> {
  claim every posted in result {
    posted.from == from and letters_to(deeds, posted.to).has(posted.letter)
  }

  var letters = List<Posted>()
  for deed in deeds {
    if deed is :sent(to, letter) { letters.push(Posted { from, to, letter }) }
  }

  letters
}

pub fn Streams.resend(edit self, from: ActorId, to: ActorId, end: Size, limit: Size) {
  overdue = @actors[from].outboxes[to].unacked_below(end, limit)
  @letters.append(overdue.map(letter => Posted { from, to, letter }))
}

pub fn Streams.deliver_letter(edit self, which: Size) {
  // A letter that arrives is never turned away.
  claim if (old @letters).get(which) is some(arrived) {
    @actors[arrived.to].word_from(arrived.from, arrived.letter.number) == arrived.letter.word
  }

  posted = @letters.get(which) else return
  _ = @actors[posted.to].accept(posted.from, posted.letter)
  @acks.push(posted)
}

pub fn Streams.deliver_ack(edit self, which: Size) {
  posted = @acks.get(which) else return
  @actors[posted.from].acknowledge(posted.to, posted.letter.number)
}
