// A proof that the two ends of a channel give each message once and in order. A Stream joins the
// real Outbox and Inbox by a wire that never forgets: any letter or acknowledgement that was ever
// sent may arrive at any time, any number of times, or never. Its claims hold after every step.
import ../channel { Inbox, Letter, Outbox, Word }

pub type Stream {
  outbox: Outbox,
  inbox: Inbox,
  letters: List<Letter> = [],
  acks: List<Size> = [],
  pub readonly sent: List<Word> = [],
  pub readonly received: List<Word> = [],
}
  // What has been received is the start of what was sent: no repeat, no gap and no reordering.
  claim @received.size <= @sent.size and every i in 0..@received.size { @received[i] == @sent[i] }
  // The rest isn't lost, since one end or the other still has each message.
  claim every i in @received.size..@sent.size { @inbox.held.has(i) or @outbox.unacked.has(i) }
  // These say why.
  claim @outbox.sent == @sent.size and @inbox.released == @received.size
  claim every number, word in @outbox.unacked { number < @sent.size and @sent[number] == word }
  claim every number, word in @inbox.held { number < @sent.size and @sent[number] == word }
  claim every letter in @letters {
    letter.number < @sent.size and @sent[letter.number] == letter.word
  }
  claim every number in @acks { number < @received.size or @inbox.held.has(number) }

pub fn Stream.new() -> Stream { Stream { outbox: Outbox(), inbox: Inbox() } }

pub fn Stream.send(edit self, word: Word) {
  @letters.push(@outbox.send(word))
  @sent.push(word)
}

pub fn Stream.resend(edit self, end: Size, limit: Size) {
  @letters.append(@outbox.unacked_below(end, limit))
}

pub fn Stream.deliver_letter(edit self, which: Size) {
  // A letter that arrives is never turned away.
  claim if (old @letters).get(which) is some(arrived) {
    arrived.number < @received.size or @inbox.held.has(arrived.number)
  }

  letter = @letters.get(which) else return
  _ = @inbox.accept(letter)
  @acks.push(letter.number)
}

pub fn Stream.deliver_ack(edit self, which: Size) {
  if @acks.get(which) is some(number) { @outbox.acknowledge(number) }
}

pub fn Stream.release(edit self) {
  // The next message comes out as soon as it has arrived.
  claim if (old @inbox).held.has(old @received.size) { @received.size == old @received.size + 1 }

  if @inbox.release() is some(letter) { @received.push(letter.word) }
}
