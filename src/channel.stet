// The two ends of the stream of messages from one actor to another. Each end is part of its actor
// and moves with it, so the numbering carries on across any number of moves.

// What a message says, as an index into the scenario's words.
pub type Word = distinct Int

// A message, and its position in the stream.
pub data Letter { number: Size, word: Word }

// The sender's end. It keeps each letter until the receiver has it on disk.
pub type Outbox {
  pub readonly sent: Size = 0,
  pub readonly unacked: Map<Size, Word> = Map(),
  pub readonly input: ProofOnly<List<Letter>> = proof_only([]),  // All that has been sent.
}
  claim @input.size == @sent and every i, letter in @input { letter.number == i }
  claim every number, word in @unacked { number < @sent and @input[number].word == word }

pub fn Outbox.new() -> Outbox { Outbox {} }

pub fn Outbox.send(edit self, word: Word) -> Letter {
  letter = Letter { number: @sent, word }
  @unacked[letter.number] = word
  @sent += 1
  @input = proof_only(@input + [letter])
  letter
}

pub fn Outbox.acknowledge(edit self, number: Size) { _ = @unacked.swap_remove(number) }

// Returns at most `limit` letters to send again, from among those with numbers below `end`.
pub fn Outbox.unacked_below(self, end: Size, limit: Size) -> List<Letter> {
  claim every letter in result {
    letter.number < end and @unacked.get(letter.number) == letter.word
  }

  var letters = List<Letter>()
  for number, word in @unacked {
    if letters.size == limit { break }
    if number < end { letters.push(Letter { number, word }) }
  }

  letters
}

// The receiver's end. It drops repeats, and holds a letter back until those before it have come.
pub type Inbox {
  pub readonly released: Size = 0,
  pub readonly held: Map<Size, Word> = Map(),
  pub readonly output: ProofOnly<List<Letter>> = proof_only([]),  // All that it has released.
}
  claim @output.size == @released and every i, letter in @output { letter.number == i }

pub fn Inbox.new() -> Inbox { Inbox {} }

// Returns false for a repeat. Either way, the letter can be acknowledged.
pub fn Inbox.accept(edit self, letter: Letter) -> Bool {
  claim result == ((old self).word(letter.number) is none)
  claim every number: Size {
    @word(number)
      == if result and number == letter.number {
        some(letter.word)
      } else {
        (old self).word(number)
      }
  }

  if letter.number < @released or @held.has(letter.number) { return false }
  @held[letter.number] = letter.word
  true
}

// Returns the next letter of the stream, if it has come.
pub fn Inbox.release(edit self) -> Letter? {
  claim every number: Size { @word(number) == (old self).word(number) }

  letter = Letter { number: @released, word: try @held.swap_remove(@released) }
  @released += 1
  @output = proof_only(@output + [letter])
  letter
}

// The word of the letter with this number, if it has come, whether or not it's still held.
pub spec fn Inbox.word(self, number: Size) -> Word? {
  if number < @output.size { @output[number].word } else { @held.get(number) }
}
