fn letter(number: Size, word: Size) -> Letter { Letter { number, word: Word(word) } }

test "a letter is kept until it's acknowledged" {
  var outbox = Outbox()
  expect outbox.send(Word(7)) == letter(0, 7)
  expect outbox.send(Word(8)) == letter(1, 8)
  expect outbox.unacked_below(2, 2) == [letter(0, 7), letter(1, 8)]
  expect outbox.unacked_below(1, 2) == [letter(0, 7)] and outbox.unacked_below(2, 1).size == 1
  outbox.acknowledge(1)
  outbox.acknowledge(1)
  expect outbox.unacked_below(2, 2) == [letter(0, 7)]
}

test "an early letter waits, and a repeat is dropped" {
  var inbox = Inbox()
  expect inbox.accept(letter(1, 8))
  expect not inbox.accept(letter(1, 8))
  expect inbox.release() is none
  expect inbox.accept(letter(0, 7))
  expect inbox.release() == letter(0, 7)
  expect inbox.release() == letter(1, 8)
  expect not inbox.accept(letter(0, 7))
  expect inbox.release() is none
}
