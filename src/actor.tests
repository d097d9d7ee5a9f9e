import ./parser

const ann = ActorId(0)
const put = Word(0)

// Returns the script of an actor with these lines. Its first word is `put`.
fn script_of(lines: Str) -> Script {
  parser.parse("hosts h\nactor ann at h\non put: set n 0\nactor cart at h\n{lines}").actors[1]
}

fn put_number(number: Size) -> Letter { Letter { number, word: put } }

test "mail is handled in the order sent, by the first rule that fits" {
  script = script_of("on put if items = 1: reply put\non put: add items 1")
  var cart = Actor(script)
  expect cart.accept(ann, put_number(1)) and cart.handle_next(script, 0s) is none
  expect cart.accept(ann, put_number(0)) and not cart.accept(ann, put_number(0))
  expect cart.handle_next(script, 0s) == (:message(ann, put_number(0)), [])
  expect cart.handle_next(script, 0s) == (:message(ann, put_number(1)), [:sent(ann, put_number(0))])
  expect cart.variables == [1] and cart.mailbox.is_empty()
}

// Says whether the comparison with 5 holds of 4, of 5 and of 6.
fn outcomes(symbol: Str) -> List<Bool> {
  [4, 5, 6].map(value => {
    script = script_of("on put if n {symbol} 5: reply put\non put: set n {value}")
    var cart = Actor(script)
    cart.variables[0] = value
    cart.meets(script.rules[0].condition)
  })
}

test outcomes {
  "<"  => [true, false, false]
  "<=" => [true, true, false]
  "="  => [false, true, false]
  "!=" => [true, false, true]
  ">=" => [false, true, true]
  ">"  => [false, false, true]
}

test "timers ring once, when due, and ties ring in the order set" {
  script =
    script_of("on put: after 5ms late; after 2ms first; after 2ms second\non first: reply put")
  var cart = Actor(script)
  _ = cart.accept(ann, put_number(0))
  _ = cart.handle_next(script, 10ms)
  expect cart.ring_timers(script, 11ms) == [] and cart.mailbox.is_empty()
  first = Timer { id: 1, due: 12ms, purpose: :reminder(Word(2)) }
  second = Timer { id: 2, due: 12ms, purpose: :reminder(Word(3)) }
  expect cart.ring_timers(script, 12ms) == [:rang(first), :rang(second)]
  expect cart.ring_timers(script, 12ms) == []
  expect cart.mailbox.map(mail => mail) == [:reminder(1, Word(2)), :reminder(2, Word(3))]
  expect cart.timers.size == 1

  // A reminder has no sender to reply to.
  expect cart.handle_next(script, 13ms) == (:reminder(1, Word(2)), [])
}

test "traffic that was held up catches up, and stops before its end" {
  script = script_of("traffic ann put every 10ms from 5ms until 45ms")
  var cart = Actor(script)
  expect cart.ring_timers(script, 4ms) == []
  expect cart.ring_timers(script, 1s).count(deed => deed is :sent(_, _)) == 4
  expect cart.timers.is_empty() and cart.outboxes[ann].unacked.size == 4
  cart.acknowledge(ann, 2)
  expect cart.outboxes[ann].unacked.size == 3
}

test "traffic at one time is one message" {
  script = script_of("traffic ann put at 5ms")
  var cart = Actor(script)
  expect cart.ring_timers(script, 4ms) == []
  timer = Timer { id: 0, due: 5ms, purpose: :traffic(0) }
  expect cart.ring_timers(script, 1s) == [:rang(timer), :sent(ann, put_number(0))]
}
