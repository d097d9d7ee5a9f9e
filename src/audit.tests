// An audit that passed everything would be worthless, so these show it each kind of fault.
import ./channel { Word }
import ./custody { Address }
import ./parser
import ./placement { Correspondent, approve }
import ./protocol { Luggage }
import ./scenario { Script }

const ann = ActorId(0)
const cart = ActorId(1)

fn letter(number: Size) -> Letter { Letter { number, word: Word(0) } }
fn sent(number: Size) -> Event { :sent(ann, cart, letter(number)) }
fn got(number: Size) -> Event { :received(cart, ann, letter(number)) }
fn handled(number: Size) -> Event { :handled(cart, :message(ann, letter(number))) }

fn set_for(due: Duration) -> Event {
  :set_timer(cart, Timer { id: 0, due, purpose: :reminder(Word(0)) })
}

fn reminded() -> Event { :handled(cart, :reminder(0, Word(0))) }

const east = HostId(0)
const west = HostId(1)

fn new_audit() -> Audit {
  Audit(
    Frozen.of(parser.parse("hosts east west\nactor ann at east pinned\nactor cart at east cost 5"))
  )
}

// Every event happens at 1s on the actors' home, and they end with nothing.
fn verdict(events: List<Event>) -> Broken? {
  var audit = new_audit()
  empty = Outcome { actor: Actor(Script { name: "empty", home: east }), active_on: [east] }
  {
    for event in events { audit.observe(1s, east, event) }
    audit.close([empty, empty])
  } catch violation {
    return violation.broken
  }

  none
}

test verdict {
  [sent(0), sent(1), got(1), got(0), handled(0), handled(1)] => none
  [sent(0), sent(1), got(0), got(1), handled(1), handled(0)] => :order
  [sent(0), got(0), handled(0), handled(0)]      => :order
  [handled(0)]                                   => :order
  [sent(0), handled(0)]                          => :order
  [got(0)]                                       => :arrival
  [sent(0), got(1)]                              => :arrival
  [sent(0), got(0), got(0)]                      => :arrival
  [sent(0), sent(1), got(0), handled(0), got(0)] => :arrival
  [sent(0), sent(1), got(0), handled(0)]         => :lost_mail
  [set_for(1s), reminded()]                      => none
  [set_for(2s), reminded()]                      => :timer
  [set_for(1s), reminded(), reminded()]          => :timer
  [set_for(2s)]                                  => :lost_timer
}

// A move from east to west that was approved as if it were free.
fn departed(actor: ActorId, messages: Size) -> Event {
  tally = [Correspondent { actor: ann, host: west, messages }]
  move = approve(tally, east, west, 0) else panic("a free move pays")
  :departed(actor, move, Luggage { mail: 0, timers: 0 })
}

fn verdict_on_moves(events: List<(HostId, Event)>) -> Broken? {
  var audit = new_audit()
  for (host, event) in events {
    audit.observe(1s, host, event) catch violation { return violation.broken }
  }

  none
}

test verdict_on_moves {
  [(east, departed(cart, 6)), (west, :arrived(cart)), (west, set_for(1s))] => none
  [(east, departed(cart, 5))]                      => :cost
  [(east, departed(ann, 99))]                      => :cost
  [(west, :arrived(cart))]                         => :place
  [(west, set_for(1s))]                            => :place
  [(east, departed(cart, 6)), (east, set_for(1s))] => :place
  [(east, departed(cart, 6)), (west, :arrived(cart)), (west, :arrived(cart))] => :place
}

// The cart has gone from host 0 to 1, back to 0, and on to 2. Ann writes to it from host 3.
fn is_allowed(trail: List<Int>, from: Int, to: Int, aim: (Int, Size)) -> Bool {
  var audit = new_audit()
  audit.routes[Int(cart)] = [0, 1, 0, 2].map(host => HostId(host))
  envelope = Envelope {
    from: ann,
    to: cart,
    content: :letter(letter(0)),
    origin: Address { host: HostId(3), moves: 0 },
    aim: Address { host: HostId(aim.0), moves: aim.1 },
    trail: trail.map(host => HostId(host)),
  }

  trip = Trip { from: HostId(from), to: HostId(to), sent_at: 1s }
  audit.inspect(trip, :envelope(envelope)) catch violation {
    expect violation == Violation { actor: cart, broken: :trail }
    return false
  }

  true
}

test is_allowed {
  [], 3, 0, (0, 0)        => true
  [0], 0, 2, (2, 3)       => true
  [0, 1, 0], 0, 2, (2, 3) => true   // It passes host 0 twice, as the cart did.
  [0], 0, 1, (0, 0)       => false  // It was forwarded with its old aim.
  [], 0, 1, (1, 1)        => false  // The hop is missing from its trail.
  [0, 1], 1, 0, (0, 0)    => false  // It's going back to an older address.
  [1, 0], 0, 1, (1, 1)    => false  // It's going in a circle.
  [], 3, 1, (1, 2)        => false  // The cart never had that address.
  [], 3, 1, (1, 4)        => false
}
