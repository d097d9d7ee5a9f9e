// An audit that passed everything would be worthless, so these show it each kind of fault.
import ./channel { Word }
import ./parser
import ./placement { Correspondent, approve }
import ./protocol { Luggage }
import ./scenario { Script }

const ann = ActorId(0)
const cart = ActorId(1)

fn letter(number: Size) -> Letter { Letter { number, word: Word(0) } }
fn sent(number: Size) -> Event { :sent(ann, cart, letter(number)) }
fn handled(number: Size) -> Event { :handled(cart, :message(ann, letter(number))) }

fn set_for(due: Duration) -> Event {
  :set_timer(cart, Timer { id: 0, due, purpose: :reminder(Word(0)) })
}

fn reminded() -> Event { :handled(cart, :reminder(0, Word(0))) }

const east = HostId(0)
const west = HostId(1)

fn new_audit() -> Audit {
  Audit(
    Frozen.of(parser.parse("hosts east west\nactor ann at east pinned\nactor cart at east cost 5"))
  )
}

// Every event happens at 1s on the actors' home, and they end with nothing.
fn verdict(events: List<Event>) -> Broken? {
  var audit = new_audit()
  empty = Outcome { actor: Actor(Script { name: "empty", home: east }), active_on: [east] }
  {
    for event in events { audit.observe(1s, east, event) }
    audit.close([empty, empty])
  } catch violation {
    return violation.broken
  }

  none
}

test verdict {
  [sent(0), sent(1), handled(0), handled(1)] => none
  [sent(0), sent(1), handled(1), handled(0)] => :order
  [sent(0), handled(0), handled(0)]          => :order
  [handled(0)]                               => :order
  [sent(0), sent(1), handled(0)]             => :lost_mail
  [set_for(1s), reminded()]                  => none
  [set_for(2s), reminded()]                  => :timer
  [set_for(1s), reminded(), reminded()]      => :timer
  [set_for(2s)]                              => :lost_timer
}

// A move from east to west that was approved as if it were free.
fn departed(actor: ActorId, messages: Size) -> Event {
  tally = [Correspondent { actor: ann, host: west, messages }]
  move = approve(tally, east, west, 0) else panic("a free move pays")
  :departed(actor, move, Luggage { mail: 0, timers: 0 })
}

fn verdict_on_moves(events: List<(HostId, Event)>) -> Broken? {
  var audit = new_audit()
  for (host, event) in events {
    audit.observe(1s, host, event) catch violation { return violation.broken }
  }

  none
}

test verdict_on_moves {
  [(east, departed(cart, 6)), (west, :arrived(cart)), (west, set_for(1s))] => none
  [(east, departed(cart, 5))]                      => :cost
  [(east, departed(ann, 99))]                      => :cost
  [(west, :arrived(cart))]                         => :place
  [(west, set_for(1s))]                            => :place
  [(east, departed(cart, 6)), (east, set_for(1s))] => :place
  [(east, departed(cart, 6)), (west, :arrived(cart)), (west, :arrived(cart))] => :place
}
