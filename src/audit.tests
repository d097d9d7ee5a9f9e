// An audit that passed everything would be worthless, so these show it each kind of fault.
import ./channel { Word }
import ./scenario { HostId, Script }

const ann = ActorId(0)
const cart = ActorId(1)

fn letter(number: Size) -> Letter { Letter { number, word: Word(0) } }
fn sent(number: Size) -> Event { :sent(ann, cart, letter(number)) }
fn handled(number: Size) -> Event { :handled(cart, :message(ann, letter(number))) }

fn set_for(due: Duration) -> Event {
  :set_timer(cart, Timer { id: 0, due, purpose: :reminder(Word(0)) })
}

fn reminded() -> Event { :handled(cart, :reminder(0, Word(0))) }

// Every event happens at 1s, and the actors end with nothing.
fn verdict(events: List<Event>) -> Broken? {
  var audit = Audit()
  empty = Actor(Script { name: "empty", home: HostId(0) })
  {
    for event in events { audit.observe(1s, event) }
    audit.close([empty, empty])
  } catch violation {
    return violation.broken
  }

  none
}

test verdict {
  [sent(0), sent(1), handled(0), handled(1)] => none
  [sent(0), sent(1), handled(1), handled(0)] => :order
  [sent(0), handled(0), handled(0)]          => :order
  [handled(0)]                               => :order
  [sent(0), sent(1), handled(0)]             => :lost_mail
  [set_for(1s), reminded()]                  => none
  [set_for(2s), reminded()]                  => :timer
  [set_for(1s), reminded(), reminded()]      => :timer
  [set_for(2s)]                              => :lost_timer
}
