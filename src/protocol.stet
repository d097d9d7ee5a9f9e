// What hosts say to each other, and what they tell whoever is watching.
import ./actor { Mail, Timer }
import ./channel { Letter }
import ./custody { Address }
import ./scenario { ActorId }

pub type Packet = envelope(Envelope)

// Something from one actor to another.
pub data Envelope {
  from: ActorId,
  to: ActorId,
  content: Content,
  origin: Address,  // Where `from` was when it sent this.
  aim: Address,     // Where `to` is thought to be.
}

// A retry is treated just as a letter is. It's only counted separately.
pub type Content = letter(Letter) | retry(Letter) | ack(number: Size)

// What happened on a host. No rule depends on these.
pub type Event =
  | sent(from: ActorId, to: ActorId, letter: Letter)
  | set_timer(actor: ActorId, timer: Timer)
  | handled(actor: ActorId, mail: Mail)
  | crashed
  | started

// The kinds of traffic between hosts. Each packet is of exactly one.
pub table Purpose | label: Str {
  message         | "messages"
  ack             | "acknowledgements"
  retry           | "retries"
}

pub fn Packet.purpose(self) -> Purpose {
  match self {
    :envelope(envelope) => match envelope.content {
      :letter(_) => :message
      :retry(_) => :retry
      :ack(_) => :ack
    }
  }
}
