// What hosts say to each other, and what they tell whoever is watching.
import ./actor { Mail, Timer }
import ./channel { Letter }
import ./custody { Address, Parcel }
import ./placement { Bid, Move }
import ./scenario { ActorId, Capacity, HostId }

pub type Packet =
  | envelope(Envelope)
  | offer(Offer)
  | answer(Answer)
  | refusal(actor: ActorId, made_at: Duration)
  | inquiry(Inquiry)
  | call_off(actor: ActorId, made_at: Duration)
  | parcel(Shipment)
  | receipt(actor: ActorId, address: Address)
  | shortcut(actor: ActorId, address: Address)

// Something from one actor to another.
pub data Envelope {
  from: ActorId,
  to: ActorId,
  content: Content,
  origin: Address,           // Where `from` was when it sent this.
  aim: Address,              // Where `to` is thought to be.
  trail: List<HostId> = [],  // The hosts that have forwarded this.
}

// A retry is delivered just as a letter is. But it's counted separately, and only a retry shortens
// a trail on its way (host/forwarding.stet).
pub type Content = letter(Letter) | retry(Letter) | ack(number: Size)

// An actor has one offer at a time, so the time at which it was made identifies it.
pub data Offer { bid: Bid, from: Address, made_at: Duration, peers: List<ActorId> }

// Which of the offer's peers are staying on the new host, and which are leaving it for the old one.
pub data Answer { actor: ActorId, made_at: Duration, staying: Set<ActorId>, coming: Set<ActorId> }

// A host that holds room for an offer asks whether the move is still on.
pub data Inquiry { actor: ActorId, made_at: Duration, from: HostId }

pub data Shipment { actor: ActorId, from: HostId, parcel: Parcel }

// How much unread mail an actor took along, and how many timers.
pub data Luggage { mail: Size, timers: Size }

// What happened on a host. No rule depends on these.
pub type Event =
  | sent(from: ActorId, to: ActorId, letter: Letter)
  | received(actor: ActorId, from: ActorId, letter: Letter)  // A repeat doesn't count.
  | set_timer(actor: ActorId, timer: Timer)
  | rang(actor: ActorId, timer: Timer)
  | handled(actor: ActorId, mail: Mail)
  | closed_window(actor: ActorId)
  | refused(actor: ActorId)        // This host has no room for the actor.
  | freed_room(actor: ActorId)     // It was held for a move that has been called off.
  | heard_refusal(actor: ActorId)  // Of its open offer, so it may make another.
  | resized(capacity: Capacity)
  | departed(actor: ActorId, move: Move, luggage: Luggage)
  | arrived(actor: ActorId)
  | straggler_arrived(actor: ActorId, trail: List<HostId>)
  | shortened(actor: ActorId, to: HostId)
  | crashed
  | started

// Returns the actor that did this, if it's something that only an active actor can do.
pub fn Event.doer(self) -> ActorId? {
  match self {
    :sent(actor, _, _) | :received(actor, _, _) | :handled(actor, _) => actor
    :set_timer(actor, _) | :rang(actor, _) | :heard_refusal(actor) => actor
    :closed_window(actor) | :departed(actor, _, _) | :straggler_arrived(actor, _) => actor
    :refused(_) | :freed_room(_) | :resized(_) => none
    :arrived(_) | :shortened(_, _) | :crashed | :started => none
  }
}

// The kinds of traffic between hosts. Each packet is of exactly one.
pub table Purpose | label: Str {
  message         | "messages"
  ack             | "acknowledgements"
  retry           | "retries"
  forward         | "forwarding hops"
  shortcut        | "shortening trails"
  moving          | "arranging moves"
}

pub fn Packet.purpose(self) -> Purpose {
  match self {
    :offer(_) | :answer(_) | :parcel(_) | :receipt(_, _) => :moving
    :refusal(_, _) | :inquiry(_) | :call_off(_, _) => :moving
    :shortcut(_, _) => :shortcut
    :envelope(envelope) if not envelope.trail.is_empty() => :forward
    :envelope(envelope) => match envelope.content {
      :letter(_) => :message
      :retry(_) => :retry
      :ack(_) => :ack
    }
  }
}
