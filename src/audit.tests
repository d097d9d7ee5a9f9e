// An audit that passed everything would be worthless, so these show it each kind of fault.
import ./channel { Word }
import ./custody { Parcel }
import ./parser
import ./placement { Bid, Correspondent, approve }
import ./protocol { Luggage, Offer, Shipment }
import ./scenario { Script }

const ann = ActorId(0)
const cart = ActorId(1)

fn letter(number: Size) -> Letter { Letter { number, word: Word(0) } }
fn sent(number: Size) -> Event { :sent(ann, cart, letter(number)) }
fn got(number: Size) -> Event { :received(cart, ann, letter(number)) }
fn handled(number: Size) -> Event { :handled(cart, :message(ann, letter(number))) }

fn reminder(due: Duration) -> Timer { Timer { id: 0, due, purpose: :reminder(Word(0)) } }
fn set_for(due: Duration) -> Event { :set_timer(cart, reminder(due)) }
fn rang(due: Duration) -> Event { :rang(cart, reminder(due)) }
fn reminded() -> Event { :handled(cart, :reminder(0, Word(0))) }

const east = HostId(0)
const west = HostId(1)

const bo = ActorId(2)
const cy = ActorId(3)

const world = """
  hosts east west north
  window 1s
  actor ann at east pinned
  actor cart at east cost 5
  actor bo at west pinned
  actor cy at north pinned
  """

fn new_audit(more_lines: Str = "") -> Audit {
  Audit(Frozen.of(parser.parse("{world}\n{more_lines}")))
}

// Every event happens at 1s on the actors' home, and they end with nothing.
fn verdict(events: List<Event>) -> Broken? {
  var audit = new_audit()
  empty = Outcome { actor: Actor(Script { name: "empty", home: east }), active_on: [east] }
  {
    for event in events { audit.observe(1s, east, event) }
    audit.close([empty, empty])
  } catch violation {
    return violation.broken
  }

  none
}

test verdict {
  [sent(0), sent(1), got(1), got(0), handled(0), handled(1)] => none
  [sent(0), sent(1), got(0), got(1), handled(1), handled(0)] => :order
  [sent(0), got(0), handled(0), handled(0)]       => :order
  [handled(0)]                                    => :order
  [sent(0), handled(0)]                           => :order
  [got(0)]                                        => :arrival
  [sent(0), got(1)]                               => :arrival
  [sent(0), got(0), got(0)]                       => :arrival
  [sent(0), sent(1), got(0), handled(0), got(0)]  => :arrival
  [sent(0), sent(1), got(0), handled(0)]          => :lost_mail
  [set_for(1s), rang(1s), reminded()]             => none
  [set_for(2s), rang(2s), reminded()]             => :timer
  [set_for(2s), rang(1s)]                         => :timer
  [set_for(2s), reminded()]                       => :timer
  [set_for(1s), rang(1s), rang(1s)]               => :timer
  [set_for(1s), rang(1s), reminded(), reminded()] => :timer
  [set_for(0s), rang(0s)]                         => :late_timer
  [set_for(0s), :crashed, :started, rang(0s), reminded()] => none
  [set_for(2s)]                                   => :lost_timer
  [set_for(1s), rang(1s)]                         => :lost_timer
}

// A move from east to west that was approved as if it were free.
fn departed(actor: ActorId, messages: Size) -> Event {
  tally = [Correspondent { actor: ann, host: west, messages }]
  move = approve(tally, east, west, 0) else panic("a free move pays")
  :departed(actor, move, Luggage { mail: 0, timers: 0 })
}

type Step =
  | event(at: Duration, HostId, Event)
  | talk(at: Duration, peer: ActorId, messages: Size)  // The cart writes to the peer.
  | offer(at: Duration)                                // It's for the cart, from east to west.
  | answer(made_at: Duration, staying: List<ActorId>, coming: List<ActorId>)
  | refusal(made_at: Duration)

fn Audit.take_step(edit self, step: Step) {
  match step {
    :event(at, host, event) => @observe(at, host, event)
    :talk(at, peer, messages) => for number in 0..messages {
      @observe(at, east, :sent(cart, peer, letter(number)))
    }
    :offer(at) => {
      offer = Offer {
        bid: Bid { actor: cart, saved: 0 },
        from: address(east, 0),
        made_at: at,
        peers: [],
      }

      @inspect(Trip { from: east, to: west, sent_at: at }, :offer(offer))
    }
    :answer(made_at, staying, coming) => {
      reply = Answer { actor: cart, made_at, staying: Set.of(staying), coming: Set.of(coming) }
      @inspect(Trip { from: west, to: east, sent_at: made_at }, :answer(reply))
    }
    :refusal(made_at) => {
      @inspect(Trip { from: west, to: east, sent_at: made_at }, :refusal(cart, made_at))
    }
  }
}

// `more_lines` are added to the world.
fn verdict_on_steps(steps: List<Step>, more_lines: Str = "") -> Broken? {
  var audit = new_audit(more_lines)
  for step in steps {
    audit.take_step(step) catch violation { return violation.broken }
  }

  none
}

fn close_at(time: Duration) -> Step { :event(time, east, :closed_window(cart)) }
fn rebuff_at(time: Duration) -> Step { :event(time, east, :heard_refusal(cart)) }
fn leave(saved: Size) -> Step { :event(2s, east, departed(cart, saved)) }

fn in_west(time: Duration, event: Event) -> Step { :event(time, west, event) }
fn refuse(actor: ActorId) -> Step { in_west(1s, :refused(actor)) }
fn free_room() -> Step { in_west(1s, :freed_room(cart)) }
fn resize(time: Duration, capacity: Capacity) -> Step { in_west(time, :resized(capacity)) }

fn answer(made_at: Duration, staying: List<ActorId>, coming: List<ActorId> = []) -> Step {
  :answer(made_at, staying, coming)
}

// The cart has offered to go west, after a window in which it was measured to save 6.
fn offered() -> List<Step> { [:talk(0s, bo, 6), close_at(1s), :offer(1s)] }

// The cart writes 9 times to bo in the west, twice to ann beside it, and 4 times to cy in the
// north.
fn verdict_after_talk(steps: List<Step>) -> Broken? {
  talk: List<Step> = [:talk(0s, bo, 9), :talk(0s, ann, 2), :talk(1s, cy, 4), :talk(1s, cart, 3)]
  verdict_on_steps(talk + steps)
}

test verdict_after_talk {
  [close_at(1s), :offer(1s), answer(1s, [bo]), leave(7)] => none
  [close_at(1s), :offer(1s), answer(1s, []), answer(1s, [bo]), leave(7)] => none
  [close_at(1s), :offer(1s), answer(1s, [bo]), leave(9)] => :savings
  [close_at(1s), :offer(1s), answer(1s, [bo]), leave(11)] => :savings
  [close_at(1s), :offer(1s), answer(1s, []), leave(7)] => :savings
  [close_at(1s), :offer(1s), answer(0s, [bo]), leave(7)] => :savings
  [close_at(1s), :offer(1s), answer(1s, [bo, cy])] => :savings
  [:talk(1s, bo, 4), close_at(1s), :offer(1s), answer(1s, [bo], [cy]), leave(7)] => none
  [:talk(1s, bo, 4), close_at(1s), :offer(1s), answer(1s, [bo], [cy]), leave(11)] => :savings
  [close_at(1s), :offer(1s), leave(7)]             => :savings
  [close_at(1s), :offer(1s), answer(1s, [bo]), :event(1s, east, :crashed), leave(7)] => :savings
  [leave(7)]                                       => :savings
  [close_at(1s), :talk(1s, bo, 6), close_at(2s), :offer(2s), answer(2s, [bo]), leave(6)] => none
  [close_at(1s), :talk(1s, bo, 6), close_at(2s), :offer(2s), answer(2s, [bo]), leave(13)] => :savings
  [close_at(2s)]                                   => :window
  [:talk(2s, bo, 1)]                               => :window
  [:offer(1s)]                                     => :window
  [close_at(1s), :offer(2s)]                       => :window
  [close_at(1s), :offer(1s), :refusal(1s), rebuff_at(2s), :offer(2s), answer(2s, [bo]), leave(7)] => none
  [close_at(1s), :offer(1s), :refusal(1s), rebuff_at(2s), :offer(3s)] => :window
  [close_at(1s), :offer(1s), :refusal(0s), rebuff_at(2s)] => :window
}

// The events follow the answer to the cart's offer.
fn verdict_on_moves(events: List<(HostId, Event)>) -> Broken? {
  steps = events.map(((host, event)) => Step.event(1s, host, event))
  verdict_on_steps(offered() + [answer(1s, [bo])] + steps)
}

test verdict_on_moves {
  [(east, departed(cart, 6)), (west, :arrived(cart)), (west, set_for(1s))] => none
  [(east, departed(cart, 5))]                      => :cost
  [(east, departed(ann, 99))]                      => :cost
  [(west, :arrived(cart))]                         => :place
  [(west, set_for(1s))]                            => :place
  [(east, departed(cart, 6)), (east, set_for(1s))] => :place
  [(east, departed(cart, 6)), (west, :arrived(cart)), (west, :arrived(cart))] => :place
}

// The cart has gone from host 0 to 1, back to 0, and on to 2. Ann writes to it from host 3.
fn is_allowed(trail: List<Int>, from: Int, to: Int, aim: (Int, Size)) -> Bool {
  var audit = new_audit()
  audit.actors[Int(cart)].route = [0, 1, 0, 2].map(host => HostId(host))
  audit.actors[Int(ann)].route = [HostId(3)]
  envelope = Envelope {
    from: ann,
    to: cart,
    content: :letter(letter(0)),
    origin: Address { host: HostId(3), moves: 0 },
    aim: Address { host: HostId(aim.0), moves: aim.1 },
    trail: trail.map(host => HostId(host)),
  }

  trip = Trip { from: HostId(from), to: HostId(to), sent_at: 1s }
  audit.inspect(trip, :envelope(envelope)) catch violation {
    expect violation == Violation { actor: cart, broken: :trail }
    return false
  }

  true
}

test is_allowed {
  [], 3, 0, (0, 0)        => true
  [0], 0, 2, (2, 3)       => true
  [0, 1, 0], 0, 2, (2, 3) => true   // It passes host 0 twice, as the cart did.
  [0], 0, 1, (0, 0)       => false  // It was forwarded with its old aim.
  [], 0, 1, (1, 1)        => false  // The hop is missing from its trail.
  [0, 1], 1, 0, (0, 0)    => false  // It's going back to an older address.
  [1, 0], 0, 1, (1, 1)    => false  // It's going in a circle.
  [], 3, 1, (1, 2)        => false  // The cart never had that address.
  [], 3, 1, (1, 4)        => false
}

// The actor's traffic is due at 1s and 3s. Each pair says when a timer rang, and when it was due.
// The real actor that's left at the end has rung whatever was due by `last_look`.
fn verdict_on_traffic(
  rings: List<(Duration, Duration)>,
  last_look: Duration,
  run: Duration,
) -> Broken? {
  scenario =
    parser.parse("hosts h\nrun {run}\nactor a at h\ntraffic a go every 2s from 1s until 5s")
  var audit = Audit(Frozen.of(scenario)), actor = Actor(scenario.actors[0])
  _ = actor.ring_timers(scenario.actors[0], last_look)
  {
    for (at, due) in rings {
      audit.observe(at, east, :rang(ann, Timer { id: 0, due, purpose: :traffic(0) }))
    }

    audit.close([Outcome { actor, active_on: [east] }])
  } catch violation {
    return violation.broken
  }

  none
}

test verdict_on_traffic {
  [(1s, 1s), (3s, 3s)], 3s, 9s           => none
  [(1s, 1s)], 1s, 3s                     => none
  [(0s, 1s)], 1s, 3s                     => :timer
  [(1s, 1s), (1s, 1s)], 1s, 3s           => :timer
  [(3s, 3s)], 3s, 9s                     => :timer
  [(1s, 1s), (3s, 3s), (5s, 5s)], 5s, 9s => :timer
  [(2s, 1s)], 1s, 3s                     => :late_timer
  [(1s, 1s)], 1s, 9s                     => :late_timer
  [(1s, 1s)], 3s, 9s                     => :lost_timer
}

fn address(host: HostId, moves: Size) -> Address { Address { host, moves } }

fn parcel(to: Address) -> Packet {
  actor = Frozen.of(Actor(Script { name: "cart", home: east }))
  :parcel(Shipment { actor: cart, from: east, parcel: Parcel { to, actor } })
}

fn ack(number: Size) -> Packet {
  home = address(east, 0)
  :envelope(Envelope { from: cart, to: ann, content: :ack(number), origin: home, aim: home })
}

// The cart has received the second of ann's two letters, and is on its way from east to west.
fn verdict_on_packet(from: HostId, to: HostId, packet: Packet) -> Broken? {
  var audit = new_audit()
  for event in [sent(0), sent(1), got(1)] { audit.observe(1s, east, event) }
  audit.actors[Int(cart)].route.push(west)
  audit.actors[Int(cart)].whereabouts = :heading(west)
  audit.inspect(Trip { from, to, sent_at: 1s }, packet) catch violation { return violation.broken }
  none
}

test verdict_on_packet {
  east, west, parcel(address(west, 1))          => none
  east, west, parcel(address(west, 2))          => :place
  west, east, parcel(address(east, 0))          => :place
  east, west, :shortcut(cart, address(east, 0)) => none
  east, west, :shortcut(cart, address(west, 0)) => :rumor
  west, east, :receipt(cart, address(west, 1))  => :rumor
  east, east, ack(1)                            => none
  east, east, ack(0)                            => :ack
  east, east, ack(2)                            => :ack
}

// West has bo, and `spare` more room. The steps follow the cart's offer to go there.
fn verdict_on_room(spare: Int, steps: List<Step>) -> Broken? {
  verdict_on_steps(offered() + steps, "capacity west {1 + spare}")
}

test verdict_on_room {
  0, [refuse(cart)]                                    => none
  0, [answer(1s, [bo])]                                => :capacity
  1, [refuse(cart)]                                    => :refusal
  1, [answer(1s, [bo]), refuse(ann), leave(6), answer(1s, [bo]), refuse(ann)] => none
  1, [answer(1s, [bo]), refuse(cart)]                  => :refusal
  2, [answer(1s, [bo]), answer(1s, [bo]), refuse(ann)] => :refusal
  1, [answer(1s, [bo]), free_room(), refuse(ann)]      => :refusal
  1, [answer(1s, [bo]), free_room(), leave(6)]         => :unheld_room
  1, [answer(1s, [bo]), leave(6), free_room()]         => :unheld_room
}

// West has bo and no limit, and is to change to 1 at 2s, and to 5 at 4s. The cart has offered.
fn verdict_on_changes(steps: List<Step>) -> Broken? {
  verdict_on_steps(offered() + steps, "capacity west 1 at 2s\ncapacity west 5 at 4s")
}

test verdict_on_changes {
  [resize(2s, 1), resize(4s, 5)]                 => none
  [resize(1s, 1)]                                => :change
  [resize(2s, 5)]                                => :change
  [resize(2s, 1), resize(2s, 1)]                 => :change
  [resize(3s, 1)]                                => :late_change
  [resize(4s, 5)]                                => :late_change
  [in_west(2s, :crashed), in_west(5s, :started), resize(5s, 5)] => none
  [in_west(2s, :crashed), in_west(5s, :started), resize(5s, 1)] => :change
  [in_west(2s, :crashed), in_west(5s, :started), resize(6s, 5)] => :late_change
  [answer(1s, [bo]), resize(2s, 1)]              => :overload
  [answer(1s, [bo]), leave(6), resize(2s, 1)]    => :overload
  [answer(1s, [bo]), leave(6), resize(4s, 5)]    => none
  [answer(1s, [bo]), in_west(3s, :freed_room(cart)), resize(3s, 1)] => none
  [answer(1s, [bo]), in_west(3s, :freed_room(cart)), resize(4s, 5)] => :late_change
  [answer(1s, [bo]), in_west(3s, :refused(ann))] => none
  [answer(2s, [bo])]                             => :capacity
}
