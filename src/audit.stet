// Checks the runtime's promises on every run. The audit keeps its own books, from what it has seen
// happen, and no host can read them.
part audit/loads, audit/savings, audit/timers, audit/trails

import ./actor { Actor, Mail, Timer }
import ./channel { Letter, Word }
import ./custody { Address }
import ./network { Trip }
import ./placement { Move }
import ./protocol { Answer, Envelope, Event, Packet }
import ./scenario { ActorId, Capacity, Change, HostId, Scenario, Script }

// Only a bug in the runtime can cause one of these.
pub table Broken | message: Str {
  order          | "handled a message twice, or out of order"
  arrival        | "received a message twice, or one that wasn't sent"
  timer          | "had a timer ring twice, or early"
  late_timer     | "had a timer that didn't ring when it could have"
  lost_mail      | "lost a message"
  lost_timer     | "lost a timer"
  place          | "was active on a host that didn't have it"
  cost           | "made a move that didn't pay"
  window         | "had its messages counted over something other than one window"
  savings        | "was credited with savings that weren't measured"
  trail          | "had a message sent somewhere other than further along its trail"
  rumor          | "was said to be at an address that it hadn't reached"
  ack            | "acknowledged a message that it hadn't received"
  capacity       | "was promised room that its host didn't have"
  refusal        | "was refused by a host that had room"
  unheld_room    | "used or lost room that wasn't being held for it"
  change         | "made a change of capacity that wasn't due"
  overload       | "changed to a capacity that its load and its promises didn't fit"
  late_change    | "didn't change its capacity when it could have"
}

// There's no actor if it's about a host's change of capacity.
pub data Violation { actor: ActorId?, broken: Broken }

pub type Audit {
  pub readonly sent: Int = 0,
  pub readonly handled: Int = 0,
  scenario: Frozen<Scenario>,
  hosts: List<HostBook>,
  actors: List<ActorBook>,
  unhandled: Map<Pair, Deque<Unhandled>> = Map(),
}

// All that the audit knows of one host.
type HostBook {
  up_since: Duration? = 0s,  // It's none while the host is down.
  load: Load,
  promised: Promised = Promised {},
  limit: Limit,
  measurements: Map<ActorId, Measurements> = Map(),
}

// All that the audit knows of one actor, wherever it is.
type ActorBook {
  whereabouts: Whereabouts,
  route: List<HostId>,        // The hosts that it has been sent to, starting with its home.
  arrived_at: Duration = 0s,  // When it last arrived somewhere.
  timers: Timers,
}

data Pair { from: ActorId, to: ActorId }
data Unhandled { letter: Letter, has_arrived: Bool }

type Whereabouts = active(HostId) | heading(HostId)

pub fn Audit.new(scenario: Frozen<Scenario>) -> Audit {
  loads = scenario.starting_loads().map(load => Load { start: load, peak: load, now: load })
  hosts = List.filled_by(loads.size, index => {
    HostBook { load: loads[index], limit: Limit(scenario, HostId(index)) }
  })

  actors = scenario.actors.map(script => {
    ActorBook { whereabouts: :active(script.home), route: [script.home], timers: Timers(script) }
  })

  Audit { scenario, hosts, actors }
}

// Looks at a packet as it's sent.
pub fn Audit.inspect(edit self, trip: Trip, packet: Packet) {
  match packet {
    :envelope(envelope) => {
      Envelope { from, to, .. } = envelope
      @check_envelope(trip, envelope)
      @check_sighting(from, envelope.origin)
      if envelope.content is :ack(number) { @check_ack(Pair { from: to, to: from }, number) }
    }
    :offer(offer) => @check_offer(trip, offer.bid.actor)
    :answer(answer) => {
      @check_answer(trip, answer)
      @hosts[Int(trip.from)].follow_changes(trip.sent_at)
      @promise_room(trip.from, answer.actor)
    }
    :refusal(actor, made_at) => @note_refusal(trip, actor, made_at)
    :inquiry(_) | :call_off(_, _) => {}
    :parcel(shipment) => @check_parcel(trip, shipment.actor, shipment.parcel.to)
    :receipt(actor, address) | :shortcut(actor, address) => @check_sighting(actor, address)
  }
}

pub fn Audit.observe(edit self, now: Duration, host: HostId, event: Event) {
  if event.doer() is some(actor) {
    if @actors[Int(actor)].whereabouts != :active(host) { fail Violation { actor, broken: :place } }
  }

  @hosts[Int(host)].follow_changes(now)
  match event {
    :sent(from, to, letter) => {
      @sent += 1
      @unhandled.get_or_insert(Pair { from, to }, Deque())
        .push_back(Unhandled { letter, has_arrived: false })
      @count(now, host, from, to)
    }
    :received(actor, from, letter) => {
      @check_arrival(Pair { from, to: actor }, letter)
      @count(now, host, actor, from)
    }
    :set_timer(actor, timer) => if timer.purpose is :reminder(_) {
      @actors[Int(actor)].timers.pending[timer.id] = timer
    }
    :rang(actor, timer) => @check_ring(now, actor, timer)
    :handled(actor, :message(from, letter)) => {
      @handled += 1
      oldest = @unhandled.get_or_insert(Pair { from, to: actor }, Deque()).pop_front()
      if oldest != Unhandled { letter, has_arrived: true } {
        fail Violation { actor, broken: :order }
      }
    }
    :handled(actor, :reminder(id, word)) => {
      reminded = @actors[Int(actor)].timers.rung.swap_remove(id)
      if reminded != word { fail Violation { actor, broken: :timer } }
    }
    :closed_window(actor) => @check_window(now, host, actor)
    :refused(actor) => if @fits(host, actor) { fail Violation { actor, broken: :refusal } }
    :freed_room(actor) => @end_promise(host, actor)
    :resized(capacity) => @hosts[Int(host)].resize(capacity)
    :heard_refusal(actor) => @reuse_window(now, host, actor)
    :departed(actor, move, _) => {
      script = @scenario.script(actor)
      if script.is_pinned or move.saved <= (script.cost else @scenario.cost) {
        fail Violation { actor, broken: :cost }
      }

      @check_savings(host, actor, move)
      @change_place(actor, :active(host), :heading(move.to))
      @actors[Int(actor)].route.push(move.to)
      @shift_load(actor, host, move.to)
    }
    :arrived(actor) => {
      @change_place(actor, :heading(host), :active(host))
      @actors[Int(actor)].arrived_at = now
    }
    :crashed => {
      @hosts[Int(host)].measurements.clear()
      @hosts[Int(host)].up_since = none
    }
    :started => @hosts[Int(host)].up_since = now
    :straggler_arrived(_, _) | :shortened(_, _) => {}
  }
}

fn Audit.check_arrival(edit self, pair: Pair, letter: Letter) {
  violation = Violation { actor: pair.to, broken: :arrival }
  edit waiting = @unhandled.get(pair) else fail violation
  oldest = waiting.first()?.letter.number else fail violation
  edit entry = waiting.get(letter.number - oldest) else fail violation
  if entry != Unhandled { letter, has_arrived: false } { fail violation }
  entry.has_arrived = true
}

// A sender drops its copy when it's acknowledged, so the receiver must have the letter by then.
fn Audit.check_ack(self, pair: Pair, number: Size) {
  violation = Violation { actor: pair.to, broken: :ack }
  waiting = @unhandled.get(pair) else fail violation
  oldest = waiting.first()?.letter.number else return
  if number >= oldest and waiting.get(number - oldest)?.has_arrived != true { fail violation }
}

fn Audit.change_place(edit self, actor: ActorId, before: Whereabouts, after: Whereabouts) {
  if @actors[Int(actor)].whereabouts != before { fail Violation { actor, broken: :place } }
  @actors[Int(actor)].whereabouts = after
}

// What the hosts' disks say of an actor at the end of a run.
pub data Outcome { actor: Actor, active_on: List<HostId> }

// Checks that each actor is only where it was seen to go, and that whatever hasn't been handled by
// the end of a run is still kept by some actor. No change of capacity may be overdue.
pub fn Audit.close(edit self, outcomes: [Outcome]) {
  for edit book in @hosts { book.follow_changes(@scenario.length) }
  var letters = Set<(Pair, Letter)>()
  for index, Outcome { actor, active_on } in outcomes {
    id = ActorId(index)
    expected: List<HostId> = if @actors[index].whereabouts is :active(host) { [host] } else { [] }
    if active_on != expected { fail Violation { actor: id, broken: :place } }
    @check_remaining_timers(id, actor)
    for mail in actor.mailbox {
      if mail is :message(from, letter) { letters.add((Pair { from, to: id }, letter)) }
    }

    for from, inbox in actor.inboxes {
      for number, word in inbox.held {
        letters.add((Pair { from, to: id }, Letter { number, word }))
      }
    }

    for to, outbox in actor.outboxes {
      // The receiver would drop a letter below this number as a repeat.
      wanted = outcomes[Int(to)].actor.inboxes.get(id)?.released else 0
      for number, word in outbox.unacked {
        if number >= wanted {
          letters.add((Pair { from: id, to }, Letter { number, word }))
        }
      }
    }
  }

  for pair, waiting in @unhandled {
    if waiting.any(entry => not letters.has((pair, entry.letter))) {
      fail Violation { actor: pair.to, broken: :lost_mail }
    }
  }
}
