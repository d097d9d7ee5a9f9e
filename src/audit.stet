// Checks the runtime's promises on every run. The audit keeps its own books, from what it has seen
// happen, and no host can read them. This file hands each packet and event to the parts, which do
// the checking.
part audit/loads, audit/mail, audit/savings, audit/timers, audit/trails, audit/whereabouts

import ./actor { Actor, Mail, Timer }
import ./channel { Letter, Word }
import ./custody { Address }
import ./network { Trip }
import ./placement { Move }
import ./protocol { Answer, Envelope, Event, Packet }
import ./scenario { ActorId, Capacity, Change, HostId, Scenario, Script }

// Only a bug in the runtime can cause one of these.
pub table Broken | message: Str {
  order          | "handled a message twice, or out of order"
  arrival        | "received a message twice, or one that wasn't sent"
  timer          | "had a timer ring twice, or early"
  late_timer     | "had a timer that didn't ring when it could have"
  lost_mail      | "lost a message"
  lost_timer     | "lost a timer"
  place          | "was active on a host that didn't have it"
  cost           | "made a move that didn't pay"
  window         | "had its messages counted over something other than one window"
  savings        | "was credited with savings that weren't measured"
  trail          | "had a message sent somewhere other than further along its trail"
  rumor          | "was said to be at an address that it hadn't reached"
  ack            | "acknowledged a message that it hadn't received"
  capacity       | "was promised room that its host didn't have"
  refusal        | "was refused by a host that had room"
  unheld_room    | "used or lost room that wasn't being held for it"
  change         | "made a change of capacity that wasn't due"
  overload       | "changed to a capacity that its load and its promises didn't fit"
  late_change    | "didn't change its capacity when it could have"
}

// There's no actor if it's about a host's change of capacity.
pub data Violation { actor: ActorId?, broken: Broken }

pub type Audit {
  pub readonly sent: Int = 0,
  pub readonly handled: Int = 0,
  scenario: Frozen<Scenario>,
  hosts: List<HostBook>,
  actors: List<ActorBook>,
  unhandled: Map<Pair, Deque<Unhandled>> = Map(),
}

// All that the audit knows of one host.
type HostBook {
  up_since: Duration? = 0s,  // It's none while the host is down.
  load: Load,
  promised: Promised = Promised {},
  limit: Limit,
  measurements: Map<ActorId, Measurements> = Map(),
}

// All that the audit knows of one actor, wherever it is.
type ActorBook {
  whereabouts: Whereabouts,
  route: List<HostId>,        // The hosts that it has been sent to, starting with its home.
  arrived_at: Duration = 0s,  // When it last arrived somewhere.
  timers: Timers,
}

pub fn Audit.new(scenario: Frozen<Scenario>) -> Audit {
  loads = scenario.starting_loads().map(load => Load { start: load, peak: load, now: load })
  hosts = List.filled_by(loads.size, index => {
    HostBook { load: loads[index], limit: Limit(scenario, HostId(index)) }
  })

  actors = scenario.actors.map(script => {
    ActorBook { whereabouts: :active(script.home), route: [script.home], timers: Timers(script) }
  })

  Audit { scenario, hosts, actors }
}

// Looks at a packet as it's sent.
pub fn Audit.inspect(edit self, trip: Trip, packet: Packet) {
  match packet {
    :envelope(envelope) => {
      Envelope { from, to, .. } = envelope
      @check_envelope(trip, envelope)
      @check_sighting(from, envelope.origin)
      if envelope.content is :ack(number) { @check_ack(Pair { from: to, to: from }, number) }
    }
    :offer(offer) => @check_offer(trip, offer.bid.actor)
    :answer(answer) => {
      @check_answer(trip, answer)
      @hosts[Int(trip.from)].follow_changes(trip.sent_at)
      @promise_room(trip.from, answer.actor)
    }
    :refusal(actor, made_at) => @note_refusal(trip, actor, made_at)
    :inquiry(_) | :call_off(_, _) => {}
    :parcel(shipment) => @check_parcel(trip, shipment.actor, shipment.parcel.to)
    :receipt(actor, address) | :shortcut(actor, address) => @check_sighting(actor, address)
  }
}

pub fn Audit.observe(edit self, now: Duration, host: HostId, event: Event) {
  if event.doer() is some(actor) { @check_whereabouts(actor, :active(host)) }
  @hosts[Int(host)].follow_changes(now)
  match event {
    :sent(from, to, letter) => {
      @note_sent(Pair { from, to }, letter)
      @count(now, host, from, to)
    }
    :received(actor, from, letter) => {
      @check_received(Pair { from, to: actor }, letter)
      @count(now, host, actor, from)
    }
    :handled(actor, :message(from, letter)) => @check_handled(Pair { from, to: actor }, letter)
    :set_timer(actor, timer) => @note_timer(actor, timer)
    :rang(actor, timer) => @check_ring(now, actor, timer)
    :handled(actor, :reminder(id, word)) => @check_reminder(actor, id, word)
    :closed_window(actor) => @check_window(now, host, actor)
    :refused(actor) => @check_refusal(host, actor)
    :freed_room(actor) => @end_promise(host, actor)
    :resized(capacity) => @hosts[Int(host)].resize(capacity)
    :heard_refusal(actor) => @reuse_window(now, host, actor)
    :departed(actor, move, _) => {
      @check_cost(actor, move)
      @check_savings(host, actor, move)
      @check_departure(actor, host, move.to)
      @shift_load(actor, host, move.to)
    }
    :arrived(actor) => @check_arrival(now, host, actor)
    :crashed => @hosts[Int(host)].crash()
    :started => @hosts[Int(host)].start(now)
    :straggler_arrived(_, _) | :shortened(_, _) => {}
  }
}

fn HostBook.crash(edit self) {
  @up_since = none
  @measurements.clear()
}

fn HostBook.start(edit self, now: Duration) { @up_since = now }

// What the hosts' disks say of an actor at the end of a run.
pub data Outcome { actor: Actor, active_on: List<HostId> }

// Checks that nothing is overdue, misplaced or missing at the end of a run.
pub fn Audit.close(edit self, outcomes: [Outcome]) {
  for edit book in @hosts { book.follow_changes(@scenario.length) }
  for index, Outcome { actor, active_on } in outcomes {
    @check_final_whereabouts(ActorId(index), active_on)
    @check_remaining_timers(ActorId(index), actor)
  }

  @check_remaining_mail(outcomes)
}
