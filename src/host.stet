// The rules that each host follows. A host takes one input at a time, and returns what it wants
// done. It uses no clock and no network, and sees no other host.
//
// A step's changes to `disk` and `room` are saved together, before any of its effects are carried
// out.
part host/admission, host/delivery, host/forwarding, host/moving, host/timetable

import ./actor { Actor, Deed }
import ./channel { Letter }
import ./custody { Address, Custody, Parcel }
import ./placement { Bid, Correspondent, Move, crossing }
import ./protocol { Answer, Content, Envelope, Event, Inquiry, Luggage, Offer, Packet, Shipment }
import ./room { Hold, Room }
import ./scenario { ActorId, HostId, Scenario }

pub type Host {
  id: HostId,
  scenario: Frozen<Scenario>,
  disk: Map<ActorId, Custody> = Map(),
  pub readonly room: Room?,  // This is on disk too. It's none if the host never has a limit.
  stays: Map<ActorId, Stay> = Map(),
  waiting: Map<ActorId, List<Envelope>> = Map(),  // For actors that are on their way here.
  now: Duration = 0s,
  effects: List<Effect> = [],
}

// What a host keeps in memory about an actor that's active on it.
type Stay {
  catching_up_until: Duration,
  last_offer_at: Duration? = none,
  is_working: Bool = false,
  wakeups: Set<Duration> = Set(),  // The times for which it has an alarm to ring its timers.
  retries: Map<ActorId, Retry> = Map(),
  counts: Map<ActorId, Size> = Map(),  // Messages to and from each correspondent, in this window.
  proposal: Proposal? = none,
  refused_by: Set<HostId> = Set(),  // The hosts that had no room for it when they last replied.
  shortcut_times: Map<HostId, Duration> = Map(),  // When each host was last sent one.
}

pub type Input = start | change_due | packet(Packet) | alarm(Alarm)
pub type Effect = transmit(to: HostId, packet: Packet) | alarm(at: Duration, Alarm) | event(Event)

pub type Alarm =
  | chore(actor: ActorId, moves: Size, chore: Chore)
  | inquire(actor: ActorId, hold: Hold, unanswered: Size)  // It lasts as long as the hold.

// Work for an actor at one address. It's dropped if the actor has moved by the time that it's due.
type Chore =
  | finish_work
  | ring_timers
  | retry(peer: ActorId)
  | close_window
  | expire_proposal(made_at: Duration)
  | send_parcel(unanswered: Size)

pub fn Host.new(id: HostId, scenario: Frozen<Scenario>) -> Host {
  var host = Host { id, scenario, room: none }
  if scenario.is_ever_limited(id) { host.room = Room(scenario.capacity_of(id)) }
  for index, script in scenario.actors {
    if script.home != id { continue }
    actor = ActorId(index)
    host.disk[actor] = Custody(id, script)
    if edit host.room is some(room) { room.start_with(actor, script.size) }
  }

  host
}

pub fn Host.step(edit self, now: Duration, take input: Input) -> List<Effect> {
  // There's one way to move, so that function's claims cover every move.
  claim never uses Custody.depart except [Host.take_answer]

  // Likewise, there's one way to answer an offer. Only a departure or a call-off frees room.
  claim never uses Host.answer_offer except [Host.take_offer]
  claim never uses Room.free except [Host.take_answer, Room.call_off]

  // And there's one way to take on a change of capacity.
  claim never uses Room.plan except [Host.take_change]

  // No envelope, answer or parcel is ignored, so the claims on these functions cover each one.
  claim if old input is :packet(:envelope(envelope)) { Host.receive(_, envelope) called }
  claim if old input is :packet(:answer(answer)) { Host.take_answer(_, answer) called }
  claim if old input is :packet(:parcel(_)) { Host.take_parcel called }

  // A host never goes back to an older address for an actor, so it never takes a parcel twice.
  claim every id: ActorId { @moves_of(id) >= (old self).moves_of(id) }

  // It only gains an actor from a parcel that's newer than all that it knew.
  claim every id: ActorId {
    if @has_actor(id) and not (old self).has_actor(id) {
      old input is :packet(:parcel(shipment)) and @has_adopted(old self, id, shipment)
    }
  }

  // It only gives one up by saving a parcel, with the state, mail and timers that the actor had.
  claim every id: ActorId {
    if (old self).has_actor(id) and not @has_actor(id) { @has_packed(old self, id) }
  }

  @now = now
  match take input {
    :start => {
      @announce(:started)
      @take_change()
      for id in @disk.keys() { @resume(id) }
    }
    :change_due => @take_change()
    :packet(:envelope(envelope)) => @receive(envelope)
    :packet(:offer(offer)) => @take_offer(offer)
    :packet(:answer(answer)) => @take_answer(answer)
    :packet(:refusal(actor, made_at)) => @take_refusal(actor, made_at)
    :packet(:inquiry(inquiry)) => @take_inquiry(inquiry)
    :packet(:call_off(actor, made_at)) => @take_call_off(actor, made_at)
    :packet(:parcel(shipment)) => @take_parcel(shipment)
    :packet(:receipt(actor, address)) => @custody(actor).learn(address)
    :packet(:shortcut(actor, address)) => @take_shortcut(actor, address)
    :alarm(alarm) => @attend(alarm)
  }

  replace(edit @effects, [])
}

// Forgets everything but the disk. The host's alarms are lost too, and its next input is `start`.
pub fn Host.crash(edit self) -> List<Effect> {
  claim identical(@disk, old @disk) and identical(@room, old @room) and @id == old @id

  self = Host { id: @id, scenario: @scenario, disk: @disk, room: @room }
  [:event(:crashed)]
}

// Returns the actor if it's active on this host.
pub fn Host.active(self, id: ActorId) -> read Actor? { (try @disk.get(id)).actor }

// Returns the actor's parcel, if this host has sent one and doesn't yet know that it arrived.
pub fn Host.parcel(self, id: ActorId) -> read Parcel? { (try @disk.get(id)).parcel }

// Starts on whatever the disk says is unfinished.
fn Host.resume(edit self, id: ActorId) {
  claim @has_same_actors(old self)

  @send_parcel(id, 0)
  if @held_for(id) is some(hold) { @watch_hold(id, hold, 0) }
  actor = @active(id) else return
  peers = actor.outboxes.keys()
  @stays[id] = Stay { catching_up_until: @now + @time_to_catch_up(id, actor) }
  @watch_timers(id)
  for peer in peers { @watch_outbox(id, peer) }
  @start_work(id)
}

// Work and retries begin afresh with each stay, so an actor that kept leaving would never finish
// them. This is time for one message, and for a retry of one letter and then of the rest.
fn Host.time_to_catch_up(self, id: ActorId, actor: Actor) -> Duration {
  // A letter that isn't acknowledged holds an actor back, and with no mail either, nothing does.
  spec is_all_acked = every _, outbox in actor.outboxes { outbox.unacked.size == 0 }
  claim if not is_all_acked { result >= @scenario.delay.max * 8 }
  claim if is_all_acked and actor.mailbox.size == 0 { result == 0s }

  has_unacked = actor.outboxes.any((_, outbox) => not outbox.unacked.is_empty())
  for_retries = if has_unacked { @usual_wait() * 2 } else { 0s }
  for_work = if actor.mailbox.is_empty() { 0s } else { @scenario.script(id).handling_time }
  max(for_retries, for_work)
}

fn Host.attend(edit self, alarm: Alarm) {
  // Only news of the actor makes a host drop a parcel, never the passing of time.
  claim never uses Custody.learn
  claim @has_same_actors(old self)

  match alarm {
    :chore(id, moves, chore) => if @disk[id].address.moves == moves { @do_chore(id, chore) }
    :inquire(id, hold, unanswered) => @inquire(id, hold, unanswered)
  }
}

fn Host.do_chore(edit self, id: ActorId, chore: Chore) {
  match chore {
    :finish_work => @finish_work(id)
    :ring_timers => @ring_timers(id)
    :retry(peer) => @retry(id, peer)
    :close_window => @close_window(id)
    :expire_proposal(made_at) => @withdraw(id, made_at)
    :send_parcel(unanswered) => @send_parcel(id, unanswered)
  }
}

// Mail stays in the mailbox while it's being worked on, and takes effect all at once at the end. So
// work that's interrupted has done nothing, and can simply start again.
fn Host.start_work(edit self, id: ActorId) {
  if @stays[id].is_working or @resident(id).mailbox.is_empty() { return }
  @stays[id].is_working = true
  @set_alarm(@now + @scenario.script(id).handling_time, id, :finish_work)
}

fn Host.finish_work(edit self, id: ActorId) {
  scenario = @scenario
  (mail, deeds) = @resident(id).handle_next(scenario.script(id), @now)
    else panic("work only starts when there's mail")
  @stays[id].is_working = false
  @announce(:handled(id, mail))
  @follow_up(id, deeds)
}

// Only the earliest timer needs an alarm, so a move or a restart doesn't have to set them all
// again.
fn Host.watch_timers(edit self, id: ActorId) {
  due = @resident(id).timers.peek()?.due else return
  at = max(due, @now)
  if @stays[id].wakeups.add(at) { @set_alarm(at, id, :ring_timers) }
}

fn Host.ring_timers(edit self, id: ActorId) {
  scenario = @scenario
  _ = @stays[id].wakeups.swap_remove(@now)
  @follow_up(id, @resident(id).ring_timers(scenario.script(id), @now))
}

fn Host.follow_up(edit self, id: ActorId, deeds: List<Deed>) {
  claim @has_same_actors(old self)

  for deed in deeds {
    invariant @has_same_actors(old self)

    match deed {
      :sent(to, letter) => @send_letter(id, to, letter)
      :rang(timer) => @announce(:rang(id, timer))
      :set_timer(timer) => @announce(:set_timer(id, timer))
    }
  }

  @watch_timers(id)
  @start_work(id)
}

// An actor that this host has never dealt with is taken to be at its home.
fn Host.custody(edit self, id: ActorId) -> edit Custody {
  @disk.get_or_insert_by(id, () => Custody(@id, @scenario.script(id)))
}

fn Host.address_of(edit self, id: ActorId) -> Address { @custody(id).address }

fn Host.resident(self, id: ActorId) -> edit Actor {
  @disk[id].resident() else panic("the caller knows that the actor is here")
}

fn Host.set_alarm(edit self, at: Duration, actor: ActorId, chore: Chore) {
  @effects.push(:alarm(at, :chore(actor, @disk[actor].address.moves, chore)))
}

fn Host.transmit(edit self, to: HostId, take packet: Packet) {
  proved require if packet is :envelope(envelope) { to == envelope.aim.host }

  // The only parcel that's sent is the one on disk.
  proved require if packet is :parcel(shipment) {
    @disk.get(shipment.actor)?.parcel is some(saved) and identical(saved, shipment.parcel)
  }

  @effects.push(:transmit(to, packet))
}

fn Host.announce(edit self, take event: Event) { @effects.push(:event(event)) }

// Says whether the actor is active here, going by the disk as `custody` would.
spec fn Host.has_actor(self, id: ActorId) -> Bool {
  custody = @disk.get(id) else return @scenario.actors.get(Int(id))?.home == @id
  custody.actor is not none
}

// How many moves this host knows the actor to have made.
spec fn Host.moves_of(self, id: ActorId) -> Int { @disk.get(id)?.address.moves else 0 }

// No actor has come or gone since `before`, and no address has been forgotten.
spec fn Host.has_same_actors(self, before: Host) -> Bool {
  @id == before.id and every id: ActorId {
    @has_actor(id) == before.has_actor(id) and @moves_of(id) >= before.moves_of(id)
  }
}

spec fn Host.has_packed(self, before: Host, id: ActorId) -> Bool {
  @disk.get(id)?.parcel is some(parcel)
    and before.disk.get(id)?.actor is some(actor)
    and identical(parcel.actor.value, actor)
    and parcel.to.moves == before.moves_of(id) + 1
}

spec fn Host.has_adopted(self, before: Host, id: ActorId, shipment: Shipment) -> Bool {
  shipment.actor == id and before.moves_of(id) < shipment.parcel.to.moves <= @moves_of(id)
}
