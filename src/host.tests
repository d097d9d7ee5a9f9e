// These tests carry each packet by hand, so that they can choose what's lost and what's late.
import random
import ./parser

type Rig {
  hosts: List<Host>,
  now: Duration = 0s,
  alarms: List<(Duration, HostId, Alarm)> = [],
  wire: List<(HostId, Packet)> = [],
  events: List<Event> = [],
}

fn Rig.new(text: Str) -> Rig {
  scenario = Frozen.of(parser.parse(text))
  var rig = Rig { hosts: List.filled_by(scenario.hosts.size, i => Host(HostId(i), scenario)) }
  for i in 0..scenario.hosts.size { rig.step(HostId(i), :start) }
  rig
}

fn Rig.step(edit self, host: HostId, take input: Input) {
  for effect in take @hosts[Int(host)].step(@now, input) {
    match take effect {
      :transmit(to, packet) => @wire.push((to, packet))
      :alarm(at, alarm) => @alarms.push((at, host, alarm))
      :event(event) => @events.push(event)
    }
  }
}

fn Rig.restart(edit self, host: HostId) {
  _ = @hosts[Int(host)].crash()
  @alarms.retain(alarm => alarm.1 != host)
  @step(host, :start)
}

// Lets alarms go off, while the packets stay on the wire.
fn Rig.wait_until(edit self, time: Duration) {
  while @alarms.find_min_by(entry => entry.0) is some(next) and @alarms[next].0 <= time {
    (at, host, alarm) = @alarms.remove(next)
    @now = at
    @step(host, :alarm(alarm))
  }

  @now = time
}

// Lets time pass, on a network that loses nothing.
fn Rig.run_until(edit self, time: Duration) {
  while @now < time {
    @wait_until(@now + 1ms)
    @deliver_all()
  }
}

fn Rig.deliver(edit self, position: Size) {
  (to, packet) = @wire.remove(position)
  @step(to, :packet(packet))
}

fn Rig.deliver_all(edit self) {
  while not @wire.is_empty() { @deliver(0) }
}

// Takes the first packet that fits off the wire, so that it can be lost or delivered later.
fn Rig.intercept(edit self, fits: fn(Packet) -> Bool) -> (HostId, Packet) {
  @wire.remove(@wire.find_where(entry => fits(entry.1)) else panic("no such packet was sent"))
}

fn Rig.offer_of(edit self, id: ActorId) -> (HostId, Packet) {
  @intercept(packet => packet is :offer(offer) and offer.bid.actor == id)
}

fn Rig.release(edit self, take held: (HostId, Packet)) { @step(held.0, :packet(held.1)) }

// Carries an actor's offer and its answer, but not its parcel.
fn Rig.negotiate(edit self, id: ActorId) {
  @release(@offer_of(id))
  @release(@intercept(packet => packet is :answer(_)))
}

fn Rig.envelopes_to(self, id: ActorId) -> List<Content> {
  @wire.filter_map(entry => {
    if entry.1 is :envelope(envelope) and envelope.to == id { envelope.content } else { none }
  })
}

// Returns the numbers of the messages that an actor has handled, in order.
fn Rig.handled_by(self, id: ActorId) -> List<Size> {
  @events.filter_map(event => {
    if event is :handled(actor, :message(_, letter)) and actor == id { letter.number } else { none }
  })
}

fn Rig.departures(self) -> List<ActorId> {
  @events.filter_map(event => if event is :departed(actor, _, _) { actor } else { none })
}

fn Rig.refusals(self) -> List<ActorId> {
  @events.filter_map(event => if event is :refused(actor) { actor } else { none })
}

const cart = ActorId(0)
const ann = ActorId(1)

const east = HostId(0)

// Delivery

fn three_letters(cart_home: Str) -> Rig {
  Rig("""
    hosts east west
    actor cart at {cart_home} pinned takes 2ms
    actor ann at east pinned
      traffic cart put every 1ms until 3ms
    """)
}

test "actors on one host use no network, and handle one message at a time" {
  var rig = three_letters("east")
  rig.wait_until(5ms)
  expect rig.handled_by(cart) == [0, 1]
  rig.wait_until(6ms)
  expect rig.handled_by(cart) == [0, 1, 2] and rig.wire.is_empty() and rig.alarms.is_empty()
}

test "a lost letter is sent again, and those behind it wait" {
  var rig = three_letters("west")
  rig.wait_until(10ms)
  _ = rig.wire.remove(0)
  rig.deliver_all()
  rig.wait_until(20ms)
  expect rig.handled_by(cart) == [] and rig.wire.size == 1
  rig.deliver_all()
  rig.wait_until(1s)
  expect rig.handled_by(cart) == [0, 1, 2] and rig.wire.is_empty() and rig.alarms.is_empty()
}

test "a silent peer gets one letter for each usual wait, and the rest once it answers" {
  var rig = three_letters("west")
  rig.wait_until(100ms)
  expect rig.wire.size == 3 + 5
  rig.wire = [rig.wire[0]]
  rig.deliver_all()
  rig.wait_until(120ms)
  expect rig.wire.size == 2
}

// The timetable of retries

// How many usual waits after a lone lost message its nth retry goes.
fn timetable(n: Size) -> Int {
  match n {
    0..=16 => n
    17 => 18
    18 => 22
    19 => 30
    else => 46 + 32 * (n - 20)
  }
}

// What has passed between ann and one correspondent, as seen on the wire.
type Line {
  usual_wait: Duration,
  unacked: Map<Size, Duration> = Map(),  // When each letter last went.
  promised: Map<Size, Duration> = Map(),  // When a letter has to go again, after a long wait.
  retries: Size = 0,  // How many in a row are unanswered.
  first_retry: Duration = 0s,  // When the first of those was.
  since: Duration = 0s,  // When the count started.
  caught_up_by: Duration = 0s,  // Two usual waits after the acknowledgement that ended a long wait.
}

// Takes the numbers of the letters that went again at this moment, which may be none.
fn Line.check_retries(edit self, now: Duration, numbers: [Size]) {
  if @retries > 0 {
    is_due = now == @first_retry + @usual_wait * (timetable(@retries + 1) - 1)
    expect is_due == not numbers.is_empty()
  } else if numbers.is_empty() {
    expect @unacked.is_empty() or now < @since + @usual_wait * 2
  } else {
    @first_retry = now
  }

  // Letters only go together in the first retry after an acknowledgement, or just after a long
  // wait.
  expect numbers.size <= 1 or @retries == 0 or now <= @caught_up_by
  if not numbers.is_empty() { @retries += 1 }
  for number in numbers {
    expect now >= @unacked[number] + @usual_wait
    @unacked[number] = now
    _ = @promised.swap_remove(number)
  }

  expect @promised.all((_, deadline) => now < deadline)
}

fn Line.see_letter(edit self, now: Duration, number: Size) {
  if @unacked.is_empty() { @since = now }
  @unacked[number] = now
}

fn Line.see_ack(edit self, now: Duration, number: Size) {
  _ = @unacked.swap_remove(number)
  _ = @promised.swap_remove(number)
  if @retries >= 16 {
    @caught_up_by = now + @usual_wait * 2
    for lost in @unacked.keys() { @promised[lost] = @caught_up_by }
  }

  @retries = 0
  @since = now
}

// Ann writes to two actors, over links that each go down for long and short spells, and now and
// then her host restarts. Each actor has the number of its host.
test "retries keep to their timetable, through any outages, messages and restarts" (seed: Int) {
  set_time_limit(120s)
  var rng = random.new(seed)
  intervals = List.filled_by(2, _ => rng.between(1, 4).pow(4))
  var rig = Rig("""
    hosts h0 h1 h2
    delay 1ms
    actor db at h0 pinned
    actor log at h1 pinned
    actor ann at h2 pinned
      traffic db put every {intervals[0]}ms
      traffic log put every {intervals[1]}ms
    """)
  fresh = Line { usual_wait: 4ms }
  var lines = List.filled(2, fresh), is_down = [true, true], next_change = [0, 0]
  for tick in 0..1000 {
    now = tick * 1ms
    arriving = replace(edit rig.wire, [])
    rig.wait_until(now)
    for peer, edit line in lines {
      sent = rig.envelopes_to(ActorId(peer))
      line.check_retries(now, sent.filter_map(content => if content is :retry(letter) {
        letter.number
      } else {
        none
      }))

      // A new message goes at once.
      expect sent.any(content => content is :letter(_)) == (tick % intervals[peer] == 0)
      for content in sent {
        if content is :letter(letter) { line.see_letter(now, letter.number) }
      }

      if tick == next_change[peer] {
        is_down[peer] = not is_down[peer]
        next_change[peer] += rng.between(1, if rng.below(2) == 0 { 8 } else { 400 })
      }
    }

    for (host, packet) in arriving {
      :envelope(envelope) = packet else panic("pinned actors send nothing else")
      peer = min(Int(envelope.from), Int(envelope.to))
      if is_down[peer] { continue }
      if envelope.content is :ack(number) { lines[peer].see_ack(now, number) }
      rig.step(host, :packet(packet))
    }

    if rng.below(1000) == 0 {
      rig.restart(HostId(2))
      for edit line in lines { line = Line { ..fresh, unacked: line.unacked, since: now } }
    }
  }
}

// The cart sets out at 50ms, and every parcel is lost. All else gets through, which includes the
// new host's inquiries and the stragglers from bo. The usual wait is 20ms.
test "a parcel keeps to the timetable, and only its old host's restart brings it on" (seed: Int) {
  set_time_limit(120s)
  var rng = random.new(seed)
  var rig = Rig("""
    hosts east west north
    window 50ms
    cost 0
    capacity 5
    actor cart at west
      traffic db put at 0s
    actor db at east pinned
    actor bo at north pinned
      traffic cart put every {rng.between(50, 500)}ms from 100ms
    """)
  rig.run_until(49ms)
  rig.wait_until(50ms)
  rig.negotiate(cart)
  var since = 50ms, sent = 0
  for tick in 5..400 {
    rig.wait_until(tick * 10ms)
    is_due = rig.now == since + 20ms * timetable(sent)
    expect rig.wire.count(entry => entry.1 is :parcel(_)) == Int(is_due)
    if is_due { sent += 1 }
    rig.wire.retain(entry => entry.1 is not :parcel(_))
    rig.deliver_all()
    if rng.below(100) > 0 { continue }
    host = HostId(rng.below(3))
    rig.restart(host)
    if host != HostId(1) { continue }
    _ = rig.intercept(packet => packet is :parcel(_))
    since = rig.now
    sent = 1
  }
}

// Moves

// Each window is 50ms. The cart's first one opens at 0ms, and ann's when she hears from it, at 2ms.
fn courting(ann_options: Str) -> Rig {
  var rig = Rig("""
    hosts east west north
    window 50ms
    cost 1
    actor cart at west
      traffic ann hello every 1ms until 3ms
      traffic ann hello every 1ms from 100ms until 103ms
    actor ann at east {ann_options}
    actor bo at north pinned
      traffic cart put at 51ms
    """)
  rig.wait_until(2ms)
  rig.deliver_all()
  rig.wait_until(50ms)
  rig
}

test "what an actor sends counts toward its move" {
  var rig = courting("pinned")
  rig.deliver_all()
  expect rig.departures() == [cart] and rig.hosts[0].active(cart) is not none
}

test "a straggler that overtakes its actor is handled without a retry" {
  var rig = courting("pinned")
  rig.deliver(0)
  rig.deliver(0)
  parcel = rig.intercept(packet => packet is :parcel(_))
  rig.wait_until(51ms)
  rig.deliver_all()
  rig.release(parcel)
  rig.wait_until(52ms)
  expect rig.handled_by(cart) == [0]
}

test "a correspondent that has left the host doesn't count" {
  var rig = courting("")
  offer = rig.intercept(packet => packet is :offer(_))
  rig.wait_until(52ms)

  // The cart has priority, so ann can only leave once its proposal has expired.
  second_offer = rig.intercept(packet => packet is :offer(_))
  rig.wait_until(70ms)
  rig.release(second_offer)
  rig.deliver_all()
  rig.release(offer)
  expect rig.departures() == [ann]
  expect rig.intercept(packet => packet is :answer(_)).1 is :answer(answer)
    and answer.staying.is_empty()
}

test "an answer to an earlier offer is ignored" {
  var rig = courting("pinned")
  rig.deliver(0)
  stale = rig.intercept(packet => packet is :answer(_))
  rig.wait_until(150ms)
  expect rig.wire.any(entry => entry.1 is :offer(_))
  rig.release(stale)
  expect rig.departures() == []
}

test "an actor that gives way stays, even if its own offer has been accepted" {
  var rig = Rig("""
    hosts east west
    window 50ms
    cost 1
    actor cart at west
    actor ann at east
      traffic cart put every 1ms until 3ms
    """)
  rig.wait_until(2ms)
  rig.deliver_all()
  rig.wait_until(50ms)
  rig.deliver(0)
  answer_for_ann = rig.intercept(packet => packet is :answer(_))
  rig.wait_until(52ms)
  rig.deliver(0)
  rig.release(answer_for_ann)
  rig.deliver_all()
  expect rig.departures() == [cart]
}

// Each talks mostly to the other, and a little to the other's neighbor. The cart has just made its
// offer, and ann's window closes `lag` later.
fn rivals(lag: Duration) -> Rig {
  var rig = Rig("""
    hosts east west
    window 50ms
    cost 1
    actor cart at west
      traffic ann hello every 1ms until 9ms
      traffic at_east hello every 1ms until 3ms
    actor ann at east
      traffic at_west hello every 1ms from {lag} until {lag + 3ms}
    actor at_east at east pinned
    actor at_west at west pinned
    """)
  rig.wait_until(10ms)
  rig.deliver_all()
  rig.wait_until(50ms)
  rig
}

test "two actors don't swap places for the sake of each other's neighbors" {
  var rig = rivals(0s)
  for id in each([ann, cart], [cart, ann]) { rig.negotiate(id) }
  expect rig.departures().size == 1
}

test "an actor doesn't walk out on a correspondent that's on its way to it" {
  var rig = rivals(10ms)
  rig.negotiate(cart)
  rig.wait_until(60ms)
  rig.negotiate(ann)
  expect rig.departures() == [cart]
}

// The cart has 5 messages with a pinned actor on east, and 3 with ann, who is leaving east.
test "a correspondent that's leaving counts against a move only if it's bound for the old host" {
  (destination, savings) = each(("west", 5 - 3), ("north", 5))
  var rig = Rig("""
    hosts east west north
    window 50ms
    cost 1
    actor cart at west
      traffic at_east hello every 1ms from 5ms until 10ms
      traffic ann hello every 1ms from 5ms until 8ms
    actor ann at east
      traffic friend hello every 1ms until 9ms
    actor at_east at east pinned
    actor friend at {destination} pinned
    """)
  rig.wait_until(10ms)
  rig.deliver_all()
  rig.wait_until(50ms)

  // When the cart's window closes, she has either only made her offer, or has set out too.
  if each(false, true) { rig.negotiate(ann) }
  rig.wait_until(55ms)
  rig.negotiate(cart)
  expect rig.events.last() is some(:departed(actor, move, _))
    and actor == cart
    and move.saved == savings
}

// The cart's new stay begins at 100ms, and so does a window. The longest delay is 2ms.
test "a new stay makes no offer for eight delays, but only if a letter is unacknowledged" {
  window = each(1ms, 15999us, 16ms)
  is_acknowledged = each(false, true)
  var rig = Rig("""
    hosts east west north
    delay 1ms to 2ms
    window {window.micros()}us
    cost 0
    actor cart at west
      traffic ann hello at 0s
      traffic bo hello at 100ms
    actor ann at east pinned
    actor bo at north pinned
    """)
  rig.wait_until(0s)
  if is_acknowledged { rig.deliver_all() }
  rig.wait_until(window)
  is_move = each(false, true)
  if is_move { rig.negotiate(cart) }
  rig.wait_until(99ms)
  rig.now = 100ms
  if is_move {
    rig.release(rig.intercept(packet => packet is :parcel(_)))
  } else {
    rig.restart(HostId(1))
  }

  rig.wire.clear()
  rig.wait_until(100ms + window)
  expect rig.wire.any(entry => entry.1 is :offer(_)) == (is_acknowledged or window >= 16ms)
}

// Room

// The cart and ann have both just offered to join db, which takes 1 of east's room.
fn competing(capacity: Int) -> Rig {
  var rig = Rig("""
    hosts east west
    window 50ms
    cost 1
    capacity east {capacity}
    actor cart at west size 3
      traffic db put every 1ms until 3ms
    actor ann at west size 2
      traffic db put every 1ms until 3ms
    actor db at east pinned
    """)
  rig.wait_until(2ms)
  rig.deliver_all()
  rig.wait_until(50ms)
  rig
}

// Returns who gets in, if the offers arrive in this order. Each arrives twice.
fn admitted(capacity: Int, order: List<ActorId>) -> List<ActorId> {
  var rig = competing(capacity)
  for id in order {
    offer = rig.offer_of(id)
    for _ in 0..2 { rig.release(offer) }
  }

  rig.deliver_all()
  expect order.all(id => rig.refusals().has(id) != rig.departures().has(id))
  rig.departures()
}

test admitted {
  2, [cart, ann] => []
  3, [cart, ann] => [ann]
  4, [cart, ann] => [cart]
  5, [cart, ann] => [cart]
  5, [ann, cart] => [ann]
  6, [cart, ann] => [cart, ann]
}

test "a repeat of an offer that comes after the move holds no room" {
  var rig = competing(4)
  offer = rig.offer_of(cart)
  rig.release(offer)
  rig.deliver_all()
  before = copy rig.hosts[0].room
  rig.release(offer)
  expect rig.hosts[0].room == before and rig.refusals() == [ann] and rig.wire.is_empty()
}

// The cart would save more than ann, who is leaving the full host that it wants.
test "a refused offer makes no correspondent give up its move" {
  var rig = Rig("""
    hosts east west north
    window 50ms
    cost 1
    capacity east 2
    actor cart at west
      traffic db put every 1ms until 9ms
      traffic ann hello at 0s
    actor ann at east
      traffic bo hello every 1ms until 3ms
    actor db at east pinned
    actor bo at north pinned
    """)
  rig.wait_until(10ms)
  rig.deliver_all()
  rig.wait_until(50ms)
  rig.release(rig.offer_of(cart))
  rig.deliver_all()
  expect rig.refusals() == [cart] and rig.departures() == [ann]
}

test "an actor finds its room, however long it's delayed and whoever restarts" {
  var rig = competing(4)
  rival = rig.offer_of(ann)
  rig.negotiate(cart)
  for second in 1..10 {
    rig.restart(each(east, HostId(1)))
    rig.wait_until(second * 1s)
    rig.wire.retain(entry => entry.1 is not :parcel(_))
    rig.deliver_all()
  }

  rig.release(rival)
  rig.wait_until(10s)
  rig.deliver_all()
  expect rig.refusals() == [ann] and rig.hosts[0].active(cart) is not none
}

// The usual wait is 20ms.
test "room for a move that doesn't happen is freed, however long the hosts are out of touch" {
  var rig = competing(4)
  rig.release(rig.offer_of(cart))
  calm = each(51ms, 400ms, 1s, 1m)
  rig.wait_until(calm)
  if each<HostId?>(none, east, HostId(1)) is some(host) { rig.restart(host) }

  // The inquiries slow down, as retries do.
  expect rig.wire.count(entry => entry.1 is :inquiry(_)) <= 20 + calm.ms() / 640
  rig.wire.clear()
  expect rig.hosts[0].held_for(cart) is not none
  rig.run_until(calm + 20ms * 32)
  expect rig.hosts[0].held_for(cart) is none and rig.departures() == []
  rig.run_until(calm + 2s)
  expect rig.alarms.is_empty()
}

// The answer to the cart's offer at 50ms is lost. It then writes to `next`, and offers at 150ms.
fn second_thoughts(next: Str) -> Rig {
  var rig = Rig("""
    hosts east west north
    window 50ms
    cost 1
    capacity east 2
    actor cart at west
      traffic ann hello every 1ms until 3ms
      traffic {next} hello every 1ms from 100ms until 103ms
    actor ann at east pinned
    actor bo at north pinned
    """)
  rig.run_until(49ms)
  rig.wait_until(50ms)
  rig.release(rig.offer_of(cart))
  rig.wire.clear()
  rig.wait_until(70ms)
  rig
}

test "a late word about an earlier offer doesn't free the room for a later one" {
  var rig = second_thoughts("ann")
  inquiry = rig.intercept(packet => packet is :inquiry(_))
  rig.release(inquiry)
  call_off = rig.intercept(packet => packet is :call_off(_, _))
  rig.wait_until(150ms)
  rig.wire = [rig.offer_of(cart)]

  // They come again after the offer, the answer, the parcel and the receipt.
  for _ in 0..4 {
    rig.release(rig.intercept(packet => packet is not :call_off(_, _)))
    rig.release(inquiry)
    rig.release(call_off)
    expect rig.hosts[0].limited_room().places.has(cart)
  }

  expect rig.hosts[0].active(cart) is not none
}

test "room is freed when its actor goes elsewhere, whether or not it gets there" {
  var rig = second_thoughts("bo")
  rig.wait_until(150ms)
  rig.negotiate(cart)
  if each(false, true) {
    rig.release(rig.intercept(packet => packet is :parcel(_)))
    rig.release((east, :shortcut(cart, Address { host: HostId(2), moves: 1 })))
  }

  rig.wire.clear()
  rig.wait_until(170ms)
  rig.wire.retain(entry => entry.1 is :inquiry(_))
  rig.deliver_all()
  expect rig.departures() == [cart] and rig.hosts[0].held_for(cart) is none
}
