// These tests carry each packet by hand, so that they can choose what's lost and what's late.
import ./parser

type Rig {
  hosts: List<Host>,
  now: Duration = 0s,
  alarms: List<(Duration, HostId, Alarm)> = [],
  wire: List<(HostId, Packet)> = [],
  events: List<Event> = [],
}

fn Rig.new(text: Str) -> Rig {
  scenario = Frozen.of(parser.parse(text))
  var rig = Rig { hosts: List.filled_by(scenario.hosts.size, i => Host(HostId(i), scenario)) }
  for i in 0..scenario.hosts.size { rig.step(HostId(i), :start) }
  rig
}

fn Rig.step(edit self, host: HostId, take input: Input) {
  for effect in take @hosts[Int(host)].step(@now, input) {
    match take effect {
      :transmit(to, packet) => @wire.push((to, packet))
      :alarm(at, alarm) => @alarms.push((at, host, alarm))
      :event(event) => @events.push(event)
    }
  }
}

// Lets alarms go off, while the packets stay on the wire.
fn Rig.wait_until(edit self, time: Duration) {
  while @alarms.find_min_by(entry => entry.0) is some(next) and @alarms[next].0 <= time {
    (at, host, alarm) = @alarms.remove(next)
    @now = at
    @step(host, :alarm(alarm))
  }

  @now = time
}

fn Rig.deliver(edit self, position: Size) {
  (to, packet) = @wire.remove(position)
  @step(to, :packet(packet))
}

fn Rig.deliver_all(edit self) {
  while not @wire.is_empty() { @deliver(0) }
}

// Returns the numbers of the messages that an actor has handled, in order.
fn Rig.handled_by(self, id: ActorId) -> List<Size> {
  @events.filter_map(event => {
    if event is :handled(actor, :message(_, letter)) and actor == id { letter.number } else { none }
  })
}

const cart = ActorId(0)

fn three_letters(cart_home: Str) -> Rig {
  Rig("""
    hosts east west
    actor cart at {cart_home} pinned takes 2ms
    actor ann at east pinned
      traffic cart put every 1ms until 3ms
    """)
}

test "actors on one host use no network, and handle one message at a time" {
  var rig = three_letters("east")
  rig.wait_until(5ms)
  expect rig.handled_by(cart) == [0, 1]
  rig.wait_until(6ms)
  expect rig.handled_by(cart) == [0, 1, 2] and rig.wire.is_empty() and rig.alarms.is_empty()
}

test "a lost letter is sent again, and those behind it wait" {
  var rig = three_letters("west")
  rig.wait_until(10ms)
  _ = rig.wire.remove(0)
  rig.deliver_all()
  rig.wait_until(20ms)
  expect rig.handled_by(cart) == [] and rig.wire.size == 1
  rig.deliver_all()
  rig.wait_until(1s)
  expect rig.handled_by(cart) == [0, 1, 2] and rig.wire.is_empty() and rig.alarms.is_empty()
}

test "a silent peer gets one letter for each timeout, and the rest once it answers" {
  var rig = three_letters("west")
  rig.wait_until(100ms)
  expect rig.wire.size == 3 + 5
  rig.wire = [rig.wire[0]]
  rig.deliver_all()
  rig.wait_until(120ms)
  expect rig.wire.size == 2
}

// Takes the first packet that fits off the wire, so that it can be lost or delivered later.
fn Rig.intercept(edit self, fits: fn(Packet) -> Bool) -> (HostId, Packet) {
  @wire.remove(@wire.find_where(entry => fits(entry.1)) else panic("no such packet was sent"))
}

fn Rig.release(edit self, take held: (HostId, Packet)) { @step(held.0, :packet(held.1)) }

fn Rig.departures(self) -> List<ActorId> {
  @events.filter_map(event => if event is :departed(actor, _, _) { actor } else { none })
}

const ann = ActorId(1)

// Each window is 50ms. The cart's first one opens at 0ms, and ann's when she hears from it, at 2ms.
fn courting(ann_options: Str) -> Rig {
  var rig = Rig("""
    hosts east west north
    window 50ms
    cost 1
    actor cart at west
      traffic ann hello every 1ms until 3ms
      traffic ann hello every 1ms from 100ms until 103ms
    actor ann at east {ann_options}
    actor bo at north pinned
      traffic cart put at 51ms
    """)
  rig.wait_until(2ms)
  rig.deliver_all()
  rig.wait_until(50ms)
  rig
}

test "what an actor sends counts toward its move" {
  var rig = courting("pinned")
  rig.deliver_all()
  expect rig.departures() == [cart] and rig.hosts[0].active(cart) is not none
}

test "a straggler that overtakes its actor is handled without a retry" {
  var rig = courting("pinned")
  rig.deliver(0)
  rig.deliver(0)
  parcel = rig.intercept(packet => packet is :parcel(_))
  rig.wait_until(51ms)
  rig.deliver_all()
  rig.release(parcel)
  rig.wait_until(52ms)
  expect rig.handled_by(cart) == [0]
}

test "a correspondent that has left the host doesn't count" {
  var rig = courting("")
  offer = rig.intercept(packet => packet is :offer(_))
  rig.wait_until(52ms)

  // The cart has priority, so ann can only leave once its proposal has expired.
  second_offer = rig.intercept(packet => packet is :offer(_))
  rig.wait_until(70ms)
  rig.release(second_offer)
  rig.deliver_all()
  rig.release(offer)
  expect rig.departures() == [ann]
  expect rig.intercept(packet => packet is :answer(_)).1 is :answer(answer)
    and answer.staying.is_empty()
}

test "an answer to an earlier offer is ignored" {
  var rig = courting("pinned")
  rig.deliver(0)
  stale = rig.intercept(packet => packet is :answer(_))
  rig.wait_until(150ms)
  expect rig.wire.any(entry => entry.1 is :offer(_))
  rig.release(stale)
  expect rig.departures() == []
}

test "an actor that gives way stays, even if its own offer has been accepted" {
  var rig = Rig("""
    hosts east west
    window 50ms
    cost 1
    actor cart at west
    actor ann at east
      traffic cart put every 1ms until 3ms
    """)
  rig.wait_until(2ms)
  rig.deliver_all()
  rig.wait_until(50ms)
  rig.deliver(0)
  answer_for_ann = rig.intercept(packet => packet is :answer(_))
  rig.wait_until(52ms)
  rig.deliver(0)
  rig.release(answer_for_ann)
  rig.deliver_all()
  expect rig.departures() == [cart]
}

// Each talks mostly to the other, and a little to the other's neighbor. The cart has just made its
// offer, and ann's window closes `lag` later.
fn rivals(lag: Duration) -> Rig {
  var rig = Rig("""
    hosts east west
    window 50ms
    cost 1
    actor cart at west
      traffic ann hello every 1ms until 9ms
      traffic at_east hello every 1ms until 3ms
    actor ann at east
      traffic at_west hello every 1ms from {lag} until {lag + 3ms}
    actor at_east at east pinned
    actor at_west at west pinned
    """)
  rig.wait_until(10ms)
  rig.deliver_all()
  rig.wait_until(50ms)
  rig
}

// Carries an actor's offer and its answer, but not its parcel.
fn Rig.negotiate(edit self, id: ActorId) {
  @release(@intercept(packet => packet is :offer(offer) and offer.bid.actor == id))
  @release(@intercept(packet => packet is :answer(_)))
}

test "two actors don't swap places for the sake of each other's neighbors" {
  var rig = rivals(0s)
  for id in each([ann, cart], [cart, ann]) { rig.negotiate(id) }
  expect rig.departures().size == 1
}

test "an actor doesn't walk out on a correspondent that's on its way to it" {
  var rig = rivals(10ms)
  rig.negotiate(cart)
  rig.wait_until(60ms)
  rig.negotiate(ann)
  expect rig.departures() == [cart]
}
