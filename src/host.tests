// These tests carry each packet by hand, so that they can choose what's lost and what's late.
import ./parser

type Rig {
  hosts: List<Host>,
  now: Duration = 0s,
  alarms: List<(Duration, HostId, Alarm)> = [],
  wire: List<(HostId, Packet)> = [],
  events: List<Event> = [],
}

fn Rig.new(text: Str) -> Rig {
  scenario = Frozen.of(parser.parse(text))
  var rig = Rig { hosts: List.filled_by(scenario.hosts.size, i => Host(HostId(i), scenario)) }
  for i in 0..scenario.hosts.size { rig.step(HostId(i), :start) }
  rig
}

fn Rig.step(edit self, host: HostId, take input: Input) {
  for effect in take @hosts[Int(host)].step(@now, input) {
    match take effect {
      :transmit(to, packet) => @wire.push((to, packet))
      :alarm(at, alarm) => @alarms.push((at, host, alarm))
      :event(event) => @events.push(event)
    }
  }
}

// Lets alarms go off, while the packets stay on the wire.
fn Rig.wait_until(edit self, time: Duration) {
  while @alarms.find_min_by(entry => entry.0) is some(next) and @alarms[next].0 <= time {
    (at, host, alarm) = @alarms.remove(next)
    @now = at
    @step(host, :alarm(alarm))
  }

  @now = time
}

fn Rig.deliver(edit self, position: Size) {
  (to, packet) = @wire.remove(position)
  @step(to, :packet(packet))
}

fn Rig.deliver_all(edit self) {
  while not @wire.is_empty() { @deliver(0) }
}

// Returns the numbers of the messages that an actor has handled, in order.
fn Rig.handled_by(self, id: ActorId) -> List<Size> {
  @events.filter_map(event => {
    if event is :handled(actor, :message(_, letter)) and actor == id { letter.number } else { none }
  })
}

const cart = ActorId(0)

fn three_letters(cart_home: Str) -> Rig {
  Rig("""
    hosts east west
    actor cart at {cart_home} pinned takes 2ms
    actor ann at east pinned
      traffic cart put every 1ms until 3ms
    """)
}

test "actors on one host use no network, and handle one message at a time" {
  var rig = three_letters("east")
  rig.wait_until(5ms)
  expect rig.handled_by(cart) == [0, 1]
  rig.wait_until(6ms)
  expect rig.handled_by(cart) == [0, 1, 2] and rig.wire.is_empty() and rig.alarms.is_empty()
}

test "a lost letter is sent again, and those behind it wait" {
  var rig = three_letters("west")
  rig.wait_until(10ms)
  _ = rig.wire.remove(0)
  rig.deliver_all()
  rig.wait_until(20ms)
  expect rig.handled_by(cart) == [] and rig.wire.size == 1
  rig.deliver_all()
  rig.wait_until(1s)
  expect rig.handled_by(cart) == [0, 1, 2] and rig.wire.is_empty() and rig.alarms.is_empty()
}

test "a silent peer gets one letter for each timeout, and the rest once it answers" {
  var rig = three_letters("west")
  rig.wait_until(100ms)
  expect rig.wire.size == 3 + 5
  rig.wire = [rig.wire[0]]
  rig.deliver_all()
  rig.wait_until(120ms)
  expect rig.wire.size == 2
}
