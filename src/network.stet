// The simulated network. It loses, repeats and delays packets, and so also reorders them.
import random
import ./protocol { Packet, Purpose }
import ./scenario { Cut, HostId, Scenario, Span, join_overlaps }

pub type Network {
  rng: random.Rng,
  cuts: Map<(HostId, HostId), List<Span>> = Map(),  // In order, and with no overlap.
  sent: Map<Purpose, Int> = Map(),
  pub readonly lost: Int = 0,
  pub readonly duplicated: Int = 0,
}

pub fn Network.new(seed: Int, cuts: [Cut]) -> Network {
  var network = Network { rng: random.new(seed) }
  for cut in cuts {
    network.cuts.get_or_insert((cut.one, cut.other), []).push(cut.span)
    network.cuts.get_or_insert((cut.other, cut.one), []).push(cut.span)
  }

  for _, edit spans in network.cuts { spans = join_overlaps(spans) }
  network
}

pub data Trip { from: HostId, to: HostId, sent_at: Duration }

// Returns how long each copy of a packet takes to arrive. There may be none, one or two.
pub fn Network.carry(edit self, scenario: Scenario, trip: Trip, packet: Packet) -> List<Duration> {
  @sent.increment(packet.purpose())
  if @is_cut(trip) or @rng.below(100) < scenario.loss {
    @lost += 1
    return []
  }

  var delays: List<Duration> = [@draw_delay(scenario)]
  if @rng.below(100) < scenario.duplication {
    @duplicated += 1
    delays.push(@draw_delay(scenario))
  }

  delays
}

pub fn Network.packets(self, purpose: Purpose) -> Int { @sent.get(purpose) else 0 }
pub fn Network.all_packets(self) -> Int { @sent.values().sum() }

fn Network.draw_delay(edit self, scenario: Scenario) -> Duration {
  @rng.between(scenario.delay.min.micros(), scenario.delay.max.micros()) * 1us
}

fn Network.is_cut(self, trip: Trip) -> Bool {
  spans = @cuts.get((trip.from, trip.to)) else return false
  next = spans.partition_point(span => span.end <= trip.sent_at)
  spans.get(next) is some(span) and span.start <= trip.sent_at
}
