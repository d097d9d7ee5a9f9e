// The simulated network. It loses, repeats and delays packets, and so also reorders them.
import random
import ./protocol { Packet, Purpose }
import ./scenario { Cut, HostId, Scenario }

pub type Network {
  rng: random.Rng,
  sent: Map<Purpose, Int> = Map(),
  pub readonly lost: Int = 0,
  pub readonly duplicated: Int = 0,
}

pub fn Network.new(seed: Int) -> Network { Network { rng: random.new(seed) } }

pub data Trip { from: HostId, to: HostId, sent_at: Duration }

// Returns how long each copy of a packet takes to arrive. There may be none, one or two.
pub fn Network.carry(edit self, scenario: Scenario, trip: Trip, packet: Packet) -> List<Duration> {
  @sent.increment(packet.purpose())
  if scenario.cuts.any(cut => severs(cut, trip)) or @rng.below(100) < scenario.loss {
    @lost += 1
    return []
  }

  var delays: List<Duration> = [@draw_delay(scenario)]
  if @rng.below(100) < scenario.duplication {
    @duplicated += 1
    delays.push(@draw_delay(scenario))
  }

  delays
}

pub fn Network.packets(self, purpose: Purpose) -> Int { @sent.get(purpose) else 0 }
pub fn Network.all_packets(self) -> Int { @sent.values().sum() }

fn Network.draw_delay(edit self, scenario: Scenario) -> Duration {
  @rng.between(scenario.delay.min.micros(), scenario.delay.max.micros()) * 1us
}

fn severs(cut: Cut, trip: Trip) -> Bool {
  ends = (trip.from, trip.to)
  cut.span.start <= trip.sent_at < cut.span.end
    and (ends == (cut.one, cut.other) or ends == (cut.other, cut.one))
}
