// Runs a scenario's hosts on a simulated clock and network.
import ./actor { Actor }
import ./audit { Audit, Outcome }
import ./custody { Parcel }
import ./host { Alarm, Effect, Host }
import ./network { Network, Trip }
import ./protocol { Event, Packet }
import ./scenario { ActorId, HostId, Scenario }

pub data Entry { at: Duration, host: HostId, event: Event }

pub type Simulation {
  pub readonly scenario: Frozen<Scenario>,
  pub readonly hosts: List<Host>,
  pub readonly network: Network,
  pub readonly audit: Audit,
  pub readonly crashes: Int = 0,
  power: List<Power>,
  agenda: Heap<Appointment> = Heap(),
  appointments_made: Int = 0,
}

// `boot` counts the host's crashes, so that its alarms from before one can be ignored.
data Power { is_on: Bool = false, boot: Int = 0 }

type Occasion = start | change_due | packet(Packet) | alarm(boot: Int, alarm: Alarm) | crash

// Appointments for the same time are kept in the order that they were made. The occasion is boxed
// because the agenda spends its time moving appointments about.
data Appointment { at: Duration, serial: Int, host: HostId, occasion: Box<Occasion> }

fn is_sooner(a: Appointment, b: Appointment) -> Bool { (a.at, a.serial) < (b.at, b.serial) }

// Runs until the scenario's time is up, and shows `watch` each thing that happens. It fails if the
// audit finds a broken promise. It uses no port, so only the scenario and the seed decide a run.
pub fn run<E>(take scenario: Scenario, seed: Int, watch: fn(Entry) fails E) -> Simulation
    uses nothing {
  // A run only succeeds if the audit found nothing, and was closed after the hosts' last step.
  claim if succeeds { Audit.close returned _ and Audit.observe never failed }
  claim before Host.step(_, _, _) { not Audit.close called }

  var simulation = Simulation(Frozen.of(scenario), seed)
  simulation.play(watch)
  simulation
}

fn Simulation.play<E>(edit self, watch: fn(Entry) fails E) {
  while @agenda.pop(is_sooner) is some(next) {
    Appointment { at, host, occasion, .. } = take next
    for effect in take @happen(at, host, take occasion.value) {
      event = @carry_out(at, host, effect) else continue
      watch(Entry { at, host, event })
      @audit.observe(at, host, event)
    }
  }

  @audit.close(List.filled_by(@scenario.actors.size, index => @outcome(ActorId(index))))
}

fn Simulation.outcome(self, id: ActorId) -> Outcome {
  var active_on = List<HostId>()
  for index, host in @hosts {
    if host.active(id) is not none { active_on.push(HostId(index)) }
  }

  Outcome { actor: @find(id).actor, active_on }
}

pub fn Simulation.is_up(self, host: HostId) -> Bool { @power[Int(host)].is_on }

pub data Found { host: HostId, actor: read Actor }

// Returns an actor and the host that it's on, or on its way to.
pub fn Simulation.find(self, id: ActorId) -> Found {
  for index, host in @hosts {
    if host.active(id) is some(actor) { return Found { host: HostId(index), actor } }
  }

  // A host that missed its receipt may still have a parcel from an earlier move.
  var newest: read Parcel? = none
  for host in @hosts {
    parcel = host.parcel(id) else continue
    if parcel.to.moves > (newest?.to.moves else 0) { newest = parcel }
  }

  parcel = newest else panic("an actor is never lost")
  Found { host: parcel.to.host, actor: parcel.actor.value }
}

fn Simulation.new(scenario: Frozen<Scenario>, seed: Int) -> Simulation {
  hosts = List.filled_by(scenario.hosts.size, index => Host(HostId(index), scenario))
  power = List.filled(hosts.size, Power {})
  var simulation = Simulation {
    scenario,
    hosts,
    power,
    network: Network(seed, scenario.cuts),
    audit: Audit(scenario),
  }

  for index in 0..scenario.hosts.size {
    host = HostId(index)
    simulation.schedule(0s, host, :start)
    for outage in scenario.outages(host) {
      simulation.schedule(outage.start, host, :crash)
      simulation.schedule(outage.end, host, :start)
    }

    // So at any one moment, a change comes after a crash, and before every packet and alarm.
    changes = scenario.changes.get(host) else continue
    for change in changes { simulation.schedule(change.at, host, :change_due) }
  }

  simulation
}

fn Simulation.happen(
  edit self,
  now: Duration,
  id: HostId,
  take occasion: Occasion,
) -> List<Effect> {
  edit host = @hosts[Int(id)]
  edit power = @power[Int(id)]
  match take occasion {
    :start => {
      power.is_on = true
      host.step(now, :start)
    }
    :change_due => if power.is_on { host.step(now, :change_due) } else { [] }
    :packet(packet) => if power.is_on { host.step(now, :packet(packet)) } else { [] }
    :alarm(boot, alarm) => if boot == power.boot { host.step(now, :alarm(alarm)) } else { [] }
    :crash => {
      power.is_on = false
      power.boot += 1
      @crashes += 1
      host.crash()
    }
  }
}

// Returns the effect's event, if that's what it is.
fn Simulation.carry_out(edit self, now: Duration, host: HostId, take effect: Effect) -> Event? {
  // No packet gets past the audit.
  claim before Network.carry(_, _, trip, _) { Audit.inspect(_, trip, _) returned _ }

  match take effect {
    :transmit(to, packet) => {
      trip = Trip { from: host, to, sent_at: now }
      @audit.inspect(trip, packet)
      delays = @network.carry(@scenario, trip, packet)
      for delay in delays { @schedule(now + delay, to, :packet(packet)) }
    }
    :alarm(at, alarm) => @schedule(at, host, :alarm(@power[Int(host)].boot, alarm))
    :event(event) => return event
  }

  none
}

fn Simulation.schedule(edit self, at: Duration, host: HostId, take occasion: Occasion) {
  if at >= @scenario.length { return }
  @agenda.push(
    Appointment { at, serial: @appointments_made, host, occasion: Box.of(occasion) },
    is_sooner,
  )
  @appointments_made += 1
}
