// Runs a scenario's hosts on a simulated clock and network.
import ./actor { Actor }
import ./audit { Audit }
import ./host { Effect, Host, Input }
import ./network { Network }
import ./protocol { Event }
import ./scenario { ActorId, HostId, Scenario }

pub data Entry { at: Duration, host: HostId, event: Event }

pub type Simulation {
  pub readonly scenario: Frozen<Scenario>,
  pub readonly hosts: List<Host>,
  pub readonly network: Network,
  pub readonly audit: Audit = Audit(),
  agenda: Heap<Appointment> = Heap(),
  appointments_made: Int = 0,
}

// Appointments for the same time are kept in the order that they were made.
data Appointment { at: Duration, serial: Int, host: HostId, input: Input }

fn is_sooner(a: Appointment, b: Appointment) -> Bool { (a.at, a.serial) < (b.at, b.serial) }

// Runs until the scenario's time is up, and shows `watch` each thing that happens. It fails if the
// audit finds a broken promise. It uses no port, so only the scenario and the seed decide a run.
pub fn run<E>(take scenario: Scenario, seed: Int, watch: fn(Entry) fails E) -> Simulation
    uses nothing {
  var simulation = Simulation(Frozen.of(scenario), seed)
  while simulation.agenda.pop(is_sooner) is some(next) {
    Appointment { at, host, input, .. } = take next
    for effect in take simulation.hosts[Int(host)].step(at, input) {
      event = simulation.carry_out(at, host, effect) else continue
      watch(Entry { at, host, event })
      simulation.audit.observe(at, event)
    }
  }

  count = simulation.scenario.actors.size
  simulation.audit.close(List.filled_by(count, index => simulation.find(ActorId(index)).actor))
  simulation
}

pub data Found { host: HostId, actor: read Actor }

// Returns an actor and the host that has it.
pub fn Simulation.find(self, id: ActorId) -> Found {
  for index, host in @hosts {
    if host.active(id) is some(actor) { return Found { host: HostId(index), actor } }
  }

  panic("an actor is never lost")
}

fn Simulation.new(scenario: Frozen<Scenario>, seed: Int) -> Simulation {
  hosts = List.filled_by(scenario.hosts.size, index => Host(HostId(index), scenario))
  var simulation = Simulation { scenario, hosts, network: Network(seed) }
  for index in 0..scenario.hosts.size { simulation.schedule(0s, HostId(index), :start) }
  simulation
}

// Returns the effect's event, if that's what it is.
fn Simulation.carry_out(edit self, now: Duration, host: HostId, take effect: Effect) -> Event? {
  match take effect {
    :transmit(to, packet) => for delay in @network.carry(@scenario, packet) {
      @schedule(now + delay, to, :packet(packet))
    }
    :alarm(at, alarm) => @schedule(at, host, :alarm(alarm))
    :event(event) => return event
  }

  none
}

fn Simulation.schedule(edit self, at: Duration, host: HostId, take input: Input) {
  if at >= @scenario.length { return }
  @agenda.push(Appointment { at, serial: @appointments_made, host, input }, is_sooner)
  @appointments_made += 1
}
