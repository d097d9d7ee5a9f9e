// A proof that an actor is never active on two hosts, and is never lost. A Journey has the real
// Custody of one actor on any number of hosts, and a wire that never forgets: any parcel or address
// that was ever sent may arrive at any time, any number of times, or never. A restart isn't a step,
// since it leaves a Custody as it was. The claims hold after every step.
import ../actor { Actor }
import ../custody { Address, Custody, Parcel }
import ../placement { Move }
import ../scenario { HostId, Script }

pub type Journey {
  pub readonly hosts: List<Custody>,
  parcels: List<Parcel> = [],
  sightings: List<Address> = [],
  // The hosts that the actor has been sent to, starting with its home.
  route: List<Size>,
  // The actor, as it was after its latest work.
  pub readonly latest: Actor,
}
  // It's never active on two hosts.
  claim every i, first in @hosts {
    every j, second in @hosts { i == j or first.actor is none or second.actor is none }
  }

  // Wherever it's active, it has the state, mail and timers that it last had.
  claim every custody in @hosts {
    if custody.actor is some(actor) { identical(actor, @latest) }
  }

  claim @route.size >= 1 and every host in @route { host < @hosts.size }

  // It's never lost: it's on the last host of its route, or the host before still has its parcel.
  claim @hosts[@route[@route.size - 1]].actor is not none
    or (@route.size >= 2
      and @hosts[@route[@route.size - 2]].parcel is some(parcel)
      and parcel.to.moves == @route.size - 1
      and @hosts[@route[@route.size - 1]].address.moves < @route.size - 1)

  // The rest say why.
  claim every i, custody in @hosts { Int(custody.host) == i and is_on(@route, custody.address) }

  claim every i, custody in @hosts {
    if custody.actor is not none {
      custody.address.moves == @route.size - 1 and @route[@route.size - 1] == i
    }
  }

  // A host that the actor has left knows of a later address.
  claim every moves in 0..@route.size - 1 { @hosts[@route[moves]].address.moves > moves }
  claim every custody in @hosts {
    if custody.parcel is some(parcel) {
      parcel.to == custody.address
        and (@hosts[@route[@route.size - 1]].actor is not none
          or is_current(@route, @latest, parcel))
    }
  }

  // Only the host with its parcel knows an address that the actor hasn't reached.
  claim every custody in @hosts {
    custody.parcel is not none
      or custody.address.moves < @route.size - 1
      or @hosts[@route[@route.size - 1]].actor is not none
  }

  claim every parcel in @parcels { is_on(@route, parcel.to) }
  claim every parcel in @parcels {
    @hosts[@route[@route.size - 1]].actor is not none or is_current(@route, @latest, parcel)
  }

  claim every seen in @sightings {
    is_on(@route, seen)
      and (seen.moves < @route.size - 1 or @hosts[@route[@route.size - 1]].actor is not none)
  }

spec fn is_on(route: [Size], address: Address) -> Bool {
  address.moves < route.size and route[address.moves] == Int(address.host)
}

spec fn is_current(route: [Size], latest: Actor, parcel: Parcel) -> Bool {
  parcel.to.moves < route.size - 1 or identical(parcel.actor.value, latest)
}

pub fn Journey.new(script: Script, host_count: Size) -> Journey {
  require 0 <= Int(script.home) < host_count

  home = Int(script.home)
  var hosts = List<Custody>()
  for i in 0..host_count {
    invariant hosts.size == i
    invariant every j, custody in hosts {
      Int(custody.host) == j
        and custody.address == Address { host: script.home, moves: 0 }
        and custody.parcel is none
        and (custody.actor is not none) == (j == home)
    }

    hosts.push(Custody(HostId(i), script))
  }

  latest = hosts[home].actor else panic("an actor starts at its home")
  Journey { hosts, route: [home], latest }
}

// The actor does some work, which may change it in any way.
pub fn Journey.work(edit self, host: Size, changed: Actor) {
  edit actor = @hosts[host].resident() else return
  actor = changed
  @latest = changed
}

pub fn Journey.move(edit self, approved: Move) {
  require 0 <= Int(approved.from) < @hosts.size and 0 <= Int(approved.to) < @hosts.size

  from = Int(approved.from)
  if @hosts[from].actor is none { return }
  @hosts[from].depart(approved)
  @route.push(Int(approved.to))
}

pub fn Journey.send_parcel(edit self, host: Size) {
  if @hosts[host].parcel is some(parcel) { @parcels.push(parcel) }
}

// The receiver sends a receipt whether or not the parcel is a repeat.
pub fn Journey.deliver_parcel(edit self, which: Size) {
  require which < @parcels.size

  // The newest parcel is never turned away.
  claim if @parcels[which].to.moves == @route.size - 1 {
    @hosts[@route[@route.size - 1]].actor is not none
  }

  parcel = @parcels[which]
  _ = @hosts[Int(parcel.to.host)].adopt(parcel)
  @sightings.push(parcel.to)
}

// The host that has the actor puts its address on a message.
pub fn Journey.announce(edit self, host: Size) {
  if @hosts[host].actor is not none { @sightings.push(@hosts[host].address) }
}

// Any host passes on what it knows, to shorten a trail.
pub fn Journey.pass_on(edit self, host: Size) {
  if @hosts[host].sighting() is some(seen) { @sightings.push(seen) }
}

pub fn Journey.deliver_sighting(edit self, host: Size, which: Size) {
  @hosts[host].learn(@sightings[which])
}
