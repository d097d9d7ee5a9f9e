// Holds each address on the network against the route that its actor really took.
part of audit

// An envelope is sent to the host that it aims at, and that's an address that its actor was given.
// Its trail follows the actor's route, so it can't have more hops than the actor has made moves.
fn Audit.check_envelope(self, trip: Trip, envelope: Envelope) {
  Envelope { to, origin, aim, trail, .. } = envelope
  route = @actors[Int(to)].route
  is_on_course = route.get(aim.moves) == aim.host
    and trip.to == aim.host
    and trip.from == (trail.last() else origin.host)
    and follows(trail, route[..aim.moves])
  if not is_on_course { fail Violation { actor: to, broken: :trail } }
}

// Says whether the trail is the route with some of its hosts left out.
fn follows(trail: [HostId], route: [HostId]) -> Bool {
  var rest = route
  for _, host in reverse trail {
    position = rest.find_last_where(visited => visited == host) else return false
    rest = rest[..position]
  }

  true
}

// A host drops its parcel on hearing of an address, so the actor must have been active there.
fn Audit.check_sighting(self, actor: ActorId, seen: Address) {
  ActorBook { route, whereabouts, .. } = @actors[Int(actor)]
  has_arrived = seen.moves < route.size - 1 or whereabouts is :active(_)
  if route.get(seen.moves) != seen.host or not has_arrived {
    fail Violation { actor, broken: :rumor }
  }
}

// A parcel only travels on the leg of the route that it was packed for.
fn Audit.check_parcel(self, trip: Trip, actor: ActorId, to: Address) {
  route = @actors[Int(actor)].route
  if route.get(to.moves - 1) != trip.from or route.get(to.moves) != trip.to or to.host != trip.to {
    fail Violation { actor, broken: :place }
  }
}
