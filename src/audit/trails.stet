// Holds each envelope on the network against the route that its actor really took.
part of audit

// An envelope is sent to the host that it aims at, and that's an address that its actor was given.
// Its trail follows the actor's route, so it can't have more hops than the actor has made moves.
fn Audit.check_envelope(self, trip: Trip, envelope: Envelope) {
  Envelope { to, origin, aim, trail, .. } = envelope
  route = @routes[Int(to)]
  is_on_course = route.get(aim.moves) == aim.host
    and trip.to == aim.host
    and trip.from == (trail.last() else origin.host)
    and follows(trail, route[..aim.moves])
  if not is_on_course { fail Violation { actor: to, broken: :trail } }
}

// Says whether the trail is the route with some of its hosts left out.
fn follows(trail: [HostId], route: [HostId]) -> Bool {
  var rest = route
  for _, host in reverse trail {
    position = rest.find_last_where(visited => visited == host) else return false
    rest = rest[..position]
  }

  true
}
