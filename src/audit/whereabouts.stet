// Follows each actor from host to host, so that it's only ever active on the one that has it.
part of audit

type Whereabouts = active(HostId) | heading(HostId)

fn Audit.check_whereabouts(self, actor: ActorId, expected: Whereabouts) {
  if @actors[Int(actor)].whereabouts != expected { fail Violation { actor, broken: :place } }
}

fn Audit.check_departure(edit self, actor: ActorId, from: HostId, to: HostId) {
  @check_whereabouts(actor, :active(from))
  edit book = @actors[Int(actor)]
  book.whereabouts = :heading(to)
  book.route.push(to)
}

fn Audit.check_arrival(edit self, now: Duration, host: HostId, actor: ActorId) {
  @check_whereabouts(actor, :heading(host))
  edit book = @actors[Int(actor)]
  book.whereabouts = :active(host)
  book.arrived_at = now
}

// At the end, the disks have the actor active only where it was seen to go.
fn Audit.check_final_whereabouts(self, actor: ActorId, active_on: [HostId]) {
  whereabouts = @actors[Int(actor)].whereabouts
  expected: List<HostId> = if whereabouts is :active(host) { [host] } else { [] }
  if active_on != expected { fail Violation { actor, broken: :place } }
}
