// Follows each host's load from the moves that were seen, and the room that it holds from the
// offers that it was seen to answer. It shares no code with the hosts' own Room.
part of audit

// An actor counts at its new host from the moment that it sets out.
pub data Load { start: Int, peak: Int, now: Int }

// Whom a host has promised room, not counting those who have set out, and their total size.
type Promised { actors: Set<ActorId> = Set(), size: Int = 0 }

type Limit {
  capacity: Capacity?,
  pending: Capacity? = none,  // The latest change that has fallen due, until it's made.
  upcoming: List<Change>,     // The soonest is last.
  as_of: Duration = 0s,
}

fn Limit.new(scenario: Scenario, host: HostId) -> Limit {
  upcoming = scenario.changes.get(host)?.reversed() else []
  Limit { capacity: scenario.capacity_of(host), upcoming }
}

pub fn Audit.load(self, host: HostId) -> Load { @hosts[Int(host)].load }

// The room that a host holds for actors that haven't set out for it.
pub fn Audit.room_held(self, host: HostId) -> Int { @hosts[Int(host)].promised.size }

fn HostBook.taken(self) -> Int { @load.now + @promised.size }

// This comes before each event or answer of the host's, so its room is the same between two calls.
fn HostBook.follow_changes(edit self, now: Duration) {
  while @limit.upcoming.last() is some(change) and change.at <= now {
    @pass_time(change.at)
    @limit.pending = change.capacity
    _ = @limit.upcoming.pop()
  }

  @pass_time(now)
}

// No time may pass while a host that's up could make a change.
fn HostBook.pass_time(edit self, until: Duration) {
  since = replace(edit @limit.as_of, until)
  capacity = @limit.pending else return
  if since < until and @up_since is not none and @taken() <= capacity {
    fail Violation { actor: none, broken: :late_change }
  }
}

fn HostBook.resize(edit self, capacity: Capacity) {
  if @taken() > capacity { fail Violation { actor: none, broken: :overload } }
  if @limit.pending != capacity { fail Violation { actor: none, broken: :change } }
  @limit.capacity = capacity
  @limit.pending = none
}

// An offer is judged by the latest change that's due, even if that has to wait.
fn Audit.fits(self, host: HostId, actor: ActorId) -> Bool {
  book = @hosts[Int(host)]
  capacity = book.limit.pending else book.limit.capacity else return true
  @is_expected(host, actor) or book.taken() + @scenario.script(actor).size <= capacity
}

fn Audit.is_expected(self, host: HostId, actor: ActorId) -> Bool {
  @hosts[Int(host)].promised.actors.has(actor) or @actors[Int(actor)].whereabouts == :heading(host)
}

fn Audit.check_refusal(self, host: HostId, actor: ActorId) {
  if @fits(host, actor) { fail Violation { actor, broken: :refusal } }
}

// To answer an offer is to promise the room.
fn Audit.promise_room(edit self, host: HostId, actor: ActorId) {
  if not @scenario.is_ever_limited(host) or @is_expected(host, actor) { return }
  if not @fits(host, actor) { fail Violation { actor, broken: :capacity } }
  edit promised = @hosts[Int(host)].promised
  _ = promised.actors.add(actor)
  promised.size += @scenario.script(actor).size
}

// The room is used or freed. Only one of those can happen, so it's never freed under a move.
fn Audit.end_promise(edit self, host: HostId, actor: ActorId) {
  if not @scenario.is_ever_limited(host) { return }
  edit promised = @hosts[Int(host)].promised
  if not promised.actors.swap_remove(actor) { fail Violation { actor, broken: :unheld_room } }
  promised.size -= @scenario.script(actor).size
}

fn Audit.shift_load(edit self, actor: ActorId, from: HostId, to: HostId) {
  @end_promise(to, actor)
  size = @scenario.script(actor).size
  @hosts[Int(from)].load.now -= size
  edit load = @hosts[Int(to)].load
  load.now += size
  load.peak = max(load.peak, load.now)
}
