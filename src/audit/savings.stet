// Works out what each move saves, from the messages that were seen to be sent and received, and
// from where the correspondents really were. It shares no code with the hosts' own counting.
part of audit

// What has been measured of an actor since it last became active.
type Measurements { open: Window? = none, closed: Window? = none, offer: OpenOffer? = none }

type Window { end: Duration, messages: Map<ActorId, Int> = Map() }

// An offer that's repeated on the way is answered twice, and the old host may go by either answer.
type OpenOffer { to: HostId, window: Window, answers: List<Answer> = [], is_refused: Bool = false }

fn Audit.measurements_of(edit self, host: HostId, actor: ActorId) -> edit Measurements {
  @hosts[Int(host)].measurements.get_or_insert(actor, Measurements {})
}

fn Audit.count(edit self, now: Duration, host: HostId, actor: ActorId, peer: ActorId) {
  if peer == actor or @scenario.script(actor).is_pinned { return }
  end = now + @scenario.window
  edit measured = @measurements_of(host, actor)
  if measured.open is none { measured.open = Window { end } }
  edit window = measured.open else panic("a window was just opened")
  if now > window.end { fail Violation { actor, broken: :window } }
  window.messages.increment(peer)
}

fn Audit.check_window(edit self, now: Duration, host: HostId, actor: ActorId) {
  edit measured = @measurements_of(host, actor)
  measured.closed = measured.open.take()
  if measured.closed?.end != now { fail Violation { actor, broken: :window } }
}

// An offer rests on the window that has just closed, or has just been reused.
fn Audit.check_offer(edit self, trip: Trip, actor: ActorId) {
  edit measured = @measurements_of(trip.from, actor)
  window = measured.closed.take() else fail Violation { actor, broken: :window }
  if window.end != trip.sent_at { fail Violation { actor, broken: :window } }
  measured.offer = OpenOffer { to: trip.to, window }
}

// A host only vouches for correspondents that are active on it.
fn Audit.check_answer(edit self, trip: Trip, answer: Answer) {
  if answer.staying.any(peer => @actors[Int(peer)].whereabouts != :active(trip.from)) {
    fail Violation { actor: answer.actor, broken: :savings }
  }

  edit offer = @measurements_of(trip.to, answer.actor).offer else return
  if offer.to == trip.from and offer.window.end == answer.made_at { offer.answers.push(answer) }
}

fn Audit.note_refusal(edit self, trip: Trip, actor: ActorId, made_at: Duration) {
  edit offer = @measurements_of(trip.to, actor).offer else return
  if offer.to == trip.from and offer.window.end == made_at { offer.is_refused = true }
}

// A refused actor may offer again at once, as if the same window had closed just now.
fn Audit.reuse_window(edit self, now: Duration, host: HostId, actor: ActorId) {
  violation = Violation { actor, broken: :window }
  edit measured = @measurements_of(host, actor)
  offer = measured.offer.take() else fail violation
  if not offer.is_refused { fail violation }
  measured.closed = Window { ..offer.window, end: now }
}

fn Audit.check_cost(self, actor: ActorId, move: Move) {
  script = @scenario.script(actor)
  if script.is_pinned or move.saved <= (script.cost else @scenario.cost) {
    fail Violation { actor, broken: :cost }
  }
}

fn Audit.check_savings(edit self, host: HostId, actor: ActorId, move: Move) {
  violation = Violation { actor, broken: :savings }
  measured = @hosts[Int(host)].measurements.swap_remove(actor) else fail violation
  offer = measured.offer else fail violation
  is_measured = offer.answers.any(answer => @savings(offer.window, host, answer) == move.saved)
  if offer.to != move.to or not is_measured { fail violation }
}

// The answer's word is taken for who is coming, since that can only lower the savings.
fn Audit.savings(self, window: Window, old_host: HostId, answer: Answer) -> Int {
  var saved = 0
  for peer, messages in window.messages {
    if @actors[Int(peer)].whereabouts == :active(old_host) or answer.coming.has(peer) {
      saved -= messages
    } else if answer.staying.has(peer) {
      saved += messages
    }
  }

  saved
}
