// Follows each timer from when it's set until it has rung, and an `after` timer until its reminder
// is handled. When traffic is due is worked out from the scenario, not taken from the actor.
part of audit

type Timers {
  pending: Map<Size, Timer> = Map(),  // The `after` timers that haven't rung.
  rung: Map<Size, Word> = Map(),      // The reminders that haven't been handled.
  next_traffic: List<Duration?>,      // When each line of traffic is next due.
}

fn Timers.new(script: Script) -> Timers {
  Timers { next_traffic: script.traffic.map(traffic => some(traffic.start)) }
}

fn Audit.note_timer(edit self, actor: ActorId, timer: Timer) {
  if timer.purpose is :reminder(_) { @actors[Int(actor)].timers.pending[timer.id] = timer }
}

// A timer rings when it's due, or else as soon as its actor is active again.
fn Audit.check_ring(edit self, now: Duration, actor: ActorId, timer: Timer) {
  violation = Violation { actor, broken: :timer }
  edit timers = @actors[Int(actor)].timers
  match timer.purpose {
    :reminder(word) => {
      if timers.pending.swap_remove(timer.id) != timer { fail violation }
      timers.rung[timer.id] = word
    }
    :traffic(index) => {
      if timers.next_traffic[index] != timer.due { fail violation }
      traffic = @scenario.script(actor).traffic[index]
      next = timer.due + traffic.interval
      timers.next_traffic[index] = if traffic.end is some(end) and end <= next {
        none
      } else {
        next
      }
    }
  }

  if now < timer.due { fail violation }
  since = @active_since(actor) else fail Violation { actor, broken: :place }
  if now > max(timer.due, since) { fail Violation { actor, broken: :late_timer } }
}

// A reminder is handled once, and only after its timer has rung.
fn Audit.check_reminder(edit self, actor: ActorId, timer: Size, word: Word) {
  reminded = @actors[Int(actor)].timers.rung.swap_remove(timer)
  if reminded != word { fail Violation { actor, broken: :timer } }
}

// Returns none if the actor is in transit, or its host is down.
fn Audit.active_since(self, actor: ActorId) -> Duration? {
  book = @actors[Int(actor)]
  :active(host) = book.whereabouts else return none
  max(try @hosts[Int(host)].up_since, book.arrived_at)
}

// At the end, the actor has just the timers and reminders that it should, and none is overdue.
fn Audit.check_remaining_timers(self, id: ActorId, actor: Actor) {
  var pending = Map<Size, Timer>(), rung = Map<Size, Word>()
  var next_traffic = List.filled<Duration?>(@scenario.script(id).traffic.size, none)
  for timer in actor.timers.unordered() {
    if timer.due < @scenario.length and @active_since(id) is not none {
      fail Violation { actor: id, broken: :late_timer }
    }

    match timer.purpose {
      :reminder(_) => pending[timer.id] = timer
      :traffic(index) => next_traffic[index] = timer.due
    }
  }

  for mail in actor.mailbox {
    if mail is :reminder(timer, word) { rung[timer] = word }
  }

  if (Timers { pending, rung, next_traffic }) != @actors[Int(id)].timers {
    fail Violation { actor: id, broken: :lost_timer }
  }
}
