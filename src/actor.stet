// An actor: everything that goes along when it moves. It knows nothing of hosts or of the network.
import ./channel { Inbox, Letter, Outbox, Word }
import ./scenario { Action, ActorId, Condition, Script }

pub type Actor {
  // A script adds 64-bit numbers, so no run is long enough to overflow these.
  pub readonly variables: List<i128>,
  pub readonly mailbox: Deque<Mail> = Deque(),
  pub readonly timers: Heap<Timer> = Heap(),
  pub readonly outboxes: Map<ActorId, Outbox> = Map(),
  pub readonly inboxes: Map<ActorId, Inbox> = Map(),
  timers_set: Size = 0,
  // Its history, which only the proofs keep.
  pub readonly handled: ProofOnly<List<Mail>> = proof_only([]),
  pub readonly all_timers: ProofOnly<List<Timer>> = proof_only([]),
  pub readonly rung: ProofOnly<List<Timer>> = proof_only([]),
}
  // What it has handled from a sender, and then what's unread, is just what has come out of that
  // sender's inbox. So it's letters 0, 1, 2 and so on, with no repeat and no gap.
  claim every from: ActorId {
    letters_from(@handled + @mailbox.items(), from) == released_to(@inboxes, from)
  }

  // Each timer that was set is either still waiting, or has rung exactly once.
  claim every timer: Timer {
    was_set = @all_timers.get(timer.id) == timer
    @timers.items().count_of(timer) + @rung.count_of(timer) == if was_set { 1 } else { 0 }
  }

  // Each `after` timer that has rung has left one reminder, and there are no others.
  claim (@handled + @mailbox.items()).filter(mail => mail is :reminder(_, _)) == reminders_of(@rung)

  claim @all_timers.size == @timers_set and is_heap(@timers.items(), rings_before)

pub type Mail = message(from: ActorId, letter: Letter) | reminder(timer: Size, word: Word)

pub data Timer { id: Size, due: Duration, purpose: TimerPurpose }
pub type TimerPurpose = reminder(word: Word) | traffic(index: Size)

// What an actor did that its host has to follow up.
pub type Deed = sent(to: ActorId, letter: Letter) | set_timer(Timer) | rang(Timer)

pub fn Actor.new(script: Script) -> Actor {
  claim result.inboxes.is_empty() and result.outboxes.is_empty()

  var actor = Actor { variables: List.filled(script.variables.size, i128(0)) }
  for index, traffic in script.traffic { _ = actor.set_timer(traffic.start, :traffic(index)) }
  actor
}

// Puts a letter in the mailbox, once those before it have come. Returns false for a repeat.
pub fn Actor.accept(edit self, from: ActorId, letter: Letter) -> Bool {
  claim result == ((old self).word_from(from, letter.number) is none)

  // A new letter is kept, and no other is changed or lost.
  claim every number: Size {
    is_this = result and number == letter.number
    @word_from(from, number)
      == if is_this { some(letter.word) } else { (old self).word_from(from, number) }
  }

  claim every other: ActorId {
    other == from or identical(@inboxes.get(other), (old @inboxes).get(other))
  }

  // A letter is only held back if an earlier one is missing.
  claim not @inboxes[from].held.has(@inboxes[from].released)

  edit inbox = @inboxes.get_or_insert(from, Inbox())
  is_new = inbox.accept(letter)
  spec first = inbox
  spec unread = @mailbox.items()
  while inbox.release() is some(next) {
    invariant letters_from(@handled + @mailbox.items(), from) == inbox.output
    invariant every other: ActorId {
      other == from
        or letters_from(@handled + @mailbox.items(), other)
          == letters_from(@handled + unread, other)
    }

    invariant (@handled + @mailbox.items()).filter(mail => mail is :reminder(_, _))
      == reminders_of(@rung)
    invariant every number: Size { inbox.word(number) == first.word(number) }

    @mailbox.push_back(:message(from, next))
  }

  is_new
}

pub fn Actor.acknowledge(edit self, by_actor: ActorId, number: Size) {
  @outboxes[by_actor].acknowledge(number)
}

// Takes the oldest mail, and runs the first rule that fits it. With no such rule, it's just read.
pub fn Actor.handle_next(edit self, script: Script, now: Duration) -> (Mail, List<Deed>)? {
  claim (result is none) == (old @mailbox.size == 0)
  claim if result is some((taken, _)) {
    [taken] + @mailbox.items() == old @mailbox.items() and @handled == old @handled + [taken]
  }

  // A message is handled when all of its sender's earlier ones have been, and it hasn't.
  claim if result is some((:message(from, letter), _)) {
    letter.number == letters_from(old @handled, from).size
  }

  claim if result is some((_, done)) { @has_sent(old self, done) } else { @has_sent(old self, []) }

  mail = try @mailbox.pop_front()
  @handled = proof_only(@handled + [mail])
  word = match mail {
    :message(_, letter) => letter.word
    :reminder(_, reminded) => reminded
  }

  var deeds = List<Deed>()
  if script.rules.first_where(each => each.word == word and @meets(each.condition)) is some(rule) {
    for action in rule.actions {
      invariant @has_sent(old self, deeds)

      if @perform(action, mail, now) is some(deed) { deeds.push(deed) }
    }
  }

  (mail, deeds)
}

// Rings every timer that's due, earliest first. Traffic that a restart or a move held up catches
// up.
pub fn Actor.ring_timers(edit self, script: Script, now: Duration) -> List<Deed> {
  // None rings early, and none that's due is left.
  claim (old @rung).is_prefix_of(@rung)
  claim every i in old @rung.size..@rung.size { @rung[i].due <= now }
  claim every timer in @timers.items() { timer.due > now }

  // Each timer of traffic that rings sends that traffic's message, and nothing else is sent.
  claim messages_in(result) == messages_of(script, @rung[old @rung.size..])
  claim @has_sent(old self, result)

  var deeds = List<Deed>()
  while @ring_next(now) is some(timer) {
    invariant @has_sent(old self, deeds)
    invariant (old @rung).is_prefix_of(@rung)
    invariant messages_in(deeds) == messages_of(script, @rung[old @rung.size..])
    invariant every i in old @rung.size..@rung.size { @rung[i].due <= now }

    deeds.append(@follow_ring(script, timer))
  }

  deeds
}

// A timer of traffic sends its message, and sets the next timer unless the traffic is over.
fn Actor.follow_ring(edit self, script: Script, timer: Timer) -> List<Deed> {
  claim messages_in(result) == messages_of(script, [timer])
  claim @has_sent(old self, result) and @rung == old @rung

  :traffic(index) = timer.purpose else return [:rang(timer)]
  traffic = script.traffic[index]
  sent = @send(traffic.to, traffic.word)
  next = timer.due + traffic.interval
  is_over = traffic.end is some(end) and next >= end
  if is_over { [:rang(timer), sent] } else { [:rang(timer), sent, @set_timer(next, timer.purpose)] }
}

fn Actor.meets(self, condition: Condition?) -> Bool {
  Condition { variable, comparison, value } = condition else return true
  actual = @variables[variable]
  match comparison {
    :less => actual < value
    :at_most => actual <= value
    :equal => actual == value
    :not_equal => actual != value
    :at_least => actual >= value
    :greater => actual > value
  }
}

fn Actor.perform(edit self, action: Action, cause: Mail, now: Duration) -> Deed? {
  claim if action is :after(delay, word) {
    @all_timers.last() is some(timer)
      and result == :set_timer(timer)
      and timer == Timer { id: old @timers_set, due: now + delay, purpose: :reminder(word) }
  }

  match action {
    :send(to, word) => return @send(to, word)
    :reply(word) => if cause is :message(from, _) { return @send(from, word) }
    :after(delay, word) => return @set_timer(now + delay, :reminder(word))
    :add(variable, amount) => @variables[variable] += amount
    :set(variable, value) => @variables[variable] = value
  }

  none
}

fn Actor.send(edit self, to: ActorId, word: Word) -> Deed {
  claim result is :sent(receiver, letter) and receiver == to and letter.word == word
  claim @has_sent(old self, [result])

  :sent(to, @outboxes.get_or_insert(to, Outbox()).send(word))
}

fn Actor.set_timer(edit self, due: Duration, purpose: TimerPurpose) -> Deed {
  claim result is :set_timer(_) and @rung == old @rung
  claim identical(@inboxes, old @inboxes) and identical(@outboxes, old @outboxes)

  timer = Timer { id: @timers_set, due, purpose }
  @timers_set += 1
  @timers.push(timer, rings_before)
  @all_timers = proof_only(@all_timers + [timer])
  :set_timer(timer)
}

// Takes the earliest timer if it's due, and mails its reminder if it has one.
fn Actor.ring_next(edit self, now: Duration) -> Timer? {
  claim identical(@inboxes, old @inboxes) and identical(@outboxes, old @outboxes)
  claim if result is some(timer) { timer.due <= now and @rung == old @rung + [timer] }
  claim if result is none {
    identical(self, old self) and every timer in @timers.items() { timer.due > now }
  }

  proof heap_root_is_minimum(@timers.items(), rings_before)
  if (try @timers.peek()).due > now { return none }
  timer = @timers.pop(rings_before) else panic("there's an earliest timer")
  @rung = proof_only(@rung + [timer])
  if timer.purpose is :reminder(word) { @mailbox.push_back(:reminder(timer.id, word)) }
  timer
}

fn rings_before(a: Timer, b: Timer) -> Bool { (a.due, a.id) < (b.due, b.id) }

// The rest are terms for the claims.

pub spec fn letters_from(mails: [Mail], from: ActorId) -> [Letter] {
  mails.flat_map(mail => if mail is :message(sender, letter) and sender == from {
    [letter]
  } else {
    []
  })
}

spec fn reminders_of(timers: [Timer]) -> [Mail] {
  timers.flat_map(timer => if timer.purpose is :reminder(word) {
    [Mail.reminder(timer.id, word)]
  } else {
    []
  })
}

pub spec fn released_to(inboxes: Map<ActorId, Inbox>, from: ActorId) -> [Letter] {
  if inboxes.get(from) is some(inbox) { inbox.output } else { [] }
}

// The word of that sender's letter with this number, if it has come.
pub spec fn Actor.word_from(self, from: ActorId, number: Size) -> Word? {
  (try @inboxes.get(from)).word(number)
}

// Every letter that it has sent to that actor, in order.
pub spec fn Actor.sent_to(self, to: ActorId) -> [Letter] {
  if @outboxes.get(to) is some(outbox) { outbox.input } else { [] }
}

// Says whether it could still send that letter again.
pub spec fn Actor.keeps(self, to: ActorId, number: Size) -> Bool {
  @outboxes.get(to) is some(outbox) and outbox.unacked.has(number)
}

pub spec fn letters_to(deeds: [Deed], to: ActorId) -> [Letter] {
  deeds.flat_map(deed => if deed is :sent(receiver, letter) and receiver == to {
    [letter]
  } else {
    []
  })
}

spec fn messages_in(deeds: [Deed]) -> [(ActorId, Word)] {
  deeds.flat_map(deed => if deed is :sent(to, letter) { [(to, letter.word)] } else { [] })
}

spec fn messages_of(script: Script, timers: [Timer]) -> [(ActorId, Word)] {
  timers.flat_map(timer => {
    if timer.purpose is :traffic(index) and script.traffic.get(index) is some(traffic) {
      [(traffic.to, traffic.word)]
    } else {
      []
    }
  })
}

// Since `before`, it has sent just the letters in `deeds`, in that order, and has dropped none.
pub spec fn Actor.has_sent(self, before: Actor, deeds: [Deed]) -> Bool {
  identical(@inboxes, before.inboxes)
    and (every to: ActorId { @sent_to(to) == before.sent_to(to) + letters_to(deeds, to) })
    and every to: ActorId {
      every number: Size {
        is_new = before.sent_to(to).size <= number < @sent_to(to).size
        @keeps(to, number) == (before.keeps(to, number) or is_new)
      }
    }
}
