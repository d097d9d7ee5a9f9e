# Notes

## Open questions about the spec
- **Over how long are savings measured, and in what unit is the cost?** The spec doesn't say. Here
  both are counted in messages, and a move has to pay for itself within one `window`. So a steady
  trickle that would repay a move only over many windows doesn't cause one.
- **Should a backlog count as savings?** Here a message counts in the window in which it's sent or
  received. So a trickle that piles up in an outage, and then comes all at once, can cause a move
  that its usual rate wouldn't pay for. The alternative is to leave out messages that are late.
- **Should a group move together?** Here each actor decides alone. A group that talks mostly among
  itself stays where it is, even if it would gain by moving as one.
- **Should a straggler get around an old host that's down?** Here it waits until that host is back,
  even if its sender and its actor are both running. The alternative is a directory of addresses.
- **Should retries slow down in a long outage?** Here an actor sends a silent correspondent one
  letter for each four times the longest delay. That recovers quickly, but 200 actors that wait an
  hour send 36 million retries, which fill the report and take over half a minute to simulate.
- **Can a host be full?** The spec gives no capacity, so there is none. Actors that talk only to
  each other end up on one host, unless they're `pinned`.
- **What survives a restart?** Here a host has a disk, which it writes in one piece at each step,
  before it sends anything. A host always comes back, with its disk. Losing a host for good would
  need replicas, which the spec doesn't ask for.

## Rules that must always hold
1. An actor handles each sender's messages once, and in the order sent, however often either moves.
2. An actor is never active on two hosts.
3. An actor moves only when the measured savings exceed the stated cost of moving.
4. A move or a restart loses nothing: not the actor, its state, its unread mail or its timers. A
   timer rings once, and never early.
5. A message sent to an old address still arrives, despite losses and restarts, and is never
   forwarded in a circle.
6. Once the faults are over, waiting messages get through, however often their actors move.
7. The same scenario and seed always give the same report.

## Other rules
- An actor's window opens with the first message that's counted. Retries, repeats and messages to
  itself aren't counted. A move or a restart starts the count again.
- Of two hosts that would save the same, an actor goes to the one that was declared first.
- When two actors want to join each other, the one whose window closes first moves. If their offers
  cross, it's the one that would save more, and in a tie, the one that was declared first. The other
  still moves if that pays even though it parts them.
- If the new host doesn't answer an offer within four times the longest delay, the actor stays, and
  is considered again after its next window. Once it has set out, it waits for the new host however
  long that's down.
- A straggler passes a host twice only if its actor has lived there twice. That isn't a circle,
  since each hop aims at a newer address.
- Handling a message takes effect all at once, at the end. If a move or a crash interrupts it, it
  has done nothing, and starts again from the beginning.
- After a move or a restart, an actor doesn't offer to move until it has had time to catch up: its
  `takes` if it has unread mail, and eight times the longest delay if it has sent messages that
  aren't acknowledged. A window that closes sooner is ignored.
- Hosts share one clock. A timer or traffic that falls due during a move or an outage happens as
  soon as the actor is active again.
- A message that fits no rule is handled, and does nothing. Nor does a `reply` to a timer.
- Crashes of one host that overlap count as one, which lasts until the last of them ends. One that
  begins just as another ends is a second crash.
- A run stops just before its `run` time, and traffic just before its `until`. Messages that are
  left are reported as still waiting, and an actor that's in transit is listed at its new host.
- Scripts that answer each other run faster on one host. So the run without moves may send a
  different number of messages, and then the report says so.
