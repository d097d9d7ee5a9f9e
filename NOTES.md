# Notes

## Open questions about the spec
None.

## Rules that must always hold
README.md explains the terms, such as a usual wait and an offer.

1. An actor handles each sender's messages once, and in the order sent, however often either moves.
2. An actor is never active on two hosts.
3. An actor moves only when the measured savings exceed the stated cost of moving.
4. A move or a restart loses nothing: not the actor, its state, its unread mail or its timers. A
   timer rings once, and never early.
5. Every message gets through, despite losses, restarts and any number of moves, and none is
   forwarded in a circle. However long an outage lasts, a waiting message or an actor in transit is
   sent again within 32 usual waits of its end. Under steady losses, each move on a message's trail
   adds to its wait, and doesn't multiply it.
6. No host's load ever exceeds its capacity, whatever is lost, repeated or restarted. An actor sets
   out only if room is held for it, and finds it there however long it's delayed.
7. Room is never lost for good: within 40 usual waits of the faults being over, a host holds none
   for a move that won't happen.
8. A change of capacity is never made early, and a restart never undoes one.
9. The same scenario and seed always give the same report.

## Other rules

### Messages, timers and crashes
- Handling a message takes effect all at once, at the end. If a move or a crash interrupts it, it
  has done nothing, and starts again from the beginning.
- A message that fits no rule is handled, and does nothing. Nor does a `reply` to a timer.
- Hosts share one clock. A timer or traffic that falls due during a move or an outage happens as
  soon as the actor is active again.
- A host writes its disk in one piece at each step, before it sends anything.
- Crashes of one host that overlap count as one, which lasts until the last of them ends. One that
  begins just as another ends is a second crash.

### Retries
- Each correspondent has its own count of retries. Its acknowledgement starts the count again, and
  so does the sender's move or restart. A new message goes at once, and doesn't change the count.
- A retry is one message, except after an acknowledgement. If that ends a wait that had grown, the
  other lost messages all go again within two usual waits. At the usual pace, the next retry takes
  all those that were sent before its wait began, so the rest can take 2.5. A retry counts as one,
  however many messages it takes.
- A parcel has a count of its own. Only the old host's restart brings one forward: it goes at once,
  and the count starts again.

### Moves
- An actor's window opens with the first message that's counted. Retries, repeats and messages to
  itself aren't counted. A move or a restart starts the count again.
- After a move or a restart, an actor's time to catch up is its `takes` if it has unread mail, or
  eight times the longest delay if it has sent messages that aren't acknowledged. With both it's the
  longer, and with neither it's nothing.
- A window is ignored if it closes during that time, while an offer is open, or just as one is made.
- Of two hosts that would save the same, an actor goes to the one that was declared first.
- A correspondent counts against a move only if it's on the old host or coming to it. One that's
  leaving for a third host counts for nothing.
- When two actors want to join each other, the one whose window closes first moves. If their offers
  cross, it's the one that would save more, and in a tie, the one that was declared first. The other
  still moves if that pays even though it parts them.
- If an offer isn't answered within one usual wait, or turns out not to pay, the actor stays, and
  starts from the best host again after its next window. Once it has set out, it waits for the new
  host however long that's down.
- With no faults, a move takes four packets, and a refusal two.

### Trails
- Only a retry shortens a trail on its way, and only from its second hop on. Each such hop costs one
  more packet, unless that host doesn't yet know that the actor reached the next one. That packet
  isn't retried, and doesn't change the sender's count of retries.
- A straggler passes a host twice only if its actor has lived there twice. That isn't a circle,
  since each hop aims at a newer address.

### Room
- Hosts learn of each other's room only by packets, and take offers in the order that they arrive.
  A host refuses one if its load, the room that it holds for others and the actor's size would
  together exceed its capacity.
- Each copy of a repeated offer is judged as it comes, so a trace may show two refusals, but room is
  held only once. A host with a capacity ignores an offer if it knows that the actor has since moved.
- A host first asks whether a move is still on when it has held the room for one usual wait.
- A refused actor keeps working, and at once offers to the best host that hasn't refused it on that
  window's count, going by where its correspondents are now thought to be. If none pays, it starts
  from the best again after its next window.
- A refused offer makes no correspondent give way. And an offer to a host that refused the actor last
  time gives way to one that isn't, whatever they'd save. So if offers cross and only one host has
  room, the first try may come to nothing, and they meet after a later window. An actor that gives
  way offers nowhere else on that window's count. A move or a restart makes it forget who refused it.

### Changes of capacity
- A change that has to wait is made the moment that a departure or a call-off lets it, restarts or
  not. A host that crashes just as a change falls due makes it when it starts again.
- While a change waits, room that's held is kept for that offer alone. A newer offer from the same
  actor frees it, and is refused.
- A change `at 0s` is made just after its host starts. The starting load has to fit the capacity
  from before it.

### The end of a run
- A run stops just before its `run` time, and traffic just before its `until`. So a host that would
  restart just at the `run` time is still down.
- An actor that's in transit is listed at its new host. A timer that has rung isn't overdue, even if
  its message isn't yet handled.
- Scripts that answer each other run faster on one host. So the run without moves may send a
  different number of messages, and then the report says so.
