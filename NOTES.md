# Notes

## Open questions about the spec
None.

## Rules that must always hold
1. An actor handles each sender's messages once, and in the order sent, however often either moves.
2. An actor is never active on two hosts.
3. An actor moves only when the measured savings exceed the stated cost of moving.
4. A move or a restart loses nothing: not the actor, its state, its unread mail or its timers. A
   timer rings once, and never early.
5. A message sent to an old address still arrives, despite losses and restarts, and is never
   forwarded in a circle. Under steady losses, each move on its trail adds to its wait, and doesn't
   multiply it.
6. Once the faults are over, waiting messages get through, however often their actors move.
7. The same scenario and seed always give the same report.
8. However long an outage lasts, once it's over, a waiting actor tries again within 32 usual waits,
   and all its messages are handled, once and in order. An actor in transit is sent again within 32
   usual waits too.
9. Where no actor has to retry 16 times in a row, and no parcel goes again more than 16 times in a
   row, mail gets through as soon as it would if retries never slowed down.
10. No host's load ever exceeds its capacity, whatever is lost, repeated or restarted. An actor sets
    out only if room is held for it, and finds it there however long it's delayed.
11. Room is never lost for good: within 40 usual waits of the faults being over, a host holds none
    for a move that won't happen.
12. Capacities change nothing in a scenario that has no `capacity` line: no packet, no line of the
    trace, and nothing in the report but its table of hosts.
13. A change of capacity is never made early, and a restart never undoes one.
14. Changes of capacity make no difference to the trace or the report of a scenario that has none.

## Other rules
- The usual wait is four times the longest delay. An actor's first 16 unanswered retries in a row to
  one correspondent keep that pace. Then each wait is twice the last, up to 32 usual waits. So a
  lone lost message goes again after 1, 2, … 16, 18, 22, 30, 46, 78, 110, … usual waits.
- Each correspondent has its own count of retries. Its acknowledgement starts the count again, and
  so does the sender's move or restart. A new message goes at once, and doesn't change the count.
- After an acknowledgement that ends a longer wait, the other lost messages all go again within two
  usual waits, however long it had grown. At the usual pace, the next retry takes all those that
  were sent before its wait began. Otherwise a retry is one message. Either kind counts as one.
- "Within two usual waits" holds only after a wait that has grown. At the usual pace, it can be 2.5.
- A parcel goes again on the same timetable, with a count of its own. Only the old host's restart
  brings one forward: it goes at once, and the count starts again.
- Savings and costs are counted in messages, and a move has to pay for itself within one `window`.
- A message counts in the window in which it's sent or received, even if it's part of a backlog.
- Each actor decides alone whether to move.
- Only a retry shortens a trail on its way, and only from its second hop on. Each such hop costs one
  more packet, unless that host doesn't yet know that the actor reached the next one. That packet
  isn't retried, and doesn't change the sender's count of retries.
- A straggler waits for an old host that's down, even if its sender and its actor are both running.
- A host has a disk, which it writes in one piece at each step, before it sends anything. It always
  comes back from a crash, with that disk. The room that it holds is on the disk.
- A host takes offers in the order they reach it. It refuses one if its load, the room that it holds
  for others and the actor's size would together exceed its capacity, or if a change of capacity is
  waiting. Otherwise it holds the room.
- Each copy of a repeated offer is judged as it comes, so a trace may show two refusals, but room is
  held only once. A host with a capacity ignores an offer if it knows that the actor has since moved.
- Hosts learn of each other's room only by packets. With no faults, a move takes four, and a refusal
  two. A host that has held room for one usual wait asks whether the move is still on, and asks again
  on the timetable of retries. It frees the room when the old host calls the move off.
- A change of capacity that has to wait is made the moment that a departure or a call-off lets it,
  restarts or not. If a later change falls due first, that takes its place, and it's never made.
- While a change waits, room that's held is kept for that offer alone. A newer offer from the same
  actor frees it, and is refused.
- A host with no limit, that will be given one during the run, holds room and asks about it from the
  start, so that it knows who's on the way. So a move to it that doesn't happen costs those packets.
- A host that crashes just as a change falls due makes it when it starts again.
- A change `at 0s` is made just after its host starts. The starting load has to fit the capacity
  from before it.
- A refused actor keeps working, and at once offers to the best host that hasn't refused it on that
  window's count, going by where its correspondents are now thought to be. If none pays, or an offer
  goes unanswered or turns out not to pay, it starts from the best again after its next window.
- A window that closes while an offer is open, or just as one is made, is ignored.
- A correspondent counts against a move only if it's on the old host or coming to it. One that's
  leaving for a third host counts for nothing.
- An actor's window opens with the first message that's counted. Retries, repeats and messages to
  itself aren't counted. A move or a restart starts the count again.
- Of two hosts that would save the same, an actor goes to the one that was declared first.
- When two actors want to join each other, the one whose window closes first moves. If their offers
  cross, it's the one that would save more, and in a tie, the one that was declared first. The other
  still moves if that pays even though it parts them.
- A refused offer makes no correspondent give way. And an offer to a host that refused the actor last
  time gives way to one that isn't, whatever they'd save. So if offers cross and only one host has
  room, the first try may come to nothing, and they meet after a later window. An actor that gives
  way offers nowhere else on that window's count. A move or a restart makes it forget who refused it.
- If the new host doesn't answer an offer within four times the longest delay, the actor stays, and
  is considered again after its next window. Once it has set out, it waits for the new host however
  long that's down.
- A straggler passes a host twice only if its actor has lived there twice. That isn't a circle,
  since each hop aims at a newer address.
- Handling a message takes effect all at once, at the end. If a move or a crash interrupts it, it
  has done nothing, and starts again from the beginning.
- After a move or a restart, an actor doesn't offer to move until it has had time to catch up: its
  `takes` if it has unread mail, and eight times the longest delay if it has sent messages that
  aren't acknowledged. A window that closes sooner is ignored. An actor with nothing to catch up on
  doesn't wait.
- Hosts share one clock. A timer or traffic that falls due during a move or an outage happens as
  soon as the actor is active again.
- A message that fits no rule is handled, and does nothing. Nor does a `reply` to a timer.
- Crashes of one host that overlap count as one, which lasts until the last of them ends. One that
  begins just as another ends is a second crash.
- A run stops just before its `run` time, and traffic just before its `until`. Messages that are
  left are reported as still waiting, and an actor that's in transit is listed at its new host.
- A host that would restart just at the `run` time is still down. A timer that has rung isn't overdue,
  even if its message isn't yet handled.
- Scripts that answer each other run faster on one host. So the run without moves may send a
  different number of messages, and then the report says so.
