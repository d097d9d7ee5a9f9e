# Notes

## Open questions about the spec
- **Over how long are savings measured, and in what unit is the cost?** The spec doesn't say. Here
  both are counted in messages, and a move has to pay for itself within one `window`. So a trickle
  that would repay a move only over many windows never causes one.
- **Can a host be full?** The spec gives no capacity, so there is none. Actors that talk only to each
  other end up on one host, unless they're `pinned`.
- **What survives a restart?** Here a host has a disk, which it writes in one piece at each step,
  before it sends anything. A host always comes back, with its disk. Losing a host for good would
  need replicas, which the spec doesn't ask for.

## Rules that must always hold
1. An actor handles each sender's messages once, and in the order sent, however often either moves.
2. An actor is never active on two hosts.
3. An actor moves only when the measured savings exceed the stated cost of moving.
4. A move or a restart loses nothing: not the actor, its state, its unread mail or its timers. A
   timer rings once, and never early.
5. A message sent to an old address still arrives, despite losses and restarts, and is never
   forwarded in a circle.
6. The same scenario and seed always give the same report.
