# movehouse

A simulated actor runtime, in which actors move toward their most frequent correspondents. You
describe hosts, scripted actors, traffic and faults. Each host counts who its actors talk to, moves
an actor with its unread mail and timers when that pays, forwards stragglers, and shortens the
trails. The report shows the moves, the forwarding hops, and the traffic saved against a second run
in which nothing moves.

    stet build
    tmp/main examples/shop.txt
    tmp/main examples/follow-the-sun.txt --seed 7 --trace

`--seed` picks the network's luck, and `--trace` prints each event. With no file, it reads standard
input. It exits with 2 for bad input, and with 1 if it catches itself breaking a promise.

## A scenario

    hosts east west
    loss 5%
    crash west at 600ms for 200ms

    actor ann at east pinned
      traffic cart put every 10ms until 3s

    actor cart at west cost 30
      on put if items = 9: set items 0; add orders 1; after 1s bill
      on put: add items 1; reply ok
      on bill: send ann invoice

A `#` starts a comment, and indentation is optional. A time is a whole number of `us`, `ms`, `s`,
`m` or `h`.

| Line | Meaning | Default |
|-|-|-|
| `hosts NAME...` | The machines. Name them before they're used. | |
| `run TIME` | How long to simulate. | `10s` |
| `window TIME` | How long an actor's messages are counted before each decision. | `500ms` |
| `cost N` | The cost of a move, in messages. | `20` |
| `delay TIME [to TIME]` | How long a packet takes. | `1ms to 5ms` |
| `loss N%`, `duplicate N%` | How many packets are lost, or arrive twice. | `0%` |
| `crash HOST at TIME for TIME` | The host loses its memory, and restarts from its disk. | |
| `cut HOST HOST at TIME for TIME` | Packets sent between the two are lost. | |
| `capacity [HOST] N` | The most that a host's actors' sizes may add up to. With no host, it's for every one that has no such line of its own. | no limit |
| `capacity HOST N at TIME` | The host changes its capacity at that time, or as soon afterwards as it can. | |
| `actor NAME at HOST [pinned \| cost N] [size N] [takes TIME]` | An actor, the room that it needs, and how long it takes over each message. A pinned one never moves. | `size 1`, `takes 1ms` |

A capacity is from 0 and a size from 1, both up to a billion. No host may start over its capacity.
Size doesn't change the cost of a move.

A host may have any number of changes, in any order, but no two at one time. Until the first, it has
the capacity that the lines without `at` give it. A change comes before any offer of the same moment,
and one at or after the `run` time never happens. A change waits while its host is down, or while the
host's load and the room that it holds add up to more than N. Meanwhile the host takes on nobody new.
If several have fallen due, only the latest is made. `--trace` shows when:
`2.000000s b: now has a capacity of 3`.

These lines belong to the actor above them:

| Line | Meaning |
|-|-|
| `traffic ACTOR WORD at TIME` | It sends one message. |
| `traffic ACTOR WORD every TIME [from TIME] [until TIME]` | It sends a stream of them. |
| `on WORD [if VARIABLE < N]: ACTION; ACTION...` | The first rule that fits a message runs. The comparisons are `<` `<=` `=` `!=` `>=` `>`, with spaces around them. |

The actions are `send ACTOR WORD`, `reply WORD`, `after TIME WORD` (a timer that mails the actor
itself), `add VARIABLE N` and `set VARIABLE N`. Variables start at 0.

## The report

- **The summary.** `still waiting` counts messages that were sent. `Still down` names the hosts that
  are down at the end. `Overdue` counts the `traffic` messages not sent, and the `after` timers not
  rung, that fell due before the end, because their actors were down or in transit. Each of those two
  lines is left out if it has nothing to tell. It's all about the run with moves.
- **Moves.** `savings` is the number of messages that the actor exchanged with the new host in one
  window, less those with its old one. A correspondent that's moving the other way counts as on the
  old one. `mail` and `timers` are what it took along, and `pause` is how long it was active
  nowhere, exactly, in milliseconds with three decimals. It's `unfinished` if the run ended first.
- **Forwarding.** A straggler is a message or an acknowledgement that was sent to an old address.
  `stragglers delivered` counts each copy of a packet that arrives twice. A shortcut is taken when a
  host on the trail is pointed further along it, or straight at the actor.
- **Hosts.** `start`, `peak` and `end` are loads: the total size of the host's actors, without room
  that's only held. An actor counts at its new host from the moment that it sets out. `refused` is
  how many different actors the host turned away. `capacity` is the one that it has at the end.
  Under the table, each host whose latest due change isn't made has a line, even if it's down:
  `b is still waiting for a capacity of 2 (load 1, room held 3).` That load is `end`, and the room is
  held for actors that haven't set out for it.
- **Traffic between hosts.** Every packet that was sent is in one row, the runtime's own included.
- **The verdict** compares only the `messages` row. If it gives a saving, and yet there were more
  packets in all with moves than without, the next line says so.

## Limits

- Savings and costs are in messages, and a move has to pay within one window. So a steady trickle
  that would repay a move only over many windows doesn't cause one.
- A backlog counts in the window in which it's sent or received. So a trickle that piles up in an
  outage can cause a move that's soon undone.
- One window decides a move, so uneven delays can cause one that doesn't pay.
- Each actor decides alone. A group that talks mostly among itself stays where it is, even if it
  would gain by moving as one.
- An actor whose best host is down doesn't try the next best, and its offers can keep a correspondent
  from joining it.
- A straggler waits for an old host that's down, even if its sender and its actor are both running.
- Nobody is pushed out to make room, and two full hosts don't trade actors. Room goes to the first
  offer that fits, and not to the one that would save most.
- A smaller capacity pushes nobody out either. If too few actors leave of their own accord, the change
  is never made, and the report says that it's still waiting.
- A host's first limit can alter the run before its time, because the host holds room and asks about
  it from the start. So two runs that differ only in a late change can differ from early on.
- With no `capacity`, actors that talk only to each other end up on one host, unless they're `pinned`.
- Room that's held for an actor stays held while its old host is down or cut off.
- A host always comes back from a crash, with its disk.

## How it works

src/host.stet has the rules that each host follows, and src/simulation.stet drives them. Messages
are numbered from sender to receiver, and retried until acknowledged (src/channel.stet). An address
includes the number of moves that the actor has made, so old news and repeated parcels are harmless
(src/custody.stet). Before a move, the new host confirms who is really there and who is coming the
other way, which stops two actors from swapping places to join each other (src/host/moving.stet).

A straggler that reaches its actor has the hosts on its trail pointed straight there. A retry doesn't
have to get that far: each later host that forwards it tells the first one where it went next. So the
next try starts further on, and under steady losses the wait is in proportion to the trail
(src/host/forwarding.stet).

A host with a capacity holds room on its disk before it answers an offer, or else refuses it, and the
actor tries the next best host. If the actor doesn't come, the host asks the old one, and frees the
room when that calls the move off (src/host/admission.stet). A host that only gets a capacity later
in the run does all that from the start, so that it knows who's on the way.

The usual wait before a retry is four times the longest delay. After 16 unanswered retries in a row
to one correspondent, each wait is twice the last, up to 32 usual waits. So after a long outage,
mail can take that long to start flowing again (src/host/delivery.stet). The parcel that carries an
actor keeps to the same timetable, unless its old host restarts, which sends it at once.

## What's proved, and what isn't

**Proved of the code that runs,** one actor or one host at a time:
- An actor handles each sender's letters in the order of their numbers, with no repeat and no gap,
  and loses none between its inbox and its handler. It gives its host each letter that it sends, and
  keeps a copy until it's told of an acknowledgement (src/actor.stet).
- Each timer that was set is still waiting, or has rung exactly once. Told the time, an actor rings
  all that are due and no others. An `after` timer is set for its delay and leaves one reminder, and
  a timer of `traffic` sends one message (src/actor.stet).
- An actor departs exactly when its open offer is answered and the savings exceed its cost, and in no
  other way. The savings are its messages with those whom the new host vouches for, less those with
  its neighbors and with those said to be coming. Each window's count starts from nothing, and is the
  one that its first offer goes by (src/host/moving.stet).
- A host says that a correspondent is coming exactly when it has that actor's open offer, or else
  its parcel, for the host that asked (src/host/moving.stet).
- The time that an actor is given to catch up is at least eight times the longest delay if it has
  unacknowledged letters, and nothing if it has neither those nor unread mail. That it makes no
  offer in that time is only tested (src/host.stet).
- When a retry is set, it's for at most 32 usual waits away, and for exactly one if fewer than 16
  have been counted as unanswered. Setting it and counting them are only tested
  (src/host/delivery.stet).
- Each time that a host sends a parcel, it sets the next try for at most 32 usual waits away. That the
  try is then made is only tested (src/host/moving.stet).
- A host only gains an actor from a parcel that's newer than any address it knew, and never turns
  such a parcel away. It only gives one up by saving a parcel with its state, mail and timers, and
  sends no other parcel. A crash leaves its disk as it was, the record of its room included
  (src/host.stet).
- A host delivers each envelope that it gets, or forwards it to a newer address than it was aimed
  at, or keeps it in memory if it knows of none. So no hop leads back to an older address
  (src/host/forwarding.stet).
- In a host's record of its room, the places given to actors never add up to more than the capacity
  in force. The record denies a place exactly when the actor has none, and either it doesn't fit or a
  change is waiting. Calling off an offer frees only the room held for that offer (src/room.stet).
- A host that keeps such a record answers an offer only if the actor has a place in it. An offer that
  it doesn't answer changes no actor's plans there (src/host/admission.stet).
- No change of capacity is taken on before it's due. The record never takes one twice, or goes back
  to an older one. Its capacity only changes to the one that's waiting, and when the host tries that
  change, it's made exactly if the places fit (src/room.stet, src/host/admission.stet).
- When a host deals with a question about a move, it calls the move off exactly if it has neither an
  open offer nor a parcel for the host that asked (src/host/admission.stet).
- A run only succeeds if its audit was closed at the end, and nothing uses the real clock or the
  machine's random numbers (src/simulation.stet, src/main.stet).

**Proved of three models,** which main doesn't run. They join the real `Actor`, `Custody` and `Room`
by a wire that loses, repeats and reorders whatever it's given:
- Among any number of actors, what one has handled from another is the start of what that one sent
  it, and one of the two still has each of the rest (src/proofs/stream.stet).
- Over any number of hosts and moves, an actor is never active on two hosts and never lost, and it
  arrives with exactly the state, mail and timers that it left with (src/proofs/journey.stet).
- Among any number of actors, those that are on a host or on their way to it never exceed the
  capacity in force, and each that sets out finds its room. A smaller capacity that's still waiting
  isn't in force (src/proofs/booking.stet).

**Where the proofs stop.** They cover the parts, and not all of how a host uses them. These aren't
proved, and are left to the audit:
- That a host passes on only real letters, acknowledgements and addresses, each to the right place,
  as the models assume.
- That it counts each message once, closes a window on time, goes by the same count after a refusal,
  looks up the right cost, and knows who its neighbors are.
- That it wakes an actor for its timers, and goes by the right time.
- That its record of room has the scenario's capacity, and each of its actors at the right size. So
  a real run's loads are checked to fit, and not proved to.
- That it refuses an actor only when the record denies it a place.
- That it makes the latest change that's due, as soon as it can, and that starting again after a
  crash undoes none.

Nothing is proved about progress, or about panics.

**Checked on every run,** by an audit that keeps its own books from the hosts' events and packets
(src/audit.stet):
- Each message is received once, acknowledged over the network only after that, and handled once
  and in order.
- An actor acts only on the one host that has it, and at the end no other host's disk has it active.
- Each move's savings exceed that actor's cost, and equal the audit's own count of one window's
  messages, with correspondents that were really on the two hosts, or were said to be coming.
- A host promises only room that it has, and refuses only an actor that doesn't fit, going by any
  change that's waiting. An actor sets out only for room that's still promised to it, and a new
  capacity covers the host's load and its promises, so no load exceeds its capacity.
- A host makes only the latest change of capacity that's due, once, and at the first moment that it's
  up and fits it.
- Each envelope follows its actor's route, so it makes no more hops than the actor has made moves.
  No host is told that an actor has been at an address that it hasn't reached.
- Each timer, of `after` or of `traffic`, rings once: when it's due, or as soon after that as its
  actor is active.
- No message or timer is missing at the end.

**Only tested:**
- Choosing the best host, and the next best after a refusal. That two actors meet where there's room,
  and don't swap places.
- That no actor makes two offers at one moment, which the model of loads assumes.
- That a host replies to each offer and deals with each question about a move. That room that isn't
  used is freed, and within 40 usual waits.
- That everything arrives in the end, even after a long outage, and soon after the faults are over,
  even if its actors keep moving. That under steady losses, each move on a trail only adds to a
  message's wait (src/tests/progress.tests).
- That a host takes up its mail, retries and parcels again after a restart.
- The timetable of retries and parcels, and that an acknowledgement brings on the other lost messages
  (src/host.tests). That nothing floods the network in a long outage (src/tests/chaos.tests).
- Shortening trails, that a seed repeats a run, what scripts do (and so an actor's variables), the
  parser and the report.

The tests include made-up worlds with every kind of fault, and with capacities that are fixed,
changing or absent. They're compared with a model, or stopped at any moment (src/tests/chaos.tests).
What the report says is waiting, down or overdue is held against their traces (src/report.tests).
