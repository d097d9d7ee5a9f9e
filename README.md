# movehouse

movehouse shows how much traffic a service would save if its actors moved to the machines that they
talk to most. An actor is a small object that holds some state and handles one message at a time.

You write a scenario, which describes the machines (called hosts), the actors, their traffic and the
faults. movehouse simulates it. Each host counts who its actors talk to, and moves an actor, with its
unread mail and timers, when that saves more messages than the move costs. The report compares that
run with a second one in which nothing moves.

## Running it

This scenario is in examples/cart.txt:

    # Ann is in the east, and her shopping cart starts in the west.
    hosts east west
    loss 5%
    crash west at 600ms for 200ms

    actor ann at east pinned
      traffic cart put every 10ms until 3s

    actor cart at west cost 30
      on put if items = 9: set items 0; add orders 1; after 1s bill
      on put: add items 1; reply ok
      on bill: send ann invoice

Build the program, and give it the file:

    stet build
    tmp/main examples/cart.txt

It prints this report, which shows that the cart joined Ann after half a second:

    Ran 2 actors on 2 hosts for 10s.
    Messages: 600 sent, 600 handled once and in order, 0 still waiting.
    Faults: 10 packets lost, 0 duplicated, 1 crash.

    Moves
          at  actor  from  to    savings  cost  mail  timers    pause
      0.511s  cart   west  east       96    30     0       5  4.406ms

    Forwarding
      stragglers delivered after 1 hop  1
      shortcuts taken                   0

    Actors
      actor  host  state
      ann    east
      cart   east  items=0 orders=30

    Hosts
      host  capacity  start  peak  end  refused
      east      none      1     2    2        0
      west      none      1     1    0        0

    Traffic between hosts
                         without moves  with moves  saved
      messages                     600          98    502
      acknowledgements             632         103    529
      retries                       94          10     84
      forwarding hops                0           1     -1
      shortening trails              0           0      0
      arranging moves                0           4     -4
      all packets                1,326         216  1,110

    1 move saved 502 of the 600 messages between hosts, for a stated cost of 30.

With no file, it reads standard input. `--trace` prints each event before the report. `--seed N`
picks the network's luck, and is 1 if you leave it out. The program exits with 2 for bad input, and
with 1 if it catches itself breaking a promise. There are two larger scenarios in examples/.

## Writing a scenario

A `#` starts a comment, and indentation is optional. A time is a whole number of `us`, `ms`, `s`,
`m` or `h`.

| Line | Meaning | Default |
|-|-|-|
| `hosts NAME...` | The machines. Name them before they're used. | |
| `run TIME` | How long to simulate. | `10s` |
| `window TIME` | How long an actor's messages are counted before each decision. | `500ms` |
| `cost N` | The cost of a move, in messages. | `20` |
| `delay TIME [to TIME]` | How long a packet takes. | `1ms to 5ms` |
| `loss N%`, `duplicate N%` | How many packets are lost, or arrive twice. | `0%` |
| `crash HOST at TIME for TIME` | The host loses its memory, and restarts from its disk. | |
| `cut HOST HOST at TIME for TIME` | Packets sent between the two are lost. | |
| `capacity [HOST] N` | The most that a host's actors' sizes may add up to. With no host, it's for every one that has no such line of its own. | no limit |
| `capacity HOST N at TIME` | The host changes its capacity at that time, or as soon afterwards as it can. | |
| `actor NAME at HOST [pinned \| cost N] [size N] [takes TIME]` | An actor, the room that it needs, and how long it takes over each message. A pinned one never moves. | `size 1`, `takes 1ms` |

A capacity is from 0 and a size from 1, both up to a billion. No host may start over its capacity.
Size doesn't change the cost of a move.

A host may have any number of changes, in any order, but no two at one time. Until the first, it has
the capacity that the lines without `at` give it. If an actor's offer to move there arrives at the
same moment, the change comes first. One at or after the `run` time never happens. A change waits
while its host is down, or while the host's actors and the room that it holds for newcomers add up
to more than N. Meanwhile the host takes on nobody new. If several have fallen due, only the latest
is made. `--trace` shows when: `2.000000s b: now has a capacity of 3`.

These lines belong to the actor above them:

| Line | Meaning |
|-|-|
| `traffic ACTOR WORD at TIME` | It sends one message. |
| `traffic ACTOR WORD every TIME [from TIME] [until TIME]` | It sends a stream of them. |
| `on WORD [if VARIABLE < N]: ACTION; ACTION...` | The first rule that fits a message runs. The comparisons are `<` `<=` `=` `!=` `>=` `>`, with spaces around them. |

The actions are `send ACTOR WORD`, `reply WORD`, `after TIME WORD` (a timer that mails the actor
itself), `add VARIABLE N` and `set VARIABLE N`. Variables start at 0.

## The report

- **The summary.** `still waiting` counts messages that were sent. `Still down` names the hosts that
  are down at the end. `Overdue` counts the `traffic` messages not sent, and the `after` timers not
  rung, that fell due before the end, because their actors were down or in transit. Each of those two
  lines is left out if it has nothing to tell. It's all about the run with moves.
- **Moves.** `savings` is the number of messages that the actor exchanged with the new host in one
  window, less those with its old one. A correspondent that's moving the other way counts as on the
  old one. `mail` and `timers` are what it took along, and `pause` is how long it was active
  nowhere, exactly, in milliseconds with three decimals. It's `unfinished` if the run ended first.
- **Forwarding.** A straggler is a message or an acknowledgement that was sent to an old address.
  `stragglers delivered` counts each copy of a packet that arrives twice. A shortcut is taken when a
  host on the trail is pointed further along it, or straight at the actor.
- **Hosts.** `start`, `peak` and `end` are loads: the total size of the host's actors, without room
  that's only held. An actor counts at its new host from the moment that it sets out. `refused` is
  how many different actors the host turned away. `capacity` is the one that it has at the end.
  Under the table, each host whose latest due change isn't made has a line, even if it's down:
  `b is still waiting for a capacity of 2 (load 1, room held 3).` That load is `end`, and the room is
  held for actors that haven't set out for it.
- **Traffic between hosts.** Every packet that was sent is in one row, the runtime's own included.
- **The verdict** compares only the `messages` row. If it gives a saving, and yet there were more
  packets in all with moves than without, the next line says so.

## Limits

- Savings and costs are in messages, and a move has to pay within one window. So a steady trickle
  that would repay a move only over many windows doesn't cause one.
- A backlog counts in the window in which it's sent or received. So a trickle that piles up in an
  outage can cause a move that's soon undone.
- One window decides a move, so uneven delays can cause one that doesn't pay.
- Each actor decides alone. A group that talks mostly among itself stays where it is, even if it
  would gain by moving as one.
- An actor whose best host is down doesn't try the next best, and its offers can keep a correspondent
  from joining it.
- A straggler waits for an old host that's down, even if its sender and its actor are both running.
- Nobody is pushed out to make room, and two full hosts don't trade actors. Room goes to the first
  offer that fits, and not to the one that would save most.
- A smaller capacity pushes nobody out either. If too few actors leave of their own accord, the change
  is never made, and the report says that it's still waiting.
- A host's first limit can alter the run before its time, because the host holds room and asks about
  it from the start. So two runs that differ only in a late change can differ from early on.
- With no `capacity`, actors that talk only to each other end up on one host, unless they're `pinned`.
- Room that's held for an actor stays held while its old host is down or cut off.
- A host always comes back from a crash, with its disk.

## How it works

**Messages.** Each message is numbered, and its sender tries again until it's acknowledged. The
*usual wait* before a retry is four times the longest delay. After 16 unanswered retries in a row to
one correspondent, each wait is twice the last, up to 32 usual waits. So after a long outage, mail
can take that long to start flowing again.

**Moves.** When a window closes, an actor's host makes an *offer* to the host that the actor talked to
most, if a move there would pay. That host answers with which of the actor's correspondents are
really there, and which are coming the other way, so that two actors don't just swap places. If the
move still pays, the old host stops the actor, and sends it in a *parcel*. The parcel goes again on
the timetable of retries until the new host has it. After a move or a restart, an actor is given
*time to catch up* on its mail before it makes another offer.

**Trails.** An old host forwards the stragglers that still come to it, so an actor that has moved
leaves a *trail*. A straggler that reaches its actor has the hosts on its trail pointed straight
there. A retry doesn't have to get that far: each later host that forwards it tells the first one
where it went next, so the next try starts further on.

**Room.** A host with a capacity holds room on its disk before it answers an offer. If it has none, it
refuses, and the actor tries the next best host. If the actor doesn't come, the host asks the old one
about it, on the timetable of retries, and frees the room when that host calls the move off.

NOTES.md has the finer rules.

## What's proved, and what's only tested

There are three degrees of certainty:
- **Proved** means that the compiler has shown it for every input. The proofs are about one actor, one
  host or a *model*, so no promise is proved of a whole run. A model joins parts of the real code by a
  network that loses, repeats and reorders anything, and assumes that the hosts use those parts
  properly.
- **Checked on every run** means that an audit, which keeps its own books, stops a run that breaks it.
- **Only tested** means that it held in the tests, which include made-up worlds with every kind of
  fault.

### SPEC.md's promises

**An actor handles each sender's messages once and in order.** It's proved that an actor handles them
in the order of their numbers, with no repeat and no gap. It's proved of a model that they're the
messages that were sent, and that none is lost. Every run checks that the real hosts keep the promise
too. That every message gets through in the end, and how soon, is only tested.

**An actor is never active on two hosts.** This is proved of a model with any number of hosts and
moves. It's proved of a real host that it only gains an actor from a parcel that's newer than all it
knew, and only gives one up by saving its parcel. Every run checks the promise as a whole.

**An actor moves only when the measured savings exceed the stated cost.** It's proved that it leaves
exactly when an offer that's still open is answered, and the savings that its host works out exceed
the cost. Every run checks that the host counted the right messages, and went by the right cost and
the right neighbors. Choosing the best host, and not swapping places, are only tested.

**An actor takes its unread mail and timers along.** It's proved that a parcel holds exactly the
state, mail and timers that the actor had, and of a model that it arrives with those and is never
lost. It's proved that an actor loses no timer and rings none twice. Every run checks that each timer
rings on time, and that no message or timer is missing at the end.

**An old host forwards stragglers, despite losses and restarts.** It's proved that a host delivers
each one that reaches it, forwards it to a newer address, or keeps it in memory if it knows of none.
It's also proved that a crash leaves its disk as it was. Every run checks that each straggler follows
its actor's route. That stragglers arrive in the end, and that trails get shorter, is only tested.

**The report shows the moves, the forwarding hops and the traffic saved.** The report is only tested,
and so are reading a scenario and what the actors' scripts do.

### Other rules

**No host's load exceeds its capacity.** It's proved that a host's record of its room never gives out
more than the capacity in force, and of a model that each actor that sets out finds its room. Every
run checks that the real loads fit, and that a host refuses only an actor that doesn't fit. That
unused room is freed, and that no actor makes two offers at one moment, which the model assumes, is
only tested.

**A change of capacity is never early, and never undone.** It's proved that a host takes on no change
before it's due, and that its record never goes back to an older one. Every run checks that the host
makes the latest change that's due, once, and as soon as it can. That a restart undoes none isn't
proved, and is left to the audit and the tests.

**Retries slow down, but never stop.** It's proved that whenever a host sets a retry, of a message or
a parcel, that's for at most 32 usual waits away. That the retry is then made, and the rest of the
timetable, is only tested.

**A seed repeats a run.** It's proved that the program uses neither the real clock nor the machine's
random numbers. That the same seed gives the same report is only tested.

It's also proved that a run only succeeds if the audit's last check was made, and passed. Nothing is
proved about panics. `stet prove --list-claims` prints every claim, including smaller ones that are
left out here.

## Where things are

| In src/ | What's there |
|-|-|
| host.stet, host/ | The rules that each host follows. |
| actor.stet, channel.stet | An actor, and the numbering of its messages. |
| custody.stet, room.stet | What a host has on disk about each actor, and about its room. |
| simulation.stet, network.stet | The simulated clock and network that drive the hosts. |
| audit.stet, audit/ | The checks that are made on every run. |
| findings.stet, report.stet | What there is to say about a run, and the words for it. |
| proofs/ | The three models, which the program doesn't run. |
| tests/ | Tests of whole runs, with a file for each subject. Their expected output is in tests/outputs/. |

A module's own tests are beside it, and the scripts in test/ run the built program on large inputs.
The audit, the models and the claims repeat the code on purpose, so don't merge them with it. To check
a change, run `stet prove --thorough` and then `stet test --thorough --scripts`.
