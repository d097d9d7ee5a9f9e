# movehouse

A simulated actor runtime, in which actors move toward their most frequent correspondents. You
describe hosts, scripted actors, traffic and faults. Each host counts who its actors talk to, moves
an actor with its unread mail and timers when that pays, forwards stragglers, and shortens the
trails. The report shows the moves, the forwarding hops, and the traffic saved against a second run
in which nothing moves.

    stet build
    tmp/main examples/shop.txt
    tmp/main examples/follow-the-sun.txt --seed 7 --trace

`--seed` picks the network's luck, and `--trace` prints each event. With no file, it reads standard
input. It exits with 2 for bad input, and with 1 if it catches itself breaking a promise.

## A scenario

    hosts east west
    loss 5%
    crash west at 600ms for 200ms

    actor ann at east pinned
      traffic cart put every 10ms until 3s

    actor cart at west cost 30
      on put if items = 9: set items 0; add orders 1; after 1s bill
      on put: add items 1; reply ok
      on bill: send ann invoice

A `#` starts a comment, and indentation is optional. A time is a whole number of `us`, `ms`, `s`,
`m` or `h`.

| Line | Meaning | Default |
|-|-|-|
| `hosts NAME...` | The machines. Name them before they're used. | |
| `run TIME` | How long to simulate. | `10s` |
| `window TIME` | How long an actor's messages are counted before each decision. | `500ms` |
| `cost N` | The cost of a move, in messages. | `20` |
| `delay TIME [to TIME]` | How long a packet takes. | `1ms to 5ms` |
| `loss N%`, `duplicate N%` | How many packets are lost, or arrive twice. | `0%` |
| `crash HOST at TIME for TIME` | The host loses its memory, and restarts from its disk. | |
| `cut HOST HOST at TIME for TIME` | Packets sent between the two are lost. | |
| `actor NAME at HOST [pinned \| cost N] [takes TIME]` | An actor, and how long it takes over each message. A pinned one never moves. | `takes 1ms` |

These lines belong to the actor above them:

| Line | Meaning |
|-|-|
| `traffic ACTOR WORD at TIME` | It sends one message. |
| `traffic ACTOR WORD every TIME [from TIME] [until TIME]` | It sends a stream of them. |
| `on WORD [if VARIABLE < N]: ACTION; ACTION...` | The first rule that fits a message runs. The comparisons are `<` `<=` `=` `!=` `>=` `>`, with spaces around them. |

The actions are `send ACTOR WORD`, `reply WORD`, `after TIME WORD` (a timer that mails the actor
itself), `add VARIABLE N` and `set VARIABLE N`. Variables start at 0.

## The report

- **Moves.** `savings` is the number of messages that the actor exchanged with the new host in one
  window, less those with its old one. `mail` and `timers` are what it took along, and `pause` is
  how long it was active nowhere.
- **Forwarding.** A straggler is a message or an acknowledgement that was sent to an old address. A
  shortcut is taken when a host on the trail is pointed straight at the actor.
- **Traffic between hosts.** Every packet that was sent is in one row, the runtime's own included.

## How it works

src/host.stet has the rules that each host follows, and src/simulation.stet drives them. Messages
are numbered from sender to receiver, and retried until acknowledged (src/channel.stet). An address
includes the number of moves that the actor has made, so old news and repeated parcels are harmless
(src/custody.stet). Before a move, the new host confirms who is really there, which also stops two
actors from swapping places (src/host/moving.stet).

## What's proved, and what isn't

**Proved,** of the parts that hosts are built from:
- Between one sender's outbox and a receiver's inbox, messages come out once and in the order sent,
  and one end or the other keeps each until it does. That holds however letters and
  acknowledgements are lost, repeated or reordered (src/proofs/stream.stet).
- Under the rules for handing an actor over, it's never active on two hosts and never lost, and it
  arrives with exactly the state, mail and timers that it left with. That holds for any number of
  hosts and moves, on the same kind of network (src/proofs/journey.stet).
- A move is approved exactly when the counted messages that it would take off the network, less
  those that it would put on, exceed the cost. An actor can't depart without an approval.
- The rule for forwarding always aims at a newer address, so it can't lead in a circle.

That a host uses those parts properly isn't proved. Nor is anything about progress.

**Checked on every run,** by an audit of the hosts' events: each message is handled once and in
order, an actor acts only on the one host that has it, each move's savings exceed that actor's
cost, no `after` timer rings twice or early, and no message or `after` timer is missing at the end.

**Only tested:** counting messages and choosing the best host; that everything arrives in the end;
restarts; shortening trails; that actors don't swap places; that a seed repeats a run; scripts and
traffic; the parser and the report. The tests include made-up worlds with every kind of fault,
compared with a model (src/chaos.tests).
