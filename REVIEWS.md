# Reviews

## 2027-01-07: after changes of capacity (d2c07cf)

**No bug found.**

Tried on the built program:
- 20,000 random scenarios with every kind of fault, many ties, tiny windows and changing capacities.
  A separate checker read each trace: every message was handled once and in order, no load exceeded
  its capacity, no change was early or repeated, a host's last change was made if its final load
  fitted, and the Hosts table agreed. 3,000 without changes gave the trace and report of 8fac64d.
- 20,000 with steady traffic and no faults, looking for an actor that's left out of a host with room,
  or that never settles. None was left out. Six never settled, and the three that I read are 4 below.
- The 24 given cases, and changes at `0s`, at the end, at a crash and between two crashes that touch.
- Bad `capacity` lines, a host named `at`, the largest numbers and times, CR LF, a byte-order mark,
  bad UTF-8, a file that's empty, cut short, doubled or linked, and the trace piped back in.
- 20,000 actors that talk to one, 8,000 hosts, backlogs of 400,000 messages, 4,000 crashes and 60%
  loss. The slowest took about 5 s.

### For the owner to decide
README.md or NOTES.md allows each of these, but they could mislead a user. A `/` starts a new line.

1. **A change that's never made goes unmentioned.** With `hosts a b / capacity b 5 /
   capacity b 1 at 1s / actor x at b / actor y at b`, the report shows a capacity of 5, and neither it
   nor the trace has a word of the change. That can happen even when the load fits: `hosts a b /
   delay 5ms / capacity b 5 / capacity b 1 at 1s / crash a at 508ms for 1h / actor x at b pinned /
   traffic y p every 10ms / actor y at a` ends with a load of 1 and a capacity of 5. There b is holding
   room for y, which the report doesn't show either. Should it say that a change is waiting, and why?
2. **Giving a host its first limit alters the run before that time.** The ticket says that a change
   sends no packet. Take `hosts a b / delay 5ms / crash a at 512ms for 5s / actor x at b pinned /
   traffic y p every 10ms / actor y at a`, and add `capacity b 100 at 9s`: "arranging moves" goes from
   6 to 34, as b asks about room that it holds. Such packets also shift the network's luck. With
   `loss 20%` in place of the delay and the crash, and `--seed 26`, that line brings y's move forward
   from 1.518s to 1.008s. So two runs that differ only in a late change can differ from early on.
3. **Mail waits for a host that its actor left long ago.** In `hosts a b c / delay 5ms /
   crash a at 1s for 1h / actor x at b pinned / traffic y p every 10ms / actor z at c pinned /
   traffic y p every 1s from 2s / actor y at a`, y moves to b at 0.515s. None of z's 8 messages
   arrives, though b and c are up throughout.
4. **One window decides a move, so chance can cause one.** In `hosts a b c / window 100ms / cost 2 /
   delay 20ms to 80ms / actor x at a pinned / traffic y p every 4ms / actor z at b pinned /
   traffic y p every 4ms / actor y at a takes 1us`, y gains nothing on either host. Uneven delays
   move it 9 times, which adds 139 messages. The report does show the loss.
5. **Some moves that would pay are never made.** In `hosts a b / run 1m / actor x at b pinned /
   traffic y p every 50ms / actor y at a`, y stays, though a move that costs 20 would save nearly
   1,200 messages. Nor do two full hosts trade actors, even when that would stop all their traffic.

### What's called proved
In a scratch copy, I made a restart reset the host's room, ignored inquiries, held room of the wrong
size, and used the wrong window's counts after a refusal. The claims of `Host.step`, `take_offer`,
`take_change`, `take_inquiry`, `take_answer`, `close_window` and `crash` were all still proved. The
audit did catch the restart. It didn't catch an actor that made two offers at one moment, which only
a test does. The program has none of these faults, and README.md is corrected in the next commit.

## 2027-01-07: a second look, at trails, scripts and the report (adeb4d3)

### Bug: with steady losses, a message at the start of a long trail doesn't arrive
A job works through 60 shards, each on its own host, and moves to each in turn. Five minutes after it
has finished, a new correspondent sends it one message. No host crashes, and no link is cut.

```sh
awk -v n=60 'BEGIN {
  printf "hosts home"; for (i = 0; i <= n; i++) printf " h%d", i
  print "\nloss 20%\nrun 1h\nactor job at h0"
  for (i = 1; i <= n; i++) printf "traffic s%d scan every 10ms from %ds until %ds\n", i, 5*i-5, 5*i
  for (i = 1; i <= n; i++) printf "actor s%d at h%d pinned\n", i, i
  print "actor boss at home pinned\ntraffic job status at 10m"
}' | tmp/main
```

**The right answer:** `job` handles `status` well within the 50 minutes that are left, and the report
has `0 still waiting`. SPEC.md says that stragglers are forwarded "despite losses and restarts", and
that trails are shortened. Rule 5 in NOTES.md says that a message to an old address "still arrives,
despite losses". Neither gives a deadline, but README.md's limits have no word of a trail's length. The
message takes 3ms if `job` is pinned, and 0.2s along the whole trail if there's no loss.

**What it did:** `30,001 sent, 30,000 handled once and in order, 1 still waiting`, with 18,663
forwarding hops and `shortcuts taken 0`. It never arrives with any seed from 1 to 10. With `run 24h`,
it's still waiting with six of them. The message isn't lost, and the report does count it as waiting.

The wait grows steeply with the trail and the loss. These are for seeds 1 to 10:

| `n` | `loss` | Time until `status` is handled |
|-|-|-|
| 6 | 20% | 13ms to 3s |
| 20 | 20% | 0.2s to 4 minutes |
| 60 | 10% | 9s to 17 minutes |
| 12 | 50% | 6 to 45 minutes, and four never arrive |

### Also tried, with nothing found
- 10,000 random scenarios with scripts, faults, and names that look like keywords. A separate checker
  replayed each trace: the rule that ran, variables, timers, handling times and routes. It matched the
  Moves, Forwarding and Actors tables and the count of messages between hosts. "Without moves" agreed
  with a run that had every actor pinned. 42 traces were too long for it, and those only ran to the end.
- The timetable of retries, on both sides of each longer wait. Seeds at their limits, bad options, a
  folder, a pipe, a file name that isn't UTF-8, and output to a full disk.
- Thousands of moves or crashes with a large backlog or many timers, a trail of 1,000 hosts, 95% loss,
  20,000 rules and 300,000 lines of traffic. Each took under 6 s. A whole day of 8.6 million messages,
  with 43,200 moves of 360,000 timers, took 83 s, against 39 s with the actor pinned.

### For the owner to decide
These are besides the five above, and the docs allow each of them. A `/` starts a new line.

6. **A host that's down can stop a move between two that are up.** In `hosts a b c / delay 5ms /
   crash c at 0s for 1h / actor log at c pinned / actor w at b / traffic log p every 5ms /
   actor y at a / traffic w p every 10ms`, y never joins w, since w offers to go to c in every window.
   With w pinned, y moves at 0.510s and saves 948 of its 1,000 messages. Nor does an actor whose best
   host is down ever try the next best.
7. **A parcel floods a host that's down.** `hosts a b / delay 1ms / run 25h /
   crash b at 503500us for 24h / actor x at b pinned / traffic y p every 10ms until 1s / actor y at a`
   takes 21,600,004 packets to arrange one move, in a run of 100 messages.
8. **The last line can report a saving when traffic grew eightfold.** It leaves out retries and
   forwarding. With `run 24h`, the bug's scenario ends "60 moves saved 24,701 of the 30,001 messages",
   while the table above it has all packets going from 84,795 to 686,766.
9. **Traffic that's overdue at the end isn't reported.** `hosts a b / crash a at 1s for 1h /
   actor x at b pinned / actor y at a pinned / traffic x p every 10ms` gives `100 sent` and
   `0 still waiting`. Nothing says that 900 more fell due, or that a is still down.
