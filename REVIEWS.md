# Reviews

## 2027-01-07: after changes of capacity (d2c07cf)

**No bug found.**

Tried on the built program:
- 20,000 random scenarios with every kind of fault, many ties, tiny windows and changing capacities.
  A separate checker read each trace: every message was handled once and in order, no load exceeded
  its capacity, no change was early or repeated, a host's last change was made if its final load
  fitted, and the Hosts table agreed. 3,000 without changes gave the trace and report of 8fac64d.
- 20,000 with steady traffic and no faults, looking for an actor that's left out of a host with room,
  or that never settles. None was left out. Six never settled, and the three that I read are 4 below.
- The 24 given cases, and changes at `0s`, at the end, at a crash and between two crashes that touch.
- Bad `capacity` lines, a host named `at`, the largest numbers and times, CR LF, a byte-order mark,
  bad UTF-8, a file that's empty, cut short, doubled or linked, and the trace piped back in.
- 20,000 actors that talk to one, 8,000 hosts, backlogs of 400,000 messages, 4,000 crashes and 60%
  loss. The slowest took about 5 s.

### For the owner to decide
README.md or NOTES.md allows each of these, but they could mislead a user. A `/` starts a new line.

1. **A change that's never made goes unmentioned.** With `hosts a b / capacity b 5 /
   capacity b 1 at 1s / actor x at b / actor y at b`, the report shows a capacity of 5, and neither it
   nor the trace has a word of the change. That can happen even when the load fits: `hosts a b /
   delay 5ms / capacity b 5 / capacity b 1 at 1s / crash a at 508ms for 1h / actor x at b pinned /
   traffic y p every 10ms / actor y at a` ends with a load of 1 and a capacity of 5. There b is holding
   room for y, which the report doesn't show either. Should it say that a change is waiting, and why?
2. **Giving a host its first limit alters the run before that time.** The ticket says that a change
   sends no packet. Take `hosts a b / delay 5ms / crash a at 512ms for 5s / actor x at b pinned /
   traffic y p every 10ms / actor y at a`, and add `capacity b 100 at 9s`: "arranging moves" goes from
   6 to 34, as b asks about room that it holds. Such packets also shift the network's luck. With
   `loss 20%` in place of the delay and the crash, and `--seed 26`, that line brings y's move forward
   from 1.518s to 1.008s. So two runs that differ only in a late change can differ from early on.
3. **Mail waits for a host that its actor left long ago.** In `hosts a b c / delay 5ms /
   crash a at 1s for 1h / actor x at b pinned / traffic y p every 10ms / actor z at c pinned /
   traffic y p every 1s from 2s / actor y at a`, y moves to b at 0.515s. None of z's 8 messages
   arrives, though b and c are up throughout.
4. **One window decides a move, so chance can cause one.** In `hosts a b c / window 100ms / cost 2 /
   delay 20ms to 80ms / actor x at a pinned / traffic y p every 4ms / actor z at b pinned /
   traffic y p every 4ms / actor y at a takes 1us`, y gains nothing on either host. Uneven delays
   move it 9 times, which adds 139 messages. The report does show the loss.
5. **Some moves that would pay are never made.** In `hosts a b / run 1m / actor x at b pinned /
   traffic y p every 50ms / actor y at a`, y stays, though a move that costs 20 would save nearly
   1,200 messages. Nor do two full hosts trade actors, even when that would stop all their traffic.

### What's called proved
In a scratch copy, I made a restart reset the host's room, ignored inquiries, held room of the wrong
size, and used the wrong window's counts after a refusal. The claims of `Host.step`, `take_offer`,
`take_change`, `take_inquiry`, `take_answer`, `close_window` and `crash` were all still proved. The
audit did catch the restart. It didn't catch an actor that made two offers at one moment, which only
a test does. The program has none of these faults, and README.md is corrected in the next commit.
