0.000000s a: starts
0.000000s a: clock sends wind #1 to clock
0.010000s a: clock handles wind #1 from clock
0.010000s a: clock sets a timer for 0.110000s
0.020000s a: crashes
0.200000s a: starts
0.205000s a: crashes
0.250000s a: starts
0.250000s a: crashes
0.300000s a: starts
0.310000s a: clock handles ring from its timer

Ran 1 actor on 1 host for 1s.
Messages: 1 sent, 1 handled once and in order, 0 still waiting.
Faults: 0 packets lost, 0 duplicated, 3 crashes.

Moves
  none

Forwarding
  no stragglers delivered

Actors
  actor  host  state
  clock  a     rings=1

Hosts
  host  capacity  start  peak  end  refused
  a         none      1     1    1        0

Traffic between hosts
                     without moves  with moves  saved
  messages                       0           0      0
  acknowledgements               0           0      0
  retries                        0           0      0
  forwarding hops                0           0      0
  shortening trails              0           0      0
  arranging moves                0           0      0
  all packets                    0           0      0

0 moves saved 0 of the 0 messages between hosts, for a stated cost of 0.
