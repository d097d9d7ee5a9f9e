Ran 4 actors on 3 hosts for 10s.
Messages: 150 sent, 150 handled once and in order, 0 still waiting.
Faults: 0 packets lost, 0 duplicated, 0 crashes.

Moves
      at  actor  from  to  savings  cost  mail  timers    pause
  1.003s  guest  b     c        50    20     0       0  5.000ms
  1.010s  cart   a     b        50    20     0       0  5.000ms

Forwarding
  no stragglers delivered

Actors
  actor  host  state
  cart   b
  db     b
  guest  c
  cy     c

Hosts
  host  capacity  start  peak  end  refused
  a         none      1     1    0        0
  b            2      2     2    2        1
  c         none      1     2    2        0

Traffic between hosts
                     without moves  with moves  saved
  messages                     150         150      0
  acknowledgements             150         150      0
  retries                        0           0      0
  forwarding hops                0           0      0
  shortening trails              0           0      0
  arranging moves                0          10    -10
  all packets                  300         310    -10

2 moves saved 0 of the 150 messages between hosts, for a stated cost of 40.
