Ran 2 actors on 2 hosts for 4s.
Messages: 1 sent, 0 handled once and in order, 1 still waiting.
Faults: 0 packets lost, 0 duplicated, 2 crashes.
Still down: b.

Moves
  none

Forwarding
  no stragglers delivered

Actors
  actor  host  state
  ann    a
  db     b     rows=0

Hosts
  host  capacity  start  peak  end  refused
  a         none      1     1    1        0
  b         none      1     1    1        0

Traffic between hosts
                     without moves  with moves  saved
  messages                       1           1      0
  acknowledgements               0           0      0
  retries                       42          42      0
  forwarding hops                0           0      0
  shortening trails              0           0      0
  arranging moves                0           0      0
  all packets                   43          43      0

0 moves saved 0 of the 1 message between hosts, for a stated cost of 0.
