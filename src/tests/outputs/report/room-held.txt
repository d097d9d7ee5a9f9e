Ran 2 actors on 2 hosts for 10s.
Messages: 50 sent, 50 handled once and in order, 0 still waiting.
Faults: 0 packets lost, 0 duplicated, 1 crash.
Still down: a.

Moves
  none

Forwarding
  no stragglers delivered

Actors
  actor  host  state
  ann    b
  cart   a

Hosts
  host  capacity  start  peak  end  refused
  a         none      3     3    3        0
  b            5      1     1    1        0
  a is still waiting for a capacity of 9 (load 3, room held 0).
  b is still waiting for a capacity of 2 (load 1, room held 3).

Traffic between hosts
                     without moves  with moves  saved
  messages                      50          50      0
  acknowledgements              50          50      0
  retries                        0           0      0
  forwarding hops                0           0      0
  shortening trails              0           0      0
  arranging moves                0          35    -35
  all packets                  100         135    -35

0 moves saved 0 of the 50 messages between hosts, for a stated cost of 0.
