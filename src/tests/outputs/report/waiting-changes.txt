Ran 4 actors on 3 hosts for 3s.
Messages: 150 sent, 150 handled once and in order, 0 still waiting.
Faults: 0 packets lost, 0 duplicated, 0 crashes.

Moves
  none

Forwarding
  no stragglers delivered

Actors
  actor  host  state
  ann    b
  bo     b
  log    c
  cart   a

Hosts
  host  capacity  start   peak    end  refused
  a            1      1      1      1        0
  b        5,000  2,000  2,000  2,000        1
  c        5,000      1      1      1        0
  b is still waiting for a capacity of 1,500 (load 2,000, room held 0).
  c is still waiting for a capacity of 0 (load 1, room held 0).

Traffic between hosts
                     without moves  with moves  saved
  messages                     150         150      0
  acknowledgements             150         150      0
  retries                        0           0      0
  forwarding hops                0           0      0
  shortening trails              0           0      0
  arranging moves                0           4     -4
  all packets                  300         304     -4

0 moves saved 0 of the 150 messages between hosts, for a stated cost of 0.
