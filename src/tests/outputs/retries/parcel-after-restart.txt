Ran 2 actors on 2 hosts for 10s.
Messages: 50 sent, 50 handled once and in order, 0 still waiting.
Faults: 44 packets lost, 0 duplicated, 1 crash.

Moves
      at  actor  from  to  savings  cost  mail  timers        pause
  0.515s  cart   a     b        50    20     0       0  4,430.000ms

Forwarding
  no stragglers delivered

Actors
  actor  host  state
  ann    b
  cart   b     items=50

Hosts
  host  capacity  start  peak  end  refused
  a         none      1     1    0        0
  b         none      1     2    2        0

Traffic between hosts
                     without moves  with moves  saved
  messages                      50          50      0
  acknowledgements              50          50      0
  retries                        0           0      0
  forwarding hops                0           0      0
  shortening trails              0           0      0
  arranging moves                0          48    -48
  all packets                  100         148    -48

1 move saved 0 of the 50 messages between hosts, for a stated cost of 20.
