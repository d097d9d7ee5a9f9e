Ran 2 actors on 2 hosts for 1s.
Messages: 30 sent, 30 handled once and in order, 0 still waiting.
Faults: 0 packets lost, 0 duplicated, 0 crashes.

Moves
      at  actor  from  to  savings  cost  mail  timers    pause
  0.110s  ann    b     a        10     2     0       1  5.000ms

Forwarding
  no stragglers delivered

Actors
  actor  host  state
  ann    a
  bo     a

Hosts
  host  capacity  start  peak  end  refused
  a         none      1     2    2        0
  b         none      1     1    0        0

Traffic between hosts
                     without moves  with moves  saved
  messages                      30          10     20
  acknowledgements              30          10     20
  retries                        0           0      0
  forwarding hops                0           0      0
  shortening trails              0           0      0
  arranging moves                0           6     -6
  all packets                   60          26     34

1 move saved 20 of the 30 messages between hosts, for a stated cost of 2.
