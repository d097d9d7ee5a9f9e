Ran 3 actors on 3 hosts for 1s.
Messages: 15 sent, 15 handled once and in order, 0 still waiting.
Faults: 0 packets lost, 0 duplicated, 0 crashes.

Moves
      at  actor  from  to  savings  cost  mail  timers    pause
  0.110s  cart   a     b         5     2     0       2  5.000ms
  0.410s  cart   b     c         5     2     0       1  5.000ms

Forwarding
  no stragglers delivered

Actors
  actor  host  state
  ann    b
  bo     c
  cart   c

Hosts
  host  capacity  start  peak  end  refused
  a         none      4     4    0        0
  b            3      1     5    1        1
  c         none      1     5    5        0

Traffic between hosts
                     without moves  with moves  saved
  messages                      15          15      0
  acknowledgements              15          15      0
  retries                        0           0      0
  forwarding hops                0           0      0
  shortening trails              0           0      0
  arranging moves                0          10    -10
  all packets                   30          40    -10

2 moves saved 0 of the 15 messages between hosts, for a stated cost of 4.
