Ran 3 actors on 2 hosts for 1s.
Messages: 5 sent, 5 handled once and in order, 0 still waiting.
Faults: 0 packets lost, 21 duplicated, 0 crashes.

Moves
      at  actor  from  to  savings  cost  mail  timers    pause
  0.115s  cart   a     b         3     2     0       0  5.000ms

Forwarding
  no stragglers delivered

Actors
  actor  host  state
  ann    b
  bo     a
  cart   b     items=5

Hosts
  host  capacity  start  peak  end  refused
  a         none      2     2    1        0
  b         none      1     2    2        0

Traffic between hosts
                     without moves  with moves  saved
  messages                       3           5     -2
  acknowledgements               6          10     -4
  retries                        0           0      0
  forwarding hops                0           0      0
  shortening trails              0           0      0
  arranging moves                0           6     -6
  all packets                    9          21    -12

1 move added 2 to the 3 messages between hosts, for a stated cost of 2.
