Ran 2 actors on 2 hosts for 1s.
Messages: 15 sent, 15 handled once and in order, 0 still waiting.
Faults: 0 packets lost, 0 duplicated, 0 crashes.

Moves
      at  actor  from  to  savings  cost  mail  timers    pause
  0.515s  cart   a     b         5     2     0       0  5.000ms

Forwarding
  no stragglers delivered

Actors
  actor  host  state
  ann    b
  cart   b     items=15

Hosts
  host  capacity  start  peak  end  refused
  a         none      1     1    0        0
  b            2      1     2    2        1

Traffic between hosts
                     without moves  with moves  saved
  messages                      15          10      5
  acknowledgements              15          10      5
  retries                        0           0      0
  forwarding hops                0           0      0
  shortening trails              0           0      0
  arranging moves                0           6     -6
  all packets                   30          26      4

1 move saved 5 of the 15 messages between hosts, for a stated cost of 2.
