Ran 2 actors on 2 hosts for 1s.
Messages: 30 sent, 30 handled once and in order, 0 still waiting.
Faults: 0 packets lost, 0 duplicated, 0 crashes.

Moves
      at  actor  from  to    savings  cost  mail  timers    pause
  0.201s  cart   west  east       20    10    13       6  2.000ms

Forwarding
  stragglers delivered after 1 hop  1
  shortcuts taken                   0

Actors
  actor  host  state
  ann    east
  cart   east  items=30

Hosts
  host  capacity  start  peak  end  refused
  east      none      1     2    2        0
  west      none      1     1    0        0

Traffic between hosts
                     without moves  with moves  saved
  messages                      30          21      9
  acknowledgements              30          20     10
  retries                        0           0      0
  forwarding hops                0           1     -1
  shortening trails              0           0      0
  arranging moves                0           4     -4
  all packets                   60          46     14

1 move saved 9 of the 30 messages between hosts, for a stated cost of 10.
