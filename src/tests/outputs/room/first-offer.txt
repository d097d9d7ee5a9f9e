Ran 3 actors on 2 hosts for 10s.
Messages: 290 sent, 290 handled once and in order, 0 still waiting.
Faults: 0 packets lost, 0 duplicated, 0 crashes.

Moves
      at  actor  from  to  savings  cost  mail  timers    pause
  0.510s  cart   a     b        50    20     0       1  5.000ms

Forwarding
  no stragglers delivered

Actors
  actor  host  state
  doc    a
  cart   b
  db     b

Hosts
  host  capacity  start  peak  end  refused
  a         none      2     2    1        0
  b            2      1     2    2        1

Traffic between hosts
                     without moves  with moves  saved
  messages                     290         250     40
  acknowledgements             290         250     40
  retries                        0           0      0
  forwarding hops                0           0      0
  shortening trails              0           0      0
  arranging moves                0           8     -8
  all packets                  580         508     72

1 move saved 40 of the 290 messages between hosts, for a stated cost of 20.
