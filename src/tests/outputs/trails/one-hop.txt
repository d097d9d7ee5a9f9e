Ran 3 actors on 3 hosts for 3s.
Messages: 51 sent, 51 handled once and in order, 0 still waiting.
Faults: 2 packets lost, 0 duplicated, 0 crashes.

Moves
      at  actor  from  to  savings  cost  mail  timers    pause
  0.515s  cart   a     b        50    20     0       0  5.000ms

Forwarding
  stragglers delivered after 1 hop  1
  shortcuts taken                   0

Actors
  actor  host  state
  ann    b
  bo     c
  cart   b     items=51

Hosts
  host  capacity  start  peak  end  refused
  a         none      1     1    0        0
  b         none      1     2    2        0
  c         none      1     1    1        0

Traffic between hosts
                     without moves  with moves  saved
  messages                      51          51      0
  acknowledgements              51          51      0
  retries                        0           2     -2
  forwarding hops                0           3     -3
  shortening trails              0           0      0
  arranging moves                0           4     -4
  all packets                  102         111     -9

1 move saved 0 of the 51 messages between hosts, for a stated cost of 20.
