Ran 6 actors on 6 hosts for 3s.
Messages: 8 sent, 8 handled once and in order, 0 still waiting.
Faults: 2 packets lost, 0 duplicated, 0 crashes.

Moves
      at  actor  from  to  savings  cost  mail  timers    pause
  0.060s  cart   a     b         2     1     0       2  5.000ms
  0.260s  cart   b     c         2     1     0       1  5.000ms
  0.460s  cart   c     d         2     1     0       0  5.000ms

Forwarding
  stragglers delivered after 1 hop  2
  shortcuts taken                   2

Actors
  actor  host  state
  cart   d     items=2
  bo     b
  cy     c
  di     d
  ed     e
  flo    f

Hosts
  host  capacity  start  peak  end  refused
  a         none      1     1    0        0
  b         none      1     2    1        0
  c         none      1     2    1        0
  d         none      1     2    2        0
  e         none      1     1    1        0
  f         none      1     1    1        0

Traffic between hosts
                     without moves  with moves  saved
  messages                       8           8      0
  acknowledgements               8           8      0
  retries                        0           2     -2
  forwarding hops                0           8     -8
  shortening trails              0           2     -2
  arranging moves                0          12    -12
  all packets                   16          40    -24

3 moves saved 0 of the 8 messages between hosts, for a stated cost of 3.
