Ran 4 actors on 4 hosts for 10s.
Messages: 120 sent, 120 handled once and in order, 0 still waiting.
Faults: 0 packets lost, 0 duplicated, 0 crashes.

Moves
      at  actor  from  to  savings  cost  mail  timers    pause
  0.530s  cart   a     d        25    20     0       1  5.000ms

Forwarding
  no stragglers delivered

Actors
  actor  host  state
  cart   d
  ann    b
  bo     c
  cy     d

Hosts
  host  capacity  start  peak  end  refused
  a            1      1     1    0        0
  b            1      1     1    1        1
  c            1      1     1    1        1
  d            2      1     2    2        0

Traffic between hosts
                     without moves  with moves  saved
  messages                     120         100     20
  acknowledgements             120         100     20
  retries                        0           0      0
  forwarding hops                0           0      0
  shortening trails              0           0      0
  arranging moves                0           8     -8
  all packets                  240         208     32

1 move saved 20 of the 120 messages between hosts, for a stated cost of 20.
