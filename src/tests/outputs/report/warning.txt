Ran 2 actors on 2 hosts for 10s.
Messages: 501 sent, 501 handled once and in order, 0 still waiting.
Faults: 0 packets lost, 0 duplicated, 0 crashes.

Moves
      at  actor  from  to  savings  cost  mail  timers    pause
  0.510s  cart   a     b       500    20     0       1  5.000ms

Forwarding
  no stragglers delivered

Actors
  actor  host  state
  ann    b
  cart   b

Hosts
  host  capacity  start  peak  end  refused
  a         none      1     1    0        0
  b         none      1     2    2        0

Traffic between hosts
                     without moves  with moves  saved
  messages                     501         500      1
  acknowledgements             501         500      1
  retries                        0           0      0
  forwarding hops                0           0      0
  shortening trails              0           0      0
  arranging moves                0           4     -4
  all packets                1,002       1,004     -2

1 move saved 1 of the 501 messages between hosts, for a stated cost of 20.
But all packets between hosts grew from 1,002 to 1,004.
