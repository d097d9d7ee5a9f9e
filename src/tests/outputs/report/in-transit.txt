Ran 2 actors on 2 hosts for 2s.
Messages: 50 sent, 50 handled once and in order, 0 still waiting.
Faults: 41 packets lost, 0 duplicated, 0 crashes.
Overdue: 1 message of traffic and 0 timers.

Moves
      at  actor  from  to  savings  cost  mail  timers       pause
  0.515s  cart   a     b        50    20     0       1  unfinished

Forwarding
  no stragglers delivered

Actors
  actor  host  state
  ann    b
  cart   b

Hosts
  host  capacity  start  peak  end  refused
  a         none      1     1    0        0
  b         none      1     2    2        0
  b is still waiting for a capacity of 1 (load 2, room held 0).

Traffic between hosts
                     without moves  with moves  saved
  messages                      51          50      1
  acknowledgements              50          50      0
  retries                       18           0     18
  forwarding hops                0           0      0
  shortening trails              0           0      0
  arranging moves                0          43    -43
  all packets                  119         143    -24

1 move saved 1 of the 51 messages between hosts, for a stated cost of 20.
But all packets between hosts grew from 119 to 143.
The runs did different amounts of work: without moves, the actors sent 51 messages.
