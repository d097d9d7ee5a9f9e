Ran 2 actors on 2 hosts for 200ms.
Messages: 25 sent, 24 handled once and in order, 1 still waiting.
Faults: 0 packets lost, 0 duplicated, 0 crashes.

Moves
      at  actor  from  to  savings  cost  mail  timers    pause
  0.109s  bo     b     a        10     2     1       0  4.000ms

Forwarding
  no stragglers delivered

Actors
  actor  host  state
  ann    a
  bo     a

Hosts
  host  capacity  start  peak  end  refused
  a         none      1     2    2        0
  b         none      1     1    0        0

Traffic between hosts
                     without moves  with moves  saved
  messages                      20          11      9
  acknowledgements              20          11      9
  retries                        0           0      0
  forwarding hops                0           0      0
  shortening trails              0           0      0
  arranging moves                0           4     -4
  all packets                   40          26     14

1 move saved 9 of the 20 messages between hosts, for a stated cost of 2.
The runs did different amounts of work: without moves, the actors sent 20 messages.
