Ran 3 actors on 3 hosts for 612ms.
Messages: 100 sent, 100 handled once and in order, 0 still waiting.
Faults: 0 packets lost, 0 duplicated, 0 crashes.

Moves
      at  actor  from  to  savings  cost  mail  timers       pause
  0.610s  small  a     b        50    30     0       0  unfinished

Forwarding
  no stragglers delivered

Actors
  actor  host  state
  big    a
  small  b
  db     b

Hosts
  host   capacity  start   peak    end  refused
  a         5,000  4,001  4,001  2,001        0
  b         5,000  3,000  5,000  5,000        1
  spare         0      0      0      0        0

Traffic between hosts
                     without moves  with moves  saved
  messages                     100         100      0
  acknowledgements             100         100      0
  retries                        0           0      0
  forwarding hops                0           0      0
  shortening trails              0           0      0
  arranging moves                0           5     -5
  all packets                  200         205     -5

1 move saved 0 of the 100 messages between hosts, for a stated cost of 30.
