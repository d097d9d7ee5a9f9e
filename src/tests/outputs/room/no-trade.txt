Ran 4 actors on 2 hosts for 10s.
Messages: 100 sent, 100 handled once and in order, 0 still waiting.
Faults: 0 packets lost, 0 duplicated, 0 crashes.

Moves
  none

Forwarding
  no stragglers delivered

Actors
  actor  host  state
  ann    a
  bo     b
  cart   a
  doc    b

Hosts
  host  capacity  start  peak  end  refused
  a            2      2     2    2        1
  b            2      2     2    2        1

Traffic between hosts
                     without moves  with moves  saved
  messages                     100         100      0
  acknowledgements             100         100      0
  retries                        0           0      0
  forwarding hops                0           0      0
  shortening trails              0           0      0
  arranging moves                0           4     -4
  all packets                  200         204     -4

0 moves saved 0 of the 100 messages between hosts, for a stated cost of 0.
