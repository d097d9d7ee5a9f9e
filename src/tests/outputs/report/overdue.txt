Ran 3 actors on 3 hosts for 86400s.
Messages: 101 sent, 101 handled once and in order, 0 still waiting.
Faults: 0 packets lost, 0 duplicated, 2 crashes.
Still down: a, c.
Overdue: 86,400,000,900 messages of traffic and 1 timer.

Moves
  none

Forwarding
  no stragglers delivered

Actors
  actor  host  state
  db     b
  ann    a
  cy     c

Hosts
  host  capacity  start  peak  end  refused
  a         none      1     1    1        0
  b         none      1     1    1        0
  c         none      1     1    1        0

Traffic between hosts
                     without moves  with moves  saved
  messages                     101         101      0
  acknowledgements             101         101      0
  retries                        0           0      0
  forwarding hops                0           0      0
  shortening trails              0           0      0
  arranging moves                0           0      0
  all packets                  202         202      0

0 moves saved 0 of the 101 messages between hosts, for a stated cost of 0.
