Ran 3 actors on 2 hosts for 10s.
Messages: 51 sent, 51 handled once and in order, 0 still waiting.
Faults: 0 packets lost, 0 duplicated, 0 crashes.

Moves
      at  actor  from  to  savings  cost  mail  timers    pause
  0.615s  bo     b     a        50    20     0       0  5.000ms

Forwarding
  no stragglers delivered

Actors
  actor  host  state
  ann    a
  log    a
  bo     a

Hosts
  host  capacity  start  peak  end  refused
  a            3      2     3    3        0
  b            1      1     1    0        1

Traffic between hosts
                     without moves  with moves  saved
  messages                      50          50      0
  acknowledgements              50          50      0
  retries                        0           0      0
  forwarding hops                0           0      0
  shortening trails              0           0      0
  arranging moves                0           6     -6
  all packets                  100         106     -6

1 move saved 0 of the 50 messages between hosts, for a stated cost of 20.
