0.000000s a: starts
0.000000s b: starts
0.200000s b: crashes
0.400000s b: starts
0.400000s b: now has a capacity of 2
0.450000s b: crashes
0.470000s b: starts
0.500000s a: cart sends hi #1 to ann
0.506000s b: ann handles hi #1 from cart
0.610000s a: cart leaves for b, to save 1 at a cost of 0
0.615000s b: cart arrives

Ran 2 actors on 2 hosts for 1s.
Messages: 1 sent, 1 handled once and in order, 0 still waiting.
Faults: 0 packets lost, 0 duplicated, 2 crashes.

Moves
      at  actor  from  to  savings  cost  mail  timers    pause
  0.610s  cart   a     b         1     0     0       0  5.000ms

Forwarding
  no stragglers delivered

Actors
  actor  host  state
  ann    b
  cart   b

Hosts
  host  capacity  start  peak  end  refused
  a         none      1     1    0        0
  b            2      1     2    2        0

Traffic between hosts
                     without moves  with moves  saved
  messages                       1           1      0
  acknowledgements               1           1      0
  retries                        0           0      0
  forwarding hops                0           0      0
  shortening trails              0           0      0
  arranging moves                0           4     -4
  all packets                    2           6     -4

1 move saved 0 of the 1 message between hosts, for a stated cost of 0.
