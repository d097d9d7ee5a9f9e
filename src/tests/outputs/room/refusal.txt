0.000000s a: starts
0.000000s b: starts
0.000000s a: cart sends put #1 to db
0.006000s b: db handles put #1 from cart
0.010000s a: cart sends put #2 to db
0.016000s b: db handles put #2 from cart
0.105000s b: has no room for cart

Ran 2 actors on 2 hosts for 10s.
Messages: 2 sent, 2 handled once and in order, 0 still waiting.
Faults: 0 packets lost, 0 duplicated, 0 crashes.

Moves
  none

Forwarding
  no stragglers delivered

Actors
  actor  host  state
  cart   a
  db     b

Hosts
  host  capacity  start  peak  end  refused
  a         none      1     1    1        0
  b            1      1     1    1        1

Traffic between hosts
                     without moves  with moves  saved
  messages                       2           2      0
  acknowledgements               2           2      0
  retries                        0           0      0
  forwarding hops                0           0      0
  shortening trails              0           0      0
  arranging moves                0           2     -2
  all packets                    4           6     -2

0 moves saved 0 of the 2 messages between hosts, for a stated cost of 0.
