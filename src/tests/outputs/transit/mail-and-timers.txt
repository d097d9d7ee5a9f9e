0.000000s a: starts
0.000000s b: starts
0.000000s b: ann sends put #1 to cart
0.000000s b: ann sets a timer for 0.010000s
0.010000s b: ann sends put #2 to cart
0.010000s b: ann sets a timer for 0.020000s
0.020000s b: ann sends put #3 to cart
0.045000s a: cart handles put #1 from ann
0.045000s a: cart sets a timer for 0.245000s
0.085000s a: cart handles put #2 from ann
0.085000s a: cart sets a timer for 0.285000s
0.115000s a: cart leaves for b, to save 3 at a cost of 2
0.120000s b: cart arrives
0.160000s b: cart handles put #3 from ann
0.160000s b: cart sends ok #1 to ann
0.161000s b: ann handles ok #1 from cart
0.285000s b: cart handles check from its timer
0.325000s b: cart handles check from its timer

Ran 2 actors on 2 hosts for 1s.
Messages: 4 sent, 4 handled once and in order, 0 still waiting.
Faults: 0 packets lost, 0 duplicated, 0 crashes.

Moves
      at  actor  from  to  savings  cost  mail  timers    pause
  0.115s  cart   a     b         3     2     1       2  5.000ms

Forwarding
  no stragglers delivered

Actors
  actor  host  state
  ann    b     oks=1
  cart   b     items=0 orders=1 checks=2

Hosts
  host  capacity  start  peak  end  refused
  a         none      1     1    0        0
  b         none      1     2    2        0

Traffic between hosts
                     without moves  with moves  saved
  messages                       4           3      1
  acknowledgements               4           3      1
  retries                        0           0      0
  forwarding hops                0           0      0
  shortening trails              0           0      0
  arranging moves                0           4     -4
  all packets                    8          10     -2

1 move saved 1 of the 4 messages between hosts, for a stated cost of 2.
But all packets between hosts grew from 8 to 10.
