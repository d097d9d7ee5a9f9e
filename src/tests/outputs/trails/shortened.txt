0.000000s a: starts
0.000000s b: starts
0.000000s c: starts
0.000000s d: starts
0.000000s e: starts
0.000000s f: starts
0.000000s a: cart sends hi #1 to bo
0.000000s a: cart sets a timer for 0.001000s
0.001000s a: cart sends hi #2 to bo
0.006000s b: bo handles hi #1 from cart
0.007000s b: bo handles hi #2 from cart
0.060000s a: cart leaves for b, to save 2 at a cost of 1
0.065000s b: cart arrives
0.200000s b: cart sends hi #1 to cy
0.200000s b: cart sets a timer for 0.201000s
0.201000s b: cart sends hi #2 to cy
0.206000s c: cy handles hi #1 from cart
0.207000s c: cy handles hi #2 from cart
0.260000s b: cart leaves for c, to save 2 at a cost of 1
0.265000s c: cart arrives
0.400000s c: cart sends hi #1 to di
0.400000s c: cart sets a timer for 0.401000s
0.401000s c: cart sends hi #2 to di
0.406000s d: di handles hi #1 from cart
0.407000s d: di handles hi #2 from cart
0.460000s c: cart leaves for d, to save 2 at a cost of 1
0.465000s d: cart arrives
1.000000s e: ed sends put #1 to cart
1.020000s d: a straggler reaches cart by way of a, b, c
1.021000s d: cart handles put #1 from ed
1.025000s a: the trail of cart now leads straight to d
1.025000s b: the trail of cart now leads straight to d
1.035000s d: a straggler reaches cart by way of a, b
2.000000s f: flo sends put #1 to cart
2.010000s d: a straggler reaches cart by way of a
2.011000s d: cart handles put #1 from flo

Ran 6 actors on 6 hosts for 3s.
Messages: 8 sent, 8 handled once and in order, 0 still waiting.
Faults: 0 packets lost, 0 duplicated, 0 crashes.

Moves
      at  actor  from  to  savings  cost  mail  timers    pause
  0.060s  cart   a     b         2     1     0       2  5.000ms
  0.260s  cart   b     c         2     1     0       1  5.000ms
  0.460s  cart   c     d         2     1     0       0  5.000ms

Forwarding
  stragglers delivered after 1 hop   1
  stragglers delivered after 2 hops  1
  stragglers delivered after 3 hops  1
  shortcuts taken                    2

Actors
  actor  host  state
  cart   d     items=2
  bo     b
  cy     c
  di     d
  ed     e
  flo    f

Hosts
  host  capacity  start  peak  end  refused
  a         none      1     1    0        0
  b         none      1     2    1        0
  c         none      1     2    1        0
  d         none      1     2    2        0
  e         none      1     1    1        0
  f         none      1     1    1        0

Traffic between hosts
                     without moves  with moves  saved
  messages                       8           8      0
  acknowledgements               8           9     -1
  retries                        0           1     -1
  forwarding hops                0           6     -6
  shortening trails              0           3     -3
  arranging moves                0          12    -12
  all packets                   16          39    -23

3 moves saved 0 of the 8 messages between hosts, for a stated cost of 3.
