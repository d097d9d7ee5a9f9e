Ran 2 actors on 2 hosts for 10s.
Messages: 600 sent, 600 handled once and in order, 0 still waiting.
Faults: 55 packets lost, 27 duplicated, 1 crash.

Moves
      at  actor  from  to    savings  cost  mail  timers    pause
  0.507s  cart   west  east       94    30     0       4  2.862ms

Forwarding
  stragglers delivered after 1 hop  2
  shortcuts taken                   0

Actors
  actor  host  state
  ann    east  invoices=30
  cart   east  items=0 orders=30

Hosts
  host  capacity  start  peak  end  refused
  east      none      1     2    2        0
  west      none      1     1    0        0

Traffic between hosts
                     without moves  with moves  saved
  messages                     600          97    503
  acknowledgements             805         127    678
  retries                      368          48    320
  forwarding hops                0           1     -1
  shortening trails              0           0      0
  arranging moves                0           4     -4
  all packets                1,773         277  1,496

1 move saved 503 of the 600 messages between hosts, for a stated cost of 30.
