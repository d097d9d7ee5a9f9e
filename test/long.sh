#!/bin/sh
# Runs scenarios that last for hours. Each takes a few seconds, unless the work for one event grows
# with all that came before it.
set -eu

# A session follows its users from host to host every 10s, with up to 360,000 timers running.
awk 'BEGIN {
  print "hosts east west\nrun 2h"
  print "actor session at west\n  on touch: after 1h expire\n  on expire: add expired 1"
  for (user = 0; user < 2; user++) {
    printf "actor user%d at %s pinned\n", user, user ? "west" : "east"
    for (t = 10 * user; t < 3590; t += 20) {
      printf "  traffic session touch every 10ms from %ds until %ds\n", t, t + 10
    }
  }
}' > scenario
timeout 30 "$PROGRAM" scenario > out
grep -q 'expired=359000$' out
grep -q '^359 moves saved' out

# A link drops out once a second, for 24 hours.
awk 'BEGIN {
  print "hosts east west\nrun 25h"
  print "actor cart at west pinned\nactor ann at east pinned"
  print "  traffic cart put every 200ms until 24h"
  for (t = 0; t < 86400; t++) printf "cut east west at %ds for 50ms\n", t
}' > scenario
timeout 30 "$PROGRAM" scenario > out
grep -qF '432,000 sent, 432,000 handled once and in order' out

# 200 actors each wait an hour to deliver one message, and each retries 5,642 times.
awk 'BEGIN {
  print "hosts a b\ndelay 5ms\nrun 2h\ncrash b at 1s for 1h\nactor db at b pinned"
  for (i = 0; i < 200; i++) printf "actor ann%d at a pinned\n  traffic db put at 2100ms\n", i
}' > scenario
timeout 30 "$PROGRAM" scenario > out
grep -qF '200 sent, 200 handled once and in order' out
grep -q '^  retries  *1,128,400  *1,128,400 ' out
