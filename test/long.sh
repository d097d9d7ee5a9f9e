#!/bin/sh
# Runs scenarios that last for hours. Each takes a few seconds, unless the work for one event grows
# with all that came before it.
set -eu

# A session follows its users from host to host every 10s, with up to 360,000 timers running.
awk 'BEGIN {
  print "hosts east west\nrun 2h"
  print "actor session at west\n  on touch: after 1h expire\n  on expire: add expired 1"
  for (user = 0; user < 2; user++) {
    printf "actor user%d at %s pinned\n", user, user ? "west" : "east"
    for (t = 10 * user; t < 3590; t += 20) {
      printf "  traffic session touch every 10ms from %ds until %ds\n", t, t + 10
    }
  }
}' > scenario
timeout 30 "$PROGRAM" scenario > out
grep -q 'expired=359000$' out
grep -q '^359 moves saved' out
