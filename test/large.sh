#!/bin/sh
# Runs 4,000 actors on 50 hosts through 400,000 messages, with losses and a crash of every host.
set -eu

awk 'BEGIN {
  printf "hosts"
  for (h = 0; h < 50; h++) printf " h%d", h
  print "\nloss 5%\nduplicate 2%\ncost 10\nrun 1m"
  for (h = 0; h < 50; h++) printf "crash h%d at %dms for 200ms\n", h, 400 + 20 * h
  for (i = 0; i < 2000; i++) {
    printf "actor client%d at h%d pinned\n", i, i % 50
    printf "  traffic server%d ask every 50ms until 5s\n", i
    printf "actor server%d at h%d\n", i, (i + 1 + i % 7) % 50
    print "  on ask: add asked 1; reply ok; after 200ms tidy"
    print "  on tidy: add tidied 1"
  }
}' > scenario

"$PROGRAM" scenario > out
grep -qF '400,000 sent, 400,000 handled once and in order, 0 still waiting' out
[ "$(grep -c 'asked=100 tidied=100$' out)" = 2000 ]

# Each server joins its client, and then has no reason to move again.
grep -q '^2,000 moves saved' out
