#!/bin/sh
# 2,000 actors want to join one, on a host with 100,000 changes of capacity, written last first.
# Every other one is to 0, which it never fits. There are losses, repeats and 1,000 crashes.
set -eu

awk 'BEGIN {
  printf "hosts"
  for (h = 0; h < 21; h++) printf " h%d", h
  print "\nloss 5%\nduplicate 2%\ncost 2\nrun 1m\ncapacity h0 1000000"
  for (i = 100000; i > 0; i--) printf "capacity h0 %d at %dus\n", i % 2 ? 0 : i * 10000, i * 30
  for (i = 0; i < 1000; i++) printf "crash h0 at %dms for 100us\n", i * 4
  print "actor chat at h0 pinned size 1000000 takes 1us"
  for (i = 0; i < 2000; i++) {
    printf "actor user%d at h%d size 1000000\n", i, 1 + i % 20
    print "  traffic chat say every 100ms until 6s"
  }
}' > scenario

"$PROGRAM" scenario > out
grep -qF '120,000 sent, 120,000 handled once and in order, 0 still waiting' out

# The host ends with its last capacity, and exactly full.
grep -q '^  h0  *1,000,000,000  *1,000,000  *1,000,000,000  *1,000,000,000 ' out
grep -q '^999 moves saved' out
