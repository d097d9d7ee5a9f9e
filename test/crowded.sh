#!/bin/sh
# 4,000 actors on 50 hosts all want to join one, on a host of the largest capacity. There are
# losses, repeats and a crash of every host.
set -eu

awk 'BEGIN {
  printf "hosts"
  for (h = 0; h < 50; h++) printf " h%d", h
  print "\ncapacity 1000000000\nloss 5%\nduplicate 2%\ncost 2\nrun 1m"
  for (h = 0; h < 50; h++) printf "crash h%d at %dms for 200ms\n", h, 505 + 20 * h
  print "actor chat at h0 pinned size 1000000 takes 1us"
  for (i = 0; i < 4000; i++) {
    printf "actor user%d at h%d size 1000000\n", i, i % 50
    print "  traffic chat say every 100ms until 5s"
  }
}' > scenario

"$PROGRAM" scenario > out
grep -qF '200,000 sent, 200,000 handled once and in order, 0 still waiting' out

# The host ends exactly full, so none of its room was lost.
grep -q '^  h0  *1,000,000,000  *81,000,000  *1,000,000,000  *1,000,000,000 ' out
grep -q '^919 moves saved' out
