#!/bin/sh
# A job visits many shards, each on its own host, and is then sent one message at its first address.
# Packets are lost steadily. This tries every seed from 1 to 100.
set -eu

# Takes the number of shards, the loss, and how many seconds the message may take.
check() {
  awk -v shards="$1" -v loss="$2" -v allowed="$3" 'BEGIN {
    printf "hosts home"
    for (i = 0; i <= shards; i++) printf " h%d", i
    printf "\nloss %d%%\nrun %ds\nactor job at h0\n", loss, 600 + allowed
    print "  on status: add statuses 1"
    for (i = 1; i <= shards; i++) {
      printf "  traffic s%d scan every 10ms from %ds until %ds\n", i, 5 * i - 5, 5 * i
    }
    for (i = 1; i <= shards; i++) printf "actor s%d at h%d pinned\n", i, i
    print "actor boss at home pinned\n  traffic job status at 10m"
  }' > scenario

  for seed in $(seq 100); do
    "$PROGRAM" scenario --seed "$seed" > out
    grep -q 'statuses=1$' out || { echo "$1 shards, seed $seed: not handled in $3s"; exit 1; }
  done
}

check 60 20 60
check 12 50 300
