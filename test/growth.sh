#!/bin/sh
# Checks that an audit's work grows about as fast as its number of moves. It goes by the work that
# `stet eval` counts, which doesn't depend on how fast or busy the machine is.
set -eu

status=0

# Takes a call from tests/shapes.tests, with BITS for its size. With 16 times the states, a move may
# take up to 3 times the work. Work that's quadratic would approach 16 times.
check() {
  stet eval tests/shapes.tests --cost "$(echo "$1" | sed 's/BITS/each(10, 14)/')" | awk -v call="$1" '
    $2 == "=>" { moves[$1] = $3 }
    $1 == "cost" { work[$3 + 0] = $4 }
    END {
      if (!(moves[10] + 0 && moves[14] + 0 && work[10] && work[14])) { print call ": no result"; exit 1 }
      growth = (work[14] / moves[14]) / (work[10] / moves[10])
      printf "%s: %.1f times the work for each move\n", call, growth
      exit growth > 3
    }' || status=1
}

check 'flips_and_restart(BITS)'
for layout in cube line; do
  for weights in even by_cost; do
    for hub in no_hub inward outward; do
      check "shape(BITS, :$layout, :$weights, :$hub)"
    done
  done
done

exit $status
