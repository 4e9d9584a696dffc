#!/bin/sh
# Checks that an audit's work grows about as fast as its number of moves. It goes by the work that
# `stet eval` counts, which doesn't depend on how fast or busy the machine is.
set -eu

status=0

# Takes a call from tests/helpers/shapes.tests, with BITS for its size, and a size to start from.
# With 16 times the states, a move may take up to 3 times the work. Quadratic work would approach 16
# times.
check() {
  small=$2 large=$(($2 + 4))
  stet eval tests/helpers/shapes.tests --cost "$(echo "$1" | sed "s/BITS/each($small, $large)/")" |
    awk -v call="$1" -v small="$small" -v large="$large" '
      $2 == "=>" { moves[$1] = $3 + 0 }
      $1 == "cost" { work[$3 + 0] = $4 + 0 }
      END {
        if (!(moves[small] && moves[large] && work[small] && work[large])) {
          print call ": no result"
          exit 1
        }

        growth = (work[large] / moves[large]) / (work[small] / moves[small])
        printf "%s: %.1f times the work for each move\n", call, growth
        exit (growth > 3)
      }' || status=1
}

check 'audit_and_count_flips_and_restart(BITS)' 10
for layout in cube line; do
  for weights in even by_cost; do
    for hub in no_hub inward outward; do
      check "audit_and_count_shape(BITS, :$layout, :$weights, :$hub)" 10
    done
  done
done

check 'audit_and_count_only_adds(BITS)' 12
for layout in cube line; do
  for span in 1 3; do
    for is_needed in false true; do
      check "audit_and_count_one_way(BITS, :$layout, $span, $is_needed)" 12
    done
  done
done

for detour in state ring funnel diamond bypass; do
  check "audit_and_count_busy_detours(BITS, :$detour, 1, :sampler)" 13
  for busy_count in 1 128; do
    check "audit_and_count_busy_detours(BITS, :$detour, $busy_count, :plain)" 13
  done
done

# These have too many states for their shares to be solved for, which is cubic.
for weights in even by_cost; do
  for hub in no_hub inward outward; do
    check "audit_and_count_sampler(BITS, :line, :$weights, :$hub)" 12
  done
done

exit $status
