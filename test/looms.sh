#!/bin/sh
# Runs the built program, $PROGRAM, on made-up looms of 24 to 40 shafts whose heddles differ, with
# drafts that nearly fill them. Each has to get its answer in seconds. That the answer is right is
# proved, but how long it takes isn't. The looms are the same on every run.
set -eu
. "$(dirname "$0")/helpers.sh"

# Each line is a loom's shafts, their heddles, and the ends on each of the draft's shafts.
awk_with_random '
function between(low, high) { return low + below(high - low + 1) }

# Each shaft has from `low` to `high` bundles of heddles.
function make_loom(shafts, low, high, bundle,   at, heddles, count, total, loads, ends, is_even, share, shares) {
  for (at = 0; at < shafts; at++) {
    count = between(low, high) * bundle
    heddles = heddles (at ? "," : "") count
    total += count
  }

  loads = between(2, int(shafts * 2 / 3))
  ends = total * between(850, 1000) / 1000
  is_even = between(0, 1)
  for (at = 0; at < loads; at++) shares += share[at] = is_even ? 1 : between(30, 170)

  printf "%d %s", shafts, heddles
  for (at = 0; at < loads; at++) printf " %d", ends * share[at] / shares
  print ""
}

BEGIN {
  seed = 1
  for (shafts = 24; shafts <= 40; shafts += 8) {
    for (round = 0; round < 12; round++) {
      make_loom(shafts, 90, 110, 1)
      make_loom(shafts, 40, 160, 1)
      make_loom(shafts, 20, 80, 2)
      make_loom(shafts, 4, 16, 10)
      make_loom(shafts, 2, 8, 25)
    }
  }
}' > looms

while read -r shafts heddles loads; do
  shaft=0
  for ends in $loads; do
    shaft=$((shaft + 1))
    printf 'threading: %s x%s\nliftplan: %s\n' "$shaft" "$ends" "$shaft"
  done > draft

  answer_within 20 '*too few heddles' "the loads $loads on the heddles $heddles" \
    --shafts "$shafts" --heddles "$heddles"
done < looms > answers

# The drafts are near the edge of what fits, which is where the search is hard.
test "$(grep -c fits answers)" -ge 40
test "$(grep -c refused answers)" -ge 40
