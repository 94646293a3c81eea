#!/bin/sh
# Runs the built program, $PROGRAM, on drafts of 2,000 ends and 2,000 picks, for a loom of 8 shafts
# and 10 treadles. Each has to get its answer in seconds. The hardest are those whose sheds each raise
# about six shafts, since there are so many ways to make them. The drafts are the same on every run.
set -eu
. "$(dirname "$0")/helpers.sh"

# Writes a draft with $1 different sheds, each of which raises from $2 to $3 shafts.
make_draft() {
  awk_with_random 'BEGIN {
    for (bits = 1; bits < 256; bits++) {
      lift = ""
      for (shaft = 1; shaft <= 8; shaft++) if (int(bits / 2 ^ (shaft - 1)) % 2) lift = lift "+" shaft
      if (length(lift) >= 2 * low && length(lift) <= 2 * high) pool[count++] = substr(lift, 2)
    }

    seed = sheds
    for (at = 0; at < sheds; at++) {
      other = below(count)
      chosen[at] = pool[other]
      pool[other] = pool[--count]
    }

    print "threading: 1 2 3 4 5 6 7 8 x250"
    for (pick = 0; pick < 2000; pick++) print "liftplan:", chosen[pick % sheds]
  }' -v sheds="$1" -v low="$2" -v high="$3"
}

for kind in '10 1 8' '12 6 6' '16 6 6' '17 6 6' '22 6 6' '28 6 6' '37 6 8' '36 1 2' '14 4 4' \
    '18 5 6' '25 5 5' '55 5 7' '255 1 8'; do
  make_draft $kind > draft
  answer_within 20 "there are too few treadles for its ${kind%% *} different sheds" \
    "the sheds $kind" --shafts 8 --treadles 10

  # The draft that's printed, read back in, gives the original's picture and no warning.
  "$PROGRAM" draft --shafts 8 | picture_on > cloth
  draft_on < page | "$PROGRAM" --shafts 8 > again
  picture_on < again | cmp - cloth >&2
  test "$(grep -c '^Check' again)" -eq 0
  test "$(grep -c '^tieup:' page)" -le 10
done > answers

test "$(grep -c fits answers)" -ge 8
test "$(grep -c refused answers)" -ge 3
