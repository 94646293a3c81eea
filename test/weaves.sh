#!/bin/sh
# Runs the built program, $PROGRAM, on standard weaves, for a loom of 8 shafts and 11 to 14 treadles.
# Each has to get its answer in seconds.
set -eu
. "$(dirname "$0")/helpers.sh"

# Fits the file `draft`, whose name is $1, to $2 treadles, and saves what's printed in `page`.
fit() {
  answer_within 30 'there are too few treadles' "$1 on $2 treadles" \
    --shafts 8 --treadles "$2" > /dev/null
}

cat > draft <<END
threading: 1 3 2 3 1 4 2 4 1 5 2 5 1 6 2 6 1 7 2 7 1 8 2 8
tieup: 1 2 3 4+5+6+7+8 4 3+5+6+7+8 5 3+4+6+7+8 6 3+4+5+7+8 7 3+4+5+6+8 8 3+4+5+6+7
treadling: 1+3 1+4 2+3 2+4 1+5 1+6 2+5 2+6 1+7 1+8 2+7 2+8
treadling: 1+9 1+10 2+9 2+10 1+11 1+12 2+11 2+12 1+13 1+14 2+13 2+14
END
fit taquete 14
grep -qxF 'It fits, on 8 shafts.' page
grep -qxF 'Treadles used: 14 of 14. Picks that take two feet: 24 of 24.' page
for treadles in 12 13; do
  fit taquete "$treadles"
  grep -qF 'too few treadles for its 24 different sheds' page
done

# Each argument is a pick, with a 1 for each of the eight shafts that it raises.
write_draft() {
  echo 'threading: 1 2 3 4 5 6 7 8'
  printf '%s\n' "$@" | awk '{
    lift = ""
    for (shaft = 1; shaft <= 8; shaft++) if (substr($0, shaft, 1) == 1) lift = lift "+" shaft
    print "liftplan:", substr(lift, 2)
  }'
}

# These take the pattern shafts that each block raises.
taquete() { for up; do down=$(echo "$up" | tr 01 10); echo "10$up 10$down 01$up 01$down"; done; }
summer_and_winter() { for up; do echo "11000000 10$up 00111111 01$up"; done; }

# This takes the first pick of each twill.
twills() { printf '%s\n' "$@" | awk '{ for (at = 9; at > 1; at--) print substr($0 $0, at, 8) }'; }

turned_over() { "$@" | tr 01 10; }

# Makes up $1 picks, each of which presses two of 14 made-up treadles.
made_up() {
  awk_with_random 'BEGIN {
    seed = picks
    for (at = 0; at < 14 * 8; at++) tied[at] = below(3) == 0
    while (picks > 0) {
      one = 8 * below(14); other = 8 * below(14); pick = ""
      for (at = 0; at < 8; at++) pick = pick (tied[one + at] || tied[other + at])
      if (pick ~ /1/) { print pick; picks-- }
    }
  }' -v picks="$1"
}

ones='100000 010000 001000 000100 000010 000001'
twos='110000 011000 001100 000110 000011 100001'
for weave in \
    "taquete $twos" \
    "taquete $ones $twos" \
    "summer_and_winter $ones $twos" \
    "turned_over summer_and_winter $ones $twos" \
    'twills 10000000 11000000 11100000 11110000 11111000 11111100 11111110' \
    'twills 11100000 11110000 11111000' \
    'twills 11010000 11100100 11000000 10101010' \
    'made_up 30' 'made_up 60' 'made_up 200'; do
  write_draft $($weave) > draft
  for treadles in 11 12 13 14; do fit "$weave" "$treadles"; done
  case "$weave" in made_up*) grep -q '^It fits' page ;; esac
done
