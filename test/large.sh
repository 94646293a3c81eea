#!/bin/sh
# Runs the built program, $PROGRAM, on a draft of 2,000 ends and 2,000 picks. Its 32 shafts rise in
# pairs, so 16 would do, but 8 of those have too many ends for 130 heddles.
set -eu

awk 'BEGIN {
  for (end = 0; end < 2000; end++) print "threading:", end < 1600 ? end % 32 + 1 : end % 8 + 1
  for (pick = 0; pick < 2000; pick++) {
    a = pick % 16 + 1
    b = int(pick / 16) % 16 + 1
    print "liftplan:", a "+" (a + 16) "+" b "+" (b + 16)
  }
}' > draft

"$PROGRAM" draft --shafts 16 > reduced
grep -qF 'It fits, on 16 shafts.' reduced
sed -n '/^Cloth/,$p' reduced > cloth
test "$(grep -c '█\|·' cloth)" -eq $((34 * 2000 + 1))  # 34 panels, and the heading

"$PROGRAM" draft --shafts 24 --heddles 130 > even
grep -qF 'It fits, on 24 shafts: 16 for the cloth, and 8 more' even

# Every shaft is different, and only four can hold the 150 ends of a crowded one.
"$PROGRAM" draft --shafts 24 --heddles "$(seq -s, 70 4 162)" > uneven
grep -qF 'It fits, on 20 shafts' uneven

# The draft that's printed can be read again, and gives the same picture.
for page in even uneven; do
  grep -E '^(threading|liftplan):' "$page" | "$PROGRAM" --shafts 16 > again
  sed -n '/^Cloth/,$p' again | cmp - cloth
done
