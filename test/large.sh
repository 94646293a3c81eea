#!/bin/sh
# Runs the built program, $PROGRAM, on a draft of 2,000 ends and 2,000 picks. Its 32 shafts rise in
# pairs, so 16 would do, but 8 of those have too many ends for 130 heddles.
set -eu
. "$(dirname "$0")/helpers.sh"

awk 'BEGIN {
  for (end = 0; end < 2000; end++) print "threading:", end < 1600 ? end % 32 + 1 : end % 8 + 1
  for (pick = 0; pick < 2000; pick++) {
    a = pick % 16 + 1
    b = int(pick / 16) % 16 + 1
    print "liftplan:", a "+" (a + 16) "+" b "+" (b + 16)
  }
}' > draft

"$PROGRAM" draft --shafts 16 > reduced
grep -qF 'It fits, on 16 shafts.' reduced
picture_on < reduced > cloth
test "$(grep -c '█\|·' cloth)" -eq $((34 * 2000 + 1))  # 34 panels, and the heading

# Prints a line for each end of a page's threading.
ends_on() { sed -n 's/^threading:\(.*\)#.*/\1/p' | tr -s ' ' '\n' | grep .; }

join_panels() {
  picture_on |
    awk '/^ *[0-9]+ / { row[$1] = row[$1] $2 } END { for (p = 1; p in row; p++) print row[p] }'
}

# Joined up again, the panels are the cloth that awk weaves from the draft.
join_panels < cloth > joined
awk '$1 == "threading:" { shaft[ends++] = $2 }
$1 == "liftplan:" {
  split("", is_up)
  for (n = split($2, lift, "+"); n > 0; n--) is_up[lift[n]] = 1
  for (end = 0; end < ends; end++) printf "%s", (shaft[end] in is_up) ? "█" : "·"
  print ""
}' draft | cmp - joined

"$PROGRAM" draft --shafts 24 --heddles 130 > even
grep -qF 'It fits, on 24 shafts: 16 for the cloth, and 8 more' even

# Every shaft is different, and only four can hold the 150 ends of a crowded one.
"$PROGRAM" draft --shafts 24 --heddles "$(seq -s, 70 4 162)" > uneven
grep -qF 'It fits, on 20 shafts' uneven

for page in even uneven; do
  # The table of heddles counts the threading that's printed below it.
  sed -n '/^Shaft/,/^$/p' "$page" | awk '$2 + 0 > 0 { print $1, $2 }' > table
  ends_on < "$page" | sort -n | uniq -c | awk '{ print $2, $1 }' | cmp - table

  # The draft that's printed can be read again, and gives the same picture.
  draft_on < "$page" | "$PROGRAM" --shafts 16 > again
  picture_on < again | cmp - cloth
done

# With a floating selvage on each side and a mistyped end, the rest of the cloth stays as it was.
{ echo 'threading: f'; cat draft; echo 'threading: 99 f'; } > edged
"$PROGRAM" edged --shafts 24 --heddles 130 > warned
test "$(grep '^Check' warned)" = 'Check your draft: shaft 99 has ends but never rises.'
sed 's/.*/|&·|/' joined > edged_cloth
join_panels < warned | cmp - edged_cloth

draft_on < warned | "$PROGRAM" --shafts 16 > again
test "$(grep -c '^Check' again)" -eq 0
join_panels < again | cmp - edged_cloth

# On 16 shafts, with every other number skipped, none can be saved. So each end stays where it is.
awk '$1 == "threading:" { print $1, ($2 - 1) % 16 * 2 + 2 }
$1 == "liftplan:" { split($2, lift, "+"); print $1, 2 * lift[1] "+" 2 * lift[3] }' draft > skipping
"$PROGRAM" skipping --shafts 32 --heddles 150 > kept
grep -qF 'It fits, on 16 shafts.' kept
sed -n 's/^threading: //p' skipping > hers
ends_on < kept | cmp - hers
join_panels < kept | cmp - joined
