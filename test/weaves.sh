#!/bin/sh
# Runs the built program, $PROGRAM, on standard weaves, for a loom of 8 shafts and 11 to 14 treadles.
# Each has to get its answer in seconds.
set -eu

# Fits the file `draft`, whose name is $1, to $2 treadles, and saves what's printed in `page`.
fit() {
  code=0
  timeout 30 "$PROGRAM" draft --shafts 8 --treadles "$2" > page 2> err || code=$?
  case "$code $(head -n 1 page)" in
    "0 It fits, on "* | "1 It won't fit: there are too few treadles"*) ;;
    *)
      echo "no answer in 30 s (exit code $code) for $1 on $2 treadles" >&2
      exit 1
      ;;
  esac
}

cat > draft <<END
threading: 1 3 2 3 1 4 2 4 1 5 2 5 1 6 2 6 1 7 2 7 1 8 2 8
tieup: 1 2 3 4+5+6+7+8 4 3+5+6+7+8 5 3+4+6+7+8 6 3+4+5+7+8 7 3+4+5+6+8 8 3+4+5+6+7
treadling: 1+3 1+4 2+3 2+4 1+5 1+6 2+5 2+6 1+7 1+8 2+7 2+8
treadling: 1+9 1+10 2+9 2+10 1+11 1+12 2+11 2+12 1+13 1+14 2+13 2+14
END
fit taquete 14
grep -qxF 'It fits, on 8 shafts.' page
grep -qxF 'Treadles used: 14 of 14. Picks that take two feet: 24 of 24.' page
for treadles in 12 13; do
  fit taquete "$treadles"
  grep -qF 'too few treadles for its 24 different sheds' page
done
