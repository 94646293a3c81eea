#!/bin/sh
# Runs the built program, $PROGRAM, on summer and winter that's turned over, for 12 shafts and 14
# treadles. That takes far too long to wait for, so she has to be told while it's still searching.
set -eu

for block in $(seq 3 12); do
  others=$(seq 3 12 | grep -vx "$block" | paste -sd+ -)
  echo "threading: 1 $block 2 $block"
  echo "liftplan: 1+2 1+$others $block+$others 2+$others"
done > draft

timeout 5 "$PROGRAM" draft --shafts 12 --treadles 14 > page 2> err || true
test "$(grep -c 'may take long.*--treadles.*lift plan' err)" -eq 1
