#!/bin/sh
# Runs the built program, $PROGRAM, with too little memory for the guild's code to draw the cloth.
set -eu

printf 'threading: 1 2 3 4 x2500\nliftplan: 1+2 2+3 3+4 4+1 x2500\n' > twill

# It makes no difference whether the draft fits.
for shafts in 4 3; do
  code=0
  STET_FOREIGN_MB=50 "$PROGRAM" twill --shafts "$shafts" > out 2> err || code=$?
  test "$code" -eq 3 || { echo "expected exit code 3, but got $code: $(cat err)"; exit 1; }
  test ! -s out
  test "$(tail -n 1 err)" = "rethread: the guild's code couldn't check the cloth"
done
