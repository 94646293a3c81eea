#!/bin/sh
# Runs the built program, $PROGRAM, on README.md's example, which has to run as it's shown.
set -eu
top="$(dirname "$0")/.."

# Checks that README.md has all of standard input as an indented block.
expect_shown() {
  block=$(sed 's/^./    &/')
  case "$(cat "$top/README.md")" in
    *"$block"*) ;;
    *) printf "README.md doesn't show:\n%s\n" "$block"; exit 1 ;;
  esac
}

"$PROGRAM" "$top/examples/point_twill.txt" --shafts 4 > page
test -s page
expect_shown < "$top/examples/point_twill.txt"
echo 'out/rethread examples/point_twill.txt --shafts 4' | expect_shown
expect_shown < page
