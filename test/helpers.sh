# What the scripts in this folder share. It has no #! line, so it isn't run as a test itself.

# Runs an awk program that can call below(n), for a number from 0 to n - 1. The program sets `seed`
# first, and the same seed gives the same numbers in any awk. Options for awk follow the program.
awk_with_random() {
  awk_program=$1
  shift
  awk "$@" "function below(n) { seed = seed * 16807 % 2147483647; return seed % n } $awk_program"
}

# Usage: answer_within SECONDS REASON JOB OPTIONS...
# Fits the file `draft` to the loom that the options give, saves the page in `page`, and prints
# "fits" or "refused". A refusal's headline has to match the pattern REASON after "It won't fit: ".
# Anything else ends the script, with a message that names the job.
answer_within() {
  seconds=$1 reason=$2 job=$3
  shift 3
  code=0
  timeout "$seconds" "$PROGRAM" draft "$@" > page 2> err || code=$?
  case "$code $(head -n 1 page)" in
    "0 It fits, on "*) echo fits ;;
    "1 It won't fit: "$reason*) echo refused ;;
    *)
      echo "no answer in $seconds s (exit code $code) for $job: $(cat err)" >&2
      exit 1
      ;;
  esac
}

# These each read a page, and print one part of it.
picture_on() { sed -n '/^Cloth/,$p'; }
draft_on() { grep -E '^(threading|liftplan|tieup|treadling):'; }
