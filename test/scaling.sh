#!/bin/bash
# A run's time should follow its sensors and slots. So this runs 40,000 sensors for 10 slots in
# several ways, and refuses any that takes far more processor time than a plain square field.
set -eu

most_times_slower=5

# Prints how many milliseconds of processor time the program takes with these arguments.
milliseconds() {
  local TIMEFORMAT=%3U seconds
  seconds=$({ time "$PROGRAM" --slots 10 --maps 10 "$@" > output; } 2>&1)
  grep -q '^40,000 sensors' output && grep -q '^Not settled after 10 slots' output || return 1
  echo $((10#${seconds//[!0-9]/}))
}

square=$(milliseconds --columns 200 --rows 200)
code=0

check() {
  local name=$1 taken
  shift
  taken=$(milliseconds "$@")
  if ((taken > most_times_slower * square)); then
    echo "$name took $taken ms, where a plain square field took $square ms"
    code=1
  fi
}

for columns in 1 8 5000 40000; do
  check "a field $columns wide" --columns "$columns" --rows $((40000 / columns))
done

# Each list on the command line. This many rivals nearly fill the longest argument on Linux.
check "16,000 rivals" --columns 200 --rows 200 "$(seq -s , -f %g:1 0 15999)"
check "16,000 changes" --columns 200 --rows 200 $(seq -f %g:1 0 15999)
check "16,000 dead sensors" --columns 200 --rows 200 $(seq -f '--dead %g' 1 16000)
check "16,000 updates" --columns 200 --rows 200 $(seq -f '--update %g@5' 1 16000)

exit "$code"
