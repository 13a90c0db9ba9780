#!/bin/sh
# Updating the leading proposer mustn't stall a field that resets often, where the rest can vote.
set -eu

code=0
for arguments in '0:15 --update 0@2' '0:15 --update 0@10' '0:15 --update 0@100' '--update 95@10'; do
  "$PROGRAM" --resets 0.1 --runs 100 $arguments > survey || test $? = 1
  settled=$(awk '/ of 100 runs settled/ { print $1 }' survey)
  test "$settled" -ge 95 || { echo "$arguments: only $settled of 100 runs settled"; code=1; }
done

exit "$code"
