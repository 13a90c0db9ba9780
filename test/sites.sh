#!/bin/bash
# A site of 10,000 sensors has to start, and give its coverage, within seconds whatever its shape.
set -eu

most_seconds=5

# Takes a shape's name, the x and y of sensor i as awk expressions, and a line of its coverage.
check() {
  local name=$1 x=$2 y=$3 expected=$4 TIMEFORMAT=%0U seconds
  awk "BEGIN {
    print \"name,x,y\"
    for (i = 0; i < 10000; i++) printf \"s%d,%.1f,%.1f\\n\", i, $x, $y
  }" > site.csv
  seconds=$({ time {
    "$PROGRAM" --site site.csv --range 100 --coverage > coverage || test $? = 1
    "$PROGRAM" --site site.csv --range 100 --slots 10 > report || test $? = 1
  }; } 2>&1)

  grep -qxF "$expected" coverage || { echo "$name: no line says '$expected'"; exit 1; }
  grep -qF 'and 9,990 more.' report || { echo "$name: the run didn't start"; exit 1; }
  ((seconds < most_seconds)) || { echo "$name took $seconds s of processor time"; exit 1; }
}

whole='No single loss cuts anyone off.'
check "a square" 'i % 100 * 60' 'int(i / 100) * 60' "$whole"
check "a ring" '150000 * cos(i * 0.00062832)' '150000 * sin(i * 0.00062832)' "$whole"
check "a line east, just in range" 'i * 100 + 0.1' 0 'Losing s4998 cuts off 4,998 sensors.'
check "a line north" 0 'i * 90' 'Losing s4999 leaves no majority.'
check "a shuffled diagonal" 'i * 7919 % 10000 * 60' 'i * 7919 % 10000 * -80' \
  'Losing s1 cuts off 2,080 sensors.'
check "a corner" '(i < 5000 ? i * 90 : 0)' '(i < 5000 ? 0 : (i - 4999) * 90)' \
  'Losing s0 leaves no majority.'
check "a square with one far away" '(i ? i % 100 * 60 : -1e30)' 'int(i / 100) * 60' 'Group of 1: s0'
check "sensors all alone" 'i * 1e20' 0 'No group is a majority.'
