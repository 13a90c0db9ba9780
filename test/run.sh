#!/bin/sh
# Runs the built program, $PROGRAM, on a large field and on one with no majority. Then it audits ten
# stormy runs from their traces alone, five of them with updates.
set -eu

"$PROGRAM" --columns 50 --rows 50 1275:26 > large
grep -qF 'Change 0: channel 26, decided by 2,500 of 2,500' large

code=0
"$PROGRAM" --columns 4 --rows 1 --dead 2 --dead 3 > half || code=$?
test "$code" = 1
grep -qF 'Change 0: undecided' half

# Rebuilds the bits that each sensor can have seen, for each phase, change and ballot.
audit='
  function refuse(why) { print why ": " $0; failed = 1; exit 1 }
  { sensor = $4; kind = $6 " " $7 " " $8; bits = substr($10, length("voters=") + 1) }
  $6 ~ /^updated/ { back_in[sensor] = $2 + downtime; next }
  $2 + 0 < back_in[sensor] { refuse("acted while down for an update") }
  $5 == "sends" { sent_slot[sensor] = $2; sent_kind[sensor] = kind; sent_bits[sensor] = bits }
  $5 == "hears" && $6 != "a" {
    sender = $6 + 0
    if (sent_slot[sender] != $2) refuse("heard a packet that was not sent")
    if (sent_slot[sensor] == $2) refuse("listened while sending")
    for (id = 0; id < members; id++)
      if (substr(sent_bits[sender], id + 1, 1) == "1") seen[sensor, sent_kind[sender], id] = 1
  }
  $10 ~ /^voters=/ {
    count = 0
    for (id = 0; id < members; id++) {
      if (substr(bits, id + 1, 1) != "1") continue
      count++
      if (id != sensor && !seen[sensor, kind, id]) refuse("holds a bit that it never heard")
    }
  }
  $5 == "decides" {
    if ($6 != "accept" || 2 * count <= members) refuse("decided without a majority of acceptances")
    if (($7 in chosen) && chosen[$7] != $9) refuse("disagrees")
    chosen[$7] = $9
    decisions++
  }
  END { if (!failed && decisions != 3 * members) refuse("some decisions are missing") }
'

columns=10 rows=2 downtime=10

# Audits five seeds of a stormy field. Takes its updates, as one SENSOR@SLOT on each line.
audit_stormy_runs() {
  updates=$1
  for seed in 1 2 3 4 5; do
    "$PROGRAM" --columns "$columns" --rows "$rows" --downtime "$downtime" --fading 8 --resets 0.02 \
      --seed "$seed" --trace $(for update in $updates; do echo "--update $update"; done) \
      9:11,19:12 0:13,10:14,18:15 5:16 > trace
    last=$(awk 'END { print $2 + 0 }' trace)
    due=$(echo "$updates" | awk -F @ -v last="$last" 'NF && $2 <= last' | wc -l)
    test "$(grep -c -E 'is updated(, and abstains from change [0-2])?$' trace)" -eq "$due"
    awk -v members=$((columns * rows)) -v downtime="$downtime" "$audit" trace
  done
}

audit_stormy_runs ''

# A ranger walks nine sensors of one row twice. The other eleven are a majority.
walk=$(for stop in $(seq 0 17); do echo "$((9 - stop % 9))@$((15 + 20 * stop))"; done)
audit_stormy_runs "$walk"
