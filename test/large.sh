#!/bin/sh
# Sends a very long profile through the built program, $PROGRAM. The scenes are listed at the end.
set -eu
. "$(dirname "$0")/helpers.sh"

samples=${SAMPLES:-300000}
report=$PWD/report
sent=$PWD/sent

# Usage: profile_schema HEADING
profile_schema() {
  cat <<END
$1
report profile {
  cycle: 0..1023
  levels: repeat 0..$samples of {
    index: 0..$samples
    temperature: -2.5..40 step 0.001 or missing
  }
}
END
}

# Usage: changing_schema HEADING
changing_schema() {
  profile_schema "$1" | sed -e '/index:/s/$/ change 1..1/' -e '/temperature:/s/$/ change 1..1.001/'
}

# Prints the largest report that those schemas allow.
largest_report() {
  awk -v samples="$samples" 'BEGIN {
    print "{\"profile\": {\"cycle\": 7, \"levels\": ["
    for (i = 0; i < samples; i++) {
      temperature = i % 11 == 0 ? "null" : sprintf("%d.%03d", i % 40, i % 997)
      printf "%s{\"index\": %d, \"temperature\": %s}\n", i ? "," : "", i, temperature
    }
    print "]}}"
  }'
}

levels_in() { grep -o '{"index[^}]*}' "$1"; }

worst_case_of() { "$PROGRAM" layout "$1" | awk '/^worst case/ { gsub(",", "", $3); print $3 }'; }

# Usage: check_delivery SCHEMA PACKETS
# Checks the packets' sizes, and what they decode to, with all of them and with a third lost.
check_delivery() {
  awk 'length($0) > 2 * 340 { exit 1 }' "$2"
  "$PROGRAM" trial "$1" "$report" | tail -n 1 | grep -q 'each packet decodes alone'

  sort "$2" | "$PROGRAM" unpack "$1" > whole
  levels_in whole | cmp - "$sent"

  # Each sample that arrives is unchanged, and the marks for the lost ones put it in its place.
  awk 'NR % 3 != 1' "$2" | "$PROGRAM" unpack "$1" > partial
  awk -v samples="$samples" '
    NR == FNR { sent[NR - 1] = $0; next }
    /\$lost/ { at += $2; next }
    /"index"/ { if (index($0, sent[at++]) == 0) exit 1; arrived++ }
    END { if (at != samples || arrived < 0.66 * samples || arrived > 0.67 * samples) exit 1 }
  ' "$sent" partial
}

largest_report_takes_the_worst_case() {
  profile_schema "$1" > schema
  "$PROGRAM" pack schema "$report" > packets
  [ "$(wc -l < packets)" -eq "$(worst_case_of schema)" ]
  check_delivery schema packets
}

# A copy of each checked packet comes first with one bit flipped.
flipped_copies_change_nothing() {
  profile_schema 'packet 340 bytes checked' > schema
  "$PROGRAM" pack schema "$report" > packets
  "$PROGRAM" unpack schema packets > whole
  awk '{
    at = NR % length($0) + 1
    flipped = substr("1032547698badcfe", index("0123456789abcdef", substr($0, at, 1)), 1)
    print substr($0, 1, at - 1) flipped substr($0, at + 1)
    print
  }' packets > noisy

  expect_exit 1 "$PROGRAM" unpack schema noisy
  cmp whole out
  [ "$(grep -c 'its check is wrong' err)" -eq "$(worst_case_of schema)" ]
}

# Most readings are short. Those around a null and a jump in temperature aren't.
changes_save_most_packets() {
  profile_schema "$1" > in_full
  changing_schema "$1" > schema
  "$PROGRAM" pack schema "$report" > packets
  count=$(wc -l < packets)
  [ "$count" -lt $(($(worst_case_of in_full) / 4)) ]
  "$PROGRAM" trial schema "$report" |
    grep -qx ".*index: $((samples - count)) of $samples sent as changes"
  check_delivery schema packets
}

# A fill in place of each null gives the same packets, which can be unpacked with another fill.
fills_stand_in_for_null() {
  changing_schema 'packet 340 bytes checked' > schema
  "$PROGRAM" pack schema "$report" > packets
  sed 's/null/-999.90/' "$report" > filled
  "$PROGRAM" pack --fill -999.9 schema filled | cmp - packets
  "$PROGRAM" trial --fill -999.9 schema filled | tail -n 1 | grep -q 'each packet decodes alone'

  # No level has this index.
  expect_exit 0 "$PROGRAM" unpack --fill "$samples" schema packets
  "$PROGRAM" unpack schema packets | sed "s/null/$samples/" | cmp - out
}

last_reading_rules_out_a_fill() {
  changing_schema 'packet 340 bytes checked' > schema
  "$PROGRAM" pack schema "$report" > packets
  expect_exit 2 "$PROGRAM" unpack --fill $((samples - 1)) schema packets
  [ ! -s out ]
  expect_text err 'a real reading of profile.levels.index'
}

# One small packet may speak of billions of samples.
lost_samples_cost_no_memory() {
  echo 'packet 8 bytes report r { x: repeat 4294967295 of 0..255 }' > schema
  "$PROGRAM" layout schema | grep -q 'worst case: 1,431,655,765 packets'
  echo fffffffe4a80 | "$PROGRAM" unpack schema | tr -d ' \n' > last
  [ "$(cat last)" = '[{"r":{"x":[{"$lost":4294967294},42]}}]' ]
}

# Runs a function in a folder and a shell of its own, so that it can't lean on another scene.
scene() {
  echo "$*"
  (cd "$(mktemp -d ./scene.XXXXXX)"; "$@")
}

largest_report > "$report"
levels_in "$report" > "$sent"

for heading in 'packet 340 bytes' 'packet 340 bytes checked'; do
  scene largest_report_takes_the_worst_case "$heading"
  scene changes_save_most_packets "$heading"
done
scene flipped_copies_change_nothing
scene fills_stand_in_for_null
scene last_reading_rules_out_a_fill
scene lost_samples_cost_no_memory
