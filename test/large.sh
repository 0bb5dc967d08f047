#!/bin/sh
# Sends a very long profile through the built program, $PROGRAM, and loses a third of its packets.
set -eu

samples=${SAMPLES:-300000}
cat > profile <<END
report profile {
  cycle: 0..1023
  levels: repeat 0..$samples of {
    index: 0..$samples
    temperature: -2.5..40 step 0.001 or missing
  }
}
END

awk -v samples="$samples" 'BEGIN {
  print "{\"profile\": {\"cycle\": 7, \"levels\": ["
  for (i = 0; i < samples; i++) {
    temperature = i % 11 == 0 ? "null" : sprintf("%d.%03d", i % 40, i % 997)
    printf "%s{\"index\": %d, \"temperature\": %s}\n", i ? "," : "", i, temperature
  }
  print "]}}"
}' > report

levels_in() { grep -o '{"index[^}]*}' "$1"; }

levels_in report > sent

# Checks the size of each line in the file packets, and what they decode to with and without loss.
check_delivery() {
  awk 'length($0) > 2 * 340 { exit 1 }' packets
  "$PROGRAM" trial schema report | tail -n 1 | grep -q 'each packet decodes alone'

  sort packets | "$PROGRAM" unpack schema > whole
  levels_in whole | cmp - sent

  # Each sample that arrives is unchanged, and the marks for the lost ones put it in its place.
  awk 'NR % 3 != 1' packets | "$PROGRAM" unpack schema > partial
  awk -v samples="$samples" '
    NR == FNR { sent[NR - 1] = $0; next }
    /\$lost/ { at += $2; next }
    /"index"/ { if (index($0, sent[at++]) == 0) exit 1; arrived++ }
    END { if (at != samples || arrived < 0.66 * samples || arrived > 0.67 * samples) exit 1 }
  ' sent partial
}

for heading in 'packet 340 bytes' 'packet 340 bytes checked'; do
  { echo "$heading"; cat profile; } > schema

  # This is the largest report that the schema allows, so it takes exactly the worst case.
  "$PROGRAM" pack schema report > packets
  worst=$("$PROGRAM" layout schema | awk '/^worst case/ { gsub(",", "", $3); print $3 }')
  [ "$(wc -l < packets)" -eq "$worst" ]
  check_delivery
done

# A copy of each checked packet comes first with one bit flipped, and changes nothing.
awk '{
  at = NR % length($0) + 1
  flipped = substr("1032547698badcfe", index("0123456789abcdef", substr($0, at, 1)), 1)
  print substr($0, 1, at - 1) flipped substr($0, at + 1)
  print
}' packets > noisy
code=0
"$PROGRAM" unpack schema noisy > kept 2> skipped || code=$?
[ "$code" -eq 1 ]
cmp whole kept
[ "$(grep -c 'its check is wrong' skipped)" -eq "$worst" ]

# With changes, most readings are short. Those around a null and a jump in temperature aren't.
sed -e '/index:/s/$/ change 1..1/' -e '/temperature:/s/$/ change 1..1.001/' profile > changing
for heading in 'packet 340 bytes' 'packet 340 bytes checked'; do
  { echo "$heading"; cat changing; } > schema
  "$PROGRAM" pack schema report > packets
  count=$(wc -l < packets)
  [ "$count" -lt $((worst / 4)) ]
  "$PROGRAM" trial schema report | grep -qx ".*index: $((samples - count)) of $samples sent as changes"
  check_delivery
done

# A fill in place of each null gives the same packets, which can be unpacked with another fill.
sed 's/null/-999.90/' report > filled
"$PROGRAM" pack --fill -999.9 schema filled | cmp - packets
"$PROGRAM" trial --fill -999.9 schema filled | tail -n 1 | grep -q 'each packet decodes alone'
"$PROGRAM" unpack --fill "$samples" schema packets > refilled
sed "s/null/$samples/" whole | cmp - refilled

# No level has that index. The very last has the one before, which rules it out as a fill.
code=0
"$PROGRAM" unpack --fill $((samples - 1)) schema packets > refilled 2> refused || code=$?
[ "$code" -eq 2 ]
[ ! -s refilled ]
grep -q 'a real reading of profile.levels.index' refused

# One small packet may speak of billions of samples, and mustn't cost memory for each of them.
echo 'packet 8 bytes report r { x: repeat 4294967295 of 0..255 }' > vast
"$PROGRAM" layout vast | grep -q 'worst case: 1,431,655,765 packets'
echo fffffffe4a80 | "$PROGRAM" unpack vast | tr -d ' \n' > last
[ "$(cat last)" = '[{"r":{"x":[{"$lost":4294967294},42]}}]' ]
