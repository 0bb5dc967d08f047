#!/bin/sh
# Times the built program, $PROGRAM, on many small reports and a very wide schema.
set -eu
. "$(dirname "$0")/helpers.sh"

# Usage: wide_schema KINDS SHAPE
# Prints so many kinds of report, each with an id and a repeat of 20 fields of this shape.
wide_schema() {
  fields=$(list_of 20 " vNUMBER: $2")
  echo 'packet 100 bytes'
  for kind in $(seq 0 $(($1 - 1))); do
    echo "report k$kind { id: 0..99999, s: repeat 0..9 of {$fields } }"
  done
}

# Usage: small_reports KINDS VALUE
# Prints 100,000 reports of so many kinds, each with one sample that has this value in every field.
small_reports() {
  fields=$(list_of 20 "\"vNUMBER\":$2")
  write_reports 100000 '{"kKIND":{"id":NUMBER,"s":[{'"$fields"'}]}}' "$1"
}

# Usage: expect_similar_time SCHEMA INPUT OTHER_SCHEMA OTHER_INPUT COMMAND...
# Runs a command on the first two files and then on the others, which mustn't take much longer. The
# margin allows for a busy machine. The second run's output is left in the file out.
expect_similar_time() {
  schema=$1 input=$2 other_schema=$3 other_input=$4
  shift 4
  start=$(date +%s)
  "$PROGRAM" "$@" "$schema" "$input" > out
  limit=$((3 * ($(date +%s) - start) + 5))
  timeout "$limit" "$PROGRAM" "$@" "$other_schema" "$other_input" > out ||
    { echo "$*: failed or took over $limit s"; exit 1; }
}

# A trial takes little longer with changes than without.
wide_schema 500 '0..255' > in_full
wide_schema 500 '0..255 change 0..1' > changing
small_reports 500 7 > reports
expect_similar_time in_full reports changing reports trial
[ "$(grep -c ': 0 of 1 sent as changes$' out)" -eq 2000000 ]
[ "$(tail -n 2 out | head -n 1)" = 'k499.s.v19: 0 of 1 sent as changes' ]

# No command's work on a report grows with the readings of the other kinds, whatever their shape.
while IFS='|' read -r shape value; do
  echo "with fields of $shape"
  wide_schema 1 "$shape" > narrow
  wide_schema 500 "$shape" > wide
  small_reports 1 "$value" > reports
  "$PROGRAM" pack narrow reports > narrow.hex
  "$PROGRAM" pack wide reports > wide.hex
  expect_similar_time narrow reports wide reports pack --fill -1
  expect_similar_time narrow narrow.hex wide wide.hex unpack --fill -1
  expect_similar_time narrow narrow.hex wide wide.hex unpack --each --fill -1
  expect_similar_time narrow reports wide reports trial --fill -1
done <<'END'
repeat 0..1 of 0..255 or missing|[null]
optional choice { a, b: 0..255 or missing change 0..1 }|{"b":7}
END
