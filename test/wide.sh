#!/bin/sh
# Times the built program, $PROGRAM, on many small reports and a very wide schema.
set -eu

# Writes so many kinds of report, each with an id and a repeat of 20 fields of this shape.
write_schema() {
  awk -v kinds="$1" -v shape="$2" 'BEGIN {
    for (i = 0; i < 20; i++) fields = fields " v" i ": " shape ","
    print "packet 100 bytes"
    for (i = 0; i < kinds; i++) print "report k" i " { id: 0..99999, s: repeat 0..9 of {" fields " } }"
  }'
}

# Writes 100,000 reports of so many kinds, each with one sample that has this value in every field.
write_reports() {
  awk -v kinds="$1" -v value="$2" 'BEGIN {
    for (i = 0; i < 20; i++) fields = fields (i ? "," : "") "\"v" i "\":" value
    for (i = 0; i < 100000; i++) {
      printf "%s{\"k%d\":{\"id\":%d,\"s\":[{%s}]}}\n", i ? "," : "[", i % kinds, i, fields
    }
    print "]"
  }'
}

# Runs a command with the schema in the file base, and then with the one in wide, which mustn't take
# much longer. The margin allows for a busy machine.
expect_similar_time() {
  input=$1
  shift
  start=$(date +%s)
  "$PROGRAM" "$@" base "base.$input" > out
  limit=$((3 * ($(date +%s) - start) + 5))
  timeout "$limit" "$PROGRAM" "$@" wide "wide.$input" > out ||
    { echo "$*: failed or took over $limit s"; exit 1; }
}

write_schema 500 '0..255' > base
write_schema 500 '0..255 change 0..1' > wide
write_reports 500 7 | tee base.json > wide.json
expect_similar_time json trial
[ "$(grep -c ': 0 of 1 sent as changes$' out)" -eq 2000000 ]
[ "$(tail -n 2 out | head -n 1)" = 'k499.s.v19: 0 of 1 sent as changes' ]

# No command's work on a report grows with the readings of the other kinds, whatever their shape.
while IFS='|' read -r shape value; do
  echo "with fields of $shape"
  write_schema 1 "$shape" > base
  write_schema 500 "$shape" > wide
  write_reports 1 "$value" | tee base.json > wide.json
  for schema in base wide; do "$PROGRAM" pack "$schema" "$schema.json" > "$schema.hex"; done
  expect_similar_time json pack --fill -1
  expect_similar_time hex unpack --fill -1
  expect_similar_time hex unpack --each --fill -1
  expect_similar_time json trial --fill -1
done <<'END'
repeat 0..1 of 0..255 or missing|[null]
optional choice { a, b: 0..255 or missing change 0..1 }|{"b":7}
END
