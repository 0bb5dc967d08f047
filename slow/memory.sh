#!/bin/sh
# Measures the peak memory of pack and trial. It needs GNU time, and is run by hand after `stet build`.
set -eu

project=$(cd "$(dirname "$0")/.." && pwd)
program=${PROGRAM:-$project/tmp/main}
folder=$(mktemp -d)
trap 'rm -r "$folder"' EXIT
cd "$folder"
code=0

# Writes COUNT reports. Each is OPENING with its number for %d, then ITEMS of ITEM in a list.
write_reports() {
  awk -v count="$1" -v opening="$2" -v items="$3" -v item="$4" 'BEGIN {
    for (i = 0; i < items; i++) list = list (i ? "," : "") item
    for (i = 0; i < count; i++) print (i ? "," : "[") sprintf(opening, i) "[" list "]}}"
    print "]"
  }' > reports
}

# Runs both commands on the files schema and reports, and notes any that reaches LIMIT megabytes.
expect_under() {
  for command in pack trial; do
    env time -f %M -o peak "$program" "$command" schema reports > out
    megabytes=$(($(cat peak) * 1024 / 1000000))
    verdict=ok
    [ "$megabytes" -lt "$1" ] || { verdict=FAILED; code=1; }
    echo "$verdict: $command took $megabytes MB of $1 for $2"
  done
}

cp "$project/examples/argo.schema" schema
write_reports 80000 '{"drift":{"float":%d,"cycle":1,"temperatures":' 240 4.25
expect_under 1000 '100 MB of drift reports'

echo 'packet 100 bytes report r { id: 0..99999, t: repeat 0..1000 of 0..9 }' > schema
write_reports 25000 '{"r":{"id":%d,"t":' 1000 7
expect_under 1000 '50 MB of one-digit samples'

exit "$code"
