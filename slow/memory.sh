#!/bin/sh
# Measures the peak memory of pack and trial. It needs GNU time, and is run by hand after `stet build`.
set -eu

project=$(cd "$(dirname "$0")/.." && pwd)
. "$project/test/helpers.sh"
program=${PROGRAM:-$project/tmp/main}
folder=$(mktemp -d)
trap 'rm -r "$folder"' EXIT
cd "$folder"
code=0

# Runs both commands on the files schema and reports, and notes any that reaches LIMIT megabytes.
expect_under() {
  for command in pack trial; do
    env time -f %M -o peak "$program" "$command" schema reports > out
    megabytes=$(($(cat peak) * 1024 / 1000000))
    verdict=ok
    [ "$megabytes" -lt "$1" ] || { verdict=FAILED; code=1; }
    echo "$verdict: $command took $megabytes MB of $1 for $2"
  done
}

cp "$project/examples/argo.schema" schema
temperatures=$(list_of 240 4.25)
write_reports 80000 '{"drift":{"float":NUMBER,"cycle":1,"temperatures":['"$temperatures"']}}' > reports
expect_under 1000 '100 MB of drift reports'

echo 'packet 100 bytes report r { id: 0..99999, t: repeat 0..1000 of 0..9 }' > schema
write_reports 25000 '{"r":{"id":NUMBER,"t":['"$(list_of 1000 7)"']}}' > reports
expect_under 1000 '50 MB of one-digit samples'

# Whatever its samples are, a file of many reports needs under 15 times its size, as README.md says.
while IFS='|' read -r shape item; do
  echo "packet 100 bytes checked report r { id: 0..99999, t: repeat 0..1000 of $shape }" > schema
  write_reports 5000 '{"r":{"id":NUMBER,"t":['"$(list_of 1000 "$item")"']}}' > reports
  expect_under $((15 * $(wc -c < reports) / 1000000)) "$shape"
done <<'END'
0..9|7
0..9 change 0..1|7
0..9 or missing|null
-2..30 step 0.001|12.345
{ a: 0..9, b: 0..9 }|{"a":1,"b":2}
{ a: optional 0..9 }|{}
choice { a, b: 0..9 }|"a"
choice { a, b: 0..9 }|{"b":1}
repeat 0..3 of 0..9|[1,2,3]
END

# The limit is under 1 GiB.
padded_to() { printf '[]'; head -c $(($1 - 2)) /dev/zero | tr '\0' ' '; }
padded_to 1073741823 | "$program" pack schema
padded_to 1073741824 | "$program" pack schema 2>&1 | grep 'is too large'

exit "$code"
