#!/bin/sh
# Tests the output and exit codes of the built program, $PROGRAM. It runs in an empty folder.
set -eu
. "$(dirname "$0")/helpers.sh"

project=$(dirname "$0")/..

expect_exit 0 "$PROGRAM" layout "$project/examples/argo.schema"
diff "$project/test/expected/argo.layout" out

# Packets go through a pipe, and the second is lost on the way.
"$PROGRAM" pack "$project/examples/tiny.schema" "$project/examples/tiny.json" | sed 2d > arrived
expect_exit 0 "$PROGRAM" unpack "$project/examples/tiny.schema" < arrived
expect_text out '{"$lost": 2}'
expect_text out '{"depth": 0, "temperature": 18.92}'

echo 'not hex' >> arrived
expect_exit 1 "$PROGRAM" unpack "$project/examples/tiny.schema" arrived
expect_text err 'arrived:3: skipped this packet'
expect_text out '{"depth": 0, "temperature": 18.92}'

expect_exit 2 "$PROGRAM" layout missing
expect_text err 'no such file or folder'

to_full_disk() { "$@" > /dev/full; }
expect_exit 3 to_full_disk "$PROGRAM" pack "$project/examples/tiny.schema" "$project/examples/tiny.json"
expect_text err 'the output is incomplete'

expect_exit 0 "$PROGRAM" --help
expect_text out usage
