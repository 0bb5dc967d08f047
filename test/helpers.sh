# Functions that the scripts in test/ and slow/ share. This has no #! line, so it isn't run as a test.

# Usage: expect_exit CODE COMMAND...
# Runs the command, saves what it prints in the files out and err, and checks its exit code.
expect_exit() {
  expected_code=$1
  shift
  actual_code=0
  "$@" > out 2> err || actual_code=$?
  if [ "$actual_code" != "$expected_code" ]; then
    echo "$*: expected exit code $expected_code, but got $actual_code: $(cat err)"
    exit 1
  fi
}

# Usage: expect_text FILE TEXT
expect_text() {
  grep -qF -- "$2" "$1" || { echo "expected '$2' in $1, but got: $(cat "$1")"; exit 1; }
}

# Replaces the first of a word in a text. The sub() of some awks slows down with each new replacement.
awk_replace='function replace(text, word, by,  at) {
  at = index(text, word)
  return at ? substr(text, 1, at - 1) by substr(text, at + length(word)) : text
}'

# Usage: list_of COUNT ITEM
# Prints so many items with commas between them. NUMBER in an item becomes its number, from 0.
list_of() {
  awk -v count="$1" -v item="$2" "$awk_replace"' BEGIN {
    for (i = 0; i < count; i++) printf "%s%s", i ? "," : "", replace(item, "NUMBER", i)
  }'
}

# Usage: write_reports COUNT REPORT [KINDS]
# Prints a JSON list of so many reports, one on each line. NUMBER in a report becomes its number,
# from 0, and KIND the remainder of that after dividing by KINDS.
write_reports() {
  awk -v count="$1" -v report="$2" -v kinds="${3:-1}" "$awk_replace"' BEGIN {
    for (i = 0; i < count; i++) {
      print (i ? "," : "[") replace(replace(report, "NUMBER", i), "KIND", i % kinds)
    }
    print "]"
  }'
}
