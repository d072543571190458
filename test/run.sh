#!/bin/sh
# Tests the exit codes of the built program, $PROGRAM. It runs in an empty folder.
set -eu

# Takes an exit code, some text that has to be printed, and the program's arguments.
expect_run() {
  expected_code=$1
  expected_text=$2
  shift 2
  code=0
  "$PROGRAM" "$@" > out 2>&1 || code=$?
  if [ "$code" != "$expected_code" ] || ! grep -qF -- "$expected_text" out; then
    echo "$*: expected exit code $expected_code and '$expected_text', but got $code: $(cat out)"
    exit 1
  fi
}

booths='"judges_per_booth": 1, "booths": [{"name": "Mold"}]'
echo "{$booths, \"judges\": [{\"name\": \"Ada\", \"limit\": 1}]}" > staffed.json
echo "{$booths, \"judges\": []}" > unstaffed.json

expect_run 0 'Ada: 1 booth (limit 1)' staffed.json
expect_run 1 'proven impossible' unstaffed.json
expect_run 2 'no such file or folder' missing.json
expect_run 2 'no such file or folder' staffed.json --from missing.json
expect_run 2 'must be at least 1' staffed.json --max-drafts 0
expect_run 0 usage --help

# A plan that couldn't be written mustn't look like a success.
if [ -w /dev/full ]; then
  code=0
  "$PROGRAM" staffed.json > /dev/full 2> out || code=$?
  [ "$code" = 4 ] || { echo "expected exit code 4 for a full disk, but got $code"; exit 1; }
fi
