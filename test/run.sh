#!/bin/sh
# Tests the output and exit codes of the built program, $PROGRAM. It runs in an empty folder.
set -eu

# Runs a command, saves what it prints in the files out and err, and checks its exit code.
expect_exit() {
  expected_code=$1
  shift
  code=0
  "$@" > out 2> err || code=$?
  if [ "$code" != "$expected_code" ]; then
    echo "$*: expected exit code $expected_code, but got $code: $(cat err)"
    exit 1
  fi
}

expect_text() {
  grep -qF -- "$2" "$1" || { echo "expected '$2' in $1, but got: $(cat "$1")"; exit 1; }
}

# A chart of 1,000 by 1,000 entries, which is far larger than any real one.
awk 'BEGIN {
  print "length unit: m\nweight unit: kg\ninterpolation: permitted"
  printf "radius/boom"
  for (boom = 1; boom <= 1000; boom++) printf " %d", boom
  for (radius = 1; radius <= 1000; radius++) {
    printf "\n%d", radius
    for (boom = 1; boom <= 1000; boom++) printf " %d", 20000 - 10 * radius - boom
  }
}' > chart

lift() {
  "$PROGRAM" "$1" --boom 999.5m --radius 999.5m --hook 100kg --rigging 5kg --load "$2"
}

expect_exit 0 lift chart 8900.5kg
expect_text out 'ACCEPTED: the margin is 0 kg'

expect_exit 1 lift chart 8900.501kg
expect_text out 'REFUSED: overloaded by 0.001 kg'

expect_exit 2 lift missing 1t
expect_text err 'no such file or folder'

expect_exit 0 "$PROGRAM" --help
expect_text out usage
