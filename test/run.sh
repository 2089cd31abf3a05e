#!/bin/sh
# Tests the output and exit codes of the built program, $PROGRAM. It runs in an empty folder.
set -eu

# Runs a command, saves what it prints in the files out and err, and checks its exit code.
expect_exit() {
  expected_code=$1
  shift
  code=0
  "$@" > out 2> err || code=$?
  if [ "$code" != "$expected_code" ]; then
    echo "$*: expected exit code $expected_code, but got $code: $(cat err)"
    exit 1
  fi
}

expect_text() {
  grep -qF -- "$2" "$1" || { echo "expected '$2' in $1, but got: $(cat "$1")"; exit 1; }
}

# A chart of 1,000 by 1,000 entries, which is far larger than any real one.
awk 'BEGIN {
  print "length unit: m\nweight unit: kg\ninterpolation: permitted"
  printf "radius/boom"
  for (boom = 1; boom <= 1000; boom++) printf " %d", boom
  for (radius = 1; radius <= 1000; radius++) {
    printf "\n%d", radius
    for (boom = 1; boom <= 1000; boom++) printf " %d", 20000 - 10 * radius - boom
  }
}' > chart

lift() {
  "$PROGRAM" "$1" --boom 999.5m --radius 999.5m --hook 100kg --rigging 5kg --load "$2" ${3:+"$3"}
}

expect_exit 0 lift chart 8900.5kg
expect_text out 'ACCEPTED: the margin is 0 kg'

expect_exit 1 lift chart 8900.501kg
expect_text out 'REFUSED: overloaded by 0.001 kg'

expect_exit 1 lift chart 8900.5kg --limit=85%
expect_text out 'REFUSED: over the 85% limit by 1350.825 kg'

envelope() {
  expect_exit "$1" timeout 20 "$PROGRAM" "$2" --envelope --pick 1m --set "$3" \
    --load 9t --hook 990kg --rigging 10kg ${4:+"$4"}
}

envelope 0 chart 950m
expect_text out 'ENVELOPE: 500 of 1000 boom lengths will do'
expect_text out 'boom 500 m: 1 m to 950 m (overload); yes, least margin 0 kg at 950 m'
expect_text out 'boom 501 m: 1 m to 949.9 m (overload); no'

# The most work for an envelope: every other row is too weak, so each boom has 500 stretches.
awk 'BEGIN {
  print "length unit: m\nweight unit: kg\ninterpolation: permitted"
  printf "radius/boom"
  for (boom = 1; boom <= 1000; boom++) printf " %d", boom
  for (row = 1; row <= 1000; row++) {
    printf "\n%d", 99 * row
    for (boom = 1; boom <= 1000; boom++) printf " %d", row % 2 ? 20000 : 5000
  }
}' > zigzag

envelope 1 zigzag 99m
expect_text out 'boom 1000 m: 99 m to 165 m (overload), 231 m to 363 m (overload), '
expect_text out ', 98835 m to 98967 m (overload); no'

envelope 1 zigzag 99m --limit=80%
expect_text out 'boom 1000 m: 99 m to 148.5 m (limit), 247.5 m to 346.5 m (limit), '

expect_exit 2 lift missing 1t
expect_text err 'no such file or folder'

expect_exit 0 "$PROGRAM" --help
expect_text out usage

to_full_disk() { "$@" > /dev/full; }

expect_exit 3 to_full_disk "$PROGRAM" --help
expect_text err "the help couldn't be written"
