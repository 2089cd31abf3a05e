#!/bin/sh
# Runs README.md's examples, and checks that each prints just what's shown. It runs in an empty
# folder.
set -eu

library=$(cd "$(dirname "$0")/.." && pwd)

# Saves each block of code in a file that's named for its language and its place, such as stet.1.
awk '/^```/ { file = length($0) > 3 ? substr($0, 4) "." ++count[$0] : ""; next }
  file { print > file }' "$library/README.md"

mkdir out
ln -s "$PROGRAM" out/liftcheck
ln -s "$library/charts" charts

sed "s|PATH|\"$library\"|" sh.1 | sh -eu
cp stet.1 planner/src/main.stet
cp stet.2 planner/src/narrowed.stet
(cd planner && stet check src/narrowed.stet)

# A console block is a command and then what it prints. A refusal exits with 1.
for example in console.*; do
  command=$(sed -n '1s/^\$ //p' "$example")
  if [ "$command" = "stet run" ]; then folder=planner; else folder=.; fi
  if grep -q '^REFUSED' "$example"; then expected_code=1; else expected_code=0; fi

  code=0
  (cd "$folder" && sh -c "$command") > printed || code=$?
  tail -n +2 "$example" | diff - printed
  [ "$code" = "$expected_code" ] || { echo "$command: exited with $code"; exit 1; }
done
