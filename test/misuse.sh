#!/bin/sh
# Checks that slips which could pass an unsafe lift don't compile in a project that uses the
# library. It runs in an empty folder.
set -eu

library=$(cd "$(dirname "$0")/.." && pwd)
stet new planner tool empty
cd planner
stet add "$library" cranes/liftcheck

failures=0

# Writes a module with the given code, and checks it.
compiles() {
  printf 'import cranes/liftcheck\n%s\n' "$1" > src/slip.stet
  stet check src/slip.stet > said 2>&1
}

fail() {
  printf '%s\n  %s\n' "$1" "$(tail -n 1 said)"
  failures=$((failures + 1))
}

# The error has to be the one that's named, so that a typo in the code can't pass for it.
expect_error() {
  if compiles "$2" || ! grep -q "slip.stet:[0-9:]* error: $1:" said; then
    fail "expected the error $1 for: $2"
  fi
}

# Expects that a value can't go in a field of one of the library's records.
expect_misfit() {
  expect_error type-mismatch \
    "pub fn slip(base: liftcheck.$1) -> liftcheck.$1 { liftcheck.$1 { ..base, $2 } }"
}

# Text that can't be read mustn't count as a limit or a boom length that was left out.
expect_misfit Lift 'site_limit: liftcheck.SiteLimit.read("85")'
expect_misfit Plan 'site_limit: liftcheck.SiteLimit.read("85")'
expect_misfit Plan 'boom: liftcheck.Length.read("20")'
expect_misfit Lift 'site_limit: :given(liftcheck.SiteLimit.read("85"))'
expect_misfit Plan 'site_limit: :given(liftcheck.SiteLimit.read("85"))'
expect_misfit Plan 'boom: :given(liftcheck.Length.read("20"))'

# Expects that none fits no field of a record, so no reader's failure does, whoever wrote it. The
# pattern only compiles if it has every field, so one that's added later has to be listed here.
expect_no_optionals() {
  record=$1
  shift
  pattern=$(printf '%s: _, ' "$@")
  compiles "pub fn all(base: liftcheck.$record) { liftcheck.$record { $pattern } = base }" \
    || fail "expected the fields of $record to be: $*"

  # A move is the exception. No reader returns one, and its two radii can't be none.
  for field in "$@"; do
    [ "$field" = move ] || expect_misfit "$record" "$field: none"
  done
}

expect_no_optionals Lift boom radius load hook rigging site_limit
expect_no_optionals Plan load hook rigging boom move site_limit
expect_no_optionals Move pick set
expect_no_optionals SiteLimit percent
expect_no_optionals Length amount unit
expect_no_optionals Weight amount unit

# A report mustn't put one lift's or plan's answer above another, or above another chart's name.
expect_error arg-count 'pub fn slip(chart: liftcheck.Chart, first: liftcheck.Lift, second: liftcheck.Lift) -> Text {
  liftcheck.describe(chart, second, liftcheck.assess(chart, first))
}'
expect_error arg-count 'pub fn slip(chart: liftcheck.Chart, first: liftcheck.Plan, second: liftcheck.Plan) -> Text {
  liftcheck.describe_envelope(chart, second, liftcheck.survey(chart, first))
}'

# Nor can a caller reach the writers that do take an answer.
expect_error unknown-module 'import cranes/liftcheck/src/report'

[ "$failures" = 0 ]
