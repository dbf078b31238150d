#!/bin/sh
# $PROGRAM can't be led out of the paths that it was given. The simulator doesn't apply the limits in
# package.stet, so this needs the built program.
set -eu

wait_for() {
  for _ in $(seq 300); do
    if "$@"; then return; fi
    sleep 0.1
  done
  echo "still not true: $*"
  cat err
  exit 1
}

curve() { printf 'tool,A\ncycle,%s\ntorque,angle\n2500,9000\nsamples,1\n' "$1"; }

echo '{"A": {"torque": {"min": 2400, "max": 2600}, "angle": {"min": 8000, "max": 10000}}}' > tools
mkdir -p in/station archive private
curve 1 > in/a
curve 2 > private/a
timeout 100 "$PROGRAM" --tools tools --results results --archive archive in in/station 2> err &
watcher=$!
trap 'kill $watcher 2> /dev/null || true' EXIT
wait_for test ! -e in/a

# Whoever can write to one export folder swaps another, which is inside it, for a link.
ln -s ../private in/link
rmdir in/station
mv in/link in/station
wait_for grep -q "can't watch a folder.*denied" err
curve 2 | cmp - private/a
test "$(wc -l < results)" = 1

# A link in the archive doesn't lead out of it either.
mv archive/A archive/old
ln -s ../private archive/A
curve 3 > in/b
wait_for grep -q "can't take a file.*denied" err
test "$(ls -A private)" = a
curve 3 | cmp - in/b
