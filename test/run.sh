#!/bin/sh
# Tests the built program, $PROGRAM, with real files, watches and signals. It runs in an empty folder.
set -eu

# Waits up to eight seconds for a command to pass. That's less than the time between two scans, so
# the watch has to have reported the file.
wait_for() {
  for _ in $(seq 80); do
    if "$@"; then return; fi
    sleep 0.1
  done
  echo "still not true: $*"
  cat err
  exit 1
}

# curve CYCLE TORQUE
curve() { printf 'tool,NR-1\ncycle,%s\ntorque,angle\n10,20\n%s,9000\nsamples,2\n' "$1" "$2"; }
has_verdict() { grep -q "\"cycle\":$1,\"verdict\":\"$2\"" results; }
is_empty() { [ -z "$(ls -A "$1")" ]; }

echo '{"NR-1": {"torque": {"min": 2400, "max": 2600}, "angle": {"min": 8000, "max": 10000}}}' > tools
mkdir one two
curve 1 2400 > one/waiting
timeout 60 "$PROGRAM" --tools tools --results results --archive archive --settle 100ms one two 2> err &
watcher=$!
trap 'kill $watcher 2> /dev/null || true' EXIT
wait_for grep -qs verdict err
has_verdict 1 pass

# A slow writer, whose file is renamed while it's open.
exec 3> two/slow.tmp
curve 2 2601 | head -n 4 >&3
sleep 0.3
mv two/slow.tmp two/slow.csv
curve 2 2601 | tail -n 2 >&3
exec 3>&-
wait_for has_verdict 2 fail

# A wrong count, which the controller then corrects.
curve 3 2600 | sed 's/samples,2/samples,3/' > one/short
wait_for grep -q 'counts 3 samples, but it holds 2' err
curve 3 2600 > one/short
wait_for has_verdict 3 pass

# A failed joint can't be rewritten into a pass.
curve 2 2500 > one/again
wait_for grep -q 'repeated cycle' err

# A name that isn't text, and one that's as long as a name can be.
curve 4 2500 > "$(printf 'one/\377\n-x')"
curve 5 2500 > "one/$(printf '%0255d' 0)"
wait_for has_verdict 4 pass
wait_for has_verdict 5 pass
wait_for is_empty one
wait_for is_empty two

# Linux reports a new modification time as a write, and no close follows it.
curve 8 2500 > one/dated
touch -c -m one/dated
wait_for has_verdict 8 pass

# A pipe doesn't hang it, and a link isn't followed.
mkfifo one/pipe
curve 6 2500 > outside
ln -s ../outside one/link
curve 7 2500 > one/last
wait_for has_verdict 7 pass

kill -TERM $watcher
status=0
wait $watcher || status=$?
trap - EXIT
test $status = 143  # This is how the shell reports SIGTERM.
test "$(wc -l < results)" = 7
test "$(ls archive/NR-1 | wc -l)" = 8
curve 1 2400 | cmp - archive/NR-1/1-*.curve
if grep error err; then exit 1; fi
