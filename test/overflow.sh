#!/bin/sh
# Writes a large tree while the built program is paused, so that the system really loses events.
set -eu
. "$(dirname "$0")/common.sh"

# Each file makes three events.
files=$(($(cat /proc/sys/fs/inotify/max_queued_events) / 2))
if [ "$files" -gt 100000 ]; then
  echo "this machine's queue of events is too long to fill" > "$SKIP_FILE"
  exit 0
fi

mkdir -p out/objects
echo v1 > out/app
echo old > out/old
"$PROGRAM" adopt --tree out --manifest published
start_watcher

kill -STOP "$watcher"
for number in $(seq "$files"); do echo "$number" > "out/objects/$number.o"; done
echo v2 > out/app
rm out/old
mkdir out/unseen
kill -CONT "$watcher"
expect_right_diff
grep -q 'events were lost' log

# The folder that was made while events were being lost is watched too.
echo new > out/unseen/file
expect_right_diff
