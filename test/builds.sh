#!/bin/sh
# Takes the built program through a generated build, so that the events are Linux's own.
# Set SEED for another build.
set -eu
. "$(dirname "$0")/common.sh"

# Renaming a to lib hides a/x, since lib/x is temporary.
pick_place() { pick app app a a/x a/x.tmp app.tmp app.tmp b.tmp b.tmp/x lib lib/x; }

# An edit that makes no sense, such as a write below a file, does nothing.
edit_tree() {
  pick_place
  first=out/$picked
  pick_place
  second=out/$picked
  pick write write write write write link link link link rename rename remove remove clean
  echo "$step: $picked $first $second"
  case $picked in
    write) mkdir -p "${first%/*}" && echo "$step" > "$first" ;;
    link) mkdir -p "${second%/*}" && ln -fT "$first" "$second" ;;
    rename) mv -T "$first" "$second" ;;
    remove) rm -r "$first" ;;
    clean) rm -r out && mkdir out && echo "$step" > out/app ;;
  esac 2> /dev/null || true
}

# Each of these writes makes two events. Whatever follows them is lost.
fill_queue() {
  for _ in $(seq $((queue_size / 2 + 1))); do : > out/flood.tmp; done
}

queue_size=$(cat /proc/sys/fs/inotify/max_queued_events)
mkdir out
echo first > out/app
"$PROGRAM" adopt --tree out --manifest published
start_watcher 10ms

for step in $(seq 200); do
  if [ $((step % 20)) = 0 ] && [ "$queue_size" -le 200000 ]; then
    kill -STOP "$watcher"
    fill_queue
    for _ in 1 2 3 4 5 6; do edit_tree; done
    kill -CONT "$watcher"
  else
    edit_tree
  fi

  # A scan that's still to come would find the next edit too, even if its event was ignored.
  sleep 0.04
  expect_right_diff
done

[ "$queue_size" -gt 200000 ] || grep -q 'events were lost' log
