#!/bin/sh
# Nobody reads the built program's output, as with a pager, or a terminal after Ctrl-S.
set -eu
. "$(dirname "$0")/common.sh"

mkdir out
mkfifo pipe
exec 3<> pipe

# The arguments are where standard output and standard error go.
stall() {
  echo "Output goes to $1, and the log to $2"
  rm -f diff
  : > published
  "$PROGRAM" watch --tree out --manifest published --diff diff --quiet 100ms > "$1" 2> "$2" 3<&- &
  watcher=$!
  eventually test -e diff

  # This fails once the pipe is full.
  dd if=/dev/zero of=pipe oflag=nonblock bs=1 2> /dev/null || true

  for version in 1 2 3; do
    echo "$1 $2 $version" > out/app
    expect_right_diff
  done

  kill -USR1 "$watcher"
  eventually cmp -s expected published
  eventually test ! -s diff
}

# Reads what's in the pipe, and says whether this text has come yet.
has_come() {
  dd if=pipe iflag=nonblock bs=64k 2> /dev/null | tr -d '\0' >> heard
  grep -q "$1" heard
}

resume() {
  echo last > out/last
  : > heard
  for text in "$@"; do eventually has_come "$text"; done
  kill "$watcher"
  wait "$watcher" || true
  rm out/last
}

stall pipe log
resume '+ last'
stall screen pipe
resume 'adopted the tree'
stall pipe pipe
resume '+ last' 'adopted the tree'
