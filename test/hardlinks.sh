#!/bin/sh
# Writes an included file through temporary hard links. Linux reports such a write under the name
# that was used, and the simulated machine doesn't.
set -eu
. "$(dirname "$0")/common.sh"

mkdir -p out/stage.tmp
echo v1 > out/app
"$PROGRAM" adopt --tree out --manifest published
start_watcher

for link in out/app.tmp out/stage.tmp/app; do
  echo "A write through $link"
  ln out/app "$link"
  sleep 0.3
  echo "$link" > "$link"
  expect_right_diff

  echo "It stays open"
  exec 3>> "$link"
  echo more >&3
  expect_right_diff
  exec 3>&-
  rm "$link"
  sleep 0.3
done

for link in out/app.tmp out/new.tmp/app; do
  echo "$link has gone before the watcher hears of it"
  kill -STOP "$watcher"
  mkdir -p "$(dirname "$link")"
  ln out/app "$link"
  echo "$link" > "$link"
  rm "$link"
  kill -CONT "$watcher"
  expect_right_diff
done
