#!/bin/sh
# Starts the built program with large files at --diff.
set -eu
. "$(dirname "$0")/common.sh"

mkdir out
digest=$(sha256sum < /dev/null | cut -d' ' -f1)
seq -f "$digest 0 objects/%.0f.o" 100000 > published
echo "$digest 0 $(head -c 300000 /dev/zero | tr '\0' x)" >> published

echo "A long diff, with a long line, is taken by the next run"
start_watcher
kill -KILL "$watcher"
wait "$watcher" || true
test "$(wc -l < diff)" = 100001
cp diff long
: > published
start_watcher
eventually test -f diff -a ! -s diff

expect_refused() {
  before=$(stat -c '%i %s %z' other)
  status=0
  timeout 10 "$PROGRAM" watch --tree out --manifest published --diff other || status=$?
  test "$status" = 2
  test "$(stat -c '%i %s %z' other)" = "$before"
}

echo "One bad line at its end is found"
{ cat long; echo 'my notes'; } > other
expect_refused

echo "A file that's larger than memory is refused, however it begins"
for start in '' 'added ' "added $digest 0 app\n"; do
  printf "$start" > other
  truncate -s 200G other
  expect_refused
done
rm other
