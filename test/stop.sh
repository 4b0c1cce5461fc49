#!/bin/sh
# Stops the built program with real signals, while it's busy in various ways.
set -eu
. "$(dirname "$0")/common.sh"

# Starts a watcher under the given command. A script's & would have it ignore SIGINT.
start_under() {
  env --default-signal "$@" "$PROGRAM" watch --tree out --manifest published --diff diff \
    --quiet "$quiet" 3<&- &
  watcher=$!
  eventually test -e diff
}

# The arguments are the signal, and the status of a program that it has ended.
expect_stop() {
  began=$(date +%s%3N)
  kill -"$1" "$watcher"
  status=0
  wait "$watcher" || status=$?
  watcher=
  test $(($(date +%s%3N) - began)) -lt 2000
  test "$status" = "$2"
  test ! -e diff
}

mkdir out
echo v1 > out/app
"$PROGRAM" adopt --tree out --manifest published
cp published before

quiet=2s
for stop in 'TERM 143' 'INT 130' 'HUP 129'; do
  echo "$stop, with an adoption waiting"
  start_under > screen 2> log
  echo "$stop" > out/app
  kill -USR1 "$watcher"
  expect_stop $stop
  cmp before published
done

quiet=100ms
echo "Signals that were ignored at the start stay ignored"
start_under --ignore-signal=INT nohup > screen 2> log
kill -HUP "$watcher"
kill -INT "$watcher"
echo v2 > out/app
expect_right_diff
expect_stop TERM 143

echo "It's reading a huge file"
truncate -s 20G huge
start_under > screen 2> log
mv huge out/huge
sleep 1
expect_stop TERM 143
rm out/huge

echo "Nobody reads its output or its log"
mkfifo pipe
exec 3<> pipe
start_under > pipe 2> pipe
(cd out && seq -f 'object-file-%.0f.o' 5000 | xargs touch)
expect_right_diff
dd if=/dev/zero of=pipe oflag=nonblock bs=1 2> /dev/null || true
echo v3 > out/app
expect_right_diff
expect_stop TERM 143

# Reading, comparing and writing out such a manifest take seconds, with no wait between.
seq -f "$(sha256sum < /dev/null | cut -d' ' -f1) 0 objects/%.0f.o" 2000000 > large
for delay in 0.4 1.5 3; do
  echo "It's $delay s into the work on a large manifest"
  cp before published
  start_under > /dev/null 2> log
  ln large next
  mv next published
  sleep "$delay"
  expect_stop TERM 143
  test -z "$(find . -maxdepth 1 -name '.?*')"
  rm published
done
