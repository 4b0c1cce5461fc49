#!/bin/sh
# Follows the built program's preview while a log keeps the tree busy, with Linux's own events.
set -eu
. "$(dirname "$0")/common.sh"

queue_size=$(cat /proc/sys/fs/inotify/max_queued_events)
if [ "$queue_size" -gt 200000 ]; then
  echo "this machine's queue of events is too long to fill" > "$SKIP_FILE"
  exit 0
fi

# It ends by itself once this script has.
start_noise() {
  while kill -0 $$ 2> /dev/null; do
    echo line >> "$1"
    sleep "$2"
  done &
  noise=$!
}

stop_noise() {
  kill "$1"
  wait "$1" || true
}

has_line() { grep -qs "^$1\$" preview; }
shows() { has_line "$1 $(echo "$3" | sha256sum | cut -d' ' -f1) $((${#3} + 1)) $2"; }
bytes_read() { sed -n 's/^rchar: //p' "/proc/$watcher/io"; }
has_read_more_than() { test "$(bytes_read)" -gt "$1"; }
gigabyte=1000000000

mkdir -p out/objects
echo v1 > out/app
echo v1 > out/old
"$PROGRAM" adopt --tree out --manifest published
start_watcher 1s --preview preview --every 200ms
start_noise out/log 0.05
log_noise=$noise
eventually has_line 'pending log'

echo "Events are lost"
files=$((queue_size / 2))
kill -STOP "$watcher"
for number in $(seq "$files"); do echo "$number" > "out/objects/$number.o"; done
echo v2 > out/app
rm out/old
kill -CONT "$watcher"
has_every_object() { test "$(grep -c '^added .* objects/' preview)" = "$files"; }
eventually has_every_object
eventually shows changed app v2
eventually shows removed old v1
has_line 'pending log'
grep -q 'events were lost' log
test ! -s diff

echo "A large file is read once, for the preview and the diff together"
before=$(bytes_read)
truncate -s "$gigabyte" large
mv large out/large
eventually has_line "added .* $gigabyte large"
stop_noise "$log_noise"
eventually has_line quiet
test "$(($(bytes_read) - before))" -lt $((gigabyte * 11 / 10))
sed 1d preview | cmp - diff
grep -q " $gigabyte large" diff
rm -r out/large out/objects

# Reading it to its end would take longer than `eventually` waits.
echo "A huge file that changes while it's read holds back no other"
truncate -s 500G out/huge
start_noise out/huge 1.5
eventually has_read_more_than $(($(bytes_read) + gigabyte / 10))
echo v3 > out/app
eventually shows changed app v3
has_line 'pending huge'
stop_noise "$noise"
rm out/huge
eventually has_line quiet

echo "Nothing is left after a stop"
kill "$watcher"
status=0
wait "$watcher" || status=$?
watcher=
test "$status" = 143
test ! -e preview -a ! -e diff
