#!/bin/sh
# Keeps an adoption waiting, by a build whose pauses are too short to read the tree in.
set -eu
. "$(dirname "$0")/common.sh"

mkdir out
for number in $(seq 40); do truncate -s 100M "out/image-$number"; done
v1='2d27fbdf4e8ca207afbfa388ca9172fbcc6c70e534af2476b3b704f87debadcf 3'
"$PROGRAM" adopt --tree out --manifest published
cp published images
start_watcher 200ms --preview preview

kill -USR1 "$watcher"
echo quiet > expected
for number in 1 2 3 4 5; do
  echo v1 > "out/$number.o"
  echo "added $v1 $number.o" >> expected
  eventually cmp -s expected preview
  sed 1d expected | cmp - diff
  eventually grep -q "^+ $number.o (3 bytes)" screen
  cmp images published
  sleep 0.2  # The adoption has begun to read.
done

eventually test ! -s diff
sed -n 's/^added //p' expected | cat - images | cmp - published
restarts=$(grep -c 'starting the adoption again' log)
test "$restarts" -le 5
