#!/bin/sh
# Compares the manifest that the built program writes with one from find and sha256sum.
set -eu
. "$(dirname "$0")/common.sh"

mkdir -p out/lib out/stage.tmp
printf 'hello' > out/app
: > 'out/lib/empty file'
head -c 3000000 /dev/urandom > out/lib/large.so
printf 'half' > out/stage.tmp/app
ln -s large.so out/lib/link.so
mkfifo out/pipe

"$PROGRAM" adopt --tree out --manifest published --temp '*.tmp'

plain_manifest | diff - published

"$PROGRAM" adopt --tree out --manifest /dev/null

echo "A link is refused, however it's spelled"
cp published before
echo new > out/app
ln -s published latest
for spelling in latest ./latest "$PWD/latest" latest/ latest/.; do
  status=0
  "$PROGRAM" adopt --tree out --manifest "$spelling" --quiet 10ms || status=$?
  test "$status" = 1
  test "$(readlink latest)" = published
  cmp before published
done
