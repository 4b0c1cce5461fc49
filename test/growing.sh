#!/bin/sh
# Adopts a tree while a file is in one long write. Linux sets its times as the write begins, and
# reports it as it ends.
set -eu

if [ "$(df -Pk . | awk 'NR == 2 { print $4 }')" -lt 4000000 ]; then
  echo "this disk has too little room" > "$SKIP_FILE"
  exit 0
fi

mkdir out
trap 'wait; rm -r out' EXIT
dd if=/dev/zero of=out/image bs=2000M count=1 2> /dev/null &
timeout 60 sh -c 'until [ -s out/image ]; do :; done'
"$PROGRAM" adopt --tree out --manifest published --temp '*.tmp' --quiet 100ms
echo '274fbb979251bcaceab594dd89d5adfec310e8851e320b5b5f90fd5f18d76149 2097152000 image' |
  diff - published
