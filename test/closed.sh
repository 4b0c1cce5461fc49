#!/bin/sh
# Makes folders while one above them can't be entered, and then writes in them.
set -eu
. "$(dirname "$0")/common.sh"

# Root may enter any folder, unless it gives up that right.
if [ "$(id -u)" = 0 ]; then
  bound='setpriv --bounding-set -dac_override,-dac_read_search'
  if ! $bound true; then
    echo "root can't give up its right to ignore modes here" > "$SKIP_FILE"
    exit 0
  fi
fi

top=$PWD
mkdir -p out/pkg/lib
"$PROGRAM" adopt --tree out --manifest published
${bound:-} "$PROGRAM" watch --tree out --manifest published --diff diff --temp '*.tmp' \
  --quiet 200ms > screen 2> log &
watcher=$!
eventually test -e diff

number=0
for closed in out/pkg out; do
  for time in 1 0.05; do
    number=$((number + 1))
    echo "$closed is closed for $time s"
    mkdir -p out/pkg/lib/arriving/deep
    sleep 0.5
    (
      cd out/pkg/lib
      chmod 644 "$top/$closed"
      mkdir "new$number"
      mv arriving "moved$number"
      sleep "$time"
      chmod 755 "$top/$closed"
    )

    sleep 0.5
    for folder in "new$number" "moved$number/deep"; do
      for version in v1 v2; do
        echo "$version" > "out/pkg/lib/$folder/app"
        expect_right_diff
      done
    done
  done
done
