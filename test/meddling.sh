#!/bin/sh
# Changes the built program's diff file and preview at the moment that they're saved.
set -eu
. "$(dirname "$0")/common.sh"

added='added 2d27fbdf4e8ca207afbfa388ca9172fbcc6c70e534af2476b3b704f87debadcf 3 app'
files_are() { test "$(cat diff preview)" = "$(printf "$1")"; }

mkdir out
"$PROGRAM" adopt --tree out --manifest published
start_watcher 100ms --preview preview

for meddling in ': > diff' 'echo junk >> diff' 'ln -sf published diff'; do
  echo "$meddling"
  eventually files_are quiet
  timeout 30 sh -c "until [ -s diff ]; do :; done; $meddling" &
  echo v1 > out/app
  wait $!
  eventually files_are "$added\nquiet\n$added"
  rm out/app
done

echo "The preview is emptied"
eventually files_are quiet
timeout 30 sh -c 'until { read -r _; read -r _; } < preview; do :; done; : > preview' &
echo v1 > out/app
wait $!
eventually files_are "$added\nquiet\n$added"
test ! -s published
