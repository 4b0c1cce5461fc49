#!/bin/sh
# Takes the built program through a build, with the system's own events and signals.
set -eu
. "$(dirname "$0")/common.sh"

mkdir -p out/lib
echo v1 > out/app
echo core > out/lib/core.so
"$PROGRAM" adopt --tree out --manifest published
start_watcher
test ! -s diff

echo "A file and a folder get their final names"
mkdir -p out/pkg.tmp/bin
echo run > out/pkg.tmp/bin/run
echo v2 > out/app.tmp
echo marker > out/marker
expect_right_diff
mv out/app.tmp out/app
mv out/pkg.tmp out/pkg
expect_right_diff
echo more >> out/pkg/bin/run
expect_right_diff

echo "A write keeps the size and the time, and goes through a hard link"
ln out/app out/app-1.0
expect_right_diff
echo v3 > replacement
touch -r out/app replacement
cp -p replacement out/app
expect_right_diff

echo "SIGUSR1 adopts the tree"
kill -USR1 "$watcher"
eventually cmp -s expected published
eventually test ! -s diff

echo "The tree is emptied, removed and made again"
rm -r out/*
expect_right_diff
echo again > out/app
expect_right_diff
rm -r out
expect_right_diff
mkdir out
echo clean > out/app
expect_right_diff

echo "Another tree takes its place"
mkdir next
echo swapped > next/app
mv out previous
mv next out
expect_right_diff
echo later > out/later
expect_right_diff

echo "Several jobs make, rename and remove folders at once"
jobs=
for job in 1 2 3 4; do
  for round in $(seq 100); do
    mkdir -p "out/$job.tmp/deep"
    echo "$round" > "out/$job.tmp/deep/file"
    rm -rf "out/$job"
    mv "out/$job.tmp" "out/$job"
    echo "$job $round" >> out/shared
  done &
  jobs="$jobs $!"
done
wait $jobs
expect_right_diff

echo "A run that gives up doesn't leave the diff of the one before"
kill -KILL "$watcher"
wait "$watcher" || true
watcher=
test -s diff
status=0
"$PROGRAM" watch --tree cleaned/release/out --manifest published --diff diff || status=$?
test "$status" = 1
test ! -e diff
