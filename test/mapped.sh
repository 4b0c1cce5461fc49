#!/bin/sh
# Adopts a tree that takes seconds to read, while a build is still at work in it.
set -eu
. "$(dirname "$0")/common.sh"

if ! command -v python3 > /dev/null; then
  echo "this needs python3, to map a file in memory" > "$SKIP_FILE"
  exit 0
fi

mkdir out
truncate -s 2G out/image
image='a7c744c13cc101ed66c29f672f92455547889cc586ce6d44fe76ae824958ea51 2147483648 image'
adopt() { timeout 60 "$PROGRAM" adopt --tree out --manifest published --temp '*.tmp'; }

echo "Temporary files don't hold it back"
while [ ! -e published ] && kill -0 $$ 2> /dev/null; do
  echo half > out/x.tmp
  rm out/x.tmp
  sleep 0.05
done &
adopt
wait $!
echo "$image" | diff - published

cat > expected << END
9df0db88c0c7dd430a8912e7105edf0572d99624c9769d110130e2293c79039d 4 db
$image
e3b0c44298fc1c149afbf4c8996fb92427ae41e4649b934ca495991b7852b855 0 log
END

# Pauses for a second with db half-written, and keeps it mapped until there's a manifest.
start_build() {
  rm -f published out/log
  printf AAAA > out/db
  python3 -c 'import mmap, os, time
file = open("out/db", "r+b")
db = mmap.mmap(file.fileno(), 0)
db[:2] = b"BB"
print(flush=True)
time.sleep(1)
for turn in range(60):
    if turn == 30: db[2:] = b"CC"
    open("out/log", "w").close()
    time.sleep(0.1)
for _ in range(600):
    if not os.path.exists("published"): time.sleep(0.1)' > started &
  build=$!
  read -r _ < started
}

mkfifo started
echo "The build pauses during adopt"
start_build
adopt
wait "$build"
diff expected published

echo "The build pauses after SIGUSR1"
mv out/image image  # So that it starts at once.
start_watcher 500ms
start_build
mv image out/image
kill -USR1 "$watcher"
wait "$build"
diff expected published
