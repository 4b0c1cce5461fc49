# Helpers for the scripts that run the built program on the tree in ./out.

watcher=
trap '[ -z "$watcher" ] || kill -KILL "$watcher" 2> /dev/null || true' EXIT

# The arguments are the quiet interval, and then any more options.
start_watcher() {
  interval=${1:-100ms}
  [ $# = 0 ] || shift
  "$PROGRAM" watch --tree out --manifest published --diff diff --temp '*.tmp' --temp lib/x \
    --quiet "$interval" "$@" > screen 2> log &
  watcher=$!
  eventually test -e diff
}

# Runs a command until it succeeds, for about half a minute at most.
eventually() {
  deadline=$(($(date +%s) + 30))
  until "$@"; do
    if [ "$(date +%s)" -gt "$deadline" ]; then
      echo "this never succeeded: $*"
      tail log
      exit 1
    fi
    sleep 0.05
  done
}

state=${SEED:-1}

# Sets `picked` to one of its arguments.
pick() {
  state=$(((state * 1103515245 + 12345) % 2147483648))
  shift $((state / 65536 % $#))
  picked=$1
}

# Prints the manifest that the tree should have, using none of the program's code.
plain_manifest() {
  [ -d out ] || return 0
  find out/ \( -name '*.tmp' -o -path out/lib/x \) -prune -o -type f -printf '%s %P\n' |
    LC_ALL=C sort -t' ' -k2 > sizes
  cut -d' ' -f2- sizes | (cd out && xargs -r -d'\n' sha256sum) | cut -d' ' -f1 | paste -d' ' - sizes
}

diff_leads_to_expected() {
  awk '
    function path_of(line) { sub(/^[^ ]* [^ ]* /, "", line); return line }
    FILENAME == "published" { lines[path_of($0)] = $0; next }
    { line = substr($0, length($1) + 2) }
    $1 == "removed" { delete lines[path_of(line)]; next }
    { lines[path_of(line)] = line }
    END { for (path in lines) print lines[path] }
  ' published diff | LC_ALL=C sort -t' ' -k3 | cmp -s - expected
}

# Waits until applying the diff to the published manifest gives the files in the tree.
expect_right_diff() {
  plain_manifest > expected
  eventually diff_leads_to_expected
}
