#!/bin/sh
# Compares --follow-links with what Linux itself makes of the links. Set SEED for another tangle.
set -eu
. "$(dirname "$0")/common.sh"

# Prints the manifest of a copy that's been shipped elsewhere, where only some links still work.
shipped_manifest() {
  rm -rf far
  mkdir -p far/away/from/here
  cp -a out far/away/from/here/shipped
  (
    cd far/away/from/here/shipped
    find . -name '*.tmp' -prune -o ! -type d ! -lname '/*' -printf '%P\n' | LC_ALL=C sort |
      while read -r path; do
        [ -f "$path" ] || continue
        echo "$(sha256sum < "$path" | cut -d' ' -f1) $(wc -c < "$path") $path"
      done
  )
}

adopt() { "$PROGRAM" adopt --tree out --manifest published --temp '*.tmp' --quiet 10ms --follow-links; }

echo "A tangle of links"
mkdir -p out/a/b out/c.tmp
echo secret > secret
mkfifo out/pipe
for folder in out out/a out/a/b out/c.tmp; do
  echo "$folder" > "$folder/f"
  for link in l m n; do
    pick a b .. . f ../f l m ../n a/b ../a c.tmp
    ln -s "$picked" "$folder/$link"
  done
done

for number in $(seq 600); do
  target=
  for _ in 1 2 3; do
    pick '' '' '' '' a/ b/ c.tmp/ ../ ./ l/ m/ n/ f/ ../out/ a//
    target=$target$picked
  done
  pick f f f f l m n pipe secret f/
  target=$target$picked
  pick out out/a out/a/b
  ln -s "$target" "$picked/link-$number"
done

ln -s f out/chain-1
for number in $(seq 2 42); do ln -s "chain-$((number - 1))" "out/chain-$number"; done
ln -s "$PWD/out/f" out/absolute
ln -s "$(printf '%0300d' 0)" out/long-name
adopt
shipped_manifest | diff - published
test "$(grep -c link- published)" -gt 30

echo "Names that aren't UTF-8, and paths that are too long to look up at once"
rm -r out
mkdir out
odd=$(printf '\377')
name=$(printf '%0200d' 0)
echo v1 > "out/$odd"
(
  cd out
  target=$odd
  for _ in $(seq 45); do
    mkdir "$name"
    cd -P "$name"
    target=../$target
  done
  ln -s "$target" up
  echo v1 > file
  ln -s file beside
)
adopt
test "$(wc -l < published)" = 4
test "$(cut -d' ' -f1 published | uniq | wc -l)" = 1

echo "A watcher follows each part of a way"
rm -r out
mkdir -p out/1 out/2 out/stage.tmp
echo v1 > out/1/tool
echo v2 > out/2/tool
ln -s 1 out/current
ln -s current/tool out/tool
ln -s stage.tmp/tool out/staged
adopt
start_watcher 50ms --follow-links
for change in \
  'ln -sfn 2 current' \
  'echo v3 > 2/tool' \
  'mv 2 3' \
  'mv 1 2' \
  'echo v4 > stage.tmp/tool' \
  'echo v5 >> stage.tmp/tool' \
  'mv stage.tmp other.tmp' \
  'ln -s other.tmp stage.tmp' \
  'ln -sfn ../out/2 current' \
  'rm other.tmp/tool'; do
  echo "$change"
  (cd out && eval "$change")
  shipped_manifest > expected
  eventually diff_leads_to_expected
  sleep 0.2  # A scan that's still to come would find the next change, even if it wasn't heard.
done
