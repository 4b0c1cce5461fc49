# Reviews

## 2027-01-07, of d237724
Three bugs, all seen in the built program. Below, `$O` is `--tree build --manifest published --temp '*.tmp'`.

### What I tried
- The ticket's kinds of link, and 12,000 rounds of random writes, links, hard links, renames, swaps and removals with real events. Each round's diff or busy preview matched a separate model.
- Odd names (newlines, `%`, bytes that aren't UTF-8, 255 bytes) as files, folders and links' targets. Odd patterns and intervals.
- A tree or its parent that's removed and made again, a tree or a manifest's folder behind a link that's pointed elsewhere, a manifest cut short, two watchers with one diff file, output and log in one file, and the `quiet:` line in three bursts in a row.
- 60,000 folders moved and removed, with lost events, 20,000 links to two files of 500 MB, a chain of 20,000 links, and a tree 1,500 folders deep. Only the last was slow, at 20 s.
- Not tried: files that can't be read, since I ran as root, and mounts or NFS.

### Bugs
**1. A link that's put at `--diff` or `--preview` while `watch` runs has its target overwritten.**

    mkdir build archive; echo v1 > build/app; echo precious > archive/r1.txt
    manifest-differ adopt $O
    manifest-differ watch $O --diff next.diff --preview next.preview &
    sleep 1; ln -sf archive/r1.txt next.diff; sleep 1; cat archive/r1.txt

- Right: it still says `precious`. README.md says that the program is kept from changing anything but the manifest, the diff file and the preview. NOTES.md says that a link at `--diff` is left alone, and that a diff file that something else changes is put back. Neither allows writing to another file.
- Seen: `archive/r1.txt` is emptied, since the diff's text is saved in it. The log only says `something else has changed the diff file`. With the link at `next.preview`, it holds `quiet`. A link to `published` destroys the manifest in the same way, and one to `build/app` destroys that output.

**2. A write through a memory map of a temporary hard link is still missed once the file is closed and unmapped.**

    mkdir build; printf AAAA > build/app; ln build/app build/app.tmp
    manifest-differ adopt $O
    manifest-differ watch $O --diff next.diff &
    sleep 1
    python3 -c 'import mmap, time
    f = open("build/app.tmp", "r+b"); m = mmap.mmap(f.fileno(), 0)
    m[:2] = b"BB"; open("build/other", "w").close(); time.sleep(2)
    m[2:] = b"CC"; m.close(); f.close()'
    sleep 5; touch build/other; sleep 2; cat next.diff; sha256sum build/app

- Right: `changed 9df0db88… 4 app`, the digest of `BBCC`. README.md says that a temporary name may be a hard link to an included file, and that a write through a memory map is found once the file is closed and unmapped. That's also the answer if the map is of `build/app`.
- Seen: `changed b15917ae… 4 app`, the digest of the half-written `BBAA`, with no warning. Later bursts don't mend it, but removing `app.tmp` does. It's the same with `--follow-links` and `--preview`, on ext4 and on tmpfs, and if a new `app.tmp` is linked to `app` while it's mapped.

**3. With `--follow-links`, a link that's left out lets temporary names hold back the diff and adoption.**

    mkdir -p build/work.tmp; ln -s work.tmp build/work
    manifest-differ adopt $O --follow-links
    manifest-differ watch $O --follow-links --diff next.diff --preview next.preview &
    sleep 1
    for n in $(seq 150); do rmdir build/work.tmp; mkdir build/work.tmp; sleep 0.2; done &
    sleep 5; cat next.preview; echo v1 > build/app; sleep 10; cat next.diff

- Right: `quiet`, and then `added 2d27fbdf… 3 app`, as without the option. `work` never leads to a regular file, so it's never listed, and nothing included changes but `app`. SPEC.md ignores temporary names. NOTES.md only makes an exception for what a followed link leads to, and says that the preview is only `busy` once something included has changed.
- Seen: `busy` with no lines, and then an empty diff until the loop ends. An `adopt` that's started meanwhile was still waiting after 10 s. Neither logs why. The diff is also held back by a link to a temporary pipe that's being written, or to a temporary link that keeps being given an absolute target.

### For the owner to decide
These are known gaps, or could be meant. I saw each one.
- **Should a manifest that someone else replaces cause a rescan?** Write to a file through a hard link outside the tree, and run `adopt`. The manifest now matches the tree, but the running watcher says `changed`, with the file's old digest, until something causes a scan.
- **Should a link to a temporary file be listed?** This is the open question in NOTES.md. A link to a temporary log that's being written holds the diff back for as long as the writes last, and the log's digest is then listed.
- **Should `--tree .` follow a folder that's made again?** After `rm -rf build; mkdir build` from outside, a watcher that was started in `build` stays on the removed folder. It keeps a diff that looks current, and never lists the new files.
- **Should `adopt` look at what it replaces?** It overwrites any regular file that's given as `--manifest`, though `watch` protects one that's given as `--diff`.
- **Should a manifest have an end mark?** One that's cut at the end of a line is accepted, and the files that it lost show as added.
- **Should hard links share one reading, as symbolic links do?** Adopting a file of 200 MB with 150 hard links took 28 s.

## 2027-01-07, a second review, of 1d8f188
Five more bugs, all seen in the built program. The code is the same as in the review above, so its three are still open. `$O` is as above.

### What I tried
- Files and folders that can't be read, with root's right to ignore modes dropped, in 5,200 rounds of random changes. Six of the eight runs ended at a missed change, which led to bug 2.
- 5,700 rounds of racing renames and swaps of folders, some while the watcher was paused. Each diff matched a separate model, and each included folder was still watched.
- A failure of each open, listing, stat, write, sync and rename of an adoption in turn. The manifest was always the old one or the right one.
- Two stop signals at once, a stop on one core, and output that's closed, full, an unread socket or a terminal that hangs up. Also 33 patterns, and huge intervals.
- One very long write, a memory map during an adoption, and meddling with the diff file as it's saved.
- 600,000 small files. Reading them all took 30 to 50 s, an edit reached the diff in 2 to 6 s, and `watch --preview` peaked at 1.2 GB.
- Not tried: mounts, NFS, and a clock that's changed.

### Bugs
**1. A file that's in the middle of one long write is adopted half-written.**

    mkdir build
    dd if=/dev/zero of=build/image bs=2000M count=1 &
    until [ -s build/image ]; do :; done
    manifest-differ adopt $O --quiet 100ms; wait; cat published

- Right: `adopt` waits, and lists 2097152000 bytes. The file never stops growing, so the tree isn't quiet, and NOTES.md says that a scan that overlaps a write is thrown away. README.md's "What it can miss" doesn't have this.
- Seen: it exits with 0 while `dd` is still writing, and publishes a size such as 281018368 with the digest of that much, in three runs of three. One `write` of 2 GB from Python does the same, and does it at the default `--quiet` if it's slowed to 3 s.
- `watch` shows the half-written file in its diff too, until the write ends. With `--preview` it waits, though rule 13 says that the diffs are the same.

**2. A folder that's made while one above it can't be entered is never watched.** Run this as an ordinary user, or as root under `setpriv --bounding-set -dac_override,-dac_read_search`.

    mkdir -p build/pkg/lib; top=$PWD
    manifest-differ adopt $O
    manifest-differ watch $O --diff next.diff &
    sleep 1
    (cd build/pkg/lib; chmod 644 $top/build/pkg; mkdir new; sleep 1; chmod 755 $top/build/pkg)
    sleep 2; echo v1 > build/pkg/lib/new/app; sleep 10; cat next.diff

- Right: `added 2d27fbdf… 3 pkg/lib/new/app`, by rule 1. The whole tree is readable again, the log has said `the diff file is back`, and this is an ordinary write.
- Seen: an empty diff, with no warning. A change elsewhere brings the file in, but the next write in `new` is missed again, even after SIGUSR1's rescan. It's the same for a folder that's moved in, and when a build with more rights than the watcher makes a folder in one that's closed for a moment.

**3. An adoption can publish what a mapped file held seconds before the tree went quiet.**

    mkdir build; printf AAAA > build/db; truncate -s 2G build/image
    python3 -c 'import mmap, time
    f = open("build/db", "r+b"); m = mmap.mmap(f.fileno(), 0)
    m[:2] = b"BB"; time.sleep(1)
    for n in range(60):
        if n == 30: m[2:] = b"CC"
        open("build/log", "w").close(); time.sleep(0.1)
    time.sleep(10)' &
    manifest-differ adopt $O; grep db published; sha256sum build/db

- Right: `9df0db88… 4 db`, the digest of `BBCC`, which the file has held for 3 s when the tree goes quiet. README.md says of writes through a memory map that "Adopting reads every file afresh, so the manifest has all of those". That's also the answer if the build doesn't pause for that first second.
- Seen: `b15917ae… 4 db`, the digest of the half-written `BBAA`, and it exits with 0. It's the same at SIGUSR1, with or without `--preview`.

**4. A diff file that's changed just as it appears is never put back.**

    mkdir build
    manifest-differ adopt $O
    manifest-differ watch $O --diff next.diff &
    sleep 1; echo v1 > build/app
    until [ -s next.diff ]; do :; done; : > next.diff
    sleep 7; cat next.diff

- Right: `added 2d27fbdf… 3 app`. NOTES.md says that if something else changes the diff file, it's put back within 250 ms.
- Seen: it stays empty, which says that nothing differs, and nothing is logged. That happened in 13 runs of 13 on ext4.

**5. A named pipe that's put at `--diff` while `watch` runs hangs it.**

    mkdir build
    manifest-differ watch $O --diff next.diff --preview next.preview &
    sleep 1; mkfifo p; mv p next.diff; sleep 1
    echo v1 > build/app; kill -USR1 $!; sleep 15; cat next.preview published

- Right: the diff file is put back, as NOTES.md says, or else `watch` gives up and removes the preview.
- Seen: it logs `something else has changed the diff file`, and does nothing more until it's stopped. The preview still says `quiet` with no lines, `app` is never printed, and nothing is adopted.

### For the owner to decide
These are known gaps, or could be meant. I saw each one.
- **Should the tree also be listed on a slow timer?** These all leave a diff that looks current until something else causes a scan: a write to an `O_TMPFILE` file after it's linked in, even once it's closed, one through a hard link in a temporary folder that can't be read, and a new file in a folder whose path has 5,000 bytes.
- **Should a pattern that can never match be refused?** `--temp "$PWD/build/tmp"`, `a//b` and `''` are accepted, and the files that they were meant for are adopted.
- **Should SIGQUIT and SIGUSR2 remove the diff file?** Ctrl-\ or a slip for SIGUSR1 ends `watch`, and leaves a diff that looks current. README.md only warns of SIGKILL and a crash.
- **Should a diff file that can't be removed be spoiled in place?** If its folder is made read-only, the next change ends `watch` with 1. The old diff stays, and scripts can't tell.
- **Should the preview say `quiet` while the diff file can't be written?** It does, with the right lines, though README.md says that the diff is then up to date.
- **Should `--tree` be refused if it's given twice?** The last one wins, so `adopt` publishes only that folder.
