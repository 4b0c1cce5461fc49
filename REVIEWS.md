# Reviews

## 2027-01-07, of d237724
Three bugs, all seen in the built program. Below, `$O` is `--tree build --manifest published --temp '*.tmp'`.

### What I tried
- The ticket's kinds of link, and 12,000 rounds of random writes, links, hard links, renames, swaps and removals with real events. Each round's diff or busy preview matched a separate model.
- Odd names (newlines, `%`, bytes that aren't UTF-8, 255 bytes) as files, folders and links' targets. Odd patterns and intervals.
- A tree or its parent that's removed and made again, a tree or a manifest's folder behind a link that's pointed elsewhere, a manifest cut short, two watchers with one diff file, output and log in one file, and the `quiet:` line in three bursts in a row.
- 60,000 folders moved and removed, with lost events, 20,000 links to two files of 500 MB, a chain of 20,000 links, and a tree 1,500 folders deep. Only the last was slow, at 20 s.
- Not tried: files that can't be read, since I ran as root, and mounts or NFS.

### Bugs
**1. A link that's put at `--diff` or `--preview` while `watch` runs has its target overwritten.**

    mkdir build archive; echo v1 > build/app; echo precious > archive/r1.txt
    manifest-differ adopt $O
    manifest-differ watch $O --diff next.diff --preview next.preview &
    sleep 1; ln -sf archive/r1.txt next.diff; sleep 1; cat archive/r1.txt

- Right: it still says `precious`. README.md says that the program is kept from changing anything but the manifest, the diff file and the preview. NOTES.md says that a link at `--diff` is left alone, and that a diff file that something else changes is put back. Neither allows writing to another file.
- Seen: `archive/r1.txt` is emptied, since the diff's text is saved in it. The log only says `something else has changed the diff file`. With the link at `next.preview`, it holds `quiet`. A link to `published` destroys the manifest in the same way, and one to `build/app` destroys that output.

**2. A write through a memory map of a temporary hard link is still missed once the file is closed and unmapped.**

    mkdir build; printf AAAA > build/app; ln build/app build/app.tmp
    manifest-differ adopt $O
    manifest-differ watch $O --diff next.diff &
    sleep 1
    python3 -c 'import mmap, time
    f = open("build/app.tmp", "r+b"); m = mmap.mmap(f.fileno(), 0)
    m[:2] = b"BB"; open("build/other", "w").close(); time.sleep(2)
    m[2:] = b"CC"; m.close(); f.close()'
    sleep 5; touch build/other; sleep 2; cat next.diff; sha256sum build/app

- Right: `changed 9df0db88… 4 app`, the digest of `BBCC`. README.md says that a temporary name may be a hard link to an included file, and that a write through a memory map is found once the file is closed and unmapped. That's also the answer if the map is of `build/app`.
- Seen: `changed b15917ae… 4 app`, the digest of the half-written `BBAA`, with no warning. Later bursts don't mend it, but removing `app.tmp` does. It's the same with `--follow-links` and `--preview`, on ext4 and on tmpfs, and if a new `app.tmp` is linked to `app` while it's mapped.

**3. With `--follow-links`, a link that's left out lets temporary names hold back the diff and adoption.**

    mkdir -p build/work.tmp; ln -s work.tmp build/work
    manifest-differ adopt $O --follow-links
    manifest-differ watch $O --follow-links --diff next.diff --preview next.preview &
    sleep 1
    for n in $(seq 150); do rmdir build/work.tmp; mkdir build/work.tmp; sleep 0.2; done &
    sleep 5; cat next.preview; echo v1 > build/app; sleep 10; cat next.diff

- Right: `quiet`, and then `added 2d27fbdf… 3 app`, as without the option. `work` never leads to a regular file, so it's never listed, and nothing included changes but `app`. SPEC.md ignores temporary names. NOTES.md only makes an exception for what a followed link leads to, and says that the preview is only `busy` once something included has changed.
- Seen: `busy` with no lines, and then an empty diff until the loop ends. An `adopt` that's started meanwhile was still waiting after 10 s. Neither logs why. The diff is also held back by a link to a temporary pipe that's being written, or to a temporary link that keeps being given an absolute target.

### For the owner to decide
These are known gaps, or could be meant. I saw each one.
- **Should a manifest that someone else replaces cause a rescan?** Write to a file through a hard link outside the tree, and run `adopt`. The manifest now matches the tree, but the running watcher says `changed`, with the file's old digest, until something causes a scan.
- **Should a link to a temporary file be listed?** This is the open question in NOTES.md. A link to a temporary log that's being written holds the diff back for as long as the writes last, and the log's digest is then listed.
- **Should `--tree .` follow a folder that's made again?** After `rm -rf build; mkdir build` from outside, a watcher that was started in `build` stays on the removed folder. It keeps a diff that looks current, and never lists the new files.
- **Should `adopt` look at what it replaces?** It overwrites any regular file that's given as `--manifest`, though `watch` protects one that's given as `--diff`.
- **Should a manifest have an end mark?** One that's cut at the end of a line is accepted, and the files that it lost show as added.
- **Should hard links share one reading, as symbolic links do?** Adopting a file of 200 MB with 150 hard links took 28 s.
