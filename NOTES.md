# Notes

## Rules that must always hold
1. Applying the diff to the published manifest gives exactly the included files in the tree, after lost events too. The only exceptions are README.md's limits.
2. A diff, a preview or a manifest has each path once, in sorted order, and never a temporary one.
3. A file is only reported as changed if its size or its digest differs.
4. The diff doesn't move until the tree has been quiet for the whole interval. An adoption that's waiting never keeps it from moving then.
5. An adopted manifest has what the files held after the tree last went quiet.
6. A script never reads half a diff, half a preview or half a manifest.
7. As it starts, `watch` never removes or replaces what's at `--diff` unless that's a diff, or at `--preview` unless that's a preview. It accepts any that it could have written.
8. No file is changed, made or removed through a symbolic link at `--manifest`, `--diff` or `--preview`, and adopting never replaces such a link that it finds.
9. A watcher that ends at SIGTERM, SIGINT or SIGHUP leaves no diff or preview of its own behind.
10. A preview never guesses. An `added` or `changed` line gives what the file held for a whole quiet interval, a `removed` file was gone, and a path with no line matched the manifest when it was looked at.
11. A busy file holds back no other file's line in the preview.
12. A preview changes no diff or manifest, except that the diff may use a look's reading of a file that's still mapped in memory.
13. No file outside the tree is read or listed through a link in it. Without `--follow-links`, no link in it is followed at all.
14. An ordinary burst or look only reads the files that were written, even after SIGUSR1. If the diff is up to date and nothing included changes, an adoption reads each file once, with the exceptions below.

## Other rules

### Scans
- A file under its final name is included even if a program still has it open. Pipes, sockets, devices and empty folders aren't listed.
- A scan is done again once the tree is quiet if it overlaps a write, or a file's size changes as it's read. So is one that finds a change time within the quiet interval, on a file, a followed link or a link on its way. A change time in the future doesn't count.
- A scan that fails, or finds that a folder's names changed within the quiet interval, is only believed if it agrees with the scan before.
- Lost events make the next scan or look read every file, but don't start the quiet interval again. Two scans that have to agree are then an interval apart.
- Opening a closed folder counts as lost events if a folder below it came or changed meanwhile. So does a change to an included folder's mode or times while the watch is being set up.
- The tree is listed after a temporary file with several hard links is written, a temporary name is removed or renamed, or a temporary folder is made. That only holds the diff back if an included file or a link's way has changed.
- A link's way is read as Linux reads it: `..` after a link to a folder goes to that folder's parent, `file/` and `missing/..` lead nowhere, and more than 40 links are a loop. A link whose file or way can't be read counts as an unreadable file, even if that part is temporary.

### Adopting
- SIGUSR1 doesn't start the diff's quiet interval again, but nothing is adopted until that long after it. A second signal makes a waiting adoption read afresh, without logging that it starts again.
- After each burst the diff, the terminal and the preview come first. If the diff has to read every file anyway, one reading does for the adoption too.
- A burst may wait for the one file that an adoption is reading. A change may wait for that whole reading of the tree if no event names an included path, or its event is lost or follows lost ones.
- An adoption starts again after an event for an included path, lost events, a file's new modification time or size, or two of its scans that differ. It logs that at once, one time for each reading that it had begun.
- A new change time alone doesn't start it again. Nor do temporary names, unless they change a link's way before any scan has found that link to be left out.
- Events that were lost in the quiet interval before its first scan cost it one more reading if a folder's names have just changed. If a write could have been hidden while it read, it lists the tree once more before it saves.
- A missing or partly unreadable tree is never adopted. An adoption that fails is logged, and isn't tried again.

### The preview
- It's only `busy` once something included is known to have changed, even a folder or a link that has no line. Lost events, SIGUSR1 and the start aren't enough.
- The first look is `--every` after the first change, or at once as `watch` starts. A look waits for a scan that's under way, or just for its current file if a write has spoiled that scan.
- A path is pending if it changed during the look, or in the quiet interval before it. So is a followed link if its file or a link on its way did, or a folder on its way came or went.
- A path is pending for one quiet interval from when it's first found to be a link that no longer leads to a file. At the start or after lost events, so is a file that's found gone, or whose change time is in the future.
- A file or folder that can't be read removes the preview until a later look can read it, unless it's a pending file.
- If the terminal's last line is a `busy:` line, and the tree goes quiet with the diff that was last printed, `quiet: the diff is as before` is printed once.

### The manifest
- It may be unsorted, but is refused if it lacks its last newline, repeats a path, or has a temporary path or one such as `../a`. A refusal names the line at fault.
- A replaced manifest is noticed within 250 ms, or when the current scan ends. The diff compares it with the tree as it was when last quiet, and a busy preview with the latest look.

### Starting
- The manifest, the diff file and the preview can't be inside the tree, and no two can be the same file, even through a link. That exits with 2. Any other link, or a folder, a device or an unreadable file, at `--diff` or `--preview` is left alone, and exits with 1.
- An earlier diff may be unsorted or repeat a path. It isn't a diff if it has an unfinished line, a path such as `../a`, or a CR at a line's end.
- If one of the diff file and the preview is refused, an earlier run's copy of the other is still removed.
- A tree that's missing or whose top can't be read, a bad manifest, or a first save that fails ends the program.

### Trouble while watching
These hold for the preview's file as well as the diff file.
- If the tree is removed, every file counts as removed until it's back.
- A tree or a file that can't be read, a bad manifest or a save that fails removes the diff file, and is tried again every 5 seconds.
- The diff file is only rewritten when its content has to change. If something else removes or changes it, it's put back in about 250 ms, or when the current scan ends. On a disk that keeps times in whole seconds, a change that keeps its size can take 2 seconds.
- A link, a pipe or an empty folder that's put in its place is replaced. A folder with files in it ends `watch`, and so does anything but a link or a file that's in the way of the first save.
- Running out of the system's watches, which temporary folders use too, ends `watch` and removes the diff file. So does printing to a standard output that's closed.
- While nobody reads its output, `watch` carries on. It keeps the latest diff, the latest `busy:` line since then, any `quiet:` line after that, and 1,000 lines of the log, and says how many lines it dropped.

### Stopping
- At SIGTERM, SIGINT or SIGHUP, the files go at once, and a waiting adoption is dropped. `watch` ends by that signal when any save that's under way has finished, or else after a minute or at a second Ctrl-C.
- A signal that was ignored at the start, as under `nohup`, stays ignored. One that comes before an earlier file has been found to be a diff or a preview leaves it.
