# Notes

## Open questions about the spec
None.

## Rules that must always hold
1. Applying the diff to the published manifest gives exactly the included files in the tree.
2. A diff, a preview or a manifest has each path once, in sorted order.
3. A temporary path never appears in a diff, a preview or a manifest.
4. A file is only reported as changed if its size or its digest differs. Touching it changes nothing.
5. The diff doesn't move until the tree has been quiet for the whole interval.
6. After lost events, the diff is the same as one computed from scratch.
7. A script never reads half a diff or half a preview, and adopting never leaves half a manifest.
8. `watch` never removes or replaces what it finds at `--diff` when it starts, unless that's a diff. It accepts every diff that it could have written. The same goes for `--preview` and a preview.
9. Adopting never writes to a manifest that's given as a symbolic link, and never replaces the link.
10. A watcher that ends at SIGTERM, SIGINT or SIGHUP leaves no diff or preview of its own behind.
11. A preview never guesses. An `added` or `changed` line gives what the file held for a whole quiet interval, a `removed` file was gone, and a path with no line matched the manifest when it was looked at.
12. A busy file holds back no other file's line in the preview.
13. Diffs and manifests are what they'd be without `--preview`, except that the diff may use a look's reading of a file that's still mapped in memory.
14. No file outside the tree is ever read or listed through a link in it.
15. Without `--follow-links`, symbolic links in the tree are neither listed nor followed, and the option costs no time.
16. `watch` never changes, makes or removes a file through a link at `--diff` or `--preview`.
17. An adopted manifest has what the files held after the tree last went quiet.
18. An ordinary burst only reads the files that were written.
19. An adoption that's waiting never keeps the diff from following a tree that has gone quiet.
20. If the diff is up to date and nothing included changes, SIGUSR1 reads each file once, apart from the exceptions for temporary names below.

## Other rules
- A scan that overlaps a write is thrown away, and done again once the tree is quiet. So is one in which a file's size changes while it's read.
- A scan is also thrown away if a file's change time is within the quiet interval, even with no event for it. So is one in which a followed link, or a link on its way, is that new. A change time in the future doesn't count.
- A scan that fails, or finds that a folder's names changed within the quiet interval, is only believed if it agrees with the scan before. Otherwise the tree is listed again.
- Lost events don't start the quiet interval again, since they may all be for temporary files. Change times then show whether the tree is quiet, and two scans that have to agree are an interval apart. While events keep being lost, each scan reads every file.
- An adoption reads every file again after anything that shows that the tree wasn't quiet: an event for an included path, a file's new modification time or size, or two of its scans that differ.
- Each time that an adoption drops a reading that it has begun, because of a change or lost events, the log gets one line with `starting the adoption again`, without waiting for the tree to be quiet. A change before it begins to read gets none, and nor does a second SIGUSR1.
- After each burst the diff comes first, with the terminal and the preview, and a waiting adoption then reads the tree. If the diff has to read every file anyway, as at the start or after lost events, one reading does for both.
- A burst may wait for the one file that an adoption is reading. A change that no event names may wait for that reading of the tree to end. So may one whose event is lost or comes after lost events, or that only names a temporary path on a link's way.
- SIGUSR1 doesn't start the diff's quiet interval again, but nothing is adopted until that long after it. A second signal makes a waiting adoption read afresh.
- Temporary names don't make an adoption read the tree again, except by lost events, or when the way of a link changes before any scan has found that link to be left out. Nor does a new change time alone, which a temporary hard link can cause.
- Events that were lost in the quiet interval before an adoption's first scan cost it one more reading if a folder's names have just changed.
- If a temporary name or lost events could have hidden a write while an adoption read the tree, it lists the tree once more before it saves.
- A file under its final name is included even if a program still has it open.
- A manifest that's missing or empty has no files, mid-run too, since a fresh watcher would say the same.
- A manifest that lists a temporary path is refused, with the line at fault.
- The tree isn't read on a timer. So after a write that Linux doesn't report, rule 1 is false until the next scan, or for a file that stays mapped in memory, the next rescan.
- A tree that's never quiet gets no new diff. Writes to temporary names don't hold it back, unless they change an included file through a hard link, or the way of a symbolic link with `--follow-links`.
- Pipes, sockets, devices and empty folders aren't listed.
- With `--follow-links`, a symbolic link that leads to a regular file in the tree is an included file, unless its own path is temporary. One that leads anywhere else, by an absolute target or above the top, is left out with no error.
- A link's way is read as Linux reads it: `..` after a link to a folder goes to that folder's parent, `file/` and `missing/..` lead nowhere, and more than 40 links count as a loop.
- A link whose file or way can't be read counts as an unreadable file, even if what can't be read is temporary.
- The tree has to exist, and its top has to be readable, at the start. If it's removed later, every file counts as removed until it's back. If its top can't be reached or read, there's no diff file until it can.
- A missing or partly unreadable tree is never adopted. An adoption that fails is logged and isn't tried again.
- The manifest, the diff file and the preview can't be inside the tree, and no two can be the same file, even through a link. That's a mistake in the options, so it exits with 2 before a link is refused as such.
- An earlier diff's lines are read as a manifest's are, so a path such as ../a, or a CR at a line's end, means that it isn't a diff. It may repeat a path.
- A manifest may be unsorted, but is refused if it repeats a path, lacks its last newline, or has a path such as ./a or ../a.
- At the start, a bad manifest ends `watch`, and so does a diff file that can't be written the first time. Later, those and unreadable files remove the diff file, and are tried again every 5 seconds.
- If a folder came or changed while one above it couldn't be entered, opening that one again counts as lost events, so the whole tree is watched and read afresh. So does a change to an included folder's mode or times while the watch is being set up.
- Temporary folders are watched too. Running out of the system's watches ends `watch`, and removes the diff file.
- A replaced manifest is noticed within 250 ms, or when the current scan ends. It's compared with the tree as it was when last quiet.
- While nobody reads its output, `watch` carries on. It keeps the latest diff, the latest `busy:` line since then, any `quiet:` line after that, and 1,000 lines of the log for the reader, and says how many lines it dropped. If standard output is closed, the next diff or line that it prints ends it, and removes the diff file.
- The diff file is only rewritten when its content has to change. If something else removes or changes it, however soon after a save, it's put back in about 250 ms, or when the current scan ends. On a disk that keeps times in whole seconds, a change that keeps its size can take 2 seconds.
- At SIGTERM, SIGINT or SIGHUP, the diff file goes at once, but `watch` only ends when a save that's under way has. On a very slow disk that can take over two seconds, and after a minute, or at a second Ctrl-C, it ends anyway. A signal that comes before the file at `--diff` has been found to be a diff leaves it.
- `watch` removes an earlier run's diff as it starts, even if that run then gives up. Only a command line that can't be parsed, or whose `--diff` is refused or can't be read, leaves it.
- A link, a folder or a device at `--diff` or `--preview` as `watch` starts is left alone unread, and it exits with 1. Later, a link, a pipe or an empty folder there is replaced, and a folder with files in it ends `watch`. So does anything but a link or a file that's in the way of the first save.
- The rules above for the diff file's upkeep hold for the preview too. If one of the two is refused at the start, an earlier run's copy of the other is still removed.
- The preview is only `busy` once something included is known to have changed. Lost events, SIGUSR1 and the start don't make it so by themselves. A change to an included folder or symbolic link holds the diff back, so it does, even if it has no line.
- The first look at a busy tree is `--every` after its first change, so a shorter burst goes from one `quiet` preview to the next. As `watch` starts, it looks at once.
- A path is pending if it changed after one quiet interval before the look began, even during the look.
- A followed link is pending if it, its file, or a link on its way has changed, or a folder on its way has come or gone. One that stops leading to a file is pending for a quiet interval from when that's first found.
- When events have been lost, or `watch` has just started, a file whose change time is in the future is pending for one quiet interval.
- A file or folder that can't be read removes the preview until a later look can read it. A file that's pending isn't read, so it doesn't.
- A manifest that's replaced while the preview is `busy` is compared with the latest look.
- SIGUSR1 doesn't make a look, or a scan for the diff, read any file again. Only the adoption does.
- A look that's due waits for a scan that's under way. If a write has spoiled that scan, it only waits for the file that's being read.
- When the last line on standard output is a `busy:` line, and the tree goes quiet with the diff that was last printed, `quiet: the diff is as before` is printed once.
