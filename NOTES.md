# Notes

## Open questions about the spec
- **What if the published manifest lists a path that matches a temporary pattern?** Showing it as removed would put a temporary path in the diff, and hiding it would give a diff that doesn't lead to the tree. So that manifest is refused, with the line at fault.
- **What if the tree is never quiet?** The spec gives no longest wait, so the diff stays as it is until the build pauses. Writes to temporary names don't hold it back.
- **Are symbolic links output files?** They have no content of their own, so they're neither listed nor followed. Nor are pipes, sockets, devices or empty folders listed.

## Rules that must always hold
1. Applying the diff to the published manifest gives exactly the included files in the tree.
2. A diff or a manifest has each path once, in sorted order.
3. A temporary path never appears in a diff or a manifest.
4. A file is only reported as changed if its size or its digest differs. Touching it changes nothing.
5. The diff doesn't move until the tree has been quiet for the whole interval.
6. After lost events, the diff is the same as one computed from scratch.
7. A script never reads half a diff, and adopting never leaves half a manifest.
