// Reads a tree of files into a manifest.
import file_details
import file_trees
import io
import manifest { FilePath, Manifest }
import system
import tasks
import unix
import ./cache { Cache }
import ./links { Followed }
import ./walk { Unsettled, Walk, add_if_new }
import ./way

pub data Scan {
  files: Manifest,
  // Whether a folder has gained or lost a name since the tree should have been quiet. It may only
  // have been a temporary one. If not, `files` may be a mix of what was there before and after.
  saw_busy_folder: Bool,
}

// Lists the whole tree, and reads each file that the cache can't vouch for. A file that disappears
// meanwhile is left out, but one that can't be read or isn't still fails the scan.
pub fn scan(
  walk: Walk,
  edit followed: Followed?,
  edit cache: Cache,
  should_stop: fn() -> Bool,
) -> Scan fails io.Error | Unsettled {
  claim if succeeds { identical(result.files.patterns, walk.patterns) }

  // Without the option, no link is followed.
  claim if old followed is none { Walk.fingerprint_through never called }

  var found = Manifest.empty(walk.patterns), saw_busy_folder = false
  walk.each_entry(should_stop, entry => {
    path = entry.relative_path
    if entry.event is :failed(reason) { fail file_trees.error_at(entry, reason) }
    if entry.event is :leaving(_) and is_busy(walk, path) { saw_busy_folder = true }
    fingerprint = walk.fingerprint_of(entry, edit followed, edit cache) else return
    if not add_if_new(edit found, path, fingerprint) { fail file_trees.error_at(entry, :changed) }
  })

  on_ways = followed?.paths() else Set()
  cache.keep_only(found.files, on_ways)

  // A link's way may go through folders that the walk had already left, or never entered.
  var folders = Set<FilePath>.of([FilePath()])
  for path in on_ways { folders.add(way.split_path(path).0) }
  if folders.any(folder => is_busy(walk, folder)) { saw_busy_folder = true }
  Scan { files: found, saw_busy_folder }
}

// Ask this once all of the folder has been read. One that has gone, or whose path is too long to
// look up, counts as busy, which only costs another listing.
fn is_busy(walk: Walk, folder: [u8]) -> Bool {
  found = file_details.metadata_in(walk.top, system.decode_file_name(folder)) catch _ { none }
  metadata = found else return true
  metadata.changed.moment() > walk.quiet_since
}
