// Reads a tree of files into a manifest.
import file_details
import file_trees
import io
import manifest { FilePath, Fingerprint, Manifest }
import sha256
import system
import tasks
import unix
import manifest/temporary
import ./cache { Cache, Reading }
import ./stamp { Stamp }

// The tree isn't quiet after all, since this file has just changed.
pub data Unsettled { path: FilePath }

pub data Scan {
  files: Manifest,
  // Whether a folder has gained or lost a name since the tree should have been quiet. It may only
  // have been a temporary one. If not, `files` may be a mix of what was there before and after.
  saw_busy_folder: Bool,
}

// Lists the whole tree, and reads each file that the cache can't vouch for.
// A file that disappears during the scan is left out, but one that can't be read fails it.
// So does one that has changed after `quiet_since`.
pub fn scan(
  top: io.Folder,
  patterns: temporary.Patterns,
  quiet_since: Moment,
  edit cache: Cache,
) -> Scan fails io.Error | Unsettled {
  claim if succeeds { identical(result.files.patterns, patterns) }

  var found = Manifest.empty(patterns), saw_busy_folder = false
  file_trees.walk_in(top, entry => {
    if not tasks.yield_now() { fail file_trees.error_at(entry, :canceled) }
    path = entry.relative_path
    if patterns.cover(path) { return :skip }
    if entry.event is :failed(reason) { fail file_trees.error_at(entry, reason) }
    if entry.event is :leaving(_) and is_busy(top, path, quiet_since) { saw_busy_folder = true }
    if entry.event is :found(:file)
        and fingerprint_of(entry, quiet_since, edit cache) is some(fingerprint) {
      found.add(path, fingerprint) catch refusal {
        match refusal {
          :not_plain => panic("a walk gives plain paths")
          :temporary => panic("temporary paths were skipped above")
          // A folder's listing can have a name twice if it changes while it's read.
          :repeated => fail file_trees.error_at(entry, :changed)
        }
      }
    }

    :enter
  })

  cache.keep_only(found.files)
  Scan { files: found, saw_busy_folder: saw_busy_folder or is_busy(top, "", quiet_since) }
}

// Ask this once all of the folder has been read. One that has gone, or whose path is too long to
// look up, counts as busy, which only costs another listing.
fn is_busy(top: io.Folder, folder: [u8], quiet_since: Moment) -> Bool {
  found = file_details.metadata_in(top, system.decode_file_name(folder)) catch _ { none }
  metadata = found else return true
  metadata.changed.moment() > quiet_since
}

// Returns none if the entry is no longer a regular file.
fn fingerprint_of(
  entry: file_trees.WalkEntry,
  quiet_since: Moment,
  edit cache: Cache,
) -> Fingerprint? {
  listed = try file_trees.metadata_of(entry)
  check_settled(entry, listed, quiet_since)
  if cache.recall(entry.relative_path, Stamp.of(listed)) is some(known) { return known }

  file = try file_trees.open_entry(entry)
  opened = file_details.metadata_of(file)
  if opened.kind != :file { return none }
  fingerprint = read_fingerprint(file)
  check_settled(entry, file_details.metadata_of(file), quiet_since)
  cache.remember(entry.relative_path, Reading { stamp: Stamp.of(opened), fingerprint })
  fingerprint
}

// A time in the future comes from a clock that's wrong, and waiting for it could take years.
fn check_settled(entry: file_trees.WalkEntry, metadata: unix.Metadata, quiet_since: Moment) {
  changed = metadata.changed.moment()
  if changed > quiet_since and changed <= Clock.now() {
    fail Unsettled { path: entry.relative_path }
  }
}

fn read_fingerprint(file: io.File) -> Fingerprint {
  var hash = sha256.Sha256.new(), size = 0
  file.read_with(chunk => {
    if not tasks.yield_now() { fail file.error(:canceled) }
    hash.add(chunk)
    size += chunk.size
  })

  Fingerprint { size, digest: hash.digest() }
}
