// Reads a tree of files into a manifest.
import file_details
import file_trees
import io
import manifest { FilePath, Fingerprint, Manifest }
import system
import tasks
import unix
import manifest/temporary
import ./cache { Cache }
import ./links { Followed }
import ./walk { Unsettled, Walk, add_if_new }
import ./way

pub data Scan {
  files: Manifest,
  // Whether a folder has gained or lost a name since the tree should have been quiet. It may only
  // have been a temporary one. If not, `files` may be a mix of what was there before and after.
  saw_busy_folder: Bool,
}

// What a busy tree has. Those that are `changing` haven't been read.
pub data Survey { settled: Manifest, changing: Set<FilePath> }

pub fn Survey.empty(patterns: temporary.Patterns) -> Survey {
  Survey { settled: Manifest.empty(patterns), changing: Set() }
}

pub fn Survey.has(self, path: [u8]) -> Bool { @settled.files.has(path) or @changing.has(path) }

type FileState = still(Fingerprint) | changing | no_file

// Lists the whole tree, and reads each file that the cache can't vouch for. A file that disappears
// meanwhile is left out, but one that can't be read or isn't still fails the scan.
pub fn scan(
  walk: Walk,
  edit followed: Followed?,
  edit cache: Cache,
  should_stop: fn() -> Bool,
) -> Scan fails io.Error | Unsettled {
  claim if succeeds { identical(result.files.patterns, walk.patterns) }

  // Without the option, no link is followed.
  claim if old followed is none { Walk.fingerprint_through never called }

  var found = Manifest.empty(walk.patterns), saw_busy_folder = false
  walk.each_entry(should_stop, entry => {
    path = entry.relative_path
    if entry.event is :failed(reason) { fail file_trees.error_at(entry, reason) }
    if entry.event is :leaving(_) and is_busy(walk, path) { saw_busy_folder = true }
    fingerprint = walk.fingerprint_of(entry, edit followed, edit cache) else return
    if not add_if_new(edit found, path, fingerprint) { fail file_trees.error_at(entry, :changed) }
  })

  on_ways = followed?.paths() else Set()
  cache.keep_only(found.files, on_ways)

  // A link's way may go through folders that the walk had already left, or never entered.
  var folders = Set<FilePath>.of([FilePath()])
  for path in on_ways { folders.add(way.split_path(path).0) }
  if folders.any(folder => is_busy(walk, folder)) { saw_busy_folder = true }
  Scan { files: found, saw_busy_folder }
}

// Ask this once all of the folder has been read. One that has gone, or whose path is too long to
// look up, counts as busy, which only costs another listing.
fn is_busy(walk: Walk, folder: [u8]) -> Bool {
  found = file_details.metadata_in(walk.top, system.decode_file_name(folder)) catch _ { none }
  metadata = found else return true
  metadata.changed.moment() > walk.quiet_since
}

// Like `scan`, for a busy tree. A file that isn't still, or is in `recent`, is only listed.
pub fn survey(
  walk: Walk,
  recent: Set<FilePath>,
  edit followed: Followed?,
  edit cache: Cache,
) -> Survey fails io.Error {
  claim if succeeds { identical(result.settled.patterns, walk.patterns) }
  claim if old followed is none { Walk.fingerprint_through never called }

  var found = Survey.empty(walk.patterns), last_folder = FilePath()
  walk.each_entry(
    () => false,
    entry => {
      path = entry.relative_path
      if entry.event is :found(:folder) { last_folder = path }
      if entry.event is :failed(reason) and not has_gone(reason) {
        // A folder that's busy as it's opened has just been replaced. Later, that would mean that a
        // very deep walk has left out the rest of it.
        is_replaced = path == last_folder and (reason is :busy or is_link(walk.top, path))
        if not is_replaced { fail file_trees.error_at(entry, reason) }
      }

      state: FileState = if entry.event is :found(:file) and recent.has(path) {
        :changing
      } else {
        state_of(walk, entry, edit followed, edit cache)
      }

      match state {
        :still(fingerprint) => {
          if not add_if_new(edit found.settled, path, fingerprint) { found.changing.add(path) }
        }
        :changing => found.changing.add(path)
        :no_file => {}
      }
    },
  )

  cache.keep_only(found.settled.files, followed?.paths() else Set())
  found
}

// The walk says that a folder is denied if a symbolic link has taken its place.
fn is_link(top: io.Folder, path: [u8]) -> Bool {
  metadata = way.metadata_at(top, path) catch _ { return false }
  metadata?.kind == :link
}

// Whether a folder couldn't be read only because it's no longer there.
pub fn has_gone(reason: system.FsError) -> Bool { reason is :missing | :not_folder | :link }

fn state_of(
  walk: Walk,
  entry: file_trees.WalkEntry,
  edit followed: Followed?,
  edit cache: Cache,
) -> FileState {
  fingerprint = walk.fingerprint_of(entry, edit followed, edit cache) catch e {
    io.Error(error) = e else return :changing
    latest: unix.Metadata? = if entry.event is :found(:link) {
      if was_replaced(error.reason) { return :changing }
      way.trace_link(walk.top, entry.relative_path).file?.metadata
    } else {
      file_trees.metadata_of(entry)
    }

    // Reading also fails if the file is cut short or replaced meanwhile.
    metadata = latest else return :no_file
    if error.reason is :busy or walk.has_just_changed(metadata) { return :changing }
    fail error
  }

  if fingerprint is some(found) { :still(found) } else { :no_file }
}

// Whether a name on a link's way is no longer what it has just been seen to be.
fn was_replaced(reason: system.FsError) -> Bool {
  has_gone(reason) or reason is :busy | :invalid | :is_folder | :not_file
}
