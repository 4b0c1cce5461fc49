// Reads a tree of files into a manifest.
import file_details
import file_trees
import io
import manifest { FilePath, Fingerprint, Manifest }
import sha256
import system
import tasks
import unix
import manifest/temporary
import ./cache { Cache, Reading }
import ./links { Followed }
import ./stamp { Stamp }
import ./way

// The tree isn't quiet after all, since this file has just changed.
pub data Unsettled {
  path: FilePath,
  was_written: Bool = true,  // if not, it may only have gained or lost a temporary hard link
}

pub data Scan {
  files: Manifest,
  // Whether a folder has gained or lost a name since the tree should have been quiet. It may only
  // have been a temporary one. If not, `files` may be a mix of what was there before and after.
  saw_busy_folder: Bool,
}

// What a busy tree has. Those that are `changing` haven't been read.
pub data Survey { settled: Manifest, changing: Set<FilePath> }

pub fn Survey.empty(patterns: temporary.Patterns) -> Survey {
  Survey { settled: Manifest.empty(patterns), changing: Set() }
}

pub fn Survey.has(self, path: [u8]) -> Bool { @settled.files.has(path) or @changing.has(path) }

// What it takes for a file to count as still.
pub data Stillness {
  quiet_since: Moment,
  // An adoption's earlier scans only count if no file has been written since it began.
  unwritten_since: Moment? = none,
  // Give up on a file as soon as it changes, or reading a huge one would hold up the preview.
  is_previewing: Bool = false,
  // Don't accept a change time in the future, since the events that would tell may be lost.
  doubts_future: Bool = false,
}

type FileState = still(Fingerprint) | changing | gone

// Lists the whole tree, and reads each file that the cache can't vouch for.
// A file that disappears during the scan is left out, but one that can't be read fails it.
// So does one that isn't still. `should_stop` is only asked between files, so no reading is wasted.
// Symbolic links are left out if `followed` is none.
pub fn scan(
  top: io.Folder,
  patterns: temporary.Patterns,
  stillness: Stillness,
  edit followed: Followed?,
  edit cache: Cache,
  should_stop: fn() -> Bool,
) -> Scan fails io.Error | Unsettled {
  claim if succeeds { identical(result.files.patterns, patterns) }

  // Without the option, no link is followed.
  claim if old followed is none { fingerprint_through never called }

  quiet_since = stillness.quiet_since
  var found = Manifest.empty(patterns), saw_busy_folder = false
  file_trees.walk_in(top, entry => {
    if not tasks.yield_now() or should_stop() { fail file_trees.error_at(entry, :canceled) }
    path = entry.relative_path
    if patterns.cover(path) { return :skip }
    if entry.event is :failed(reason) { fail file_trees.error_at(entry, reason) }
    if entry.event is :leaving(_) and is_busy(top, path, quiet_since) { saw_busy_folder = true }
    content: Fingerprint? = if entry.event is :found(:file) {
      fingerprint_of(entry, stillness, edit cache)
    } else if entry.event is :found(:link) and edit followed is some(so_far) {
      fingerprint_through(top, path, stillness, edit so_far, edit cache)
    } else {
      none
    }

    if content is some(fingerprint) {
      found.add(path, fingerprint) catch refusal {
        match refusal {
          :not_plain => panic("a walk gives plain paths")
          :temporary => panic("temporary paths were skipped above")
          // A folder's listing can have a name twice if it changes while it's read.
          :repeated => fail file_trees.error_at(entry, :changed)
        }
      }
    }

    :enter
  })

  on_ways = followed?.paths() else Set()
  cache.keep_only(found.files, on_ways)

  // A link's way may go through folders that the walk had already left, or never entered.
  var folders = Set<FilePath>.of([FilePath()])
  for path in on_ways { folders.add(way.split_path(path).0) }
  if folders.any(folder => is_busy(top, folder, quiet_since)) { saw_busy_folder = true }
  Scan { files: found, saw_busy_folder }
}

// Ask this once all of the folder has been read. One that has gone, or whose path is too long to
// look up, counts as busy, which only costs another listing.
fn is_busy(top: io.Folder, folder: [u8], quiet_since: Moment) -> Bool {
  found = file_details.metadata_in(top, system.decode_file_name(folder)) catch _ { none }
  metadata = found else return true
  metadata.changed.moment() > quiet_since
}

// Like `scan`, for a busy tree. A file that isn't still, or is in `recent`, is only listed.
pub fn survey(
  top: io.Folder,
  patterns: temporary.Patterns,
  stillness: Stillness,
  recent: Set<FilePath>,
  edit followed: Followed?,
  edit cache: Cache,
) -> Survey fails io.Error {
  claim if succeeds { identical(result.settled.patterns, patterns) }
  claim if old followed is none { fingerprint_through never called }

  var found = Survey.empty(patterns), last_folder = FilePath()
  file_trees.walk_in(top, entry => {
    if not tasks.yield_now() { fail file_trees.error_at(entry, :canceled) }
    path = entry.relative_path
    if patterns.cover(path) { return :skip }
    if entry.event is :found(:folder) { last_folder = path }
    if entry.event is :failed(reason) and not has_gone(reason) {
      // A folder that's busy as it's opened has just been replaced. Later, that would mean that a
      // very deep walk has left out the rest of it.
      is_replaced = path == last_folder and (reason is :busy or is_link(top, path))
      if not is_replaced { fail file_trees.error_at(entry, reason) }
    }

    state: FileState = if entry.event is :found(:file) {
      if recent.has(path) { :changing } else { state_of(entry, stillness, edit cache) }
    } else if entry.event is :found(:link) and edit followed is some(so_far) {
      state_through(top, path, stillness, edit so_far, edit cache)
    } else {
      return :enter
    }

    match state {
      :still(fingerprint) => found.settled.add(path, fingerprint) catch refusal {
        match refusal {
          :not_plain => panic("a walk gives plain paths")
          :temporary => panic("temporary paths were skipped above")
          :repeated => found.changing.add(path)  // It was made again while its folder was read.
        }
      }
      :changing => found.changing.add(path)
      :gone => {}
    }

    :enter
  })

  cache.keep_only(found.settled.files, followed?.paths() else Set())
  found
}

// The walk says that a folder is denied if a symbolic link has taken its place.
fn is_link(top: io.Folder, path: [u8]) -> Bool {
  metadata = way.metadata_at(top, path) catch _ { return false }
  metadata?.kind == :link
}

// Whether a folder couldn't be read only because it's no longer there.
pub fn has_gone(reason: system.FsError) -> Bool { reason is :missing | :not_folder | :link }

fn state_of(entry: file_trees.WalkEntry, stillness: Stillness, edit cache: Cache) -> FileState {
  fingerprint = fingerprint_of(entry, stillness, edit cache) catch e {
    io.Error(error) = e else return :changing

    // Reading also fails if the file is cut short or replaced meanwhile.
    now = file_trees.metadata_of(entry) else return :gone
    if error.reason is :busy or not stillness.allows(now) { return :changing }
    fail error
  }

  if fingerprint is some(found) { :still(found) } else { :gone }
}

fn state_through(
  top: io.Folder,
  link: [u8],
  stillness: Stillness,
  edit followed: Followed,
  edit cache: Cache,
) -> FileState {
  fingerprint = fingerprint_through(top, link, stillness, edit followed, edit cache) catch e {
    io.Error(error) = e else return :changing
    if was_replaced(error.reason) { return :changing }

    // Reading also fails if the file is cut short meanwhile.
    now = way.trace_link(top, link).file else return :gone
    if not stillness.allows(now.metadata) { return :changing }
    fail error
  }

  if fingerprint is some(found) { :still(found) } else { :gone }
}

// Whether a name on a link's way is no longer what it has just been seen to be.
fn was_replaced(reason: system.FsError) -> Bool {
  has_gone(reason) or reason is :busy | :invalid | :is_folder | :not_file
}

// Returns none if the entry is no longer a regular file.
fn fingerprint_of(
  entry: file_trees.WalkEntry,
  stillness: Stillness,
  edit cache: Cache,
) -> Fingerprint? {
  listed = try file_trees.metadata_of(entry)
  recall_or_read(
    entry.relative_path,
    listed,
    stillness,
    edit cache,
    () => file_trees.open_entry(entry),
  )
}

// Returns none if the link leads to no regular file in the tree. The file is remembered under its
// own path, so it's read once however many links lead to it.
fn fingerprint_through(
  top: io.Folder,
  link: [u8],
  stillness: Stillness,
  edit followed: Followed,
  edit cache: Cache,
) -> Fingerprint? {
  // Nothing outside the tree is read. Each of these starts from a folder or a file that's already
  // open, and none follows a link or takes `..`.
  claim never uses files except [
    file_details.metadata_in,
    file_details.metadata_of,
    file_details.link_target_in,
    io.Folder.subfolder,
    io.Folder.open,
    io.File.read_with,
  ]

  found = followed.follow(top, link)
  file = try found.file
  if followed.has_recent_change(found) { fail Unsettled { path: link } }
  for step in found.links { stillness.check(link, step) }
  recall_or_read(file.path, file.metadata, stillness, edit cache, () => file.open(top))
}

fn recall_or_read(
  path: [u8],
  listed: unix.Metadata,
  stillness: Stillness,
  edit cache: Cache,
  open: fn() -> io.File? fails io.Error,
) -> Fingerprint? {
  stillness.check(path, listed)
  if cache.recall(path, Stamp.of(listed)) is some(known) { return known }

  file = try open()
  opened = file_details.metadata_of(file)
  if opened.kind != :file { return none }
  stillness.check(path, opened)
  fingerprint = read_fingerprint(file, () => {
    if stillness.is_previewing { check_unchanged(path, file, opened) }
  }) catch io.Error(e) {
    check_unchanged(path, file, opened)  // Reading fails if the file is cut short.
    fail e
  }

  check_unchanged(path, file, opened)
  cache.remember(path, Reading { stamp: Stamp.of(opened), fingerprint })
  fingerprint
}

// One long write sets the times as it begins and is reported as it ends, so only the size shows it.
fn check_unchanged(path: [u8], file: io.File, opened: unix.Metadata) {
  now = file_details.metadata_of(file)
  if Stamp.of(now) != Stamp.of(opened) {
    fail Unsettled { path, was_written: now.size != opened.size or now.modified != opened.modified }
  }
}

fn Stillness.check(self, path: [u8], metadata: unix.Metadata) {
  if @unwritten_since is some(since) and since < metadata.modified.moment() <= Clock.now() {
    fail Unsettled { path }
  }

  if not @allows(metadata) { fail Unsettled { path, was_written: false } }
}

// A time in the future comes from a clock that's wrong, and waiting for it could take years.
fn Stillness.allows(self, metadata: unix.Metadata) -> Bool {
  changed = metadata.changed.moment()
  changed <= @quiet_since or (changed > Clock.now() and not @doubts_future)
}

fn read_fingerprint<E>(file: io.File, after_each_chunk: fn() fails E | io.Error) -> Fingerprint {
  var hash = sha256.Sha256.new(), size = 0
  file.read_with(chunk => {
    if not tasks.yield_now() { fail file.error(:canceled) }
    hash.add(chunk)
    size += chunk.size
    after_each_chunk()
  })

  Fingerprint { size, digest: hash.digest() }
}
