// One pass through the tree, for a scan or a look. It only reads the files that are still.
import file_details
import file_trees { WalkEntry }
import io
import manifest { FilePath, Fingerprint, Manifest }
import sha256
import tasks
import unix
import manifest/temporary
import ./cache { Cache, Reading }
import ./links { Followed }
import ./settings { Settings }
import ./stamp { Stamp }

pub type Walk {
  pub readonly top: io.Folder,
  pub readonly patterns: temporary.Patterns,
  pub readonly quiet_since: Moment,
  purpose: Purpose,
  has_preview: Bool,
}

// A file isn't still if its change time is within the quiet interval. Some walks ask for more.
pub type Purpose =
  | diff
  // An adoption's earlier scans only count if no file has been written since it began.
  | adoption(unwritten_since: Moment)
  // If events may be missing, nothing would show that a change time in the future is new.
  | look(was_deaf: Bool)

// The tree isn't quiet after all, since this file has just changed.
pub data Unsettled {
  path: FilePath,
  was_written: Bool = true,  // if not, it may only have gained or lost a temporary hard link
}

pub fn Walk.open(settings: Settings, purpose: Purpose) -> Walk fails io.Error {
  claim if succeeds { identical(result.patterns, settings.patterns) }

  quiet_since = Clock.now() - settings.quiet
  Walk {
    top: io.Folder.open_to_read(settings.top),
    patterns: settings.patterns,
    quiet_since,
    purpose,
    has_preview: settings.look_interval is not none,
  }
}

// Visits all that isn't temporary. `should_stop` is only asked between files, so no reading is
// wasted.
pub fn Walk.each_entry<E>(self, should_stop: fn() -> Bool, visit: fn(WalkEntry) fails E | io.Error)
    fails E | io.Error {
  file_trees.walk_in(@top, entry => {
    if not tasks.yield_now() or should_stop() { fail file_trees.error_at(entry, :canceled) }
    if @patterns.cover(entry.relative_path) { return :skip }
    visit(entry)
    :enter
  })
}

// Returns false if the path is there already. A folder's listing can have a name twice if it
// changes while it's read.
pub fn add_if_new(edit found: Manifest, path: [u8], fingerprint: Fingerprint) -> Bool {
  claim identical(found.patterns, old found.patterns)

  found.add(path, fingerprint) catch refusal {
    match refusal {
      :not_plain => panic("a walk gives plain paths")
      :temporary => panic("a walk skips temporary paths")
      :repeated => return false
    }
  }

  true
}

// Returns none unless the entry counts as a file, and is still there. Symbolic links are left out
// if `followed` is none.
pub fn Walk.fingerprint_of(
  self,
  entry: WalkEntry,
  edit followed: Followed?,
  edit cache: Cache,
) -> Fingerprint? fails io.Error | Unsettled {
  claim if old followed is none { followed is none and Walk.fingerprint_through never called }

  path = entry.relative_path
  if entry.event is :found(:file) {
    listed = try file_trees.metadata_of(entry)
    @recall_or_read(path, listed, edit cache, () => file_trees.open_entry(entry))
  } else if entry.event is :found(:link) and edit followed is some(so_far) {
    @fingerprint_through(path, edit so_far, edit cache)
  } else {
    none
  }
}

// Returns none if the link leads to no regular file in the tree. The file is remembered under its
// own path, so it's read once however many links lead to it.
pub fn Walk.fingerprint_through(
  self,
  link: [u8],
  edit followed: Followed,
  edit cache: Cache,
) -> Fingerprint? {
  // Nothing outside the tree is read. Each of these starts from a folder or a file that's already
  // open, and none follows a link or takes `..`.
  claim never uses files except [
    file_details.metadata_in,
    file_details.metadata_of,
    file_details.link_target_in,
    io.Folder.subfolder,
    io.Folder.open,
    io.File.read_with,
  ]

  found = followed.follow(@top, link)
  file = try found.file
  if followed.has_recent_change(found) { fail Unsettled { path: link } }
  for step in found.links { @check_still(link, step) }
  @recall_or_read(file.path, file.metadata, edit cache, () => file.open(@top))
}

fn Walk.recall_or_read(
  self,
  path: [u8],
  listed: unix.Metadata,
  edit cache: Cache,
  open: fn() -> io.File? fails io.Error,
) -> Fingerprint? {
  @check_still(path, listed)
  if cache.recall(path, Stamp.of(listed)) is some(known) { return known }

  file = try open()
  opened = file_details.metadata_of(file)
  if opened.kind != :file { return none }
  @check_still(path, opened)
  fingerprint = read_fingerprint(file, () => {
    // Reading on through a huge file that has changed would hold up the preview.
    if @has_preview { check_unchanged(path, file, opened) }
  }) catch io.Error(e) {
    check_unchanged(path, file, opened)  // Reading fails if the file is cut short.
    fail e
  }

  check_unchanged(path, file, opened)
  cache.remember(path, Reading { stamp: Stamp.of(opened), fingerprint })
  fingerprint
}

fn Walk.check_still(self, path: [u8], metadata: unix.Metadata) {
  if @purpose is :adoption(since) and since < metadata.modified.moment() <= Clock.now() {
    fail Unsettled { path }
  }

  if @has_just_changed(metadata) { fail Unsettled { path, was_written: false } }
}

// A time in the future comes from a clock that's wrong, and waiting for it could take years.
pub fn Walk.has_just_changed(self, metadata: unix.Metadata) -> Bool {
  changed = metadata.changed.moment()
  changed > @quiet_since and (changed <= Clock.now() or @purpose is :look(true))
}

// One long write sets the times as it begins and is reported as it ends, so only the size shows it.
fn check_unchanged(path: [u8], file: io.File, opened: unix.Metadata) {
  now = file_details.metadata_of(file)
  if Stamp.of(now) != Stamp.of(opened) {
    fail Unsettled { path, was_written: now.size != opened.size or now.modified != opened.modified }
  }
}

fn read_fingerprint<E>(file: io.File, after_each_chunk: fn() fails E | io.Error) -> Fingerprint {
  var hash = sha256.Sha256.new(), size = 0
  file.read_with(chunk => {
    if not tasks.yield_now() { fail file.error(:canceled) }
    hash.add(chunk)
    size += chunk.size
    after_each_chunk()
  })

  Fingerprint { size, digest: hash.digest() }
}
