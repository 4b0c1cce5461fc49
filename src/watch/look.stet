// Looks at a busy tree for the preview. A file that's changing doesn't hold back the others.
import file_trees
import io
import manifest { FilePath, Fingerprint, Manifest }
import system
import unix
import manifest/glimpse { Glimpse }
import ./cache { Cache }
import ./links { Followed }
import ./listener { Listener }
import ./settings { Settings }
import ./view { Look }
import ./walk { Purpose, Walk, add_if_new }
import ./way

// Returns none if it only found the tree as it was, as after an event for a temporary name.
pub fn run(settings: Settings, edit listener: Listener, edit cache: Cache) -> Look? {
  began = Clock.monotonic()
  var followed = listener.begin_walk(began)
  recent = listener.begin_look(began)
  purpose = Purpose.look(listener.was_deaf_lately(began))
  look: Look = match listener.obstacle {
    some(e) => :unreadable(e)
    none if not listener.is_watching() => :found(Glimpse.empty(settings.patterns))
    none => listener.listen_during(
      () => look_from_top(settings, purpose, recent, edit followed, edit cache),
      _ => {},
    )
  }

  changed_ways = listener.end_walk(followed)
  listener.end_look(look, began, changed_ways.links)
}

fn look_from_top(
  settings: Settings,
  purpose: Purpose,
  recent: Set<FilePath>,
  edit followed: Followed?,
  edit cache: Cache,
) -> Look {
  walk = Walk.open(settings, purpose) catch e {
    return if has_gone(e.reason) {
      :found(Glimpse.empty(settings.patterns))
    } else {
      :unreadable(e)
    }
  }

  seen = read_still_files(walk, recent, edit followed, edit cache) catch e { return :unreadable(e) }
  :found(seen)
}

// A file that isn't still, or is in `recent`, is only listed.
fn read_still_files(
  walk: Walk,
  recent: Set<FilePath>,
  edit followed: Followed?,
  edit cache: Cache,
) -> Glimpse fails io.Error {
  claim if succeeds { identical(result.settled.patterns, walk.patterns) }
  claim if old followed is none { Walk.fingerprint_through never called }

  var settled = Manifest.empty(walk.patterns), changing = Set<FilePath>(), last_folder = FilePath()
  walk.each_entry(never_stop, entry => {
    path = entry.relative_path
    if entry.event is :found(:folder) { last_folder = path }
    if entry.event is :failed(reason) and not has_gone(reason) {
      // A folder that's busy as it's opened has just been replaced. Later, that would mean that a
      // very deep walk has left out the rest of it.
      is_replaced = path == last_folder and (reason is :busy or is_link(walk.top, path))
      if not is_replaced { fail file_trees.error_at(entry, reason) }
    }

    state: FileState = if entry.event is :found(:file) and recent.has(path) {
      :changing
    } else {
      state_of(walk, entry, edit followed, edit cache)
    }

    match state {
      :still(fingerprint) => if not add_if_new(edit settled, path, fingerprint) {
        changing.add(path)
      }
      :changing => changing.add(path)
      :no_file => {}
    }
  })

  cache.keep_only(settled.files, followed?.paths() else Set())

  // allow(slow-guard): checking each changing path once costs less than the walk that found it
  Glimpse { settled, changing }
}

fn never_stop() -> Bool { false }

// The walk says that a folder is denied if a symbolic link has taken its place.
fn is_link(top: io.Folder, path: [u8]) -> Bool {
  metadata = way.metadata_at(top, path) catch _ { return false }
  metadata?.kind == :link
}

type FileState = still(Fingerprint) | changing | no_file

fn state_of(
  walk: Walk,
  entry: file_trees.WalkEntry,
  edit followed: Followed?,
  edit cache: Cache,
) -> FileState {
  fingerprint = walk.fingerprint_of(entry, edit followed, edit cache) catch e {
    io.Error(error) = e else return :changing
    latest: unix.Metadata? = if entry.event is :found(:link) {
      if was_replaced(error.reason) { return :changing }
      way.trace_link(walk.top, entry.relative_path).file?.metadata
    } else {
      file_trees.metadata_of(entry)
    }

    // Reading also fails if the file is cut short or replaced meanwhile.
    metadata = latest else return :no_file
    if error.reason is :busy or walk.has_just_changed(metadata) { return :changing }
    fail error
  }

  if fingerprint is some(found) { :still(found) } else { :no_file }
}

// Whether a folder couldn't be read only because it's no longer there.
fn has_gone(reason: system.FsError) -> Bool { reason is :missing | :not_folder | :link }

// Whether a name on a link's way is no longer what it has just been seen to be.
fn was_replaced(reason: system.FsError) -> Bool {
  has_gone(reason) or reason is :busy | :invalid | :is_folder | :not_file
}
