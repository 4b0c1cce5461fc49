// Scans a tree that should be quiet, for the diff or an adoption.
import file_details
import file_trees
import io
import logging
import manifest { FilePath, Manifest }
import system
import manifest/format
import manifest/temporary
import ./cache { Cache }
import ./links { Followed }
import ./listener { Listener }
import ./settings { Settings }
import ./view { View }
import ./walk { Purpose, Unsettled, Walk, add_if_new }
import ./way

// What one scan says, before it's known whether to believe it.
pub type Outcome =
  | sure(View)
  // It failed, or a folder has gained or lost a name since the tree should have been quiet. That
  // may only have been a temporary one. If not, the view may be a mix of before and after.
  | unsure(View)
  // The listener knows of a change, so the scan may show a state that the tree was never in.
  | spoiled
  // Something included has changed with no event, as when it's written through another hard link.
  | changed
  // Only temporary names may have changed. It has the view if the scan got to the end.
  | too_soon(View?)

// Whether any files that it found were listed under these patterns.
pub spec fn Outcome.has_patterns(self, patterns: temporary.Patterns) -> Bool {
  match self {
    :sure(:files(found)) | :unsure(:files(found)) => identical(found.patterns, patterns)
    else => true
  }
}

// When a spoiled scan has to stop. The task that listens finds that out, and the task that scans
// obeys it. Two tasks can't both use a variable that one of them changes, so they share a port.
shared port GiveWay = Deadline { set, has_passed }

type Deadline { due: MonotonicTime? = none }

fn Deadline.set(edit self, due: MonotonicTime?) { @due = due }

fn Deadline.has_passed(self) -> Bool { @due is some(due) and Clock.monotonic() >= due }

// The diff can use what a spoiled scan goes on to read, so one that `serves_diff` only gives way
// when a look is due. Any other does at once.
pub fn run(
  settings: Settings,
  purpose: Purpose,
  serves_diff: Bool,
  edit listener: Listener,
  edit cache: Cache,
) -> Outcome {
  claim if succeeds { result.has_patterns(settings.patterns) }

  extensions_before = listener.extensions()
  var followed = listener.begin_walk(Clock.monotonic())
  outcome = with GiveWay = Deadline {} {
    listener.listen_during(
      () => scan_from_top(settings, purpose, edit followed, edit cache),
      next_look => GiveWay.set(if serves_diff { next_look } else { Clock.monotonic() }),
    )
  }

  changed_ways = listener.end_walk(followed)
  if listener.extensions() != extensions_before { return :spoiled }
  if not changed_ways.are_all_left_out { return :changed }
  if changed_ways.links.is_empty() { return outcome }
  match take outcome {
    :sure(view) | :unsure(view) => :too_soon(view)
    other => other
  }
}

fn scan_from_top(
  settings: Settings,
  purpose: Purpose,
  edit followed: Followed?,
  edit cache: Cache,
) -> Outcome {
  read_files(
    Walk.open(settings, purpose),
    edit followed,
    edit cache,
    () => GiveWay.has_passed(),
  ) catch e {
    match e {
      // A folder that's replaced while it's read gives an error too.
      io.Error(error) => :unsure(:unreadable(error))
      Unsettled(file) => {
        logging.info("a file is still changing", [("path", "{format.path_text(file.path)}")])
        if file.was_written { :changed } else { :too_soon(none) }
      }
    }
  }
}

// Lists the whole tree, and reads each file that the cache can't vouch for. A file that disappears
// meanwhile is left out, but one that can't be read or isn't still fails the scan.
fn read_files(
  walk: Walk,
  edit followed: Followed?,
  edit cache: Cache,
  should_stop: fn() -> Bool,
) -> Outcome fails io.Error | Unsettled {
  claim if succeeds {
    result is :sure(:files(found)) | :unsure(:files(found))
      and identical(found.patterns, walk.patterns)
  }

  // Without the option, no link is followed.
  claim if old followed is none { Walk.fingerprint_through never called }

  var found = Manifest.empty(walk.patterns), saw_busy_folder = false
  walk.each_entry(should_stop, entry => {
    path = entry.relative_path
    if entry.event is :failed(reason) { fail file_trees.error_at(entry, reason) }
    if entry.event is :leaving(_) and is_busy(walk, path) { saw_busy_folder = true }
    fingerprint = walk.fingerprint_of(entry, edit followed, edit cache) else return
    if not add_if_new(edit found, path, fingerprint) { fail file_trees.error_at(entry, :changed) }
  })

  on_ways = followed?.paths() else Set()
  cache.keep_only(found.files, on_ways)

  // A link's way may go through folders that the walk had already left, or never entered.
  var folders = Set<FilePath>.of([FilePath()])
  for path in on_ways { folders.add(way.split_path(path).0) }
  if folders.any(folder => is_busy(walk, folder)) { saw_busy_folder = true }
  if saw_busy_folder { :unsure(:files(found)) } else { :sure(:files(found)) }
}

// Ask this once all of the folder has been read. One that has gone, or whose path is too long to
// look up, counts as busy, which only costs another listing.
fn is_busy(walk: Walk, folder: [u8]) -> Bool {
  found = file_details.metadata_in(walk.top, system.decode_file_name(folder)) catch _ { none }
  metadata = found else return true
  metadata.changed.moment() > walk.quiet_since
}
