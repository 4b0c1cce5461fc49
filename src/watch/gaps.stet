// Keeps track of the folders that a watch may have left out. It tries a folder again when that
// folder's own mode changes, but not when the one that was closed is further up.
import io
import manifest { FilePath }
import system
import unix
import manifest/temporary

pub type Gaps {
  setup: Setup,
  unwatched: Set<FilePath> = Set(),
  closed: Set<FilePath> = Set(),   // the folders that couldn't be entered when their modes changed
  is_gap_reachable: Bool = false,  // the last batch of events opened the way to an unwatched folder
}

// Nothing names the folders that were hidden by a closed one while the watch was being set up. So
// it's set up a second time if a folder's mode may have changed meanwhile.
type Setup =
  | unchecked  // the next batch has the events from while it was being set up
  | to_repeat
  | trusted  // a repeat always is, or there might be no end to them

pub fn Gaps.new() -> Gaps { Gaps { setup: :unchecked } }

// Whether to set the watch up again now.
pub fn Gaps.need_new_setup(self) -> Bool { @is_gap_reachable or @setup is :to_repeat }

// Takes each batch of events, even an empty one.
pub fn Gaps.hear(edit self, batch: [unix.Change], top: Path, patterns: temporary.Patterns) {
  var is_checking_setup = @setup is :unchecked
  if is_checking_setup { @setup = :trusted }
  @is_gap_reachable = false
  for change in batch {
    match change.kind {
      // The watch has just been set up again.
      :events_lost => {
        is_checking_setup = @setup is not :to_repeat
        @setup = if is_checking_setup { :unchecked } else { :trusted }
        @unwatched.clear()
        @closed.clear()
      }
      :unreadable => @unwatched.add(change.name)
      // It isn't reported as unreadable if the one above is opened just as the watch fails on it.
      :created | :moved_here if change.is_folder => {
        if @closed.any(above => is_at_or_below(change.name, above)) { @unwatched.add(change.name) }
      }
      :removed | :moved_away => {
        @unwatched.swap_remove(change.name)
        @closed.swap_remove(change.name)
      }
      :metadata_changed if change.is_folder => {
        if is_checking_setup and not patterns.cover(change.name) { @setup = :to_repeat }
        @note_new_mode(change.name, top)
      }
      else => {}
    }
  }
}

// Takes a folder whose mode may have changed.
fn Gaps.note_new_mode(edit self, folder: [u8], top: Path) {
  @unwatched.swap_remove(folder)
  @closed.add(folder)
  @closed.retain(path => not is_at_or_below(path, folder) or is_closed(top, path))
  if @unwatched.any(path => is_at_or_below(path, folder) and not is_closed(top, path)) {
    @is_gap_reachable = true
  }
}

fn is_at_or_below(path: [u8], folder: [u8]) -> Bool {
  folder.is_empty() or path.strip_prefix(folder) is some([] | ['/', ..])
}

// Whether it can't be listed or entered. Looking up any name in it shows the second.
fn is_closed(top: Path, folder: [u8]) -> Bool {
  path = top.inside(system.decode_file_name(folder)) else top
  _ = io.Folder.open_to_read(path).stat("name") catch e { return e.reason is :denied }
  false
}
