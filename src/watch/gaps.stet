// Keeps track of the folders that a watch may have left out. It tries a folder again when that
// folder's own mode changes, but not when the one that was closed is further up.
import io
import manifest { FilePath }
import system
import unix
import manifest/temporary

pub type Gaps {
  unwatched: Set<FilePath> = Set(),
  closed: Set<FilePath> = Set(),  // the folders that couldn't be entered when their modes changed
  is_new: Bool = true,            // the next events are those from while the watch was being set up
  is_second_try: Bool = false,    // at setting it up, which isn't doubted, or there might be no end
}

pub fn Gaps.new() -> Gaps { Gaps {} }

// Takes each batch of events, and returns whether to set the watch up again.
pub fn Gaps.can_be_filled(
  edit self,
  changes: [unix.Change],
  top: Path,
  patterns: temporary.Patterns,
) -> Bool {
  var was_new = replace(edit @is_new, false), has_opened = false
  for change in changes {
    match change.kind {
      :events_lost => {
        was_new = not @is_second_try
        self = Gaps { is_new: was_new }
      }
      :unreadable => @unwatched.add(change.name)
      // It isn't reported as unreadable if the one above is opened just as the watch fails on it.
      :created | :moved_here if change.is_folder => {
        if @closed.any(above => is_within(change.name, above)) { @unwatched.add(change.name) }
      }
      :removed | :moved_away => {
        @unwatched.swap_remove(change.name)
        @closed.swap_remove(change.name)
      }
      :metadata_changed if change.is_folder => {
        // Nothing names what was left out as the watch was set up, if this one was closed then.
        if was_new and not patterns.cover(change.name) { @is_second_try = true }
        if @opens_a_gap(change.name, top) { has_opened = true }
      }
      else => {}
    }
  }

  has_opened or @is_second_try
}

// Takes a folder whose mode may have changed.
fn Gaps.opens_a_gap(edit self, folder: [u8], top: Path) -> Bool {
  @unwatched.swap_remove(folder)
  @closed.add(folder)
  @closed.retain(path => not is_within(path, folder) or is_closed(top, path))
  @unwatched.any(path => is_within(path, folder) and not is_closed(top, path))
}

fn is_within(path: [u8], folder: [u8]) -> Bool {
  folder.is_empty() or path.strip_prefix(folder) is some([] | ['/', ..])
}

// Whether it can't be listed or entered. Looking up any name in it shows the second.
fn is_closed(top: Path, folder: [u8]) -> Bool {
  path = top.inside(system.decode_file_name(folder)) else top
  _ = io.Folder.open_to_read(path).stat("name") catch e { return e.reason is :denied }
  false
}
