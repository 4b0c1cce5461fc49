// Gathers the system's events for a tree into bursts.
import file_watch
import io
import logging
import tasks
import unix
import manifest/temporary
import ./burst { Burst }
import ./cache { Doubt }

pub type Listener {
  top: Path,
  patterns: temporary.Patterns,
  watch: Watch? = none,
  pub readonly burst: Burst? = none,
  doubt: Doubt = :paths(Set()),
}

type Watch { events: file_watch.TreeWatch, folder: io.Stat }

// It starts in a burst, since a build may already be in the middle of one.
pub fn Listener.start(top: Path, patterns: temporary.Patterns) -> Listener {
  var listener = Listener { top, patterns, burst: Burst.new(Clock.monotonic()) }
  listener.watch = listener.open_watch()
  listener
}

fn Listener.open_watch(self) -> Watch {
  // This comes first, so that a folder that's swapped in meanwhile is seen to be another one.
  folder = io.stat(@top) else fail io.error(@top, :missing)
  events = file_watch.watch_tree_filtered(@top, [], (path, _) => @patterns.cover(path))
  Watch { events, folder }
}

// Moves the watch to the folder that's now at the tree's path, if any. No event says that a clean
// build has made the folder again, or that a link on the way now leads elsewhere.
pub fn Listener.follow_top(edit self) {
  folder = io.stat(@top)
  if @watch is some(watch) {
    if folder is some(now) and now.is_same_file(watch.folder) { return }
    @drop_watch()
  }

  if folder?.kind != :folder { return }
  @watch = @open_watch() catch io.Error { reason: :missing | :not_folder, .. } { return }
  @rescan("the watch was started again")
}

// Waits for some events, and adds them to the burst. Events for temporary paths don't count.
pub fn Listener.listen(edit self, limit: Duration) {
  edit watch = @watch else {
    _ = tasks.sleep(limit)
    return
  }

  changes = tasks.limit_waits(limit, () => {
    watch.events.next_skipping((path, _) => @patterns.cover(path))
  }) catch e {
    // `follow_top` starts another watch, and fails if the trouble lasts.
    logging.warn("the watch failed", [("reason", "{e}")])
    @drop_watch()
    return
  }

  for change in changes else [] { @note(change) }
}

fn Listener.note(edit self, change: unix.Change) {
  match change.kind {
    :watch_ended => @drop_watch()
    :events_lost => @rescan("events were lost")
    :created | :removed | :written | :closed_after_write | :metadata_changed | :moved_away
        | :moved_here | :unreadable => {
      if edit @doubt is :paths(paths) { paths.add(change.name) }
      @note_event()
    }
  }
}

// Makes the next scan read every file, once the tree is quiet.
pub fn Listener.rescan(edit self, reason: LogLine) {
  if @doubt is not :everything { logging.info("rescanning the tree", [("reason", reason)]) }
  @doubt = :everything
  @note_event()
}

fn Listener.drop_watch(edit self) {
  @watch = none
  @note_event()
}

pub fn Listener.note_event(edit self) {
  @begin_burst()
  if edit @burst is some(burst) { burst.add_event(Clock.monotonic()) }
}

pub fn Listener.begin_burst(edit self) {
  if @burst is none { @burst = Burst.new(Clock.monotonic()) }
}

pub fn Listener.is_watching(self) -> Bool { @watch is not none }

// Returns what may have changed since the last call.
pub fn Listener.take_doubt(edit self) -> Doubt { replace(edit @doubt, :paths(Set())) }

pub fn Listener.end_burst(edit self) -> Burst? { @burst.take() }
