// Gathers the system's events for a tree into bursts.
import file_details
import file_watch
import io
import logging
import system
import tasks
import unix
import manifest/temporary
import ./activity { Activity }
import ./burst { Burst }
import ./cache { Doubt }
import ./gaps { Gaps }
import ./links { Tracker }

pub type Listener {
  top: Path,
  patterns: temporary.Patterns,
  watch: Watch? = none,
  pub readonly obstacle: io.Error? = none,  // why there's no watch, unless the tree is just missing
  pub readonly burst: Burst? = none,
  doubt: Doubt = :paths(Set()),
  pub readonly stirred_at: MonotonicTime,  // when something included changed, or events were lost
  pub readonly is_stirred: Bool = true,  // that has happened since the last view, or there's none
  pub readonly suspects_change: Bool = false,  // something may have changed that no event has named
  pub readonly has_lost_events: Bool = false,  // in this burst
  pub activity: Activity?,  // only kept for a preview
  pub links: Tracker?,  // only kept if links are followed
}

type Watch { events: file_watch.TreeWatch, folder: io.Stat, gaps: Gaps }

// It starts in a burst, since a build may already be in the middle of one.
pub fn Listener.start(
  top: Path,
  patterns: temporary.Patterns,
  take activity: Activity?,
  take links: Tracker?,
) -> Listener {
  now = Clock.monotonic()
  var listener = Listener { top, patterns, activity, links, burst: Burst.new(now), stirred_at: now }
  listener.watch = listener.open_watch()
  listener
}

fn Listener.open_watch(self) -> Watch {
  // This comes first, so that a folder that's swapped in meanwhile is seen to be another one.
  folder = io.stat(@top) else fail io.error(@top, :missing)

  // Temporary folders are watched too, since a file there may be a hard link to an included one.
  Watch { events: file_watch.watch_tree(@top, []), folder, gaps: Gaps.new() }
}

// Moves the watch to the folder that's now at the tree's path, if any. No event says that a clean
// build has made the folder again, or that a link on the way now leads elsewhere.
pub fn Listener.follow_top(edit self) {
  @move_watch() catch e {
    // Running out of watches needs the operator, but other trouble may pass.
    if e.reason is :too_many { fail e }
    if @obstacle is none { @drop_watch() }
    @obstacle = e
    return
  }

  if @obstacle.take() is not none { @note_event() }
}

fn Listener.move_watch(edit self) {
  folder = io.stat(@top)
  if @watch is some(watch) {
    if folder is some(now) and now.is_same_file(watch.folder) { return }
    @drop_watch()
  }

  if folder?.kind != :folder { return }
  @watch = @open_watch() catch io.Error { reason: :missing | :not_folder, .. } { return }
  @rescan("the watch was started again")
}

// Waits for some events, and adds them to the burst. Events for temporary paths don't count.
pub fn Listener.listen(edit self, limit: Duration) {
  edit watch = @watch else {
    _ = tasks.sleep(limit)
    return
  }

  changes = tasks.limit_waits(limit, () => watch.events.next()) catch e {
    // `follow_top` starts another watch, or says why it can't.
    logging.warn("the watch failed", [("reason", "{e}")])
    @drop_watch()
    return
  }

  // A wait that's over before it begins doesn't show that there were no events.
  if changes is none and (limit == 0s or tasks.is_canceled()) { return }
  batch = changes else []
  watch.gaps.hear(batch, @top, @patterns)

  // The watch then reports lost events, as there may have been in those folders.
  if watch.gaps.need_new_setup() { watch.events.rescan() }
  for change in batch { @note(change) }
}

// Listens until the task is canceled. After lost events it only waits, since each overflow has
// the whole tree watched afresh, which would leave no time for the scan that runs beside this.
// Once an event has spoiled the scan, `on_spoiled` is told when the next look is due.
pub fn Listener.listen_during_scan(edit self, on_spoiled: fn(MonotonicTime?)) {
  events_before = @events()
  while not tasks.is_canceled() and @doubt is not :everything {
    @listen(forever)
    if @events() != events_before { on_spoiled(@activity?.next_look) }
  }

  _ = tasks.sleep(forever)
}

fn Listener.note(edit self, change: unix.Change) {
  match change.kind {
    :watch_ended => @drop_watch()
    :events_lost => @note_lost_events()
    :created | :removed | :written | :closed_after_write | :metadata_changed | :moved_away
        | :moved_here | :unreadable => {
      if edit @links is some(tracker) { tracker.hear(change, Clock.monotonic()) }
      if @patterns.cover(change.name) { return @note_temporary(change) }
      if edit @doubt is :paths(paths) { paths.add(change.name) }
      if edit @activity is some(activity) { activity.hear(change, Clock.monotonic()) }
      @note_event()
    }
  }
}

// They may all have been for temporary files, which can keep the queue full for a whole build.
fn Listener.note_lost_events(edit self) {
  @doubt_everything("events were lost")
  @has_lost_events = true
  @stir()
  @suspect_change()
}

// Linux only reports a write under the name that was used, which may be a temporary hard link.
fn Listener.note_temporary(edit self, change: unix.Change) {
  if @links is some(tracker) {
    // The cache may have this file, if a link leads to it.
    if edit @doubt is :paths(paths) { paths.add(change.name) }

    // This mustn't put off the scan, which is what would find that the link has since gone.
    if tracker.was_on_a_way(change.name) { return @suspect_change() }
  }

  if not @suspects_change and @could_hide_a_write(change) { @suspect_change() }
}

// Asks for a scan, whose stamps will tell, but doesn't put off one that's already due.
fn Listener.suspect_change(edit self) {
  @suspects_change = true
  @begin_burst()
}

fn Listener.could_hide_a_write(self, change: unix.Change) -> Bool {
  match change.kind {
    :written | :closed_after_write | :metadata_changed => not @is_only_link(change.name)
    // A link in a new folder may have come and gone before the folder was watched.
    :created => change.is_folder
    // The file that had this name may have gone before its links were counted.
    else => true
  }
}

fn Listener.is_only_link(self, name: [u8]) -> Bool {
  path = @top.inside(system.decode_file_name(name)) else return false
  metadata = file_details.metadata(path, false) catch _ { return false }
  metadata?.links == 1
}

// Makes the next scan read every file, once the tree is quiet.
fn Listener.rescan(edit self, reason: LogLine) {
  @doubt_everything(reason)
  @note_event()
}

fn Listener.doubt_everything(edit self, reason: LogLine) {
  if @doubt is not :everything { logging.info("rescanning the tree", [("reason", reason)]) }
  @doubt = :everything
  if edit @activity is some(activity) { activity.note_lost_events(Clock.monotonic()) }
}

fn Listener.drop_watch(edit self) {
  @watch = none
  @suspects_change = false  // The next watch begins with a rescan.
  @note_event()
}

pub fn Listener.note_event(edit self) {
  @stir()
  @put_off()
}

// Notes that the tree may have changed, but doesn't put off a scan that's already due.
pub fn Listener.stir(edit self) {
  @stirred_at = Clock.monotonic()
  @is_stirred = true
  @begin_burst()
}

// Starts the quiet interval again, though nothing included is known to have changed.
pub fn Listener.put_off(edit self) {
  @begin_burst()
  if edit @burst is some(burst) { burst.add_event(Clock.monotonic()) }
}

pub fn Listener.begin_burst(edit self) {
  if @burst is none { @burst = Burst.new(Clock.monotonic()) }
  if edit @activity is some(activity) { activity.ask_for_look(Clock.monotonic()) }
}

pub fn Listener.time_to_look(self) -> Duration {
  @activity?.time_to_look(Clock.monotonic()) else forever
}

pub fn Listener.is_watching(self) -> Bool { @watch is not none }

// How many events this burst has had.
pub fn Listener.events(self) -> Int { @burst?.events else 0 }

pub fn Listener.doubts_everything(self) -> Bool { @doubt is :everything }

// Returns what may have changed since the last call. Call it as a scan or a look begins.
pub fn Listener.take_doubt(edit self) -> Doubt {
  @suspects_change = false
  replace(edit @doubt, :paths(Set()))
}

pub fn Listener.end_burst(edit self) -> Burst? {
  ended = @burst.take()

  // A suspicion or a loss that came during the scan needs one more.
  @has_lost_events = @doubt is :everything
  @is_stirred = @has_lost_events
  if @suspects_change { @begin_burst() }
  ended
}
