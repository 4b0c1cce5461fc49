// Gathers the system's events for a tree into bursts.
import file_details
import file_watch
import io
import logging
import manifest { FilePath }
import system
import tasks
import unix
import ./activity { Activity }
import ./burst { Burst }
import ./cache { Doubt }
import ./gaps { Gaps }
import ./links { ChangedWays, Followed, Tracker }
import ./settings { Settings }
import ./view { Look, View }

pub type Listener {
  settings: Settings,
  watch: Watch? = none,
  pub readonly obstacle: io.Error? = none,  // why there's no watch, unless the tree is just missing
  pub readonly burst: Burst? = none,
  doubt: Doubt = :paths(Set()),
  activity: Activity?,  // only kept for a preview
  links: Tracker?,      // only kept if links are followed

  // The latest sign that `is_change`, and whether the last view is from before it.
  pub readonly last_change: MonotonicTime,
  pub readonly is_view_stale: Bool = true,

  // Whether a sign that `may_hide_write` has come since the last scan or look began.
  pub readonly suspects_hidden_write: Bool = false,

  // Whether this burst has lost events. That sign sets the fields above as well.
  pub readonly has_lost_events: Bool = false,
}

// A reason to scan the tree. Each begins a burst, unless there's one already.
// - `is_change`: the last view and an adoption's readings can no longer be trusted.
// - `extends_burst`: the quiet interval starts again, so a scan that was due is put off.
// - `may_hide_write`: only a scan that begins after it can tell whether a file was written.
pub table Sign   | is_change: Bool | extends_burst: Bool | may_hide_write: Bool {
  // Something included has just changed.
  change         | true            | true                | false
  // Something included has changed, but perhaps long ago.
  past_change    | true            | false               | false
  // They may all have been for temporary files, which can keep the queue full for a whole build.
  lost_events    | true            | false               | true
  // One has changed that may be a hard link to an included file, or on a link's way.
  temporary_name | false           | false               | true
  // A scan couldn't yet tell whether the tree is quiet.
  too_soon       | false           | true                | false
  // Nothing new has happened, but another scan is wanted.
  retry          | false           | false               | false
}

type Watch { events: file_watch.TreeWatch, folder: io.Stat, gaps: Gaps }

// How long to listen after a walk, for the events of its last moments.
const late_events_wait = 10ms

// It starts in a burst, since a build may already be in the middle of one.
pub fn Listener.start(settings: Settings) -> Listener {
  now = Clock.monotonic()
  var listener = Listener {
    settings,
    burst: Burst.new(now),
    activity: settings.look_interval.map(interval => Activity.new(settings.quiet, interval, now)),
    links: if settings.follows_links { Tracker.new(settings.quiet) } else { none },
    last_change: now,
  }

  listener.watch = listener.open_watch()
  listener
}

fn Listener.open_watch(self) -> Watch {
  // This comes first, so that a folder that's swapped in meanwhile is seen to be another one.
  folder = io.stat(@settings.top) else fail io.error(@settings.top, :missing)

  // Temporary folders are watched too, since a file there may be a hard link to an included one.
  Watch { events: file_watch.watch_tree(@settings.top, []), folder, gaps: Gaps.new() }
}

// Moves the watch to the folder that's now at the tree's path, if any. No event says that a clean
// build has made the folder again, or that a link on the way now leads elsewhere.
pub fn Listener.follow_top(edit self) {
  @move_watch() catch e {
    // Running out of watches needs the operator, but other trouble may pass.
    if e.reason is :too_many { fail e }
    if @obstacle is none { @drop_watch() }
    @obstacle = e
    return
  }

  if @obstacle.take() is not none { @note(:change) }
}

fn Listener.move_watch(edit self) {
  folder = io.stat(@settings.top)
  if @watch is some(watch) {
    if folder is some(now) and now.is_same_file(watch.folder) { return }
    @drop_watch()
  }

  if folder?.kind != :folder { return }
  @watch = @open_watch() catch io.Error { reason: :missing | :not_folder, .. } { return }
  @doubt_everything("the watch was started again")
  @note(:change)
}

// Waits for some events, and adds them to the burst. Events for temporary paths don't count.
pub fn Listener.listen(edit self, limit: Duration) {
  edit watch = @watch else {
    _ = tasks.sleep(limit)
    return
  }

  changes = tasks.limit_waits(limit, () => watch.events.next()) catch e {
    // `follow_top` starts another watch, or says why it can't.
    logging.warn("the watch failed", [("reason", "{e}")])
    @drop_watch()
    return
  }

  // A wait that's over before it begins doesn't show that there were no events.
  if changes is none and (limit == 0s or tasks.is_canceled()) { return }
  batch = changes else []
  watch.gaps.hear(batch, @settings.top, @settings.patterns)

  // The watch then reports lost events, as there may have been in those folders.
  if watch.gaps.need_new_setup() { watch.events.rescan() }
  for change in batch { @hear(change) }
}

fn Listener.hear(edit self, change: unix.Change) {
  match change.kind {
    :watch_ended => @drop_watch()
    :events_lost => @hear_lost_events()
    :created | :removed | :written | :closed_after_write | :metadata_changed | :moved_away
        | :moved_here | :unreadable => {
      if edit @links is some(tracker) { tracker.hear(change, Clock.monotonic()) }
      if @settings.patterns.cover(change.name) { return @hear_temporary(change) }
      if edit @doubt is :paths(paths) { paths.add(change.name) }
      if edit @activity is some(activity) { activity.hear(change, Clock.monotonic()) }
      @note(:change)
    }
  }
}

fn Listener.hear_lost_events(edit self) {
  @doubt_everything("events were lost")
  @has_lost_events = true
  @note(:lost_events)
}

// Linux only reports a write under the name that was used, which may be a temporary hard link.
fn Listener.hear_temporary(edit self, change: unix.Change) {
  if @links is some(tracker) {
    // The cache may have this file, if a link leads to it.
    if edit @doubt is :paths(paths) { paths.add(change.name) }

    // This mustn't put off the scan, which is what would find that the link has since gone.
    if tracker.was_on_a_way(change.name) { return @note(:temporary_name) }
  }

  if not @suspects_hidden_write and @could_hide_a_write(change) { @note(:temporary_name) }
}

fn Listener.could_hide_a_write(self, change: unix.Change) -> Bool {
  match change.kind {
    :written | :closed_after_write | :metadata_changed => not @is_only_link(change.name)
    // A link in a new folder may have come and gone before the folder was watched.
    :created => change.is_folder
    // The file that had this name may have gone before its links were counted.
    else => true
  }
}

fn Listener.is_only_link(self, name: [u8]) -> Bool {
  path = @settings.top.inside(system.decode_file_name(name)) else return false
  metadata = file_details.metadata(path, false) catch _ { return false }
  metadata?.links == 1
}

fn Listener.doubt_everything(edit self, reason: LogLine) {
  if @doubt is not :everything { logging.info("rescanning the tree", [("reason", reason)]) }
  @doubt = :everything
  if edit @activity is some(activity) { activity.note_lost_events(Clock.monotonic()) }
}

fn Listener.drop_watch(edit self) {
  @watch = none
  @suspects_hidden_write = false  // The next watch begins with a rescan.
  @note(:change)
}

pub fn Listener.note(edit self, sign: Sign) {
  now = Clock.monotonic()
  if @burst is none { @burst = Burst.new(now) }
  if edit @activity is some(activity) { activity.ask_for_look(now) }
  if sign.is_change {
    @last_change = now
    @is_view_stale = true
  }

  if sign.extends_burst and edit @burst is some(burst) { burst.extend(now) }
  if sign.may_hide_write { @suspects_hidden_write = true }
}

pub fn Listener.time_to_look(self) -> Duration {
  @activity?.time_to_look(Clock.monotonic()) else forever
}

pub fn Listener.is_watching(self) -> Bool { @watch is not none }

// This grows whenever the quiet interval starts again, until the burst ends.
pub fn Listener.extensions(self) -> Int { @burst?.extensions else 0 }

pub fn Listener.doubts_everything(self) -> Bool { @doubt is :everything }

// Returns what may have changed since the last call. Call it as a scan or a look begins.
pub fn Listener.take_doubt(edit self) -> Doubt {
  @suspects_hidden_write = false
  replace(edit @doubt, :paths(Set()))
}

// Returns where a walk is to record the links that it follows, or none if it's to leave them out.
pub fn Listener.begin_walk(edit self, now: MonotonicTime) -> Followed? {
  edit tracker = @links else return none
  tracker.begin_walk(now)
}

// A walk can take minutes, and the system's queue of events would overflow if nobody read it.
// Once something has changed meanwhile, `on_change` is told when the next look is due.
pub fn Listener.listen_during<T>(
  edit self,
  walk: fn() -> T,
  on_change: concurrent fn(MonotonicTime?),
) -> T {
  found = tasks.cancel_when_with(
    edit self,
    walk,
    (edit listener) => listener.listen_until_canceled(on_change),
  )
  @listen(late_events_wait)
  found
}

// After lost events it only waits, since each overflow has the whole tree watched afresh, which
// would leave no time for the walk that runs beside this.
fn Listener.listen_until_canceled(edit self, on_change: fn(MonotonicTime?)) {
  extensions_before = @extensions()
  while not tasks.is_canceled() and @doubt is not :everything {
    @listen(forever)
    if @extensions() != extensions_before { on_change(@activity?.next_look) }
  }

  _ = tasks.sleep(forever)
}

pub fn Listener.end_walk(edit self, followed: Followed?) -> ChangedWays {
  @follow_top()
  edit tracker = @links else return ChangedWays {}
  tracker.end_walk(followed else panic("the tracker began the walk"))
}

// Returns the paths that are known to have changed within the quiet interval.
pub fn Listener.begin_look(edit self, now: MonotonicTime) -> Set<FilePath> {
  edit activity = @activity else panic("only an activity asks for a look")
  activity.begin_look(now)
}

pub fn Listener.was_deaf_lately(self, now: MonotonicTime) -> Bool {
  @activity is some(activity) and activity.was_deaf_lately(now)
}

// Adds what has been heard to a look. Returns none if nothing shows that the tree is busy.
pub fn Listener.end_look(
  edit self,
  take look: Look,
  began: MonotonicTime,
  changed_links: [FilePath],
) -> Look? {
  edit activity = @activity else panic("only an activity asks for a look")
  if edit look is :found(seen) {
    activity.interpret(edit seen, began, Clock.monotonic(), changed_links)
  }

  activity.end_look(Clock.monotonic())
  if activity.is_busy or look is :unreadable(_) { look } else { none }
}

// Starts afresh from a view that's believed.
pub fn Listener.end_burst(edit self, view: View) {
  if edit @activity is some(activity) {
    activity.settle(match view {
      :files(found) => found.files
      :missing => Map()
      :unreadable(_) => none
    })
  }

  if @burst.take() is some(burst) and burst.extensions > 0 {
    logging.log(:info, "coalesced a burst", numbers: [
      ("events", burst.extensions),
      ("lasted_ms", (burst.quiet_since - burst.started).ms()),
    ])
  }

  // A suspicion or a loss that came during the scan needs one more.
  @has_lost_events = @doubt is :everything
  @is_view_stale = @has_lost_events
  if @suspects_hidden_write { @note(:retry) }
}
