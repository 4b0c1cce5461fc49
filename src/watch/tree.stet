// Follows a tree, and says what's in it each time that it has gone quiet.
pub module

import io
import logging
import manifest { Manifest }
import tasks
import manifest/format
import ./adoption { Adoption, Purpose }
import ./attempt { Attempt }
import ./cache { Cache }
import ./links { Followed }
import ./listener { Listener }
import ./look
import ./scan
import ./settings { Settings }
import ./view { Look, View }
import ./walk { Walk }

pub type Tree {
  pub readonly settings: Settings,
  listener: Listener,
  cache: Cache,
  adoption: Adoption? = none,     // until the view that it asks for
  attempt: Attempt? = none,       // at that view, with a cache of its own
  last_unsure: Sighting? = none,  // what the last scan found, if it was unsure
  last_look: Look? = none,        // what a look has found in the last call of `next`
}
  claim if @last_look is some(:found(seen)) { identical(seen.settled.patterns, @settings.patterns) }

// What one scan says, before it's known whether to believe it.
type Outcome =
  | sure(View)
  | unsure(View)
  | changed    // something included has changed, though no event has said so
  | unsettled  // it's too soon to tell, though only temporary names may have changed

// A view that every scan has found since that time.
type Sighting { view: View, since: MonotonicTime }

// When a scan that will be thrown away has to give way to a look, or to another scan.
shared port GiveWay = Deadline { set, time }

type Deadline { due: MonotonicTime? = none }

fn Deadline.set(edit self, due: MonotonicTime?) { @due = due }

fn Deadline.time(self) -> MonotonicTime? { @due }

// How often to check what no event reports.
const poll_interval = 250ms

pub fn Tree.watch(settings: Settings) -> Tree {
  Tree { settings, listener: Listener.start(settings), cache: Cache.new() }
}

// Waits briefly for events, and reads the tree if a burst has ended or an adoption is due. Failing
// that, it takes a look if one is due. Call it in a loop.
pub fn Tree.next(edit self) -> View? {
  claim identical(@settings.patterns, old @settings.patterns)
  claim if succeeds and result is some(:files(found)) {
    identical(found.patterns, @settings.patterns)
  }

  @listener.listen(min(poll_interval, min(@time_left(), @listener.time_to_look())))
  @listener.follow_top()
  @drop_spoiled_attempt()
  view: View? = if @time_left() > 0s { none } else { @read_once_quiet() }
  @last_look = if view is none and @listener.time_to_look() == 0s { @look() } else { none }

  view
}

pub fn Tree.take_look(edit self) -> Look? { @last_look.take() }

// This doesn't wait for the next attempt, since the tree may now be busy for hours.
fn Tree.drop_spoiled_attempt(edit self) {
  if @attempt is some(current) and current.is_spoiled(@listener.last_change, @settings.quiet) {
    logging.info("the tree may have changed, so starting the adoption again")
    @attempt = none
  }
}

fn Tree.read_once_quiet(edit self) -> View? {
  purpose = @purpose_of_scan()
  extensions_before = @listener.extensions()
  started = Clock.monotonic()
  seen: Outcome = match @listener.obstacle {
    some(e) => :sure(:unreadable(e))
    none => if @listener.is_watching() { @read_files(purpose) } else { :sure(:missing) }
  }

  earlier = @last_unsure.take()

  // A scan that overlapped a write may show a state that the tree was never in.
  if @listener.extensions() != extensions_before { return none }

  view: View = match take seen {
    :sure(found) => found
    :unsure(found) => if @confirm(found, started, earlier) { found } else { return none }
    // A file has been written with no event, as when that's done through another of its hard links.
    :changed => {
      @note_unheard_change(purpose)
      return none
    }
    :unsettled => {
      @listener.note(:too_soon)
      return none
    }
  }

  if edit @adoption is some(waiting) { waiting.note_view() }
  if purpose is not :diff and @adoption?.time_left(Clock.monotonic()) == 0s {
    @adoption = none
    if @attempt.take() is some(finished) { @cache = take finished.cache }
  }

  @listener.end_burst(view)
  view
}

fn Tree.purpose_of_scan(self) -> Purpose {
  waiting = @adoption else return :diff
  must_read_all = @cache.readings.is_empty() or @listener.doubts_everything()
  waiting.purpose(@listener.is_view_stale, must_read_all, Clock.monotonic())
}

fn Tree.note_unheard_change(edit self, purpose: Purpose) {
  if purpose is not :diff and edit @adoption is some(waiting) and waiting.keeps_diff {
    // The change may be as old as the reading. The diff's own scan will tell if it's too new.
    @listener.note(:past_change)
    waiting.stand_back(Clock.monotonic() + @settings.quiet)
  } else {
    @listener.note(:change)
  }
}

// The event for a rename or a removal may be queued behind thousands of others. So what such a
// change could have caused is only believed once two scans in a row have found it. If events have
// been lost, nothing else shows that the tree is quiet, so those have to be an interval apart.
fn Tree.confirm(edit self, found: View, started: MonotonicTime, earlier: Sighting?) -> Bool {
  same_since: MonotonicTime? = if earlier is some(sighting) and agree(sighting.view, found) {
    sighting.since
  } else {
    none
  }

  @last_unsure = Sighting { view: found, since: same_since else Clock.monotonic() }
  if not @listener.has_lost_events { return same_since is not none }
  if same_since is some(since) and started - since >= @settings.quiet { return true }

  @listener.note(:too_soon)
  false
}

fn agree(first: View, second: View) -> Bool {
  match (first, second) {
    (:files(before), :files(after)) => before.files == after.files
    (:unreadable(_), :unreadable(_)) => true
    else => false
  }
}

// Asks for another view once the tree is quiet, even if no event comes.
pub fn Tree.scan_again(edit self) { @listener.note(:retry) }

// Makes the next view have only what's read after the tree has last gone quiet.
pub fn Tree.read_afresh(edit self) { @adoption = Adoption.alone(Clock.monotonic()) }

// Asks for such a view, no sooner than a quiet interval from now. It may be hours away, so other
// views and looks come meanwhile as they would have. `is_reading_afresh` is true until it has come.
pub fn Tree.rescan(edit self, reason: LogLine) {
  logging.info("rescanning the tree", [("reason", reason)])
  @adoption = Adoption.beside_diff(Clock.monotonic() + @settings.quiet)
  @attempt = none
}

pub fn Tree.is_reading_afresh(self) -> Bool { @adoption is not none }

fn Tree.forget_what_changed(edit self) {
  doubt = @listener.take_doubt()
  @cache.forget(doubt)
  if edit @attempt is some(current) { current.cache.forget(doubt) }
}

pub fn Tree.files_once_quiet(edit self) -> Manifest fails io.Error {
  loop {
    if @next() is some(view) and not @is_reading_afresh() { return @files_in(view) }
  }
}

// Fails unless the view shows the whole of a tree that's there.
pub fn Tree.files_in(self, take view: View) -> Manifest fails io.Error {
  match take view {
    :files(files) => files
    :missing => fail io.error(@settings.top, :missing)
    :unreadable(e) => fail e
  }
}

// How long it is until the next scan.
fn Tree.time_left(self) -> Duration {
  now = Clock.monotonic()
  until_adoption = @adoption?.time_left(now) else forever
  burst = @listener.burst else return until_adoption
  until_quiet = burst.time_left(@settings.quiet, now)

  // An adoption needn't wait for a burst that's only a suspicion about temporary names.
  if @listener.is_view_stale or burst.extensions > 0 {
    until_quiet
  } else {
    min(until_quiet, until_adoption)
  }
}

fn Tree.read_files(edit self, purpose: Purpose) -> Outcome {
  @forget_what_changed()
  if purpose is :diff { return @scan_while_listening(purpose) }

  seen = @read_for_adoption(purpose)

  // The diff keeps these readings even if the adoption has to drop them.
  if purpose is :both and @attempt is some(current) { @cache = current.cache }
  seen
}

fn Tree.read_for_adoption(edit self, purpose: Purpose) -> Outcome {
  current =
    attempt.resume(@attempt.take(), @listener.last_change, @settings.quiet, Clock.monotonic())
  had_read_all = current.has_read_all()
  @attempt = current
  extensions_before = @listener.extensions()
  seen = @scan_while_listening(purpose)

  // It's spoiled, and the diff is waiting.
  if @listener.extensions() != extensions_before { return seen }

  may_be_believed = seen is :sure(_) or (seen is :unsure(_) and @last_unsure is not none)
  if had_read_all or not may_be_believed or not @listener.suspects_hidden_write { return seen }

  // A write may have gone unheard during the long reading. A later scan would mend a diff, but not
  // a manifest, so the tree is listed once more.
  again = @scan_while_listening(purpose)
  if again is :sure(:files(_)) | :unsure(:files(_)) { seen } else { again }
}

// A scan can take minutes, and the system's queue of events would overflow if nobody read it.
fn Tree.scan_while_listening(edit self, purpose: Purpose) -> Outcome {
  var followed = @listener.begin_walk(Clock.monotonic())
  is_attempt = purpose is not :diff
  walk_for: walk.Purpose = if is_attempt and @attempt is some(current) {
    :adoption(current.quiet_since)
  } else {
    :diff
  }

  edit cache = if is_attempt and edit @attempt is some(current) { current.cache } else { @cache }
  seen = with GiveWay = Deadline {} {
    @listener.listen_during(
      () => scan_from_top(@settings, walk_for, edit followed, edit cache),
      // Only the diff has any use for what a spoiled scan goes on to read.
      due => GiveWay.set(if purpose is :adoption { Clock.monotonic() } else { due }),
    )
  }

  changed_ways = @listener.end_walk(followed)
  if seen is :changed or not changed_ways.are_all_left_out { return :changed }
  if is_attempt
      and seen is :sure(:files(found)) | :unsure(:files(found))
      and edit @attempt is some(current)
      and not current.agrees_with(found) {
    return :changed
  }

  if changed_ways.links.is_empty() { seen } else { :unsettled }
}

// It's unsettled if a file's own change time shows that the tree hasn't been quiet for long enough.
fn scan_from_top(
  settings: Settings,
  purpose: walk.Purpose,
  edit followed: Followed?,
  edit cache: Cache,
) -> Outcome {
  found = scan.scan(
    Walk.open(settings, purpose),
    edit followed,
    edit cache,
    () => GiveWay.time() is some(due) and Clock.monotonic() >= due,
  ) catch e {
    match e {
      // A folder that's replaced while it's read gives an error too.
      io.Error(error) => return :unsure(:unreadable(error))
      walk.Unsettled(unsettled) => {
        logging.info("a file is still changing", [("path", "{format.path_text(unsettled.path)}")])
        return if unsettled.was_written { :changed } else { :unsettled }
      }
    }
  }

  if found.saw_busy_folder { :unsure(:files(found.files)) } else { :sure(:files(found.files)) }
}

fn Tree.look(edit self) -> Look? {
  if @listener.is_watching() { @forget_what_changed() }
  look.run(@settings, edit @listener, edit @cache)
}
