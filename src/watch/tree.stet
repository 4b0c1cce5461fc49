// Follows a tree, and says what's in it each time that it has gone quiet.
pub module

import io
import logging
import manifest { Manifest }
import ./adoption { Adoption, Purpose }
import ./attempt { Attempt }
import ./cache { Cache }
import ./judge { Judge }
import ./listener { Listener }
import ./look
import ./scan { Outcome }
import ./settings { Settings }
import ./view { Look, View }

pub type Tree {
  pub readonly settings: Settings,
  listener: Listener,
  cache: Cache,
  judge: Judge,
  adoption: Adoption? = none,  // until the view that it asks for
  attempt: Attempt? = none,    // at that view, with a cache of its own
  last_look: Look? = none,     // what a look has found in the last call of `next`
}
  claim if @last_look is some(:found(seen)) { identical(seen.settled.patterns, @settings.patterns) }

// How often to check what no event reports.
const poll_interval = 250ms

pub fn Tree.watch(settings: Settings) -> Tree {
  Tree {
    settings,
    listener: Listener.start(settings),
    cache: Cache.new(),
    judge: Judge.new(settings.quiet),
  }
}

// Waits briefly for events, and reads the tree if a burst has ended or an adoption is due. Failing
// that, it takes a look if one is due. Call it in a loop.
pub fn Tree.next(edit self) -> View? {
  claim identical(@settings.patterns, old @settings.patterns)
  claim if succeeds and result is some(:files(found)) {
    identical(found.patterns, @settings.patterns)
  }

  @listener.listen(min(poll_interval, min(@time_left(), @listener.time_to_look())))
  @listener.follow_top()
  @drop_spoiled_attempt()
  view: View? = if @time_left() > 0s { none } else { @read_once_quiet() }
  @last_look = if view is none and @listener.time_to_look() == 0s { @look() } else { none }

  view
}

pub fn Tree.take_look(edit self) -> Look? { @last_look.take() }

// This doesn't wait for the next attempt, since the tree may now be busy for hours.
fn Tree.drop_spoiled_attempt(edit self) {
  if @attempt is some(current) and current.is_spoiled(@listener.last_change, @settings.quiet) {
    logging.info("the tree may have changed, so starting the adoption again")
    @attempt = none
  }
}

fn Tree.read_once_quiet(edit self) -> View? {
  purpose = @purpose_of_scan()
  started = Clock.monotonic()
  outcome = @read_files(purpose)
  view = try @judge.decide(outcome, started, edit @listener)
  if edit @adoption is some(waiting) { waiting.note_view() }
  if purpose is not :diff and @adoption?.time_left(Clock.monotonic()) == 0s {
    @adoption = none
    if @attempt.take() is some(finished) { @cache = take finished.cache }
  }

  @listener.end_burst(view)
  view
}

fn Tree.purpose_of_scan(self) -> Purpose {
  waiting = @adoption else return :diff
  must_read_all = @cache.readings.is_empty() or @listener.doubts_everything()
  waiting.purpose(@listener.is_view_stale, must_read_all, Clock.monotonic())
}

// Asks for another view once the tree is quiet, even if no event comes.
pub fn Tree.scan_again(edit self) { @listener.note(:retry) }

// Makes the next view have only what's read after the tree has last gone quiet.
pub fn Tree.read_afresh(edit self) { @adoption = Adoption.alone(Clock.monotonic()) }

// Asks for such a view, no sooner than a quiet interval from now. It may be hours away, so other
// views and looks come meanwhile as they would have. `is_reading_afresh` is true until it has come.
pub fn Tree.rescan(edit self, reason: LogLine) {
  logging.info("rescanning the tree", [("reason", reason)])
  @adoption = Adoption.beside_diff(Clock.monotonic() + @settings.quiet)
  @attempt = none
}

pub fn Tree.is_reading_afresh(self) -> Bool { @adoption is not none }

fn Tree.forget_what_changed(edit self) {
  doubt = @listener.take_doubt()
  @cache.forget(doubt)
  if edit @attempt is some(current) { current.cache.forget(doubt) }
}

pub fn Tree.files_once_quiet(edit self) -> Manifest fails io.Error {
  loop {
    if @next() is some(view) and not @is_reading_afresh() { return @files_in(view) }
  }
}

// Fails unless the view shows the whole of a tree that's there.
pub fn Tree.files_in(self, take view: View) -> Manifest fails io.Error {
  match take view {
    :files(files) => files
    :missing => fail io.error(@settings.top, :missing)
    :unreadable(e) => fail e
  }
}

// How long it is until the next scan.
fn Tree.time_left(self) -> Duration {
  now = Clock.monotonic()
  until_adoption = @adoption?.time_left(now) else forever
  burst = @listener.burst else return until_adoption
  until_quiet = burst.time_left(@settings.quiet, now)

  // An adoption needn't wait for a burst that's only a suspicion about temporary names.
  if @listener.is_view_stale or burst.extensions > 0 {
    until_quiet
  } else {
    min(until_quiet, until_adoption)
  }
}

fn Tree.read_files(edit self, purpose: Purpose) -> Outcome {
  if @listener.obstacle is some(e) { return :sure(:unreadable(e)) }
  if not @listener.is_watching() { return :sure(:missing) }

  @forget_what_changed()
  if purpose is :diff {
    return scan.run(@settings, :diff, true, edit @listener, edit @cache)
  }

  quiet = @settings.quiet
  var current = attempt.resume(@attempt.take(), @listener.last_change, quiet, Clock.monotonic())
  outcome = current.scan(@settings, purpose is :both, @judge, edit @listener)

  // The diff keeps these readings even if the adoption has to drop them.
  if purpose is :both { @cache = current.cache }
  @attempt = current
  if outcome is :changed and edit @adoption is some(waiting) and waiting.keeps_diff {
    // The change may be as old as the reading. The diff's own scan will tell if it's too new.
    @listener.note(:past_change)
    waiting.stand_back(Clock.monotonic() + quiet)
    return :spoiled
  }

  outcome
}

fn Tree.look(edit self) -> Look? {
  if @listener.is_watching() { @forget_what_changed() }
  look.run(@settings, edit @listener, edit @cache)
}
