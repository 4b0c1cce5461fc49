// A request for a view that only has what was read after the tree last went quiet. That takes a
// long pause, so meanwhile it takes turns with the diff, whose scans only read what was written.
pub module

import logging
import ./attempt { Attempt }
import ./cache { Cache, Doubt }
import ./judge { Judge }
import ./listener { Listener }
import ./scan { Outcome }
import ./settings { Settings }

pub type Mode =
  | alone        // nobody wants a view before the adoption's
  | beside_diff  // the diff goes on meanwhile, and the adoption waits at least a quiet interval

internal type Adoption {
  quiet: Duration,
  mode: Mode,
  not_before: MonotonicTime,
  turn: Turn = :diff,
  // An adoption is stricter about what it believes, so scans that are for both might never give a
  // view. While this is set, they're left to the diff.
  is_diff_owed: Bool = false,
  attempt: Attempt? = none,
}

// Who the latest scan is for.
type Turn = diff | adoption | both

internal fn Adoption.new(quiet: Duration, mode: Mode, now: MonotonicTime) -> Adoption {
  Adoption { quiet, mode, not_before: if mode is :alone { now } else { now + quiet } }
}

internal fn Adoption.time_left(self, now: MonotonicTime) -> Duration {
  if now >= @not_before { 0s } else { @not_before - now }
}

// Call this before each scan. If the diff has to read every file anyway, one reading does for both.
internal fn Adoption.choose_turn(edit self, listener: Listener, diff_cache: Cache) {
  @turn = if @mode is :alone {
    :adoption
  } else if @is_diff_owed {
    :diff
  } else if diff_cache.readings.is_empty() or listener.doubts_everything() {
    :both
  } else if listener.is_view_stale or Clock.monotonic() < @not_before {
    :diff
  } else {
    :adoption
  }
}

internal fn Adoption.has_turn(self) -> Bool { @turn is not :diff }

internal fn Adoption.scan(
  edit self,
  settings: Settings,
  judge: Judge,
  edit listener: Listener,
  edit diff_cache: Cache,
) -> Outcome {
  claim if succeeds { result.has_patterns(settings.patterns) }

  serves_diff = @turn is :both
  var current = attempt.resume(@attempt.take(), listener.last_change, @quiet, Clock.monotonic())
  outcome = current.scan(settings, serves_diff, judge, edit listener)

  // The diff keeps these readings even if the adoption has to drop them.
  if serves_diff { diff_cache = copy current.cache }
  @attempt = current
  if outcome is not :changed or @mode is :alone { return outcome }

  // The change may be as old as the reading. The diff's own scan will tell if it's too new.
  listener.note(:past_change)
  @is_diff_owed = true
  @not_before = Clock.monotonic() + @quiet
  :spoiled
}

internal fn Adoption.note_view(edit self) { @is_diff_owed = false }

// Whether a view that the latest scan has just given is the one to adopt.
internal fn Adoption.accepts_view(self, now: MonotonicTime) -> Bool {
  @has_turn() and now >= @not_before
}

// Leaves its readings to the diff, which would otherwise go back to older ones.
internal fn Adoption.finish(take self, edit diff_cache: Cache) {
  if take @attempt is some(last) { diff_cache = take last.cache }
}

internal fn Adoption.forget(edit self, doubt: Doubt) {
  if edit @attempt is some(current) { current.cache.forget(doubt) }
}

// This doesn't wait for the next attempt, since the tree may now be busy for hours.
internal fn Adoption.drop_spoiled_attempt(edit self, last_change: MonotonicTime) {
  if @attempt is some(current) and current.is_spoiled(last_change, @quiet) {
    logging.info("the tree may have changed, so starting the adoption again")
    @attempt = none
  }
}
