// Follows a tree, and decides when it's scanned for the diff or an adoption, or looked at.
pub module

import io
import manifest { Manifest }
import ./adoption { Adoption }
import ./cache { Cache }
import ./judge { Judge }
import ./listener { Listener }
import ./look
import ./scan { Outcome }
import ./settings { Settings }
import ./view { Look, View }

pub type Tree {
  pub readonly settings: Settings,
  listener: Listener,
  cache: Cache,  // for the diff's scans and for looks
  judge: Judge,
  adoption: Adoption? = none,  // until the view that it asks for
}

pub type Finding =
  | quiet(View)
  | to_adopt(View)  // what `request_adoption` asked for, which does for the diff too
  | busy(Look)

// How often to check what no event reports.
const poll_interval = 250ms

pub fn Tree.watch(settings: Settings) -> Tree {
  Tree {
    settings,
    listener: Listener.start(settings),
    cache: Cache.new(),
    judge: Judge.new(settings.quiet),
  }
}

// Waits briefly for events, and scans the tree if a burst has ended or an adoption is due. Failing
// that, it takes a look if one is due. Call it in a loop.
pub fn Tree.next(edit self) -> Finding? {
  claim identical(@settings, old @settings)
  claim if succeeds and result is some(:quiet(:files(found)) | :to_adopt(:files(found))) {
    identical(found.patterns, @settings.patterns)
  }

  claim if succeeds and result is some(:busy(:found(seen))) {
    identical(seen.settled.patterns, @settings.patterns)
  }

  @listener.listen(min(poll_interval, min(@time_to_scan(), @listener.time_to_look())))
  @listener.follow_top()
  if edit @adoption is some(waiting) { waiting.drop_spoiled_attempt(@listener.last_change) }
  if @time_to_scan() == 0s and @scan() is some(finding) { return finding }
  if @listener.time_to_look() == 0s { @look() } else { none }
}

// Asks for another view once the tree is quiet, even if no event comes.
pub fn Tree.request_scan(edit self) { @listener.note(:retry) }

// Asks for a view to adopt, which may be hours away. This replaces any request that's waiting.
pub fn Tree.request_adoption(edit self, mode: adoption.Mode) {
  @adoption = Adoption.new(@settings.quiet, mode, Clock.monotonic())
}

pub fn Tree.wait_for_adoption(edit self) -> Manifest fails io.Error {
  loop {
    if @next() is some(:to_adopt(view)) { return @files_in(view) }
  }
}

// Fails unless the view shows the whole of a tree that's there.
pub fn Tree.files_in(self, take view: View) -> Manifest fails io.Error {
  match take view {
    :files(files) => files
    :missing => fail io.error(@settings.top, :missing)
    :unreadable(e) => fail e
  }
}

fn Tree.time_to_scan(self) -> Duration {
  now = Clock.monotonic()
  until_adoption = @adoption?.time_left(now) else forever
  burst = @listener.burst else return until_adoption
  until_quiet = burst.time_left(@settings.quiet, now)

  // An adoption needn't wait for a burst that's only a suspicion about temporary names.
  if @listener.is_view_stale or burst.extensions > 0 {
    until_quiet
  } else {
    min(until_quiet, until_adoption)
  }
}

fn Tree.scan(edit self) -> Finding? {
  if edit @adoption is some(waiting) { waiting.choose_turn(@listener, @cache) }
  started = Clock.monotonic()
  outcome = @read_files()
  view = try @judge.decide(outcome, started, edit @listener)
  is_adopted = @offer_view_to_adoption()
  @listener.end_burst(view)
  if is_adopted { :to_adopt(view) } else { :quiet(view) }
}

fn Tree.read_files(edit self) -> Outcome {
  if @listener.obstacle is some(e) { return :sure(:unreadable(e)) }
  if not @listener.is_watching() { return :sure(:missing) }

  @forget_what_changed()
  if edit @adoption is some(waiting) and waiting.has_turn() {
    waiting.scan(@settings, @judge, edit @listener, edit @cache)
  } else {
    scan.run(@settings, :diff, serves_diff: true, edit @listener, edit @cache)
  }
}

// Returns true, and ends the adoption, if it takes the view that has just come.
fn Tree.offer_view_to_adoption(edit self) -> Bool {
  var waiting = @adoption.take() else return false
  if waiting.accepts_view(Clock.monotonic()) {
    waiting.finish(edit @cache)
    return true
  }

  waiting.note_view()
  @adoption = waiting
  false
}

fn Tree.look(edit self) -> Finding? {
  if @listener.is_watching() { @forget_what_changed() }
  :busy(try look.run(@settings, edit @listener, edit @cache))
}

fn Tree.forget_what_changed(edit self) {
  doubt = @listener.take_doubt()
  @cache.forget(doubt)
  if edit @adoption is some(waiting) { waiting.forget(doubt) }
}
