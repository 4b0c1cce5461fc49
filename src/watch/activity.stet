// Keeps track of when each path last changed, and of when to look at a busy tree.
import manifest { FilePath, Fingerprint }
import unix
import manifest/glimpse { Glimpse }

pub type Activity {
  quiet: Duration,
  look_interval: Duration,
  pub readonly next_look: MonotonicTime?,
  // Whether something included is known to have changed since the tree was last quiet.
  pub readonly is_busy: Bool = false,
  deaf_until: MonotonicTime,  // events from before this may be missing
  changed_at: Map<FilePath, MonotonicTime> = Map(),
  went_at: Map<FilePath, MonotonicTime> = Map(),  // the files and folders that were heard to go
  first_listed: MonotonicTime? = none,            // when a look was the first to list the tree

  // Between them, these have each file that has been in the tree since it was last listed.
  last_settled: Map<FilePath, Fingerprint>? = none,
  others: Set<FilePath> = Set(),
}

// The first look is due at once, since a file that's already gone only counts from then.
pub fn Activity.new(quiet: Duration, look_interval: Duration, now: MonotonicTime) -> Activity {
  Activity { quiet, look_interval, next_look: now, deaf_until: now }
}

// Takes an event for an included path.
pub fn Activity.hear(edit self, change: unix.Change, now: MonotonicTime) {
  @is_busy = true
  has_gone = change.kind is :removed | :moved_away
  if has_gone { @went_at[change.name] = now }
  if change.is_folder { return }

  @changed_at[change.name] = now
  @others.add(change.name)
  if not has_gone { @went_at.swap_remove(change.name) }
}

// Whatever was heard to go may have come and gone again.
pub fn Activity.note_lost_events(edit self, now: MonotonicTime) {
  @deaf_until = now
  @went_at.clear()
}

pub fn Activity.was_deaf_lately(self, now: MonotonicTime) -> Bool { now - @deaf_until < @quiet }

// Nothing puts off a look that's already been asked for.
pub fn Activity.ask_for_look(edit self, now: MonotonicTime) {
  if @next_look is none { @next_look = now + @look_interval }
}

pub fn Activity.time_to_look(self, now: MonotonicTime) -> Duration {
  due = @next_look else return forever
  if now >= due { 0s } else { due - now }
}

// Returns the paths that are known to have changed within the quiet interval.
pub fn Activity.begin_look(edit self, now: MonotonicTime) -> Set<FilePath> {
  @next_look = none
  @recent_paths(now)
}

fn Activity.recent_paths(self, look_began: MonotonicTime) -> Set<FilePath> {
  Set.of(@changed_at.filter((_, changed) => look_began - changed < @quiet).keys())
}

// Adds what's known of the times to what a look has found. `changed_links` are the symbolic links
// whose ways have changed lately.
pub fn Activity.interpret(
  edit self,
  edit found: Glimpse,
  look_began: MonotonicTime,
  now: MonotonicTime,
  changed_links: [FilePath] = [],
) {
  var missing = @others.filter(path => not found.has(path))
  if @last_settled is some(before) {
    missing.extend(before.filter_map((path, _) => if found.has(path) { none } else { copy path }))
    if before != found.settled.files { @is_busy = true }
  } else {
    @first_listed = now
  }

  for path in missing { @changed_at[path] = @time_gone(path) else now }
  var recent = @recent_paths(look_began)
  @changed_at.retain((path, _) => recent.has(path))
  @went_at.retain((_, went) => went >= look_began)
  recent.extend(changed_links)
  if not found.changing.is_empty() or not changed_links.is_empty() { @is_busy = true }
  @last_settled = found.settled.files
  @others = found.changing
  found.recent = recent
  found.is_absence_new = @first_listed is some(listed) and look_began - listed < @quiet
}

// When a missing file went, if that was heard. One event may stand for all that was in a folder.
fn Activity.time_gone(self, path: [u8]) -> MonotonicTime? {
  if @went_at.get(path) is some(went) { return went }
  for at, byte in path {
    if byte == '/' and @went_at.get(path[..at]) is some(went) {
      // An event since then is for a file in a new folder of that name, which wasn't heard to go.
      if (@changed_at.get(path) else went) <= went { return went }
    }
  }

  none
}

// A quiet tree is only looked at again if something has asked for that meanwhile.
pub fn Activity.end_look(edit self, now: MonotonicTime) {
  if @is_busy or @next_look is not none { @next_look = now + @look_interval }
}

// Starts afresh from a tree that has gone quiet. Its files are none if they couldn't be read.
pub fn Activity.settle(edit self, take files: Map<FilePath, Fingerprint>?) {
  @is_busy = false
  @next_look = none
  if files is none { return }

  @last_settled = files
  @first_listed = none
  @others.clear()
  @changed_at.clear()
  @went_at.clear()
}
