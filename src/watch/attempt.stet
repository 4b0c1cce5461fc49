// One try at reading every file afresh, for an adoption. A write through a memory map may leave no
// trace, so nothing that was read before the tree last went quiet can be trusted.
import manifest { FilePath, Fingerprint }
import ./cache { Cache }
import ./judge { Judge }
import ./listener { Listener }
import ./scan { Outcome }
import ./settings { Settings }

// It may take several scans, as when temporary names keep a folder busy.
pub type Attempt {
  pub readonly began: MonotonicTime,
  quiet_since: Moment,
  pub cache: Cache,
  first_found: Map<FilePath, Fingerprint>? = none,
}

// The attempt that a scan should go on with.
pub fn resume(
  take earlier: Attempt?,
  last_change: MonotonicTime,
  quiet: Duration,
  now: MonotonicTime,
) -> Attempt {
  // No reading is kept unless the tree had gone quiet before it, and has stayed so.
  claim result.cache.readings.is_empty() or result.began - last_change >= quiet

  if take earlier is some(attempt) and not attempt.is_spoiled(last_change, quiet) { return attempt }
  Attempt { began: now, quiet_since: Clock.now() - quiet, cache: Cache.new() }
}

pub fn Attempt.is_spoiled(self, last_change: MonotonicTime, quiet: Duration) -> Bool {
  @began - last_change < quiet
}

pub fn Attempt.scan(
  edit self,
  settings: Settings,
  serves_diff: Bool,
  judge: Judge,
  edit listener: Listener,
) -> Outcome {
  claim if succeeds { result.has_patterns(settings.patterns) }

  had_read_all = @first_found is not none
  outcome = @scan_once(settings, serves_diff, edit listener)
  if had_read_all or not judge.may_believe(outcome) or not listener.suspects_hidden_write {
    return outcome
  }

  // A write may have gone unheard during the long reading. A later scan would mend a diff, but not
  // a manifest, so the tree is listed once more.
  again = @scan_once(settings, serves_diff, edit listener)
  if again is :sure(:files(_)) | :unsure(:files(_)) { outcome } else { again }
}

// A scan has to find what the first whole one did, or the tree hasn't stayed quiet.
fn Attempt.scan_once(
  edit self,
  settings: Settings,
  serves_diff: Bool,
  edit listener: Listener,
) -> Outcome {
  outcome = scan.run(settings, :adoption(@quiet_since), serves_diff, edit listener, edit @cache)
  if outcome is :sure(:files(found)) | :unsure(:files(found)) | :too_soon(some(:files(found))) {
    match @first_found {
      some(first) => if first != found.files { return :changed }
      none => @first_found = found.files
    }
  }

  outcome
}
