// One try at reading every file afresh, for an adoption. A write through a memory map may leave no
// trace, so nothing that was read before the tree last went quiet can be trusted.
import manifest { FilePath, Fingerprint, Manifest }
import ./cache { Cache }

// It may take several scans, as when temporary names keep a folder busy.
pub type Attempt {
  pub readonly began: MonotonicTime,
  pub readonly quiet_since: Moment,
  pub cache: Cache,
  first_found: Map<FilePath, Fingerprint>? = none,
}

// The attempt that a scan should go on with.
pub fn resume(
  take earlier: Attempt?,
  last_change: MonotonicTime,
  quiet: Duration,
  now: MonotonicTime,
) -> Attempt {
  // No reading is kept unless the tree had gone quiet before it, and has stayed so.
  claim result.cache.readings.is_empty() or result.began - last_change >= quiet

  if take earlier is some(attempt) and not attempt.is_spoiled(last_change, quiet) { return attempt }
  Attempt { began: now, quiet_since: Clock.now() - quiet, cache: Cache.new() }
}

pub fn Attempt.is_spoiled(self, last_change: MonotonicTime, quiet: Duration) -> Bool {
  @began - last_change < quiet
}

pub fn Attempt.has_read_all(self) -> Bool { @first_found is not none }

// Whether a scan has found what the first whole one did. If not, the tree hasn't stayed quiet.
pub fn Attempt.agrees_with(edit self, found: Manifest) -> Bool {
  if @first_found is some(first) { return first == found.files }
  @first_found = found.files
  true
}
