// A request to read every file afresh. That takes a long pause, so meanwhile it takes turns with
// the diff, whose scans only read what was written.

pub type Adoption {
  pub readonly keeps_diff: Bool,  // if not, nobody wants a view before the adoption's
  not_before: MonotonicTime,
  is_diff_owed: Bool = false,
}

// What a scan is for.
pub type Purpose = diff | adoption | both

pub fn Adoption.alone(now: MonotonicTime) -> Adoption {
  Adoption { keeps_diff: false, not_before: now }
}

pub fn Adoption.beside_diff(not_before: MonotonicTime) -> Adoption {
  Adoption { keeps_diff: true, not_before }
}

pub fn Adoption.time_left(self, now: MonotonicTime) -> Duration {
  if now >= @not_before { 0s } else { @not_before - now }
}

// What the next scan is for. A diff that's `behind` hasn't followed all that's known to have
// happened. If it has to read every file anyway, one reading does for both.
pub fn Adoption.purpose(self, is_behind: Bool, must_read_all: Bool, now: MonotonicTime) -> Purpose {
  if not @keeps_diff { return :adoption }
  if @is_diff_owed { return :diff }
  if must_read_all { return :both }
  if is_behind or now < @not_before { :diff } else { :adoption }
}

// Leaves the scans to the diff until it has a view. An adoption is stricter about what it believes,
// so scans that were for both might never give one.
pub fn Adoption.stand_back(edit self, not_before: MonotonicTime) {
  @is_diff_owed = true
  @not_before = not_before
}

pub fn Adoption.note_view(edit self) { @is_diff_owed = false }
