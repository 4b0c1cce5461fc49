// A run of events that are dealt with together, once the tree has been quiet for long enough.

pub type Burst {
  pub readonly started: MonotonicTime,
  pub readonly quiet_since: MonotonicTime,
  pub readonly extensions: Int = 0,
}

pub fn Burst.new(now: MonotonicTime) -> Burst { Burst { started: now, quiet_since: now } }

// Call this for each event, and for each scan that finds the tree still busy.
pub fn Burst.extend(edit self, now: MonotonicTime) {
  // The whole interval starts again.
  claim @quiet_since == now and @extensions == old @extensions + 1

  @quiet_since = now
  @extensions += 1
}

// How much longer the tree has to stay quiet. The burst is over when that's 0s.
pub fn Burst.time_left(self, quiet: Duration, now: MonotonicTime) -> Duration {
  claim (result == 0s) == (now - @quiet_since >= quiet)

  quiet_for = now - @quiet_since
  if quiet_for >= quiet { 0s } else { quiet - quiet_for }
}

test "each event puts off the end of the burst" {
  start = Clock.monotonic()
  var burst = Burst.new(start)
  expect burst.time_left(1s, start + 400ms) == 600ms
  burst.extend(start + 900ms)
  expect burst.time_left(1s, start + 1s) == 900ms
  expect burst.time_left(1s, start + each(1900ms, 24h)) == 0s
}
