// A run of events that are dealt with together, once the tree has been quiet for long enough.

pub type Burst {
  pub readonly started: MonotonicTime,
  pub readonly last_event: MonotonicTime,
  pub readonly events: Int = 0,
}

pub fn Burst.new(now: MonotonicTime) -> Burst { Burst { started: now, last_event: now } }

pub fn Burst.add_event(edit self, now: MonotonicTime) {
  // Each event starts the whole interval again.
  claim @last_event == now and @events == old @events + 1

  @last_event = now
  @events += 1
}

// How much longer the tree has to stay quiet. The burst is over when that's 0s.
pub fn Burst.time_left(self, quiet: Duration, now: MonotonicTime) -> Duration {
  claim (result == 0s) == (now - @last_event >= quiet)

  quiet_for = now - @last_event
  if quiet_for >= quiet { 0s } else { quiet - quiet_for }
}

test "each event puts off the end of the burst" {
  start = Clock.monotonic()
  var burst = Burst.new(start)
  expect burst.time_left(1s, start + 400ms) == 600ms
  burst.add_event(start + 900ms)
  expect burst.time_left(1s, start + 1s) == 900ms
  expect burst.time_left(1s, start + each(1900ms, 24h)) == 0s
}
