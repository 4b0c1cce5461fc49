// Lets a test act just before each of the program's file operations in turn.
import sim

pub type Pause { pub readonly operation: Int, pub readonly was_reached: Bool = false }

// Runs `trial` with a pause at the first operation, then the second, and so on until one isn't
// reached. A trial has to call `interrupt` once.
pub fn at_each_file_operation(trial: fn(edit Pause)) {
  var operation = 1
  loop {
    var pause = Pause { operation }
    trial(edit pause)
    if not pause.was_reached { break }
    operation += 1
  }

  expect operation > 1
}

// Runs `work`, and calls `action` if the program gets as far as this pause meanwhile.
pub fn Pause.interrupt<T>(edit self, work: concurrent fn() -> T, action: concurrent fn()) -> T {
  (outcome, interruption) = sim.pause_at_file_operation(@operation, 1m, work, _ => action())
  @was_reached = interruption is not none
  outcome
}
