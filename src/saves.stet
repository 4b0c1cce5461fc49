// Lets a signal wait for the save that's under way, and allow no more. Ending in the middle of one
// would leave its hidden draft behind, and one that began later could put the diff file back.
import tasks

pub locked port Saves = Gate { begin, end, forbid }
default Saves = Gate {}

pub type Gate { under_way: Size = 0, is_closed: Bool = false }

fn Gate.begin(edit self) -> Bool {
  if not @is_closed { @under_way += 1 }
  not @is_closed
}

fn Gate.end(edit self) { @under_way -= 1 }

// Returns whether the last save has ended.
pub fn Gate.forbid(edit self) -> Bool {
  @is_closed = true
  @under_way == 0
}

pub unique type Permit {} cleanup Saves.end()

// Keep the result until the save has ended. After a signal, this waits for the program to end.
pub fn permit() -> Permit {
  if Saves.begin() { return Permit {} }
  _ = tasks.uncanceled(forever, () => tasks.sleep(forever))
  panic("nothing ends that sleep")
}
