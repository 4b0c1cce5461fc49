// The watch command's loop.
import diff
import logging
import manifest { Manifest }
import watch/tree { Tree, View }
import ./display { Display, Status }

type Session {
  tree: Tree,
  published: Manifest,
  display: Display,
  view: View? = none,  // the latest one
  retry_at: MonotonicTime? = none,
}

// Trouble such as a full disk ends without any event, so it's tried again this often.
const retry_interval = 5s

pub fn run(take tree: Tree, take published: Manifest, take display: Display) {
  var session = Session { tree, published, display }
  loop {
    session.step() catch e {
      session.display.withdraw("the watcher is stopping") catch also { logging.error("{also}") }
      fail e
    }
  }
}

fn Session.step(edit self) {
  if @tree.next() is some(view) {
    @view = view
    @refresh()
  }

  if @retry_at is some(due) and Clock.monotonic() >= due {
    if @view is some(:unreadable(_)) { @tree.look_again() }
    @refresh()
  }
}

fn Session.refresh(edit self) {
  status: Status = match @view {
    none => return
    some(:files(current)) => :diff(diff.between(@published, current))
    some(:missing) => :diff(diff.between(@published, Manifest.empty(@published.patterns)))
    some(:unreadable(e)) => :trouble("{e}")
  }

  @display.show(status)
  @retry_at = if @display.has_trouble() { Clock.monotonic() + retry_interval } else { none }
}
