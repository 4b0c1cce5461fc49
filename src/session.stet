// The watch command's loop.
import diff
import logging
import manifest { Manifest }
import watch/tree { Tree, View }
import ./display { Display, Status }
import ./published { Content, Published }

type Session {
  tree: Tree,
  published: Published,
  display: Display,
  view: View? = none,  // the latest one
  retry_at: MonotonicTime? = none,
}

// Trouble such as a full disk ends without any event, so it's tried again this often.
const retry_interval = 5s

pub fn run(take tree: Tree, take published: Published, take display: Display) {
  var session = Session { tree, published, display }
  loop {
    session.step() catch e {
      session.display.withdraw("the watcher is stopping") catch also { logging.error("{also}") }
      fail e
    }
  }
}

fn Session.step(edit self) {
  if @tree.next() is some(view) {
    @view = view
    @refresh()
  }

  if @published.has_changed() {
    @published.reload()
    @refresh()
  }

  if @retry_at is some(due) and Clock.monotonic() >= due {
    if @view is some(:unreadable(_)) { @tree.look_again() }
    if @published.content is :unusable(_) { @published.reload() }
    @refresh()
  }
}

fn Session.refresh(edit self) {
  view = @view else return
  @display.show(compare(@published.content, view))
  @retry_at = if @display.has_trouble() { Clock.monotonic() + retry_interval } else { none }
}

fn compare(content: Content, view: View) -> Status {
  match (content, view) {
    (:unusable(reason), _) => :trouble(reason)
    (_, :unreadable(e)) => :trouble("{e}")
    (:manifest(before), :files(current)) => :diff(diff.between(before, current))
    (:manifest(before), :missing) => :diff(diff.between(before, Manifest.empty(before.patterns)))
  }
}
