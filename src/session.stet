// The watch command's loop.
import diff
import logging
import manifest { Manifest }
import sockets
import tasks
import diff/preview
import watch/tree { Tree }
import watch/view { Look, View }
import ./display { Display, Status }
import ./output { Output }
import ./published { Content, Published }

type Session {
  tree: Tree,
  published: Published,
  display: Display,
  view: View? = none,  // the latest one
  look: Look? = none,  // the latest one, unless the tree has been quiet since
  retry_at: MonotonicTime? = none,
}
  // The two sides of the diff leave out the same paths.
  claim identical(@published.patterns, @tree.settings.patterns)
  claim if @view is some(:files(found)) { identical(found.patterns, @tree.settings.patterns) }
  claim if @look is some(:found(seen)) { identical(seen.settled.patterns, @tree.settings.patterns) }

pub data OutputClosed {}

pub OutputClosed is Shown {
  fn text(self) -> LogLine { "standard output was closed" }
}

// Trouble such as a full disk ends without any event, so it's tried again this often.
const retry_interval = 5s

pub fn run(
  take tree: Tree,
  take published: Published,
  take display: Display,
  adoption_requests: sockets.SignalQueue,
) {
  proved require identical(published.patterns, tree.settings.patterns)

  // A print would wait for its reader, and the diff file would be left as it was meanwhile.
  claim never uses Console except [output.keep_writing]
  claim never uses Stderr

  // So every diff and every preview meets the claims of these two.
  claim never uses Display.show except [Session.refresh]
  claim never uses Display.show_preview except [Session.refresh, Session.refresh_busy_preview]

  var session = Session { tree, published, display }
  with Output = output.Backlog.new() {
    tasks.cancel_when(() => {
      with Log = output.QueuedLog {} { session.keep_up(adoption_requests) }
    }, output.keep_writing) catch e {
      output.flush_log()
      fail e
    }
  }
}

// Only ends by failing.
fn Session.keep_up(edit self, adoption_requests: sockets.SignalQueue) {
  loop {
    if adoption_requests.next(wait: 0s) is not none { @request_adoption() }
    @step() catch e {
      reason: LogLine = "the watcher is stopping"
      @display.withdraw_diff(reason) catch also { logging.error("{also}") }
      @display.withdraw_preview(reason) catch also { logging.error("{also}") }
      fail e
    }
  }
}

// A manifest outlasts this run, so it's made from the files themselves and not from the cache.
fn Session.request_adoption(edit self) {
  logging.info("rescanning the tree", [("reason", "it's to be adopted once it's quiet")])
  @tree.request_adoption(:beside_diff)
}

fn Session.step(edit self) {
  if Output.is_closed() { fail OutputClosed {} }

  var needs_refresh = false, has_looked = false
  finding = @tree.next()
  if finding is some(:to_adopt(view)) { @adopt(view) }
  match take finding {
    some(:quiet(view) | :to_adopt(view)) => {
      @view = view
      @look = none
      needs_refresh = true
    }
    some(:busy(look)) => {
      @look = look
      has_looked = true
    }
    none => {}
  }

  // The manifest may have been replaced during the scan, so this comes before any diff is shown.
  if @published.has_changed() {
    @published.reload()
    needs_refresh = true
  }

  if @display.disturbed_file() is some(kind) {
    logging.warn("something else has changed the {kind.title} file")
    needs_refresh = true
  }

  if @retry_at is some(due) and Clock.monotonic() >= due {
    if @view is some(:unreadable(_)) { @tree.request_scan() }
    if @published.content is :unusable(_) { @published.reload() }
    needs_refresh = true
  }

  if needs_refresh { @refresh() }
  if needs_refresh or has_looked { @refresh_busy_preview() }

  // Looks mustn't put off a retry, or it would never come while the tree is busy.
  if needs_refresh or @retry_at is none {
    @retry_at = if @display.has_trouble() { Clock.monotonic() + retry_interval } else { none }
  }
}

// A request that fails is dropped, or it could publish some later state that nobody asked for.
fn Session.adopt(edit self, view: View) {
  published.adopt(@published.path, @tree.files_in(view)) catch e {
    logging.error("couldn't adopt the tree", [("reason", "{e}")])
  }

  @published.reload()
}

fn Session.refresh(edit self) {
  // A diff that's shown is the one from the manifest that was last read to the latest view.
  claim before Display.show(_, status) {
    if status is :diff(differences) {
      old @published.content is :manifest(before) and match old @view {
        some(:files(current)) => differences == diff.between(before, current)
        some(:missing) => differences == diff.between(before, Manifest.empty(before.patterns))
        else => false
      }
    }
  }

  // A quiet preview has the diff that has just been shown.
  claim before Display.show_preview(_, shown) {
    shown is :quiet(differences)
      and last Display.show(_, status) returned _
      and status == :diff(differences)
  }

  view = @view else return
  status = compare(@published.content, view)
  @display.show(status)
  if @look is not none { return }

  // This comes second, since `quiet` says that the diff file is up to date.
  match take status {
    :diff(differences) => @display.show_preview(:quiet(differences))
    :trouble(reason) => @display.withdraw_preview(reason)
  }
}

fn Session.refresh_busy_preview(edit self) {
  // A busy preview is the one from the manifest that was last read to the latest look.
  claim before Display.show_preview(_, shown) {
    old @published.content is :manifest(before)
      and old @look is some(:found(seen))
      and shown == :busy(preview.between(before, seen))
  }

  look = @look else return
  match (@published.content, look) {
    (:unusable(reason), _) => @display.withdraw_preview(reason)
    (_, :unreadable(e)) => @display.withdraw_preview("{e}")
    (:manifest(before), :found(seen)) => @display.show_preview(:busy(preview.between(before, seen)))
  }
}

fn compare(content: Content, view: View) -> Status {
  proved require if (content, view) is (:manifest(before), :files(current)) {
    identical(before.patterns, current.patterns)
  }

  match (content, view) {
    (:unusable(reason), _) => :trouble(reason)
    (_, :unreadable(e)) => :trouble("{e}")
    (:manifest(before), :files(current)) => :diff(diff.between(before, current))
    (:manifest(before), :missing) => :diff(diff.between(before, Manifest.empty(before.patterns)))
  }
}
