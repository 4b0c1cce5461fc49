// Writes to standard output and standard error in tasks of their own. Their reader may stop for
// hours, as a pager or a terminal after Ctrl-S does, and the diff file has to stay right meanwhile.
import exec
import io
import system
import tasks

const max_waiting_lines = 1000
const added = tasks.Notify.new()

pub shared port Output = Backlog {
  print,
  print_progress,
  end_progress,
  log,
  next_screen,
  next_lines,
  close,
  is_closed,
}

// What's waiting to be written.
pub type Backlog {
  screen: Text? = none,
  progress: Text? = none,  // to follow the screen
  is_progress_last: Bool = false,
  lines: List<LogLine> = [],
  dropped_lines: Int = 0,
  is_screen_closed: Bool = false,
}

pub fn Backlog.new() -> Backlog { Backlog {} }

// It takes the place of the texts that are still waiting, which are out of date.
pub fn Backlog.print(edit self, take text: Text) {
  @screen = text
  @progress = none
  @is_progress_last = false
  added.wake_all()
}

// It only takes the place of earlier progress, so the reader still gets the latest diff.
pub fn Backlog.print_progress(edit self, take text: Text) {
  @progress = text
  @is_progress_last = true
  added.wake_all()
}

// Prints `text` only if progress was the last thing printed. It follows any that's still waiting.
pub fn Backlog.end_progress(edit self, text: Str) {
  if not @is_progress_last { return }
  @progress = (@progress.take() else "") + text
  @is_progress_last = false
  added.wake_all()
}

pub fn Backlog.log(edit self, take line: LogLine) {
  if @lines.size < max_waiting_lines { @lines.push(line) } else { @dropped_lines += 1 }
  added.wake_all()
}

fn Backlog.next_screen(edit self) -> Text? { @screen.take() else @progress.take() }

fn Backlog.next_lines(edit self) -> List<LogLine>? {
  if @lines.is_empty() { return none }
  if @dropped_lines > 0 {
    @lines.push("warn: the log wasn't being read dropped_lines={@dropped_lines}")
  }

  @dropped_lines = 0
  replace(edit @lines, [])
}

fn Backlog.close(edit self) { @is_screen_closed = true }

// Whether standard output's reader has gone, as after `| head`.
pub fn Backlog.is_closed(self) -> Bool { @is_screen_closed }

// A provider of `Log` that never waits.
pub data QueuedLog {}

pub QueuedLog is Log {
  forward is_enabled
  fn line(self, line: LogLine) { Output.log(line) }
  fn record(self, record: system.LogRecord) { Output.log(record.text()) }
}

// Runs until it's canceled.
pub fn keep_writing() { _ = tasks.all(write_screens, write_log) }

fn write_screens() {
  while added.wait_for_item(() => Output.next_screen()) is :ok(text) {
    // Other trouble, such as a full disk, only loses this text.
    io.write_stdout(text) catch e {
      if e.reason is :closed { Output.close() }
    }
  }
}

fn write_log() {
  // `Stderr.write` would block every task. So does `Log.line`, which is only for a stream that
  // can't be opened again, as on the simulated machine.
  stream = Exec.standard_stream(:error)
  while added.wait_for_item(() => Output.next_lines()) is :ok(lines) {
    match stream {
      :ok(conn) => { _ = Net.write(conn, lines.map(line => "{line}\n").join("")) }
      :failed(_) => for line in lines { Log.line(line) }
    }
  }
}

// Logs what's still waiting. This blocks, so it's for when the program is about to end.
pub fn flush_log() {
  for line in Output.next_lines() else [] { Log.line(line) }
}

test "only the latest screen is kept, and the log says how many lines it had no room for" {
  var backlog = Backlog.new()
  for number in 1..=1002 {
    backlog.print("screen {number}")
    backlog.log("line {number}")
  }

  expect backlog.next_screen() == "screen 1002" and backlog.next_screen() is none
  lines = backlog.next_lines() else []
  expect lines.size == 1001 and lines[999] == "line 1000"
  expect lines[1000] == "warn: the log wasn't being read dropped_lines=2"
  expect backlog.next_lines() is none
}

test "progress never takes the place of a screen" {
  var backlog = Backlog.new()
  backlog.print_progress("first")
  backlog.print("screen")
  backlog.print_progress("second")
  backlog.print_progress("third")
  expect backlog.next_screen() == "screen" and backlog.next_screen() == "third"
  expect backlog.next_screen() is none
}

test "progress is ended once, and only if nothing has been printed since" {
  var backlog = Backlog.new()
  backlog.print_progress("busy ")
  is_read = each(true, false)
  if is_read { expect backlog.next_screen() == "busy " }
  backlog.end_progress("quiet")
  backlog.end_progress("again")
  expect backlog.next_screen() == if is_read { "quiet" } else { "busy quiet" }

  backlog.print_progress("busy ")
  backlog.print("screen")
  backlog.end_progress("quiet")
  expect backlog.next_screen() == "screen" and backlog.next_screen() is none
}
