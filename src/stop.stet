// Ends `watch` at SIGTERM, SIGINT or SIGHUP, and takes its diff and its preview away first.
import cores
import error
import logging
import sockets
import tasks
import unix
import ./display { Display }
import ./saves { Saves }

// How long a disk that has stopped answering can put off the end.
const grace = 1m

const save_poll_interval = 10ms

// Runs `work`, which only ends by failing, while another thread waits for a signal.
// `sockets.until_signal` won't do, since work only notices a cancel at its next wait, and with
// millions of files that can be many seconds away.
pub fn at_signal<E: Copy>(display: Display, work: concurrent fn() fails E) {
  // This leaves out a signal that was ignored at the start.
  :held(level, _) = Signals.catch([:term, :int, :hup], false, grace.ms())
    else fail error.other("can't catch signals")

  cores.each(2, core => if core == 0 { work() } else { wait_for_signal(level, display) }) catch e {
    _ = Signals.release(level, true)
    fail e
  }
}

fn wait_for_signal(level: Int, display: Display) {
  while not tasks.is_canceled() {
    if Signals.received(level, forever.ms()) is :ok(signal) {
      tasks.uncanceled(forever, () => end_by(signal, display))
    }
  }
}

fn end_by(signal: unix.SignalKind, display: Display) {
  // The program only ends once no save can come, and it has then tried to remove the files.
  claim before tasks.Exit.quit(_) {
    Signals.exit_with_signal(signal) called
      and Saves.forbid returned true
      and after Saves.forbid() returned _ { Display.abandon called }
  }

  // The files go at once, and again after a save that may have put one back.
  while not Saves.forbid() {
    display.abandon() catch _ {}
    _ = tasks.sleep(save_poll_interval)
  }

  display.abandon() catch e { logging.error("{e}") }
  Signals.exit_with_signal(signal)
  tasks.quit(signal.exit_code())
}
