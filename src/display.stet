// Shows the diff in the terminal, and keeps it in the file that scripts poll.
import diff { Difference }
import io
import logging
import system
import diff/report
import watch/stamp { Version, version_of }
import ./output { Output }
import ./saves

// The diff, or the reason that there's none.
pub type Status = diff(List<Difference>) | trouble(LogLine)

pub type Display {
  diff_path: Path,
  on_screen: List<Difference>? = none,
  trouble: LogLine? = none,  // why there's no diff file
  last_saved: Version? = none,
}

pub data NotADiff {}

// Removes an earlier run's diff, which a script would take for the current one.
pub fn Display.start(diff_path: Path) -> Display {
  claim if succeeds {
    io.remove(diff_path, _) returned _ or io.stat_no_follow(diff_path) returned none
  }

  claim before io.remove(removed, _) { removed == diff_path }

  // Whatever is removed has been read, and is a diff.
  claim never uses files except [files.read, io.remove]
  claim before io.remove(_, _) {
    every contents: List<u8> {
      if io.holds(diff_path.display(), contents) { report.is_diff(contents) }
    }
  }

  if io.stat_no_follow(diff_path) is some(there) {
    // Only a regular file is ours to remove, and not /dev/null or a link.
    if there.kind != :file { fail io.error(diff_path, :not_file) }
    if not holds_a_diff(diff_path) { fail NotADiff {} }
    io.remove(diff_path)
  }

  Display { diff_path }
}

// It stops at the first bad line, since a file that's given by mistake may not fit in memory.
fn holds_a_diff(path: Path) -> Bool {
  claim never uses files except [files.read]
  claim every contents: List<u8> {
    if succeeds and io.holds(path.display(), contents) { result == report.is_diff(contents) }
  }

  var input = io.reader(path)
  loop {
    invariant input.name == path.display() and input.end == system.no_limit
    invariant every contents: List<u8> {
      if io.holds(path.display(), contents) {
        input.position() <= contents.size
          and input.buffered().is_prefix_of(contents[input.position()..])
          and report.is_diff(contents) == report.is_diff(contents[input.position()..])
      }
    }

    proof report.reading_on(input.buffered())
    (line, rest) = input.buffered().cut('\n')
    size = line.size
    if rest is not none {
      if not report.is_line(line) { return false }
      input.skip(size + 1)
    } else if not report.could_begin_line(line) {
      return false
    } else if input.fill(2 * size + 1) == size {
      return size == 0
    }
  }
}

pub fn Display.has_trouble(self) -> Bool { @trouble is not none }

// Whether something else has removed or changed the diff file since it was saved.
pub fn Display.is_disturbed(self) -> Bool {
  if @trouble is not none { return false }
  saved = @last_saved else return false
  saved is :absent or version_of(@diff_path) != saved
}

pub fn Display.show(edit self, status: Status) {
  // All that's saved is the text of this diff.
  claim before io.save(to, text, _) {
    to == old @diff_path and status is :diff(differences) and report.tells(text, differences)
  }

  // An earlier diff isn't left in place: the file has that text, or it has been removed.
  claim if succeeds {
    io.save returned _
      or io.remove(old @diff_path, _) returned _
      or any io.read(from, _) returned text {
        from == @diff_path and status is :diff(differences) and report.tells(text, differences)
      }
  }

  match status {
    :diff(differences) => {
      @save(report.for_scripts(differences)) catch e {
        // If it has never worked, the path is probably wrong.
        if @last_saved is none { fail e }
        @withdraw("{e}")
      }

      if @on_screen != differences { Output.print(report.for_terminal(differences) + "\n") }
      @on_screen = differences
    }
    :trouble(reason) => {
      @withdraw(reason)
      @on_screen = none
    }
  }
}

// A file that's already right is left alone, so a script can poll its modification time.
fn Display.save(edit self, text: Str) {
  saved: List<u8>? = io.read(@diff_path) catch io.Error { reason: :missing, .. } { none }
  if saved != text.bytes {
    _permit = saves.permit()
    io.save(@diff_path, text)
  }

  if @trouble is not none { logging.info("the diff file is back") }
  @trouble = none
  @last_saved = version_of(@diff_path)
}

// A script is better off with no diff than with a wrong one.
pub fn Display.withdraw(edit self, reason: LogLine) {
  claim before io.remove(removed, _) { removed == old @diff_path }

  if @trouble != reason {
    logging.error("withdrawing the diff file", [("reason", reason)])
  }

  @trouble = reason
  io.remove(@diff_path)
}

// Removes the diff file as the program ends. A sync could take seconds on a build's busy disk.
pub fn Display.abandon(self) {
  claim before io.remove(removed, _) { removed == @diff_path }
  claim io.remove(@diff_path, _) called

  io.remove(@diff_path, durable: false)
}
