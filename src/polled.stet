// A file that scripts poll, which is either right or missing.
import io
import logging
import system
import diff/form { LineKind }
import watch/stamp { Version, version_of }
import ./named
import ./saves

pub table Kind | title: LogLine | first_line: LineKind {
  diff         | "diff"         | :difference
  preview      | "preview"      | :heading
}

pub type PolledFile {
  pub readonly path: Path,
  kind: Kind,
  trouble: LogLine? = none,  // why it's missing
  last_saved: Version? = none,
  unconfirmed: Unconfirmed? = none,
}

// A text that has still to be read back, at these times. The version that's taken after a save may
// already be of something else's change, and one in the same tick of the disk's clock may not show.
type Unconfirmed { text: Text, due: List<MonotonicTime> }

// These outlast a tick on most disks, and on the coarsest.
const read_back_delays = [20ms, 2s]

// The file that's already there isn't one that `watch` could have written.
pub data ForeignFile {}

// Removes an earlier run's file, which a script would take for the current one.
pub fn PolledFile.start(path: Path, kind: Kind) -> PolledFile {
  claim if succeeds {
    io.remove(path, _) returned _ or io.stat_no_follow(path) returned none
  }

  claim before io.remove(removed, _) { removed == path }

  // Whatever is removed has been read, and is of this kind.
  claim never uses files except [files.read, io.remove]
  claim before io.remove(_, _) {
    every contents: List<u8> {
      if io.holds(path.display(), contents) {
        match kind {
          :diff => form.is_diff(contents)
          :preview => form.is_preview(contents)
        }
      }
    }
  }

  if io.stat_no_follow(path) is some(there) {
    // Only a regular file is ours to remove, and not /dev/null or a link.
    if there.kind == :link { fail named.IsLink { path, advice: "give another path" } }
    if there.kind != :file { fail io.error(path, :not_file) }
    if not holds_lines(path, kind.first_line) { fail ForeignFile {} }
    io.remove(path)
  }

  PolledFile { path, kind }
}

// It stops at the first bad line, since a file that's given by mistake may not fit in memory.
fn holds_lines(path: Path, first: LineKind) -> Bool {
  claim never uses files except [files.read]
  claim every contents: List<u8> {
    if succeeds and io.holds(path.display(), contents) { result == form.has_lines(contents, first) }
  }

  var input = io.reader(path), expected = first
  loop {
    invariant input.name == path.display() and input.end == system.no_limit
    invariant every contents: List<u8> {
      if io.holds(path.display(), contents) {
        input.position() <= contents.size
          and input.buffered().is_prefix_of(contents[input.position()..])
          and form.has_lines(contents, first)
            == form.has_lines(contents[input.position()..], expected)
      }
    }

    proof form.reading_on(input.buffered(), expected)
    (line, rest) = input.buffered().cut('\n')
    size = line.size
    if rest is not none {
      if not form.is_line(line, expected) { return false }
      expected = expected.next()
      input.skip(size + 1)
    } else if not form.could_begin_line(line, expected) {
      return false
    } else if input.fill(2 * size + 1) == size {
      return size == 0
    }
  }
}

pub fn PolledFile.has_trouble(self) -> Bool { @trouble is not none }

// Whether something else has removed or changed the file since it was saved.
pub fn PolledFile.is_disturbed(edit self) -> Bool {
  if @trouble is not none { return false }
  saved = @last_saved else return false
  if saved is :absent or version_of(@path, follow: false) != saved { return true }

  edit unconfirmed = @unconfirmed else return false
  now = Clock.monotonic()
  if unconfirmed.due.all(time => time > now) { return false }
  if not has_text(@path, unconfirmed.text) { return true }
  unconfirmed.due.retain(time => time > now)
  if unconfirmed.due.is_empty() { @unconfirmed = none }
  false
}

fn has_text(path: Path, text: Str) -> Bool {
  named.holds(path, text) catch _ { false }
}

// Leaves this text in the file, or removes the file if that can't be done.
pub fn PolledFile.update(edit self, text: Str) {
  @save(text) catch e {
    // If it has never worked, the path is probably wrong.
    if @last_saved is none { fail e }
    @withdraw("{e}")

    // What has just been removed may have been in the way, as a pipe is.
    @save(text) catch _ {}
  }
}

fn PolledFile.save(edit self, text: Str) {
  // A file that's already right is left alone, so a script can poll its modification time.
  if not has_text(@path, text) {
    _permit = saves.permit()
    named.save(@path, text, :link, () => {})
  }

  if @trouble is not none { logging.info("the {@kind.title} file is back") }
  @trouble = none
  @last_saved = version_of(@path, follow: false)
  now = Clock.monotonic()
  @unconfirmed = Unconfirmed { text, due: read_back_delays.map(delay => now + delay) }
}

// A script is better off with no file than with a wrong one.
pub fn PolledFile.withdraw(edit self, reason: LogLine) {
  claim before io.remove(removed, _) { removed == old @path }

  if @trouble != reason {
    logging.error("withdrawing the {@kind.title} file", [("reason", reason)])
  }

  @trouble = reason
  io.remove(@path)
}

// Removes the file as the program ends. A sync could take seconds on a build's busy disk.
pub fn PolledFile.abandon(self) {
  claim before io.remove(removed, _) { removed == @path }
  claim io.remove(@path, _) called

  io.remove(@path, durable: false)
}
