// Shows the diff in the terminal, and keeps it in the file that scripts poll.
import diff { Difference }
import io
import diff/report

pub type Display { diff_path: Path, on_screen: List<Difference>? = none }

// Removes an earlier run's diff, which a script would take for the current one.
pub fn Display.start(diff_path: Path) -> Display {
  // Only a regular file is ours to remove, and not /dev/null or a link.
  if io.stat_no_follow(diff_path) is some(there) and there.kind != :file {
    fail io.error(diff_path, :not_file)
  }

  io.remove(diff_path)
  Display { diff_path }
}

pub fn Display.show(edit self, differences: [Difference]) {
  @save(report.for_scripts(differences))
  if @on_screen == differences { return }
  Console.print(report.for_terminal(differences))
  @on_screen = copy differences
}

// A file that's already right is left alone, so a script can poll its modification time.
fn Display.save(self, text: Str) {
  saved: List<u8>? = io.read(@diff_path) catch io.Error { reason: :missing, .. } { none }
  if saved != text.bytes { io.save(@diff_path, text) }
}
