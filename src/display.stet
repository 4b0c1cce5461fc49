// Shows the diff in the terminal, and keeps it in the file that scripts poll.
import diff { Difference }
import io
import diff/report
import ./output { Output }
import ./polled { PolledFile }

// The diff, or the reason that there's none.
pub type Status = diff(List<Difference>) | trouble(LogLine)

pub type Display { diff_file: PolledFile, on_screen: List<Difference>? = none }

pub fn Display.new(take diff_file: PolledFile) -> Display { Display { diff_file } }

pub fn Display.has_trouble(self) -> Bool { @diff_file.has_trouble() }

pub fn Display.is_disturbed(self) -> Bool { @diff_file.is_disturbed() }

pub fn Display.show(edit self, status: Status) {
  // All that's saved is the text of this diff.
  claim before io.save(to, text, _) {
    to == old @diff_file.path and status is :diff(differences) and report.tells(text, differences)
  }

  // An earlier diff isn't left in place: the file has that text, or it has been removed.
  claim if succeeds {
    io.save returned _
      or io.remove(old @diff_file.path, _) returned _
      or any io.read(from, _) returned text {
        from == @diff_file.path and status is :diff(differences) and report.tells(text, differences)
      }
  }

  match status {
    :diff(differences) => {
      @diff_file.update(report.for_scripts(differences))
      if @on_screen != differences { Output.print(report.for_terminal(differences) + "\n") }
      @on_screen = differences
    }
    :trouble(reason) => {
      @diff_file.withdraw(reason)
      @on_screen = none
    }
  }
}

pub fn Display.withdraw(edit self, reason: LogLine) { @diff_file.withdraw(reason) }

pub fn Display.abandon(self) {
  claim io.remove(@diff_file.path, _) called

  @diff_file.abandon()
}
