// Shows the diff and its preview in the terminal, and keeps them in the files that scripts poll.
import diff { Difference }
import io
import diff/preview { Preview }
import diff/report
import ./named
import ./output { Output }
import ./polled { PolledFile }

// The diff, or the reason that there's none.
pub type Status = diff(List<Difference>) | trouble(LogLine)

pub type Display {
  diff_file: PolledFile,
  preview_file: PolledFile?,
  on_screen: List<Difference>? = none,
  last_preview: Text? = none,
}

pub fn Display.new(take diff_file: PolledFile, take preview_file: PolledFile?) -> Display {
  Display { diff_file, preview_file }
}

pub fn Display.has_trouble(self) -> Bool {
  @diff_file.has_trouble() or (@preview_file is some(file) and file.has_trouble())
}

// A file that something else has removed or changed since it was saved.
pub fn Display.disturbed_file(edit self) -> polled.Kind? {
  if @diff_file.is_disturbed() { return :diff }
  if edit @preview_file is some(file) and file.is_disturbed() { :preview } else { none }
}

pub fn Display.show(edit self, status: Status) {
  // All that's saved is the text of this diff.
  claim before named.save(to, text, _, _) {
    to == old @diff_file.path and status is :diff(differences) and report.tells(text, differences)
  }

  // An earlier diff isn't left in place: the file has that text, or it has been removed.
  claim if succeeds {
    named.save returned _
      or io.remove(old @diff_file.path, _) returned _
      or any named.holds(from, text) returned true {
        from == @diff_file.path and status is :diff(differences) and report.tells(text, differences)
      }
  }

  match status {
    :diff(differences) => {
      @diff_file.update(report.for_scripts(differences))
      if @on_screen != differences { Output.print(report.for_terminal(differences) + "\n") }
      @on_screen = differences
    }
    :trouble(reason) => {
      @diff_file.withdraw(reason)
      @on_screen = none
    }
  }
}

pub fn Display.show_preview(edit self, shown: Preview) {
  // All that's saved is the text of this preview.
  claim before named.save(to, text, _, _) {
    old @preview_file is some(file) and to == file.path and preview.shows(text, shown)
  }

  // An earlier preview isn't left in place: the file has that text, or it has been removed.
  claim if succeeds and old @preview_file is some(file) {
    named.save returned _
      or io.remove(file.path, _) returned _
      or any named.holds(from, text) returned true {
        from == file.path and preview.shows(text, shown)
      }
  }

  edit file = @preview_file else return
  text = preview.for_scripts(shown)
  file.update(text)
  match shown {
    :busy(lines) => if @last_preview != text { Output.print_progress(preview.for_terminal(lines)) }
    // A diff that wasn't as before has just been printed, and then this prints nothing.
    :quiet(_) => Output.end_progress("quiet: the diff is as before\n")
  }

  @last_preview = text
}

pub fn Display.withdraw_preview(edit self, reason: LogLine) {
  @last_preview = none
  if edit @preview_file is some(file) { file.withdraw(reason) }
}

pub fn Display.withdraw_diff(edit self, reason: LogLine) { @diff_file.withdraw(reason) }

// Removes both files as the program ends.
pub fn Display.abandon(self) {
  claim io.remove(@diff_file.path, _) called
  claim if @preview_file is some(file) { io.remove(file.path, _) called }

  @diff_file.abandon() catch e {
    @preview_file?.abandon()
    fail e
  }

  @preview_file?.abandon()
}
