// What the diff is coming to, and its text.
pub module

import ./diff { Difference }
import ./report

pub type Preview = | quiet(List<Difference>)

pub fn for_scripts(preview: Preview) -> Text {
  match preview {
    :quiet(differences) => "quiet\n{report.for_scripts(differences)}"
  }
}
