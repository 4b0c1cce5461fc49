// The two texts of a diff: one for scripts, and one for people.
pub module

import manifest/format
import ./diff { Difference }

// Each line is a word and then a manifest's line, which is the old one for a removed file and the
// new one otherwise.
pub fn for_scripts(differences: [Difference]) -> Text {
  var text = ""
  for difference in differences {
    text.add(match difference.change {
      :added(after) => "added {format.line(difference.path, after)}"
      :removed(before) => "removed {format.line(difference.path, before)}"
      :changed(_, after) => "changed {format.line(difference.path, after)}"
    })

    text.push('\n')
  }

  text
}

// The totals come last, where they stay in sight after a long list.
pub fn for_terminal(differences: [Difference]) -> Text {
  if differences.is_empty() { return "No differences from the published manifest\n" }

  var text = ""
  for difference in differences {
    path = format.path_text(difference.path)
    text.add(match difference.change {
      :added(after) => "+ {path} ({bytes(after.size)})\n"
      :removed(before) => "- {path} ({bytes(before.size)})\n"
      :changed(before, after) => "~ {path} ({before.size.with_commas()} -> {bytes(after.size)})\n"
    })
  }

  added = differences.count(difference => difference.change is :added(_))
  removed = differences.count(difference => difference.change is :removed(_))
  changed = differences.count(difference => difference.change is :changed(_, _))
  text + "{added} added, {removed} removed, {changed} changed\n"
}

fn bytes(size: Size) -> Text { size.with_noun("byte", "bytes") }
