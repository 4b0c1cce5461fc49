// What the diff is coming to, and its two texts.
pub module

import manifest { FilePath, Manifest }
import manifest/format
import manifest/glimpse { Glimpse }
import ./diff { Change, Difference }
import ./report

pub type Preview = quiet(List<Difference>) | busy(List<Line>)

pub data Line { path: FilePath, verdict: Verdict }

pub type Verdict = pending | settled(Change)

// Judges each path alone.
pub fn between(published: Manifest, seen: Glimpse) -> List<Line> {
  proved require identical(published.patterns, seen.settled.patterns)

  changes = diff.changes_by_path(published, seen.settled)
  var paths = Set.of(changes.keys())
  paths.add_all(seen.changing)
  for path in seen.recent {
    if seen.settled.files.has(path) { paths.add(path) }
  }

  paths.keys().sorted().map(path => {
    Line { path, verdict: if seen.is_unsettled(path) { :pending } else { :settled(changes[path]) } }
  })
}

pub fn for_scripts(preview: Preview) -> Text {
  match preview {
    :quiet(differences) => "quiet\n{report.for_scripts(differences)}"
    :busy(lines) => "busy\n{text_of(lines)}"
  }
}

fn text_of(lines: [Line]) -> Text {
  var text = ""
  for line in lines {
    text.add(spell(line))
    text.push('\n')
  }

  text
}

fn spell(line: Line) -> Text {
  match line.verdict {
    :pending => "pending {format.path_text(line.path)}"
    :settled(change) => report.line(Difference { path: line.path, change })
  }
}

pub fn for_terminal(lines: [Line]) -> Text {
  added = lines.count(line => line.verdict is :settled(:added(_)))
  removed = lines.count(line => line.verdict is :settled(:removed(_)))
  changed = lines.count(line => line.verdict is :settled(:changed(_, _)))
  pending = lines.count(line => line.verdict is :pending)
  "busy: {added} added, {removed} removed, {changed} changed, {pending} pending\n"
}
