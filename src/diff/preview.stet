// What the diff is coming to, and its two texts.
pub module

import manifest { FilePath, Manifest, is_plain }
import manifest/format
import manifest/glimpse { Glimpse }
import ./diff { Change, Difference }
import ./form
import ./report

pub type Preview = quiet(List<Difference>) | busy(List<Line>)

pub data Line { path: FilePath, verdict: Verdict }

pub type Verdict = pending | settled(Change)

// Judges each path alone.
pub fn between(published: Manifest, seen: Glimpse) -> List<Line> {
  proved require identical(published.patterns, seen.settled.patterns)

  // Each path is there once, in order, and none is temporary.
  claim every i in 1..result.size { result[i - 1].path < result[i].path }
  claim every line in result {
    is_plain(line.path) and not published.patterns.cover(line.path)
  }

  // A line is only pending if its own path has changed lately, and any other line is true.
  claim every line in result {
    match line.verdict {
      :pending => is_pending(published, seen, line.path)
      :settled(change) => not is_pending(published, seen, line.path)
        and diff.is_true(change, published.files.get(line.path), seen.settled.files.get(line.path))
    }
  }

  // A path with no line matched the manifest.
  claim every path: FilePath {
    result.any(line => line.path == path)
      or (not is_pending(published, seen, path)
        and published.files.get(path) == seen.settled.files.get(path))
  }

  in_path_order(verdicts_by_path(published, seen))
}

fn verdicts_by_path(published: Manifest, seen: Glimpse) -> Map<FilePath, Verdict> {
  claim every path: FilePath {
    match result.get(path) {
      some(:pending) => is_pending(published, seen, path)
      some(:settled(change)) => not is_pending(published, seen, path)
        and diff.is_true(change, published.files.get(path), seen.settled.files.get(path))
      none => not is_pending(published, seen, path)
        and published.files.get(path) == seen.settled.files.get(path)
    }
  }

  changes = diff.changes_by_path(published, seen.settled)
  var verdicts = Map<FilePath, Verdict>()
  for path, change in changes {
    invariant every p: FilePath {
      match verdicts.get(p) {
        some(:pending) => changes.has(p) and seen.is_unsettled(p)
        some(:settled(known)) => changes.get(p) == known and not seen.is_unsettled(p)
        none => not changes.has(p) or _rest.has(p)
      }
    }

    verdicts[path] = if seen.is_unsettled(path) { :pending } else { :settled(change) }
  }

  // These are pending even if they match the manifest.
  spec before = verdicts
  unsettled = seen.changing.union(seen.recent.filter(path => seen.settled.files.has(path)))
  for path in unsettled {
    invariant every p: FilePath {
      if unsettled.has(p) and not _rest.has(p) {
        verdicts.get(p) == :pending
      } else {
        verdicts.get(p) == before.get(p)
      }
    }

    verdicts[path] = :pending
  }

  verdicts
}

fn in_path_order(verdicts: Map<FilePath, Verdict>) -> List<Line> {
  claim every i in 1..result.size { result[i - 1].path < result[i].path }
  claim every line in result { verdicts.get(line.path) == line.verdict }
  claim every path, _ in verdicts { result.any(line => line.path == path) }

  verdicts.keys().sorted().map(path => Line { path, verdict: verdicts[path] })
}

// A path in neither the manifest nor the tree never is.
pub spec fn is_pending(published: Manifest, seen: Glimpse, path: FilePath) -> Bool {
  if seen.changing.has(path) { return true }
  if seen.settled.files.has(path) { return seen.recent.has(path) }
  published.files.has(path) and (seen.recent.has(path) or seen.is_absence_new)
}

pub fn for_scripts(preview: Preview) -> Text {
  claim shows(result, preview)

  match preview {
    :quiet(differences) => "quiet\n{report.for_scripts(differences)}"
    :busy(lines) => "busy\n{text_of(lines)}"
  }
}

fn text_of(lines: [Line]) -> Text {
  claim tells(result, lines)

  var text = ""
  for at, line in lines {
    invariant tells(text, lines[..at])

    next = spell(line)
    proof format.one_more_line(text, next)
    text.add(next)
    text.push('\n')
  }

  text
}

fn spell(line: Line) -> Text {
  claim says(result, line) and not result.bytes.has('\n')

  match line.verdict {
    :pending => "pending {format.path_text(line.path)}"
    :settled(change) => report.line(Difference { path: line.path, change })
  }
}

// Whether `text` is this preview's heading, and then its lines.
pub spec fn shows(text: [u8], preview: Preview) -> Bool {
  (heading, some(rest)) = text.cut('\n') else return false
  match preview {
    :quiet(differences) => heading == "quiet" and report.tells(rest, differences)
    :busy(lines) => heading == "busy" and tells(rest, lines)
  }
}

// Whether `text` has a finished line for each of these in turn, and nothing else.
pub spec fn tells(text: [u8], lines: [Line]) -> Bool {
  parts = text.parts('\n')
  parts.size == lines.size + 1
    and parts[lines.size].size == 0
    and every i, line in lines { says(parts[i], line) }
}

pub spec fn says(text: [u8], line: Line) -> Bool {
  match line.verdict {
    :pending => text.cut(' ') is ("pending", some(spelled)) and format.spells(spelled, line.path)
    :settled(change) => report.says(text, Difference { path: line.path, change })
  }
}

// So a later run accepts whatever an earlier one wrote, with any manifest and any patterns.
pub proof fn every_text_is_a_preview(published: Manifest, current: Manifest, seen: Glimpse) {
  require identical(published.patterns, current.patterns)
  require identical(published.patterns, seen.settled.patterns)

  claim form.is_preview(for_scripts(:quiet(diff.between(published, current))))
  claim form.is_preview(for_scripts(:busy(between(published, seen))))

  differences = diff.between(published, current)
  if for_scripts(:quiet(differences)).bytes.cut('\n').1 is some(rest) {
    report.lines_make_a_diff(rest, differences)
    differences_are_verdicts(rest)
  }

  lines = between(published, seen)
  if for_scripts(:busy(lines)).bytes.cut('\n').1 is some(rest) { lines_are_verdicts(rest, lines) }
}

proof fn differences_are_verdicts(text: [u8]) {
  require form.is_diff(text)

  claim form.has_lines(text, :verdict)

  if text.cut('\n').1 is some(rest) { differences_are_verdicts(rest) }
}

proof fn lines_are_verdicts(text: [u8], lines: [Line]) {
  require tells(text, lines), every line in lines { is_plain(line.path) }

  claim form.has_lines(text, :verdict)

  if text.cut('\n').1 is some(rest) { lines_are_verdicts(rest, lines[1..]) }
}

pub fn for_terminal(lines: [Line]) -> Text {
  added = lines.count(line => line.verdict is :settled(:added(_)))
  removed = lines.count(line => line.verdict is :settled(:removed(_)))
  changed = lines.count(line => line.verdict is :settled(:changed(_, _)))
  pending = lines.count(line => line.verdict is :pending)
  "busy: {added} added, {removed} removed, {changed} changed, {pending} pending\n"
}
