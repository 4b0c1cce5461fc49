// Tells a diff or a preview from any other file.
pub module

import manifest { is_plain }
import manifest/format
import ./report { file_on, word_on }

// A diff's lines are all differences. A preview has a heading, and then verdicts.
pub type LineKind = difference | heading | verdict

pub fn LineKind.next(self) -> LineKind {
  match self {
    :difference => :difference
    :heading | :verdict => :verdict
  }
}

pub spec fn is_diff(text: [u8]) -> Bool { has_lines(text, :difference) }

pub spec fn is_preview(text: [u8]) -> Bool { has_lines(text, :heading) }

// Whether `text` has only whole lines, of this kind and then of the kinds that follow it.
pub spec fn has_lines(text: [u8], kind: LineKind) -> Bool {
  (first, some(rest)) = text.cut('\n') else return text.size == 0
  has_form(first, kind) and has_lines(rest, kind.next())
}

pub spec fn has_form(text: [u8], kind: LineKind) -> Bool {
  match kind {
    :difference => has_difference_form(text)
    :heading => text is "quiet" | "busy"
    :verdict => has_difference_form(text) or has_pending_form(text)
  }
}

pub spec fn has_difference_form(text: [u8]) -> Bool {
  word_on(text) is "added" | "changed" | "removed"
    and file_on(text) is some(file)
    and file.digest.size == 32
    and 0 <= file.size <= 1 << 56
    and file.path.size <= Size.max_items()
    and is_plain(file.path)
}

pub spec fn has_pending_form(text: [u8]) -> Bool {
  ("pending", some(spelled)) = text.cut(' ') else return false
  path = spelled.percent_decoded(false) else return false
  format.spells(spelled, path) and path.size <= Size.max_items() and is_plain(path)
}

// Whether `text` is a line of this kind, without its newline.
pub fn is_line(text: [u8], kind: LineKind) -> Bool {
  claim result == has_form(text, kind)

  match kind {
    :difference => is_difference(text)
    :heading => text is "quiet" | "busy"
    :verdict => is_difference(text) or is_pending(text)
  }
}

fn is_difference(text: [u8]) -> Bool {
  claim result == has_difference_form(text)

  ("added" | "changed" | "removed", some(rest)) = text.cut(' ') else return false
  entry = format.parse_line(rest) catch _ { return false }
  is_plain(entry.path)
}

fn is_pending(text: [u8]) -> Bool {
  claim result == has_pending_form(text)

  ("pending", some(spelled)) = text.cut(' ') else return false
  path = format.parse_path(spelled) catch _ { return false }
  is_plain(path)
}

// Rules out most other files by the start of a line, whose end may be gigabytes away.
pub fn could_begin_line(start: [u8], kind: LineKind) -> Bool {
  claim every text: List<u8> {
    if start.is_prefix_of(text) and has_form(text, kind) { result }
  }

  if start.has(0) { return false }
  if start.size <= "changed".size { return true }
  match start.cut(' ').0 {
    "added" | "changed" | "removed" => kind != :heading
    "pending" => kind == :verdict
    else => false
  }
}

// What the start of a text shows about whether all of it has lines of this kind.
pub proof fn reading_on(start: [u8], kind: LineKind) {
  claim every text: List<u8> {
    if start.is_prefix_of(text) {
      match start.cut('\n') {
        (first, some(_)) => has_lines(text, kind)
          == (has_form(first, kind) and has_lines(text[first.size + 1..], kind.next()))
        (_, none) => if has_lines(text, kind) and text.size > 0 {
          start.size < text.size and could_begin_line(start, kind)
        }
      }
    }
  }
}
