// The text of a manifest, which has a line for each file: DIGEST SIZE PATH.
pub module

import codec
import ./manifest { Entry, FilePath, Fingerprint, Manifest, is_plain }
import ./temporary

pub table Problem | message: LogLine {
  unfinished      | "there's no newline at its end, so the manifest may be cut short"
  missing_field   | "expected a digest, a size and a path"
  bad_digest      | "the digest isn't 64 hex digits"
  bad_size        | "the size isn't a number of bytes"
  bad_path        | "the path isn't a plain path below the top of the tree"
  bad_escape      | "a % or a control character in a path has to be written as %XX"
  temporary       | "the path matches a temporary pattern"
  repeated        | "the path is listed twice"
}

pub data BadLine { line_number: Int, problem: Problem }

BadLine is Shown {
  fn text(self) -> LogLine { "line {@line_number}: {@problem.message}" }
}

// Whether `text` is a way to write `path` that has no control character, and so stays on one line.
pub spec fn spells(text: [u8], path: [u8]) -> Bool {
  text.percent_decoded(false) == some(path) and every byte in text { byte >= ' ' }
}

// Spells a path so that it stays on one line, and is safe to show in a terminal.
pub fn path_text(path: [u8]) -> Text {
  claim spells(result, path)

  var text = "", at = 0
  while at < path.size {
    invariant 0 <= at <= path.size and spells(text, path[..at])

    spec before = text.bytes
    spec start = at
    if printable_char(path, at) is some(char) {
      text.add(char)
      at += char.size
    } else {
      text.add(path[at..at + 1].percent_encode())
      at += 1
    }

    proof spellings_join(before, path[..start], text.bytes[before.size..], path[start..at])
  }

  text
}

// The character that starts at `at`, unless that byte has to be escaped.
fn printable_char(path: [u8], at: Size) -> Str? {
  require at < path.size
  claim if result is some(char) {
    0 < char.size <= path.size - at and spells(char, path[at..at + char.size])
  }

  (char, size) = try path.decode_char(at)
  if path[at] < ' ' or path[at] == '%' or char.is_unsafe_to_print() { return none }
  path[at..at + size].utf8()
}

proof fn spellings_join(a: [u8], first: [u8], b: [u8], second: [u8]) {
  require spells(a, first), spells(b, second)
  claim spells(a + b, first + second)

  decoding_joins(a, b)
}

proof fn decoding_joins(a: [u8], b: [u8]) {
  decreases a.size
  claim if a.percent_decoded(false) is some(first) and b.percent_decoded(false) is some(second) {
    (a + b).percent_decoded(false) == some(first + second)
  }

  step = if a.size >= 3 and a[0] == '%' { 3 } else { 1 }
  if a.size > 0 {
    decoding_joins(a[step..], b)
    prove (a + b)[step..] == a[step..] + b
  }
}

// What a line says about a file.
pub spec data Listing { digest: List<u8>, size: Int, path: List<u8> }

pub spec fn listing_of(path: [u8], fingerprint: Fingerprint) -> Listing {
  Listing { digest: fingerprint.digest[..], size: fingerprint.size, path }
}

// Reads a line as README.md describes it.
pub spec fn listing_on(line: [u8]) -> Listing? {
  (digest_text, some(rest)) = line.cut(' ') else return none
  (size_text, some(spelled_path)) = rest.cut(' ') else return none
  digest = codec.hex_decoded(digest_text) else return none
  size = size_text.parse_digits(10) else return none
  path = spelled_path.percent_decoded(false) else return none
  if spells(spelled_path, path) { Listing { digest, size, path } } else { none }
}

// Whether `text` has a finished line for each of the entries in turn, and nothing else.
pub spec fn lists(text: [u8], entries: [Entry]) -> Bool {
  lines = text.parts('\n')
  lines.size == entries.size + 1 and lines[entries.size].size == 0 and every i, entry in entries {
    listing_on(lines[i]) == listing_of(entry.path, entry.fingerprint)
  }
}

// A file's line, without its newline.
pub fn line(path: [u8], fingerprint: Fingerprint) -> Text {
  claim listing_on(result) == listing_of(path, fingerprint)
  claim not result.bytes.has('\n')

  proof codec.hex_digits_match_bytes(fingerprint.digest)
  proof number_reads_back(fingerprint.size, 0)
  "{codec.hex(fingerprint.digest)} {fingerprint.size} {path_text(path)}"
}

pub fn write(manifest: Manifest) -> Text {
  claim lists(result, manifest.entries())

  var text = ""
  entries = manifest.entries()
  for at, entry in entries {
    invariant lists(text, entries[..at])

    next = line(entry.path, entry.fingerprint)
    proof one_more_line(text, next)
    text.add(next)
    text.push('\n')
  }

  text
}

// Adding a line to a text whose lines are all finished leaves those as they were.
pub proof fn one_more_line(text: [u8], next: [u8]) {
  spec lines = text.parts('\n')

  require lines[lines.size - 1].size == 0, not next.has('\n')

  claim (text + next + ['\n']).parts('\n') == lines[..lines.size - 1] + [next, []]

  if text.find('\n') is some(end) {
    one_more_line(text[end + 1..], next)
    parts_join(text[..end], '\n', text[end + 1..] + next + ['\n'])
    prove text + next + ['\n'] == text[..end] + ['\n'] + (text[end + 1..] + next + ['\n'])
  } else {
    parts_join(next, '\n', [])
  }
}

// The lines may be in any order, since another program may have written them.
pub fn parse(text: [u8], patterns: temporary.Patterns) -> Manifest fails BadLine {
  claim if succeeds { identical(result.patterns, patterns) }

  // A manifest that's accepted has just the files that its lines give.
  claim if succeeds { lists(text, in_order_added(result)) }

  // Any list of files is accepted, unless it has a path twice or one that a manifest may not have.
  claim every entries: List<Entry> {
    if lists(text, entries) and are_allowed(entries, patterns) {
      succeeds and in_order_added(result) == entries
    }
  }

  var manifest = Manifest.empty(patterns), rest = text, line_number = 0
  while not rest.is_empty() {
    invariant identical(manifest.patterns, patterns) and line_number == manifest.files.size
    invariant line_number < text.parts('\n').size
      and rest.parts('\n') == text.parts('\n')[line_number..]
    invariant every i, entry in in_order_added(manifest) {
      listing_on(text.parts('\n')[i]) == listing_of(entry.path, entry.fingerprint)
    }

    line_number += 1
    (first, some(after)) = rest.cut('\n') else fail BadLine { line_number, problem: :unfinished }
    entry = parse_line(first) catch problem { fail BadLine { line_number, problem } }
    manifest.add(entry.path, entry.fingerprint) catch refusal {
      problem: Problem = match refusal {
        :not_plain => :bad_path
        :temporary => :temporary
        :repeated => :repeated
      }

      fail BadLine { line_number, problem }
    }

    rest = after
  }

  manifest
}

// A manifest's files, in the order that they were added to it.
pub spec fn in_order_added(manifest: Manifest) -> List<Entry> {
  manifest.files.entry_list().map(file => Entry { path: file.key, fingerprint: file.value })
}

// Whether a manifest with these patterns can have all of these files.
pub spec fn are_allowed(entries: [Entry], patterns: temporary.Patterns) -> Bool {
  every j, entry in entries {
    is_plain(entry.path)
      and not patterns.cover(entry.path)
      and every i in 0..j { entries[i].path != entry.path }
  }
}

// What's written reads back, with the same patterns.
pub proof fn reads_back(manifest: Manifest) {
  claim parse(write(manifest), manifest.patterns).files == manifest.files
}

pub fn parse_line(text: [u8]) -> Entry fails Problem {
  claim if succeeds {
    listing_on(text) == listing_of(result.path, result.fingerprint)
  }

  claim if listing_on(text) is some(listing)
      and listing.digest.size == 32
      and 0 <= listing.size <= 1 << 56 {
    succeeds
  }

  (digest_text, some(rest)) = text.cut(' ') else fail Problem.missing_field
  (size_text, some(spelled_path)) = rest.cut(' ') else fail Problem.missing_field
  digest = parse_digest(digest_text) else fail Problem.bad_digest
  size = parse_size(size_text) else fail Problem.bad_size
  Entry { path: parse_path(spelled_path), fingerprint: Fingerprint { size, digest } }
}

fn parse_digest(text: [u8]) -> [u8; 32]? {
  claim if result is some(digest) { codec.hex_decoded(text) == some(digest[..]) }
  claim if codec.hex_decoded(text) is some(decoded) and decoded.size == 32 { result is not none }

  bytes = try codec.from_hex(text)
  if bytes.size != 32 { return none }
  var digest: [u8; 32] = [0; 32]
  for at, byte in bytes { digest[at] = byte }
  digest
}

fn parse_size(text: [u8]) -> Size? { Size.of(try text.parse_digits(10)) }

pub fn parse_path(text: [u8]) -> FilePath fails Problem {
  // Otherwise a manifest with CR LF endings would be read as a list of files that end in CR.
  if text.any(byte => byte < ' ') { fail Problem.bad_escape }
  text.percent_decode() else fail Problem.bad_escape
}
