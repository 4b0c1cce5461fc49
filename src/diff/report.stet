// The two texts of a diff: one for scripts, and one for people.
pub module

import manifest { FilePath, Manifest, is_plain }
import manifest/format
import ./diff { Difference }
import ./form

// Each line is a word and then a manifest's line, which is the old one for a removed file and the
// new one otherwise.
pub fn for_scripts(differences: [Difference]) -> Text {
  claim tells(result, differences)

  var text = ""
  for at, difference in differences {
    invariant tells(text, differences[..at])

    next = line(difference)
    proof format.one_more_line(text, next)
    text.add(next)
    text.push('\n')
  }

  text
}

internal fn line(difference: Difference) -> Text {
  claim says(result, difference) and not result.bytes.has('\n')

  match difference.change {
    :added(after) => "added {format.line(difference.path, after)}"
    :removed(before) => "removed {format.line(difference.path, before)}"
    :changed(_, after) => "changed {format.line(difference.path, after)}"
  }
}

// Whether `text` has a finished line for each of the differences in turn, and nothing else.
pub spec fn tells(text: [u8], differences: [Difference]) -> Bool {
  lines = text.parts('\n')
  lines.size == differences.size + 1
    and lines[differences.size].size == 0
    and every i, difference in differences { says(lines[i], difference) }
}

pub spec fn says(text: [u8], difference: Difference) -> Bool {
  match difference.change {
    :added(after) =>
      word_on(text) == "added" and file_on(text) == format.listing_of(difference.path, after)
    :removed(before) =>
      word_on(text) == "removed" and file_on(text) == format.listing_of(difference.path, before)
    :changed(_, after) =>
      word_on(text) == "changed" and file_on(text) == format.listing_of(difference.path, after)
  }
}

pub spec fn word_on(text: [u8]) -> [u8] { text.cut(' ').0 }

pub spec fn file_on(text: [u8]) -> format.Listing? {
  rest = text.cut(' ').1 else return none
  format.listing_on(rest)
}

// What a manifest's line for `path` says, if it has one.
pub spec fn listed_in(manifest: Manifest, path: FilePath) -> format.Listing? {
  fingerprint = manifest.files.get(path) else return none
  format.listing_of(path, fingerprint)
}

// The same, once a script has applied the diff's text to the manifest, line by line.
pub spec fn listed_after(published: Manifest, text: [u8], path: FilePath) -> format.Listing? {
  lines = text.parts('\n')
  at = lines.find_last_where(each => file_on(each) is some(file) and file.path == path)
    else return listed_in(published, path)
  if word_on(lines[at]) == "removed" { none } else { file_on(lines[at]) }
}

// A script that applies the diff's text to the published manifest gets exactly the current files.
pub proof fn the_text_leads_to_the_current_files(
  published: Manifest,
  current: Manifest,
  path: FilePath,
) {
  require identical(published.patterns, current.patterns)

  claim listed_after(published, for_scripts(diff.between(published, current)), path)
    == listed_in(current, path)
}

// So a later run accepts whatever an earlier one wrote, with any manifest and any patterns.
pub proof fn every_text_is_a_diff(published: Manifest, current: Manifest) {
  require identical(published.patterns, current.patterns)

  claim form.is_diff(for_scripts(diff.between(published, current)))

  differences = diff.between(published, current)
  lines_make_a_diff(for_scripts(differences), differences)
}

internal proof fn lines_make_a_diff(text: [u8], differences: [Difference]) {
  require tells(text, differences), every difference in differences { is_plain(difference.path) }

  claim form.is_diff(text)

  if text.cut('\n').1 is some(rest) { lines_make_a_diff(rest, differences[1..]) }
}

// The totals come last, where they stay in sight after a long list.
pub fn for_terminal(differences: [Difference]) -> Text {
  if differences.is_empty() { return "No differences from the published manifest\n" }

  var text = ""
  for difference in differences {
    path = format.path_text(difference.path)
    text.add(match difference.change {
      :added(after) => "+ {path} ({bytes(after.size)})\n"
      :removed(before) => "- {path} ({bytes(before.size)})\n"
      :changed(before, after) => "~ {path} ({before.size.with_commas()} -> {bytes(after.size)})\n"
    })
  }

  added = differences.count(difference => difference.change is :added(_))
  removed = differences.count(difference => difference.change is :removed(_))
  changed = differences.count(difference => difference.change is :changed(_, _))
  text + "{added} added, {removed} removed, {changed} changed\n"
}

fn bytes(size: Size) -> Text { size.with_noun("byte", "bytes") }
