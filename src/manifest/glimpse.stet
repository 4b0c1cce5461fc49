// What one look at a busy tree found.
pub module

import ./manifest { FilePath, Manifest, is_plain }
import ./temporary

pub data Glimpse {
  settled: Manifest,              // the files that had been still for a whole quiet interval
  changing: Set<FilePath>,        // the tree's other files
  recent: Set<FilePath> = Set(),  // paths that are known to have changed within it, present or not
  is_absence_new: Bool = false,   // whether any file that's missing may have gone within it
} where every path in changing { is_plain(path) and not settled.patterns.cover(path) }

pub fn Glimpse.empty(patterns: temporary.Patterns) -> Glimpse {
  Glimpse { settled: Manifest.empty(patterns), changing: Set() }
}

pub fn Glimpse.has(self, path: [u8]) -> Bool { @settled.files.has(path) or @changing.has(path) }

// Whether it's too soon to say what's at this path.
pub fn Glimpse.is_unsettled(self, path: [u8]) -> Bool {
  @changing.has(path) or @recent.has(path) or (@is_absence_new and not @settled.files.has(path))
}
