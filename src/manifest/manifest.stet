// A manifest: the size and digest of each included file, by path.
pub module

import ./temporary

// The bytes of a path below the top of the tree, as in lib/a.so. On Linux they needn't be UTF-8.
pub type FilePath = List<u8>

// All that a manifest says about a file's content. `digest` is its SHA-256.
pub data Fingerprint { size: Size, digest: [u8; 32] }

pub data Entry { path: FilePath, fingerprint: Fingerprint }

pub type Manifest {
  pub readonly patterns: temporary.Patterns,
  pub readonly files: Map<FilePath, Fingerprint>,
}
  // A temporary path is never in a manifest.
  claim every path, _ in @files { not @patterns.cover(path) }
  // Nor is one that a manifest's file may not have.
  claim every path, _ in @files { is_plain(path) }

// A file has only one spelling, or ./a and a would be compared as two files.
pub fn is_plain(path: [u8]) -> Bool {
  not path.has(0) and not path.split('/').any(name => name is "" | "." | "..")
}

pub fn Manifest.empty(take patterns: temporary.Patterns) -> Manifest {
  claim result.files.is_empty() and identical(result.patterns, old patterns)

  Manifest { patterns, files: Map() }
}

pub type Refusal = not_plain | temporary | repeated

pub fn Manifest.add(edit self, path: [u8], fingerprint: Fingerprint) fails Refusal {
  claim fails == old (not is_plain(path) or @patterns.cover(path) or @files.has(path))
  claim if succeeds { @files.get(path) == fingerprint } else { identical(self, old self) }
  claim every other: FilePath {
    other == path or @files.get(other) == (old @files).get(other)
  }

  claim identical(@patterns, old @patterns)
  claim if succeeds {
    @files.entry_list() == (old @files).entry_list() + [MapEntry { key: path, value: fingerprint }]
  }

  if not is_plain(path) { fail Refusal.not_plain }
  if @patterns.cover(path) { fail Refusal.temporary }
  if @files.has(path) { fail Refusal.repeated }
  @files[copy path] = fingerprint
}

// Lists every file once, in the order of the paths' bytes.
pub fn Manifest.entries(self) -> List<Entry> {
  claim every i in 1..result.size { result[i - 1].path < result[i].path }
  claim every entry in result { @files.get(entry.path) == entry.fingerprint }
  claim every path, _ in @files { result.any(entry => entry.path == path) }

  @files.keys().sorted().map(path => Entry { path, fingerprint: @files[path] })
}
