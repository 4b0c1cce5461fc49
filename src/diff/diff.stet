// What differs between two manifests.
pub module

import manifest { FilePath, Fingerprint, Manifest }

pub type Change =
  | added(Fingerprint)
  | removed(Fingerprint)
  | changed(before: Fingerprint, after: Fingerprint)

pub data Difference { path: FilePath, change: Change }

pub fn between(published: Manifest, current: Manifest) -> List<Difference> {
  // A path that's only temporary in one of them would show up as added or removed.
  proved require identical(published.patterns, current.patterns)

  // Applying the diff to the published manifest gives exactly the current files.
  claim every path: FilePath { applied(published, result, path) == current.files.get(path) }

  // Each path is there once, in order.
  claim every i in 1..result.size { result[i - 1].path < result[i].path }

  // Nothing is reported that didn't happen.
  claim every difference in result {
    is_true(
      difference.change,
      published.files.get(difference.path),
      current.files.get(difference.path),
    )
  }

  // No temporary path is in it.
  claim every difference in result { not current.patterns.cover(difference.path) }

  in_path_order(changes_by_path(published, current))
}

internal fn changes_by_path(published: Manifest, current: Manifest) -> Map<FilePath, Change> {
  claim every path: FilePath {
    result.has(path) == (published.files.get(path) != current.files.get(path))
  }

  claim every path, change in result {
    is_true(change, published.files.get(path), current.files.get(path))
  }

  var changes = Map<FilePath, Change>()
  for path, after in current.files {
    invariant every p: FilePath {
      changes.has(p)
        == (current.files.has(p)
          and not _rest.has(p)
          and published.files.get(p) != current.files.get(p))
    }

    invariant every p, change in changes {
      is_true(change, published.files.get(p), current.files.get(p))
    }

    match published.files.get(path) {
      none => changes[path] = :added(after)
      some(before) => if before != after { changes[path] = :changed(before, after) }
    }
  }

  for path, before in published.files {
    invariant every p: FilePath {
      changes.has(p)
        == ((current.files.has(p) or not _rest.has(p))
          and published.files.get(p) != current.files.get(p))
    }

    invariant every p, change in changes {
      is_true(change, published.files.get(p), current.files.get(p))
    }

    if not current.files.has(path) { changes[path] = :removed(before) }
  }

  changes
}

fn in_path_order(changes: Map<FilePath, Change>) -> List<Difference> {
  claim every i in 1..result.size { result[i - 1].path < result[i].path }
  claim every difference in result { changes.get(difference.path) == difference.change }
  claim every path, _ in changes { result.any(difference => difference.path == path) }

  changes.keys().sorted().map(path => Difference { path, change: changes[path] })
}

// What a manifest says about `path` once a script has applied a diff to it, line by line.
pub spec fn applied(published: Manifest, diff: [Difference], path: FilePath) -> Fingerprint? {
  at = diff.find_last_where(difference => difference.path == path)
    else return published.files.get(path)
  match diff[at].change {
    :added(after) | :changed(_, after) => after
    :removed(_) => none
  }
}

// Whether `change` is the truth about a file, given what it was and what it is now.
pub spec fn is_true(change: Change, was: Fingerprint?, now: Fingerprint?) -> Bool {
  match change {
    :added(after) => was is none and now == after
    :removed(before) => was == before and now is none
    :changed(before, after) => was == before
      and now == after
      and (before.size != after.size or before.digest != after.digest)
  }
}

// So the diff is empty after an adoption, and stays empty when files are only touched.
pub proof fn the_same_files_give_an_empty_diff(published: Manifest, current: Manifest) {
  require identical(published.patterns, current.patterns), published.files == current.files

  claim between(published, current).is_empty()
}
