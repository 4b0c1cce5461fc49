import manifest/samples { fingerprint_of, manifest_of }

test "files that are added, removed and changed are listed together, by path" {
  published = manifest_of([("same", "1"), ("b", "old"), ("c", "gone")])
  current = manifest_of([("d", "new"), ("same", "1"), ("b", "new"), ("a", "")])
  expect between(published, current) == [
    Difference { path: "a".bytes, change: :added(fingerprint_of("")) },
    Difference { path: "b".bytes, change: :changed(fingerprint_of("old"), fingerprint_of("new")) },
    Difference { path: "c".bytes, change: :removed(fingerprint_of("gone")) },
    Difference { path: "d".bytes, change: :added(fingerprint_of("new")) },
  ]
}

test "a size that differs is a change, even if the digest is the same" {
  var published = manifest_of([])
  wrong_size = Fingerprint { ..fingerprint_of("abc"), size: 4 }
  published.add("a", wrong_size)
  expect between(published, manifest_of([("a", "abc")]))
    == [Difference { path: "a".bytes, change: :changed(wrong_size, fingerprint_of("abc")) }]
}
