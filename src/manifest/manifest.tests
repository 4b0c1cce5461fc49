import ./samples { fingerprint_of, manifest_of }

test "entries are in the order of their bytes, and not folder by folder" {
  manifest = manifest_of([("b", ""), ("a/z", ""), ("a.o", ""), ("B", ""), ("a0", "")])
  expect manifest.entries().map(entry => entry.path.utf8_lossy()) == ["B", "a.o", "a/z", "a0", "b"]
}

test "a temporary, repeated or roundabout path is refused" {
  var manifest = manifest_of([("a", "first")])
  expect manifest.add("b.tmp", fingerprint_of("")) fails :temporary
  expect manifest.add("./a", fingerprint_of("")) fails :not_plain
  expect manifest.add("a", fingerprint_of("second")) fails :repeated
  expect manifest.entries() == [Entry { path: "a".bytes, fingerprint: fingerprint_of("first") }]
}
