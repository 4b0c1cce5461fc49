import manifest/samples { manifest_of }

fn sample() -> List<Difference> {
  diff.between(
    manifest_of([("app", "x".repeat(1500)), ("old", "a")]),
    manifest_of([("app", "abc"), ("new\nline", "")]),
  )
}

test "a script gets each file's digest, size and path" {
  expect for_scripts(sample()).lines() == [
    "changed ba7816bf8f01cfea414140de5dae2223b00361a396177a9cb410ff61f20015ad 3 app",
    "added e3b0c44298fc1c149afbf4c8996fb92427ae41e4649b934ca495991b7852b855 0 new%0Aline",
    "removed ca978112ca1bbdcafac231b39a23dc4da786eff8147c4e72b9807785afee48bb 1 old",
  ]
  expect for_scripts([]) == ""
}

test "a person gets the sizes and the totals" {
  expect for_terminal(sample()).lines() == [
    "~ app (1,500 -> 3 bytes)",
    "+ new%0Aline (0 bytes)",
    "- old (1 byte)",
    "1 added, 1 removed, 1 changed",
  ]
  expect for_terminal([]) == "No differences from the published manifest\n"
}
