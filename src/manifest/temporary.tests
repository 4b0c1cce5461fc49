fn covers(pattern: Str, path: [u8]) -> Bool { Patterns.read([copy pattern]).cover(path) }

test "a pattern with no slash matches a name at any depth" {
  expect covers("*.tmp", each("a.tmp", ".tmp", ".a.tmp", "lib/x/a.tmp", "a\nb.tmp"))
  expect not covers("*.tmp", each("a.tmpl", "a.tmp.o", "tmp", "a.TMP"))
}

test "a pattern with a slash is matched from the top of the tree" {
  expect covers("obj/*.o", "obj/a.o") and not covers("obj/*.o", "lib/obj/a.o")
  expect covers("/stage", "stage/a") and not covers("/stage", "lib/stage/a")
}

test "everything in a temporary folder is temporary" {
  expect covers("*.tmp", each("pkg.tmp/a", "lib/pkg.tmp/bin/a"))
  expect not covers("*.tmp", "pkg.tmpl/a")
}

test "a name that isn't UTF-8 can match" { expect covers("*.tmp", concat([[0xff], ".tmp"])) }

test "one matching pattern is enough, and with none nothing is temporary" {
  expect Patterns.read(["*.tmp", "*.part"]).cover("a.part")
  expect not Patterns.read([]).cover("a.tmp")
}

test "a pattern that can't be parsed is refused" {
  expect Patterns.read(["*.tmp", "a\\"]) fails BadPattern { pattern: "a\\", .. }
}
