import manifest/samples { fingerprint_of, manifest_of }

fn set_of(paths: [Str]) -> Set<FilePath> { Set.of(paths.map(path => copy path.bytes)) }

fn sample(is_absence_new: Bool) -> List<Line> {
  published = manifest_of([
    ("same", "1"),
    ("touched", "1"),
    ("edited", "1"),
    ("editing", "1"),
    ("gone", "1"),
    ("going", "1"),
  ])

  between(published, Glimpse {
    settled: manifest_of([("same", "1"), ("touched", "1"), ("edited", "2"), ("fresh", "2")]),
    changing: set_of(["editing", "a\nb"]),
    recent: set_of(["touched", "going", "came and went"]),
    is_absence_new,
  })
}

test "each path is judged alone, and the lines are sorted together" {
  expect for_scripts(:busy(sample(false))).lines() == [
    "busy",
    "pending a%0Ab",
    "changed {format.line("edited", fingerprint_of("2"))}",
    "pending editing",
    "added {format.line("fresh", fingerprint_of("2"))}",
    "pending going",
    "removed {format.line("gone", fingerprint_of("1"))}",
    "pending touched",
  ]
  expect for_scripts(:busy([])) == "busy\n" and for_scripts(:quiet([])) == "quiet\n"
}

test "a person gets the totals, and nothing is removed while it may only just have gone" {
  expect for_terminal(sample(false)) == "busy: 1 added, 1 removed, 1 changed, 4 pending\n"
  expect for_terminal(sample(true)) == "busy: 1 added, 0 removed, 1 changed, 5 pending\n"
}
