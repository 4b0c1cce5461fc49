import manifest/samples { manifest_of }

fn change(kind: unix.ChangeKind, name: Str, is_folder: Bool = false) -> unix.Change {
  unix.Change { id: 0, kind, name: copy name.bytes, is_folder }
}

// The quiet interval is a second, and the tree has gone quiet with the one file lib/a.
fn quiet_tree(now: MonotonicTime) -> Activity {
  var activity = Activity.new(1s, 2s, now)
  activity.settle(manifest_of([("lib/a", "one")]).files)
  activity
}

fn Activity.look(edit self, files: [(Str, Str)], now: MonotonicTime) -> Glimpse {
  _ = @begin_look(now)
  var seen = Glimpse { settled: manifest_of(files), changing: Set() }
  @interpret(edit seen, now, now)
  @end_look(now)
  seen
}

test "a file that was heard to go, alone or with its folder, counts from then" {
  start = Clock.monotonic()
  var activity = quiet_tree(start)
  activity.hear(each(change(:removed, "lib/a"), change(:moved_away, "lib", true)), start)
  delay = each(999ms, 1s)
  expect activity.look([], start + delay).is_unsettled("lib/a") == (delay < 1s)
}

test "a file that wasn't heard to go counts from when it's first found gone" {
  start = Clock.monotonic()
  var activity = quiet_tree(start)
  match each("written", "came back", "lost") {
    "written" => activity.hear(change(:written, "lib/a"), start)
    "came back" => {
      activity.hear(each(change(:removed, "lib/a"), change(:moved_away, "lib", true)), start)
      activity.hear(change(:created, "lib/a"), start + 1ms)
    }
    else => {
      activity.hear(change(:removed, "lib/a"), start)
      activity.note_lost_events(start)
    }
  }

  expect activity.look([], start + 5s).is_unsettled("lib/a")

  // Neither more losses nor a busy folder start the count again.
  activity.note_lost_events(start + 5500ms)
  activity.hear(change(:removed, "lib", true), start + 5500ms)
  expect activity.look([], start + 5999ms).is_unsettled("lib/a")
  expect not activity.look([], start + 6s).is_unsettled("lib/a")
}

test "a file that's missing from the first listing counts from then" {
  start = Clock.monotonic()
  var activity = Activity.new(1s, 2s, start)
  expect activity.time_to_look(start) == 0s
  expect activity.look([], start + 5s).is_unsettled("any")
  expect not activity.look([], start + 6s).is_unsettled("any") and not activity.is_busy
}

test "looks only go on if something has changed, and no change puts one off" {
  start = Clock.monotonic()
  var activity = quiet_tree(start)
  expect activity.time_to_look(start) == forever
  activity.ask_for_look(start)
  activity.ask_for_look(start + 1s)
  expect activity.time_to_look(start + 1s) == 1s

  content = each("one", "two")
  _ = activity.look([("lib/a", content)], start + 3s)
  expect activity.is_busy == (content == "two")
  expect activity.time_to_look(start + 3s) == if content == "two" { 2s } else { forever }
}
