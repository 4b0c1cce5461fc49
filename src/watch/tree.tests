import file_details
import system { Disks, FakeDisk, FakeLog }
import tasks
import unix { FakeWatch }
import manifest/glimpse { Glimpse }
import manifest/samples { manifest_of, patterns }

fn first_disk() -> FakeDisk {
  var disk = FakeDisk.new()
  disk.write_file("out/a", "one")
  disk
}

with Fs, Disk, Disks, FileInfo, FileControl = first_disk(),
  Watch = FakeWatch.new(),
  Log = FakeLog.new()

fn write(path: Str, content: Str) {
  io.Folder.open_to_edit("out").open_to_write(path).write_at(0, content)
}

fn watch_tree(
  look_interval: Duration? = none,
  follows_links: Bool = false,
  quiet: Duration = 1s,
) -> Tree {
  Tree.watch(Settings { top: "out", patterns: patterns(), quiet, look_interval, follows_links })
}

// Returns the next view's files, or the adoption's if one is waiting.
fn Tree.files_once_quiet(edit self) -> Manifest {
  if @adoption is not none { return @wait_for_adoption() }
  loop {
    if @next() is some(:quiet(view)) { return @files_in(view) }
  }
}

// Returns a tree whose first view has been taken.
fn settled_tree() -> Tree {
  var tree = watch_tree()
  expect tree.files_once_quiet().files == manifest_of([("a", "one")]).files
  tree
}

fn Tree.views_during(edit self, time: Duration) -> List<View> {
  var views = List<View>()
  start = Clock.monotonic()
  while Clock.monotonic() - start < time {
    if @next() is some(:quiet(view) | :to_adopt(view)) { views.push(view) }
  }

  views
}

fn Tree.expect_views(edit self, expected: [List<(Str, Str)>]) {
  views = @views_during(2s)
  expect views.size == expected.size
  for index, files in expected {
    expect views[index] is :files(found) and found.files == manifest_of(files).files
  }
}

fn Tree.expect_one_view(edit self, files: [(Str, Str)]) { @expect_views([copy files]) }

test "a burst gives one view, once it's over" {
  var tree = settled_tree()
  for version in 1..=9 {
    write("a", "v.{version}")
    expect tree.views_during(700ms).is_empty()
  }

  tree.expect_one_view([("a", "v.9")])
  expect Log.lines.count(line => line.contains("coalesced a burst")) == 1
  expect tree.views_during(1m).is_empty()
}

test "writes to a temporary name neither start a burst nor prolong one" {
  var tree = settled_tree(), views = 0
  write("a", "two")
  for _ in 0..20 {
    write("b.tmp", "half")
    views += tree.views_during(200ms).size
  }

  expect views == 1
  io.rename("out/b.tmp", "out/b")
  tree.expect_one_view([("a", "two"), ("b", "half")])
}

test "a tree that's removed is followed when it comes back" {
  var tree = settled_tree()
  if each(false, true) { write("b.tmp", "half") }
  io.remove_tree("out")
  expect tree.views_during(1m) is [:missing]
  io.make_folders("out")
  write("b", "new")
  tree.expect_one_view([("b", "new")])
  write("c", "later")
  tree.expect_one_view([("b", "new"), ("c", "later")])
}

test "a watch that fails is started again" {
  var tree = settled_tree()
  Watch.read.answer_next(:failed(:other))
  write("a", "two")
  tree.expect_one_view([("a", "two")])
}

// How many files and folders are opened to deal with a burst that writes these files.
fn Tree.opens_after_writing(edit self, paths: [Str]) -> Int {
  for path in paths { write(path, "two") }
  before = Disk.open.calls.size
  _ = @files_once_quiet()
  Disk.open.calls.size - before
}

test "a burst only reads the files that it wrote" {
  var tree = settled_tree()
  for_three = tree.opens_after_writing(["a", "b", "c"])
  expect tree.opens_after_writing(["b"]) == for_three - 2
}

// Changes the content of `a`, with no event and with the same size and times.
fn change_unseen() { Fs.files["out/a"] = "two".bytes }

test "lost events make it read every file again" {
  var tree = settled_tree()
  change_unseen()
  write("b", "new")
  tree.expect_one_view([("a", "one"), ("b", "new")])

  Watch.emit(-1, :events_lost, false, 0, [])
  tree.expect_one_view([("a", "two"), ("b", "new")])
  expect Log.lines.any(line => line.contains("rescanning") and line.contains("events were lost"))
}

test "an event is believed over a stamp, for each of the file's hard links" {
  file_details.make_hard_link("out/a", "out/b")
  var tree = watch_tree()
  _ = tree.files_once_quiet()
  change_unseen()
  name = each("a", "b")
  Watch.after(1ms, :written, "out/{name}")
  tree.expect_one_view([("a", "two"), ("b", "two")])
}

test "a write through a link outside the tree is found with the next burst" {
  file_details.make_hard_link("out/a", "outside")
  var tree = settled_tree()
  before = file_details.metadata("outside", false) else panic("it was just linked")
  io.open_to_write("outside").write_at(0, "two")
  file_details.set_times("outside", before.modified, before.accessed)
  write("b", "new")
  tree.expect_one_view([("a", "two"), ("b", "new")])
}

// The link is outside the tree, so no event reports the write.
fn write_unreported(content: Str) {
  if not io.exists("outside") {
    io.rename("out/a", "outside")
    file_details.make_hard_link("outside", "out/a")
  }

  io.open_to_write("outside").write_at(0, content)
}

test "a file that keeps changing with no event holds the view back" {
  var tree = settled_tree()
  write_unreported("v.0")
  for version in 1..=9 {
    expect tree.views_during(500ms).is_empty()
    write_unreported("v.{version}")
  }

  expect tree.files_once_quiet().files == manifest_of([("a", "v.9")]).files
  expect Log.lines.any(line => line.contains("a file is still changing"))
}

// The fake reports a write under a file's first name, so that's made the temporary one.
fn tree_with_link(link: Str) -> Tree {
  top = io.Folder.open_to_edit("out")
  top.make_folders("stage.tmp")
  top.rename("a", link)
  file_details.make_hard_link(Path.inside("out", link) else panic("it's a plain path"), "out/a")
  settled_tree()
}

test "a write through a temporary hard link is found, even if the link has gone" {
  link = each("a.tmp", "stage.tmp/a")
  var tree = tree_with_link(link)
  write(link, "two")
  top = io.Folder.open_to_edit("out")
  match each("kept", "removed", "replaced") {
    "removed" => top.remove(link)
    "replaced" => {
      write("other.tmp", "other")
      top.rename("other.tmp", link)
    }
    else => {}
  }

  tree.expect_one_view([("a", "two")])
  expect tree.views_during(1m).is_empty()
}

test "writes through a temporary hard link hold the view back" {
  var tree = tree_with_link("a.tmp")
  for version in 1..=9 {
    write("a.tmp", "v.{version}")
    expect tree.views_during(700ms).is_empty()
  }

  expect tree.files_once_quiet().files == manifest_of([("a", "v.9")]).files
}

test "temporary files that come and go don't hold the view back" {
  var tree = settled_tree(), views = List<View>()
  write("a", "two")
  for _ in 0..6 {
    write("b.tmp", "scratch")
    io.remove("out/b.tmp")
    views.append(tree.views_during(200ms))
  }

  expect views is [:files(found)] and found.files == manifest_of([("a", "two")]).files
}

test "the tree is only listed twice if a folder is busy" {
  var tree = settled_tree()
  io.make_folders("out/lib")
  _ = tree.files_once_quiet()
  for_one_listing = tree.opens_after_writing(["a"]) - 1

  write("a", "new")
  expect tree.views_during(500ms).is_empty()
  expect tree.opens_after_writing([each("b.tmp", "lib/b.tmp")]) == 2 * for_one_listing + 1
}

test "temporary writes that keep overflowing the queue of events don't hold the view back" {
  var tree = settled_tree(), views = List<View>()
  write("b.tmp", "half")
  write("a", "two")
  for _ in 0..10 {
    write("b.tmp", "half")
    Watch.emit(-1, :events_lost, false, 0, [])
    views.append(tree.views_during(200ms))
  }

  expect views is [:files(found), ..] and found.files == manifest_of([("a", "two")]).files
}

// The quiet interval is a second, and a busy tree is looked at every 200 ms.
fn previewed_tree() -> Tree {
  _ = tasks.sleep(1m)
  var tree = watch_tree(200ms)
  expect tree.looks_during(2s).is_empty()
  tree
}

fn Tree.looks_during(edit self, time: Duration) -> List<Glimpse> {
  var looks = List<Glimpse>()
  start = Clock.monotonic()
  while Clock.monotonic() - start < time {
    if @next() is some(:busy(finding)) {
      :found(seen) = finding else panic("the tree is readable")
      looks.push(seen)
    }
  }

  looks
}

// Keeps the tree busy for two seconds, and returns the last look at it.
fn Tree.look_through_noise(edit self) -> Glimpse {
  var looks = List<Glimpse>()
  for _ in 0..8 {
    write("log", "line")
    looks.append(@looks_during(200ms))
  }

  looks.last() else panic("there was no look")
}

test "a finished file is read once, for the looks and the view together" {
  var tree = previewed_tree()
  write("b", "new")
  seen = tree.look_through_noise()
  expect seen.settled.files == manifest_of([("a", "one"), ("b", "new")]).files
  expect seen.changing.keys() == ["log".bytes]

  // This would show if the file were read again.
  Fs.files["out/b"] = "NEW".bytes
  expect tree.look_through_noise().settled.files == seen.settled.files
  tree.expect_one_view([("a", "one"), ("b", "new"), ("log", "line")])
}

test "lost events make the next look read every file again" {
  var tree = previewed_tree()
  _ = tree.look_through_noise()
  change_unseen()
  Watch.emit(-1, :events_lost, false, 0, [])
  expect tree.look_through_noise().settled.files == manifest_of([("a", "two")]).files
}

test "a quiet tree isn't looked at on a timer" {
  var tree = previewed_tree()
  _ = tree.look_through_noise()
  _ = tree.looks_during(2s)
  before = Disk.open.calls.size
  expect tree.looks_during(1m).is_empty() and Disk.open.calls.size == before
}

test "temporary names, lost events and an adoption don't make the tree busy" {
  var tree = previewed_tree()
  for _ in 0..10 {
    write("b.tmp", "scratch")
    io.remove("out/b.tmp")
    Watch.emit(-1, :events_lost, false, 0, [])
    expect tree.looks_during(200ms).is_empty()
  }

  tree.request_adoption(:beside_diff)
  expect tree.looks_during(1m).is_empty()
}

test "a write through a temporary hard link makes the tree busy at the first look" {
  io.rename("out/a", "out/a.tmp")
  file_details.make_hard_link("out/a.tmp", "out/a")
  var tree = previewed_tree()
  write("a.tmp", "two")
  expect tree.looks_during(250ms) is [seen, ..] and seen.changing.keys() == ["a".bytes]
}

test "an adoption's view follows the diff's, and trusts nothing that a look has read" {
  var tree = previewed_tree()
  tree.request_adoption(:beside_diff)
  change_unseen()
  write("b", "new")
  expect tree.look_through_noise().settled.files == manifest_of([("a", "one"), ("b", "new")]).files

  Fs.files["out/b"] = "NEW".bytes
  afresh = [("a", "two"), ("b", "NEW")]
  tree.expect_views([[("a", "one"), ("b", "new"), ("log", "line")], afresh + [("log", "line")]])
  expect tree.look_through_noise().settled.files == manifest_of(afresh).files
}

test "a long scan that has overlapped a write gives way to a look, and is taken up again" {
  // Each call of the fake disk takes time, so reading these takes most of a second.
  for number in 0..200 { write("object-{number}", "code") }
  var tree = watch_tree(200ms, quiet: 5s)
  files = tree.files_once_quiet().files
  for delay in [0ms, 5100ms] {
    for number in 0..200 { Watch.after(delay, :written, "out/object-{number}") }
  }

  start = Clock.monotonic()
  expect tree.looks_during(4s).all(seen => seen.changing.size == 200)

  opens = Disk.open.calls.size
  var latest: Finding? = none
  while Clock.monotonic() - start < 5100ms {
    latest = tree.next()
    expect latest is none | some(:busy(_))
  }

  expect latest is some(:busy(:found(_))) and Disk.open.calls.size - opens < 100
  expect tree.files_once_quiet().files == files
}

// The link b leads to the temporary file b.tmp.
fn tree_with_followed_link() -> Tree {
  write("b.tmp", "old")
  file_details.make_symlink("b.tmp", "out/b")
  var tree = watch_tree(follows_links: true)
  tree.expect_one_view([("a", "one"), ("b", "old")])
  tree
}

test "a linked temporary file is only read again after an event for it" {
  var tree = tree_with_followed_link()
  Fs.files["out/b.tmp"] = "new".bytes
  write("a", "two")
  tree.expect_one_view([("a", "two"), ("b", "old")])
  Watch.after(1ms, :closed_after_write, "out/b.tmp")
  tree.expect_one_view([("a", "two"), ("b", "new")])
}

test "writes to a temporary file that no link leads to cause no scan" {
  var tree = tree_with_followed_link()
  write("c.tmp", "half")
  expect tree.views_during(1m).is_empty()
}

// Changes a file's size until it's canceled, with no event and no new times, as one long call does.
fn keep_resizing(path: Str, step: Int) {
  while tasks.sleep(1ms) is :woke {
    Fs.files[path] = List.filled(Fs.files[path].size + step, u8('x'))
  }
}

test "no view comes while a file's size changes as it's read" {
  is_linked = each(false, true)
  path = if is_linked { "out/b.tmp" } else { "out/b" }
  Fs.write_file(path, "x".repeat(5000))
  if is_linked { file_details.make_symlink("b.tmp", "out/b") }
  _ = tasks.sleep(1m)

  var tree = watch_tree(each(none, 200ms), is_linked)
  is_adopting = each(false, true)
  if is_adopting { tree.request_adoption(:beside_diff) }
  step = each(1, -1)
  views = tasks.cancel_when(() => tree.views_during(3500ms), () => keep_resizing(path, step))
  expect views.is_empty()
  content = "x".repeat(Fs.files[path].size)
  tree.expect_views(List.filled(if is_adopting { 2 } else { 1 }, [
    ("a", "one"),
    ("b", content[..]),
  ]))
}

// A tree that takes over a second to read, in the order of its paths. The files b, d and z each
// have a temporary hard link. The symbolic link c leads to a temporary file, and e to nothing.
fn large_tree(look_interval: Duration?) -> Tree {
  for number in 0..300 { write("object-{number}", "code") }
  for name in ["b", "d", "z"] {
    write("{name}.tmp", "old")
    file_details.make_hard_link("out/{name}.tmp", "out/{name}")
  }

  write("c.tmp", "old")
  file_details.make_symlink("c.tmp", "out/c")
  file_details.make_symlink("work.tmp", "out/e")
  var tree = watch_tree(look_interval, follows_links: true)
  _ = tree.files_once_quiet()
  _ = tasks.sleep(1m)
  tree
}

// What shows that a tree isn't quiet.
type Interruption =
  | write
  | write_early_hard_link
  | write_late_hard_link
  | write_link_target
  | remove_link_target
  | write_with_events_lost
  | remove_with_events_lost

fn Interruption.make(self) {
  match self {
    :write => write("object-0", "code")
    :write_early_hard_link => write("b.tmp", "old")
    :write_late_hard_link => write("z.tmp", "old")
    :write_link_target => write("c.tmp", "old")
    :remove_link_target => io.remove("out/c.tmp")
    :write_with_events_lost => lose_events(() => write("object-0", "code"))
    :remove_with_events_lost => lose_events(() => io.remove("out/object-0"))
  }
}

fn lose_events(action: fn() fails io.Error) {
  action()
  for queue in 0..1000 {
    if Disks.is_watcher(queue) { _ = Disks.take_changes(queue) }
  }

  Watch.emit(-1, :events_lost, false, 0, [])
}

// Asks for an adoption, and calls `work` meanwhile. Its first scan begins after a second.
fn Tree.adopt_during(edit self, work: concurrent fn() fails io.Error) -> Manifest {
  @request_adoption(:beside_diff)
  tasks.cancel_when(
    () => @files_once_quiet(),
    () => {
      work() catch e {
        if not tasks.is_canceled() { panic("{e}") }
      }

      _ = tasks.sleep(forever)
    },
  )
}

test "whatever interrupts an adoption, it has what the files held after the tree went quiet" {
  set_time_limit(120s)
  var tree = large_tree(each(none, 200ms))
  (interruption, delay) = (each(Interruption.all), each(900ms, 1300ms, 1900ms))
  has_busy_folder = each(false, true)
  found = tree.adopt_during(() => {
    _ = tasks.sleep(delay)
    interruption.make()
    if has_busy_folder { write("new.tmp", "half") }

    // The tree isn't quiet yet.
    _ = tasks.sleep(800ms)
    change_unseen()
  })

  expect found.files.get("a") == manifest_of([("a", "two")]).files.get("a")
}

test "a reading that the diff needs anyway does for the adoption too" {
  for number in 0..300 { write("object-{number}", "code") }
  _ = tasks.sleep(1m)
  var reads = List<Int>()
  for is_adopting in [false, true] {
    before = Disk.read_at_yielding.calls.size
    var tree = watch_tree()
    _ = tree.views_during(200ms)
    if is_adopting { tree.request_adoption(:beside_diff) }
    _ = tree.files_once_quiet()
    reads.push(Disk.read_at_yielding.calls.size - before)
  }

  expect reads[1] == reads[0]
}

test "an adoption waits for a quiet interval after each request, and reads afresh for each" {
  var tree = watch_tree()
  expect tree.views_during(500ms).is_empty()
  tree.request_adoption(:beside_diff)
  expect tree.views_during(700ms).size == 1 and tree.adoption is not none

  change_unseen()
  asked = Clock.monotonic()
  tree.request_adoption(:beside_diff)
  expect tree.files_once_quiet().files == manifest_of([("a", "two")]).files
  expect Clock.monotonic() - asked >= 1s
}

test "an adoption stops reading when it's interrupted" {
  var tree = large_tree(each(none, 1m))
  readings = tree.readings_to_adopt(() => {
    _ = tasks.sleep(1200ms)
    Interruption.write.make()
  })

  expect readings == 1
}

// What a build may do that changes no included file.
type Noise = write | make_and_remove | hard_link | folder_behind_link

fn Noise.make(self) {
  match self {
    :write => write("x.tmp", "half")
    :make_and_remove => {
      write("x.tmp", "half")
      io.remove("out/x.tmp")
    }
    :hard_link => {
      file_details.make_hard_link("out/d", "out/x.tmp")
      io.remove("out/x.tmp")
    }
    :folder_behind_link => {
      io.make_folders("out/work.tmp")
      io.remove("out/work.tmp")
    }
  }
}

// How many times over an adoption reads the tree, to the nearest.
fn Tree.readings_to_adopt(edit self, work: concurrent fn() fails io.Error) -> Int {
  before = Disk.read_at_yielding.calls.size
  _ = @adopt_during(() => {})
  for_one = Disk.read_at_yielding.calls.size - before
  _ = @adopt_during(work)
  (Disk.read_at_yielding.calls.size - before - for_one).mul_div(1, for_one, :half_even) else 0
}

test "temporary names don't make an adoption read the tree again" {
  var tree = large_tree(each(none, 200ms))
  (noise, gap) = (each(Noise.all), each(1300ms, 1900ms))
  readings = tree.readings_to_adopt(() => while tasks.sleep(gap) is :woke { noise.make() })
  expect readings == 1
}

test "temporary names that keep overflowing the queue cost an adoption one more reading at most" {
  var tree = large_tree(none)
  noise = each(Noise.write, Noise.make_and_remove)
  write("x.tmp", "half")
  readings = tree.readings_to_adopt(
    () => while tasks.sleep(100ms) is :woke { lose_events(() => noise.make()) }
  )

  expect readings == if noise is :write { 1 } else { 2 }
}

test "events that were lost before the tree went quiet don't make an adoption read it twice" {
  var tree = large_tree(none)
  readings = tree.readings_to_adopt(() => {
    _ = tasks.sleep(100ms)
    lose_events(() => {})
    _ = tasks.sleep(100ms)
    Interruption.write.make()
    while tasks.sleep(100ms) is :woke { Noise.make_and_remove.make() }
  })

  expect readings == 1
}

test "a folder's mode or times make no file be read again, unless it hid another folder" {
  io.make_folders("out/lib")
  var tree = settled_tree()
  for_one_file = tree.opens_after_writing(["a"])
  file_details.make_folder("out/lib/private.tmp", 0)
  for mode in [0o644, 0o755] {
    _ = tree.views_during(2s)
    file_details.chmod("out/lib", mode)
  }

  _ = tree.views_during(2s)
  expect tree.opens_after_writing(["a"]) == for_one_file
  expect not Log.lines.any(line => line.contains("rescanning"))
}
