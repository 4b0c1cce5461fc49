import system { Disks, FakeDisk, FakeLog }
import unix { FakeWatch }
import manifest/samples { manifest_of, patterns }

fn first_disk() -> FakeDisk {
  var disk = FakeDisk.new()
  disk.write_file("out/a", "one")
  disk
}

with Fs, Disk, Disks, FileInfo, FileControl = first_disk(),
  Watch = FakeWatch.new(),
  Log = FakeLog.new()

fn write(path: Str, content: Str) {
  io.Folder.open_to_edit("out").open_to_write(path).write_at(0, content)
}

// Returns a tree whose first view has been taken.
fn settled_tree() -> Tree {
  var tree = Tree.watch("out", patterns(), 1s)
  expect tree.files_once_quiet().files == manifest_of([("a", "one")]).files
  tree
}

fn Tree.views_during(edit self, time: Duration) -> List<View> {
  var views = List<View>()
  start = Clock.monotonic()
  while Clock.monotonic() - start < time {
    if @next() is some(view) { views.push(view) }
  }

  views
}

fn Tree.expect_one_view(edit self, files: [(Str, Str)]) {
  views = @views_during(2s)
  expect views.size == 1
  expect views[0] is :files(found) and found.files == manifest_of(files).files
}

test "a burst gives one view, once it's over" {
  var tree = settled_tree()
  for version in 1..=9 {
    write("a", "v.{version}")
    expect tree.views_during(700ms).is_empty()
  }

  tree.expect_one_view([("a", "v.9")])
  expect Log.lines.count(line => line.contains("coalesced a burst")) == 1
  expect tree.views_during(1m).is_empty()
}

test "writes to a temporary name neither start a burst nor prolong one" {
  var tree = settled_tree(), views = 0
  write("a", "two")
  for _ in 0..20 {
    write("b.tmp", "half")
    views += tree.views_during(200ms).size
  }

  expect views == 1
  io.rename("out/b.tmp", "out/b")
  tree.expect_one_view([("a", "two"), ("b", "half")])
}

test "a tree that's removed is followed when it comes back" {
  var tree = settled_tree()
  io.remove_tree("out")
  expect tree.views_during(1m) is [:missing]
  io.make_folders("out")
  write("b", "new")
  tree.expect_one_view([("b", "new")])
  write("c", "later")
  tree.expect_one_view([("b", "new"), ("c", "later")])
}

test "a watch that fails is started again" {
  var tree = settled_tree()
  Watch.read.answer_next(:failed(:other))
  write("a", "two")
  tree.expect_one_view([("a", "two")])
}
