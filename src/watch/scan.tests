import system { FakeDisk }
import manifest/samples { manifest_of, patterns }

fn disk_with(files: [(Str, Str)]) -> FakeDisk {
  var disk = FakeDisk.new()
  for (path, content) in files { disk.write_file(path, content) }
  disk
}

with Fs, Disk, FileInfo, FileControl =
  disk_with([("out/a", "one"), ("out/lib/b", ""), ("elsewhere/c", "three")])

fn followed_links() -> Followed {
  var tracker = links.Tracker.new(1s)
  tracker.begin_walk(Clock.monotonic())
}

fn scanned(follows_links: Bool = false) -> Manifest {
  var cache = Cache.new()
  var followed: Followed? = if follows_links { followed_links() } else { none }
  opened = Walk.open(Settings { top: "out", patterns: patterns(), quiet: 0s }, :diff)
  :sure(:files(found)) =
    read_files(opened, edit followed, edit cache, () => false) else panic("the tree is quiet")
  found
}

fn first_files() -> Manifest { manifest_of([("a", "one"), ("lib/b", "")]) }

test "every file is found, with its size and digest" {
  expect scanned().files == first_files().files
}

test "temporary files and folders aren't even read" {
  Fs.write_file("out/a.tmp", "half")
  Fs.write_file("out/lib.tmp/b", "half")
  file_details.chmod("out/a.tmp", 0)
  file_details.chmod("out/lib.tmp", 0)
  expect scanned().files == first_files().files
}

test "links, pipes and empty folders are left out" {
  file_details.make_symlink("a", "out/to_file")
  file_details.make_symlink("../elsewhere", "out/to_folder")
  file_details.make_pipe("out/pipe", 0x1a4)
  io.make_folders("out/empty")
  expect scanned().files == first_files().files
}

test "following links reads no file twice, and none outside the tree" {
  file_details.make_symlink("a", "out/0")
  file_details.make_symlink("a", "out/z")
  file_details.make_symlink("../elsewhere/c", "out/outside")
  _ = scanned()
  reads = Disk.read_at_yielding.calls.size
  expect scanned(follows_links: true).files
    == manifest_of([("0", "one"), ("a", "one"), ("lib/b", ""), ("z", "one")]).files
  expect Disk.read_at_yielding.calls.size == 2 * reads and reads > 0
}

test "a file or a folder that can't be read isn't taken for a missing one" {
  file_details.chmod("out/{each("a", "lib")}", 0)
  expect scanned() fails io.Error { reason: :denied, .. }
}
