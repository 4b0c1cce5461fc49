import file_details
import system { FakeDisk }
import tasks
import manifest/samples { manifest_of, patterns }

fn first_disk() -> FakeDisk {
  var disk = FakeDisk.new()
  disk.write_file("out/a", "one")
  disk.write_file("out/lib/b", "")
  disk
}

with Fs, Disk, FileInfo, FileControl = first_disk()

fn glimpse_tree(recent: [Str] = []) -> Glimpse {
  var cache = Cache.new()
  var followed: Followed? = none
  settings = Settings { top: "out", patterns: patterns(), quiet: 1s, look_interval: 1s }
  paths = Set<FilePath>.of(recent.map(path => copy path.bytes))
  read_still_files(Walk.open(settings, :look(was_deaf: false)), paths, edit followed, edit cache)
}

test "a look only lists a file that has just changed, and reads the others" {
  file_details.chmod("out/a", 0)
  Fs.write_file("out/a.tmp", "half")
  is_heard = each(true, false)
  _ = tasks.sleep(2s)
  if not is_heard { file_details.chmod("out/a", 0) }

  found = glimpse_tree(if is_heard { ["a", "gone"] } else { [] })
  expect found.settled.files == manifest_of([("lib/b", "")]).files
  expect found.changing.keys() == ["a".bytes]
}

test "a look doesn't take a file or a folder that can't be read for a missing one" {
  file_details.chmod("out/{each("a", "lib")}", 0)
  _ = tasks.sleep(2s)
  expect glimpse_tree() fails io.Error { reason: :denied, .. }
}
