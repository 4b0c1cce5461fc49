import system { FakeDisk }
import unix { FileControl }

fn first_disk() -> FakeDisk {
  var disk = FakeDisk.new()
  for path in ["out/app", "out/v/2/tool", "out/v/note", "secret"] { disk.write_file(path, "") }
  disk
}

with Fs, Disk, FileInfo, FileControl = first_disk()

fn point(link: Str, target: Str) {
  io.Folder.open_to_edit("out").with_parent(link, (folder, name) => {
    expect FileControl.any_link_in(target, folder.handle, name) == :done
  })
}

fn way_of(link: Str) -> Way { trace_link(io.Folder.open_to_read("out"), link) }

test "a way may go through links, links to folders and .." {
  point("current", "v/2")
  point("v/up", "../")
  point("v/tool", "2/tool")
  (target, file) = each(
    ("app", "app"),
    ("./v//2/./tool", "v/2/tool"),
    ("v/tool", "v/2/tool"),
    ("current/tool", "v/2/tool"),
    ("current/../note", "v/note"),
    ("v/up/v/up/app", "app"),
  )

  point("link", target)
  expect way_of("link").file?.path == file.bytes
}

test "a way that leads nowhere, or isn't all in the tree, ends at no file" {
  file_details.make_pipe("out/pipe", 0o644)
  point("absolute", "/here/out")
  point("v/up", "..")
  point("to_app", "app")
  point(
    "link",
    each(
      "nothing",
      "nothing/../app",
      "app/",
      "app/.",
      "app/../app",
      "to_app/",
      "link",
      "link/app",
      "v",
      ".",
      "pipe",
      "../secret",
      "../out/app",
      "v/up/../out/app",
      "../app",
      "/app",
      "/here/out/app",
      "absolute/app",
      "n".repeat(300),
    ),
  )

  expect way_of("link").file is none
}

test "a way has as many links as Linux allows" {
  point("1", "app")
  for number in 2..=41 { point("{number}", "{number - 1}") }
  expect way_of("40").file?.path == "app".bytes and way_of("41").file is none
}

test "a way has each path that it depends on, even one that's missing" {
  point("current", "v/2")
  point("v/link", "../current/next")
  expect way_of("v/link").paths
    == ["v/link", "current", "v", "v/2", "v/2/next"].map(path => copy path.bytes)
}

test "a folder that can't be read isn't taken for a missing one" {
  point("link", "v/2/tool")
  file_details.chmod("out/v/2", 0)
  expect way_of("link") fails io.Error { reason: :denied, .. }
}
