// Helpers for the tests that run the real main on a simulated machine.
import codec
import io
import sha256
import unix { FileControl }
import server/scenarios { main_host, wait }
import ./main

pub const options = "--tree out --manifest published --temp *.tmp"

// The digests and sizes of "v1\n" and "v2\n".
pub const v1 = "2d27fbdf4e8ca207afbfa388ca9172fbcc6c70e534af2476b3b704f87debadcf 3"
pub const v2 = "81db67b6a5702b9b68f0016f061c409bf3fb16d062fc854d1b424bb4e9c28c56 3"

// A manifest's line for a file with this content.
pub fn line(path: Str, content: Str) -> Text {
  "{codec.hex(sha256.sha256(content))} {content.size} {path}\n"
}

// What's on the disk as a test begins.
pub data Machine {
  files: List<(Text, Text)>,       // each path, and its content
  links: List<(Text, Text)> = [],  // each symbolic link's path in the tree, and its target
  age: Duration = 0s,              // how long those have been there
}

pub fn with_machine(machine: Machine, scene: fn()) {
  files = machine.files.map(((path, content)) => (path[..], content.bytes))
  scenarios.run(main.main, autostart: false, files: files, () => {
    for (path, target) in machine.links { on_machine(() => point(path, target)) }
    wait(machine.age)
    scene()
  })
}

// The tree has two files, which are both in the published manifest.
pub const app_and_library = Machine {
  files: [
    ("out/app", "v1"),
    ("out/lib/core.so", "core"),
    ("published", line("app", "v1") + line("lib/core.so", "core")),
  ],
}

// Acts as another program on the machine.
pub fn on_machine(action: fn() fails io.Error) {
  main_host().run_function(() => action() catch e { panic("{e}") })
}

pub fn stat(path: Path) -> io.Stat? {
  main_host().run_function(() => io.stat_no_follow(path) catch e { panic("{e}") })
}

// Puts a symbolic link at this path of the tree, in place of any file or link that's there.
pub fn point(path: Str, target: Str) {
  tree = io.Folder.open_to_edit("out")
  if path.cut_last('/') is (folder, some(_)) { tree.make_folders(folder) }
  tree.remove(path)
  tree.with_parent(path, (folder, name) => {
    expect FileControl.any_link_in(target, folder.handle, name) == :done
  })
}
