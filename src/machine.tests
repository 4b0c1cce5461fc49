// Helpers for the tests that run the real main on a simulated machine.
import codec
import io
import sha256
import unix { FileControl }
import server/scenarios { HostProcess, main_host, read_file, run_command, start_command, wait }
import ./main

pub const options = "--tree out --manifest published --temp *.tmp"

// The digests and sizes of "v1\n" and "v2\n".
pub const v1 = "2d27fbdf4e8ca207afbfa388ca9172fbcc6c70e534af2476b3b704f87debadcf 3"
pub const v2 = "81db67b6a5702b9b68f0016f061c409bf3fb16d062fc854d1b424bb4e9c28c56 3"

// The diff once `app` has been rewritten as "v2\n".
pub const app_changed = "changed {v2} app\n"

// A manifest's line for a file with this content.
pub fn line(path: Str, content: Str) -> Text {
  "{codec.hex(sha256.sha256(content))} {content.size} {path}\n"
}

// What's on the disk as a test begins.
pub data Machine {
  files: List<(Text, Text)>,       // each path, and its content
  links: List<(Text, Text)> = [],  // each symbolic link's path in the tree, and its target
  age: Duration = 0s,              // how long those have been there
}

pub fn with_machine(machine: Machine, scene: fn()) {
  files = machine.files.map(((path, content)) => (path[..], content.bytes))
  scenarios.run(main.main, autostart: false, files: files, () => {
    for (path, target) in machine.links { on_machine(() => point(path, target)) }
    wait(machine.age)
    scene()
  })
}

// On each of these, the published manifest has just the files of the tree.
pub const one_file = Machine { files: [("out/app", "v1\n"), ("published", "{v1} app\n")] }

pub const app_and_library = Machine {
  files: [
    ("out/app", "v1"),
    ("out/lib/core.so", "core"),
    ("published", line("app", "v1") + line("lib/core.so", "core")),
  ],
}

pub const two_old_files = Machine {
  files: [("out/app", "v1\n"), ("out/old", "v1\n"), ("published", "{v1} app\n{v1} old\n")],
  age: 1m,
}

// Long enough for a burst to end, and for its diff to be written.
const settling_time = 2s

pub fn settle() { wait(settling_time) }

// Starts `watch`, which has to show `first_diff` once `startup` has passed.
pub fn start_watching(
  arguments: Str = "--tree out --manifest published --temp *.tmp --quiet 1s",
  first_diff: Str = "",
  startup: Duration = settling_time,
) -> HostProcess {
  watcher = start_command("watch {arguments} --diff diff")
  wait(startup)
  expect read_file("diff") == first_diff
  if arguments.contains("--preview") { expect_polled_files(first_diff) }
  watcher
}

pub fn expect_polled_files(diff: Str) {
  expect stat("diff")?.kind == :file and stat("preview")?.kind == :file
  expect read_file("diff") == diff and read_file("preview") == "quiet\n{diff}"
}

pub fn stop_watching(watcher: HostProcess) {
  watcher.signal(:term)
  expect watcher.wait_for_exit(2s) == 143
}

// Runs a command that has to fail promptly with this code and message, and leave the manifest as it
// was.
pub fn expect_refused(arguments: Str, exit_code: Int, message: Str) {
  (before, start) = (read_file("published"), Clock.monotonic())
  outcome = run_command(arguments)
  expect outcome.exit_code == exit_code and Clock.monotonic() - start <= 2s
  expect outcome.stderr.contains(message)
  expect read_file("published") == before
}

// Waits, while a line is added to out/log every 50 ms. Returns each preview that was seen.
pub fn previews_while_busy(time: Duration) -> List<Text?> {
  var seen = List<Text?>()
  start = Clock.monotonic()
  while Clock.monotonic() - start < time {
    on_machine(() => {
      log = io.open_to_write("out/log")
      log.add("line\n")
      log.close()
    })

    wait(50ms)
    seen.push_unique(read_file("preview"))
  }

  seen
}

pub fn keep_busy(time: Duration) { _ = previews_while_busy(time) }

// Acts as another program on the machine.
pub fn on_machine(action: fn() fails io.Error) {
  main_host().run_function(() => action() catch e { panic("{e}") })
}

pub fn stat(path: Path) -> io.Stat? {
  main_host().run_function(() => io.stat_no_follow(path) catch e { panic("{e}") })
}

// Puts a symbolic link at this path of the tree, in place of any file or link that's there.
pub fn point(path: Str, target: Str) {
  tree = io.Folder.open_to_edit("out")
  if path.cut_last('/') is (folder, some(_)) { tree.make_folders(folder) }
  tree.remove(path)
  tree.with_parent(path, (folder, name) => {
    expect FileControl.any_link_in(target, folder.handle, name) == :done
  })
}

pub fn names_beside_tree() -> List<Text> {
  names = main_host().run_function(() => io.list_names(".") catch e { panic("{e}") })
  names.filter(name => name != "out")
}
