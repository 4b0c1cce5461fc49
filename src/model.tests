// What a build may do to the tree, and a slow, plain model of what the program should then say.
import file_details
import io
import system { Disks }
import unix
import server/scenarios { HostProcess, main_host, read_file, wait }
import ./machine { line, point }

// So few names and contents that the steps often meet. Each of `a` and `b.tmp` may be a file or a
// folder.
pub table Place | path: Str {
  app           | "app"
  a             | "a"
  in_a          | "a/x"
  temp_in_a     | "a/x.tmp"
  beside_a      | "a.o"
  temp          | "b.tmp"
  in_temp       | "b.tmp/x"
  lib           | "lib"
  a_in_lib      | "lib/a"
}

// With a slash in a pattern, renaming a folder can hide or reveal the files in it.
pub table Patterns | options: Str {
  by_name          | "--temp *.tmp"
  one_path         | "--temp a/x --temp *.tmp"
  top_folder       | "--temp /a"
  second_level     | "--temp */x --temp b.tmp/*"
  nothing          | ""
  with_links       | "--temp *.tmp --follow-links"
}

// The options that both commands take, with these patterns.
pub fn Patterns.arguments(self, quiet: Duration = 1s) -> Text {
  "--tree out --manifest published --quiet {quiet.ms()}ms {@options}"
}

// What each set of patterns means, without globs.
fn Patterns.hide(self, path: Str) -> Bool {
  names = path.split('/').list()
  match self {
    :by_name | :with_links => path.contains(".tmp")
    :one_path => path.contains(".tmp") or names is ["a", "x", ..]
    :top_folder => names[0] == "a"
    :second_level => names is [_, "x", ..] | ["b.tmp", _, ..]
    :nothing => false
  }
}

// What a symbolic link may hold. Most lead somewhere from the top, and some from a folder.
pub table Target | text: Str {
  app            | "app"
  a              | "a"
  in_a           | "a/x"
  beside_a       | "a.o"
  temp           | "b.tmp"
  in_temp        | "b.tmp/x"
  lib            | "lib"
  a_in_lib       | "lib/a"
  x              | "x"
  temp_x         | "x.tmp"
  above          | ".."
  app_above      | "../app"
  through_a      | "a/../app"
  out_and_back   | "../out/app"
  absolute       | "/here/out/app"
}

pub type Content = v1 | v2 | longer

pub type Edit =
  | write(Place, Content)
  | remove(Place)
  | rename(Place, Place)
  | link(Place, Place)
  | point(Place, Target)
  | clean

// Symbolic links for a build to start with, whose ways most edits cross.
pub const first_links: List<Edit> = [
  :write(:in_temp, :v1),
  :write(:in_a, :v2),
  :point(:a_in_lib, :app_above),
  :point(:temp_in_a, :x),
  :point(:beside_a, :a_in_lib),
  :point(:app, :in_temp),
]

pub type Step =
  | build(Edit)
  | overflow(List<Edit>)  // these edits' events are lost
  | pause
  | check
  | adopt

// What a build may do that changes no included file, if the pattern is *.tmp.
pub type Noise = write | remove | rename | fill_folder | remove_folder | overflow

pub fn make_noise(watcher: HostProcess, noise: Noise) {
  match noise {
    :write => perform(watcher, :write(:temp_in_a, :v1))
    :remove => perform(watcher, :remove(:temp_in_a))
    :rename => perform(watcher, :rename(:temp_in_a, :temp))
    :fill_folder => perform(watcher, :write(:in_temp, :v1))
    :remove_folder => perform(watcher, :remove(:temp))
    :overflow => overflow(watcher, [:write(:temp_in_a, :v2)])
  }
}

// Makes the edit, with the events that Linux would give. The simulated machine reports a write
// under a file's first name, and Linux under the one that was used.
pub fn perform(watcher: HostProcess, change: Edit) {
  if change is :write(place, _) and has_several_names(place) {
    wait(300ms)  // The watcher catches up, so that only this write's events are dropped.
    make_unreported(watcher, [change], () => {
      Disks.queue_change_later(0s, :written, "out/{place.path}")
    })
  } else {
    main_host().run_function(() => make(change) catch _ {})
  }
}

// Makes the edits as if the system's queue of events were full.
pub fn overflow(watcher: HostProcess, changes: [Edit]) {
  make_unreported(watcher, changes, () => {
    Disks.queue_change(unix.Change { id: -1, kind: :events_lost })
  })
}

// Drops every event that the watcher hasn't read, and calls `report` to queue others.
fn make_unreported(watcher: HostProcess, changes: [Edit], report: fn()) {
  watcher.signal(:stop)
  make_unheard(changes, report)
  watcher.signal(:cont)
}

// The same, for a watcher that's already paused.
pub fn make_unheard(changes: [Edit], report: fn()) {
  main_host().run_function(() => {
    for change in changes {
      make(change) catch _ {}
    }

    for queue in 0..1000 {
      if Disks.is_watcher(queue) { _ = Disks.take_changes(queue) }
    }

    report()
  })
}

// Replaces the tree with one that most edits make a difference to, with no events.
pub fn reset_tree(patterns: Patterns) {
  make_unheard([:clean, :write(:app, :v1), :write(:in_a, :v1), :write(:a_in_lib, :v1)], () => {})
  if patterns is :with_links {
    make_unheard(first_links, () => {})
  }
}

fn has_several_names(place: Place) -> Bool {
  main_host().run_function(() => {
    found = file_details.metadata(in_tree(place), false) catch e {
      // A symbolic link above it loops or leaves the tree, so the write will fail too.
      if e.reason is :invalid | :denied { none } else { panic("{e}") }
    }

    found is some(file) and file.kind is :file and file.links > 1
  })
}

// Fails if the edit makes no sense, such as a write below a file.
fn make(change: Edit) {
  io.make_folders("out")
  tree = io.Folder.open_to_edit("out")
  match change {
    :write(place, content) => {
      if place.path.cut('/') is (folder, some(_)) { tree.make_folders(folder) }
      file = tree.open_to_write(place.path)
      file.resize(0)
      file.add(content.name)
      file.close()  // Dropping it would report the close too late for `make_unreported`.
    }
    :remove(place) => tree.remove_tree(place.path)
    :rename(from, to) => tree.rename(from.path, to.path)
    :link(from, to) => file_details.make_hard_link(in_tree(from), in_tree(to))
    :point(place, target) => point(place.path, target.text)
    :clean => io.remove_tree("out")
  }
}

fn in_tree(place: Place) -> Path {
  top: Path = "out"
  top.inside(place.path) else panic("it's a plain path")
}

// The manifest that the tree should have, worked out with none of the program's code.
pub fn plain_manifest(patterns: Patterns = :by_name) -> Text {
  main_host().run_function(() => plain_lines(patterns) catch e { panic("{e}") })
}

fn plain_lines(patterns: Patterns) -> Text {
  if not io.exists("out") { return "" }
  io
    .walk("out", _ => true)
    .filter(entry => counts_as_file(entry, patterns) and not patterns.hide(entry.name))
    .sorted_by(entry => entry.name[..])
    .map(entry => line(entry.name, io.read_text(entry.path)))
    .join("")
}

fn counts_as_file(entry: io.WalkEntry, patterns: Patterns) -> Bool {
  if patterns is not :with_links { return entry.stat.kind is :file }
  tree = io.Folder.open_to_read("out")
  end = end_of_way(tree, [], entry.name, 0) else return false
  tree.stat(end.join("/"))?.kind == :file
}

// The names of the place that `way` leads to from a folder, unless it's a way that's left out.
fn end_of_way(tree: io.Folder, folder: [Text], way: Str, depth: Int) -> List<Text>? fails io.Error {
  if way.starts_with("/") or depth > 40 { return none }
  var place = copy folder
  for name in way.split('/') {
    if tree.stat(place.join("/"))?.kind != :folder { return none }
    if name == ".." {
      _ = try place.pop()
      continue
    }

    next = (place + ["{name}"]).join("/")
    if tree.stat(next)?.kind == :link {
      target = file_details.link_target_in(tree, next).utf8_lossy()
      place = try end_of_way(tree, place, target, depth + 1)
    } else {
      place.push(name)
    }
  }

  place
}

pub fn path_in(manifest_line: Str) -> Str { manifest_line.split(' ').get(2) else panic("no path") }

// Applies the diff file to the manifest file, as a script would, and checks each line on the way.
pub fn apply_diff() -> Text { apply(read_file("diff") else panic("no diff")) }

pub fn apply(diff: Str) -> Text {
  var lines = Map<Text, Text>(), previous = ""
  for listed in (read_file("published") else panic("no manifest")).lines() {
    lines[path_in(listed)] = listed
  }

  for change in diff.lines() {
    (word, some(listed)) = change.cut(' ') else panic("no word")
    path = path_in(listed)
    expect previous < path
    previous = path
    match word {
      "added" => expect lines.put(path, listed) is none
      "changed" => expect lines.put(path, listed) is some(before) and before != listed
      "removed" => expect lines.swap_remove(path) == listed
      else => panic("unknown word")
    }
  }

  lines.keys().sorted().map(path => "{lines[path]}\n").join("")
}
