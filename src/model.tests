// What a build may do to the tree, and a slow, plain model of what the program should then say.
import file_details
import io
import server/scenarios { main_host, read_file }
import ./machine { line }

// So few names and contents that the steps often meet. Each of `a` and `b.tmp` may be a file or a
// folder.
pub table Place | path: Str {
  app           | "app"
  a             | "a"
  in_a          | "a/x"
  temp_in_a     | "a/x.tmp"
  beside_a      | "a.o"
  temp          | "b.tmp"
  in_temp       | "b.tmp/x"
  lib           | "lib"
}

pub type Content = v1 | v2 | longer

pub type Step =
  | write(Place, Content)
  | remove(Place)
  | rename(Place, Place)
  | link(Place, Place)
  | clean
  | pause
  | check
  | adopt

// Fails if the step makes no sense, such as a write below a file.
pub fn perform(step: Step) {
  io.make_folders("out")
  tree = io.Folder.open_to_edit("out")
  match step {
    :write(place, content) => {
      if place.path.cut('/') is (folder, some(_)) { tree.make_folders(folder) }
      file = tree.open_to_write(place.path)
      file.resize(0)
      file.add(content.name)
    }
    :remove(place) => tree.remove_tree(place.path)
    :rename(from, to) => tree.rename(from.path, to.path)
    :link(from, to) => file_details.make_hard_link(in_tree(from), in_tree(to))
    :clean | :pause | :check | :adopt => {}
  }
}

fn in_tree(place: Place) -> Path {
  top: Path = "out"
  top.inside(place.path) else panic("it's a plain path")
}

// The manifest that the tree should have, worked out with none of the program's code.
pub fn plain_manifest() -> Text {
  main_host()
    .run_function(
      () => {
        io
            .walk("out", _ => true)
            .filter(entry => entry.stat.kind is :file and not entry.name.contains(".tmp"))
            .sorted_by(entry => entry.name[..])
            .map(entry => line(entry.name, io.read_text(entry.path) catch e { panic("{e}") }))
            .join("") catch io.Error { reason: :missing, .. } {
          ""
        }
      } catch e {
        panic("{e}")
      }
    )
}

fn path_in(manifest_line: Str) -> Str { manifest_line.split(' ').get(2) else panic("no path") }

// Applies the diff file to the manifest file, as a script would, and checks each line on the way.
pub fn apply_diff() -> Text {
  var lines = Map<Text, Text>(), previous = ""
  for listed in (read_file("published") else panic("no manifest")).lines() {
    lines[path_in(listed)] = listed
  }

  for change in (read_file("diff") else panic("no diff")).lines() {
    (word, some(listed)) = change.cut(' ') else panic("no word")
    path = path_in(listed)
    expect previous < path
    previous = path
    match word {
      "added" => expect lines.put(path, listed) is none
      "changed" => expect lines.put(path, listed) is some(before) and before != listed
      "removed" => expect lines.swap_remove(path) == listed
      else => panic("unknown word")
    }
  }

  lines.keys().sorted().map(path => "{lines[path]}\n").join("")
}
