// These tests close folders for a time, and check that all below them is watched afterward.
import file_details
import io
import system { Disks }
import tasks
import unix
import server/scenarios { main_host, read_file, start_command, wait, write_file }
import ./machine { Machine, line, on_machine, stop_watching, with_machine }
import ./pauses { at_each_file_operation }

const watch_command = "watch --tree build/out --manifest published --diff diff --quiet 100ms"

const nested_folders = Machine {
  files: [("build/out/pkg/lib/old/deep/app", ""), ("build/out/spare/deep/app", "")],
}

// Any burst lists the whole tree, so each folder gets a write of its own.
fn expect_every_folder_followed(content: Str) {
  entries = main_host().run_function(() => io.walk("build/out", _ => true) catch e { panic("{e}") })
  for folder in entries.filter(entry => entry.stat.kind is :folder) {
    write_file("build/out/{folder.name}/app", content)
    wait(600ms)
    expect (read_file("diff") else "").contains(line("{folder.name}/app", content))
  }
}

table Closed | path: Str {
  above      | "build"
  top        | "build/out"
  pkg        | "build/out/pkg"
  lib        | "build/out/pkg/lib"
}

table Mode    | bits: Int {
  not_entered | 0o644
  not_listed  | 0o311
  neither     | 0
}

fn Closed.place(self) -> Path { Path.inside(".", @path) else panic("it's a plain path") }

// What a program that's already in pkg/lib may do there.
type Work = make | make_nested | move_in | rename | touch

fn Work.perform(self, lib: io.Folder) {
  match self {
    :make => lib.make_folders("new")
    :make_nested => lib.make_folders("old/new/deep")
    :move_in => lib.rename("old/deep", "moved")
    :rename => lib.rename("old", "renamed")
    :touch => file_details.set_metadata(lib, "old", mode: 0o755)
  }
}

type Closings = List<(Closed, Mode)> where 1 <= it.size <= 3
type Works = List<Work> where it.size <= 3

test "whatever is done while folders are closed, each is followed once they're open" (
  closings: Closings,
  works: Works,
  is_brief: Bool,
  loses_events: Bool,
) with scenarios {
  set_time_limit(120s)
  with_machine(nested_folders, () => {
    _ = start_command(watch_command)
    wait(1s)
    pause = if is_brief { 10ms } else { 1s }
    on_machine(() => {
      lib = io.Folder.open_to_edit(Closed.lib.place())
      folders = closings.map(((closed, _)) => io.Folder.open_to_edit(closed.place()))
      for at, (_, mode) in closings { file_details.set_metadata(folders[at], mode: mode.bits) }

      // Some make no sense after others.
      for work in works {
        work.perform(lib) catch _ {}
      }

      if loses_events {
        Disks.queue_change(unix.Change { id: -1, kind: :events_lost })
      }

      for folder in folders {
        _ = tasks.sleep(pause)
        file_details.set_metadata(folder, mode: 0o755)
      }
    })

    wait(1s)
    expect_every_folder_followed("v1")
  })
}

test "a folder that's closed for a moment as the watch starts hides none below it" with scenarios {
  set_time_limit(120s)
  (closed, mode) = (each(Closed.pkg, Closed.lib), each(Mode.all))
  preview = each("", "--preview preview")
  with_machine(nested_folders, () => at_each_file_operation((edit pause) => {
    watcher = pause.interrupt(
      () => {
        started = start_command("{watch_command} {preview}")
        wait(50ms)
        started
      },
      () => on_machine(() => file_details.chmod(closed.place(), mode.bits)),
    )

    on_machine(() => file_details.chmod(closed.place(), 0o755))
    wait(1s)
    expect_every_folder_followed("v{pause.operation}")
    stop_watching(watcher)
  }))
}
