// These tests run `watch` while the tree, or a part of it, can't be read or reached.
import file_details
import io
import server/scenarios { main_host, read_file, start_command, wait, write_file }
import ./machine { app_and_library, line, on_machine, settle, start_watching, with_machine }

test "there's no diff file while part of the tree can't be read" with scenarios {
  with_machine(app_and_library, () => {
    watcher = start_watching()
    path = each("app", "lib")
    on_machine(() => file_details.chmod("out/{path}", 0))
    wait(1m)
    expect read_file("diff") is none
    expect watcher.stderr().count("withdrawing the diff file") == 1

    on_machine(() => file_details.chmod("out/{path}", 0x1ed))
    settle()
    expect read_file("diff") == ""
  })
}

test "a file that couldn't be read is tried again without an event" with scenarios {
  with_machine(app_and_library, () => {
    _ = start_watching()
    write_file("out/app", "v2")
    wait(100ms)  // The simulated machine reports no event for a path that is already denied.
    main_host().edit_disk(disk => { disk.denied = ["out/app"] })
    settle()
    expect read_file("diff") is none

    main_host().edit_disk(disk => disk.denied.clear())
    wait(10s)
    expect read_file("diff") == "changed {line("app", "v2")}"
  })
}

test "the watcher outlasts a top folder that can't be read for a while" with scenarios {
  with_machine(app_and_library, () => {
    _ = start_watching()
    on_machine(() => file_details.chmod("out", 0))
    wait(1m)
    expect read_file("diff") is none

    on_machine(() => file_details.chmod("out", 0x1ed))
    settle()
    expect read_file("diff") == ""
  })
}

// What can be at a name on the way to the tree, in place of a folder that can be read.
type Obstacle = locked_folder | nothing | file | looping_link | dangling_link

test "whatever is in the way of the tree, the watcher follows it once that has gone" (
  obstacles: List<(Obstacle, Bool)>,
) with scenarios {
  with_machine(app_and_library, () => {
    write_file("build/out/app", "v1")
    _ = start_command("watch --tree build/out --manifest published --diff diff --quiet 1s")
    settle()
    on_machine(() => io.rename("build", "kept"))
    for (obstacle, is_at_top) in obstacles {
      folder: Path = if is_at_top { "build/out" } else { "build" }
      name: Path = if is_at_top { "out" } else { "build" }
      on_machine(() => {
        io.make_folders("build/out")
        obstruct(folder, name, obstacle)
      })

      settle()
      if obstacle is :locked_folder | :looping_link {
        expect read_file("diff") is none
      } else {
        expect read_file("diff")
          == "removed {line("app", "v1")}removed {line("lib/core.so", "core")}"
      }

      on_machine(() => {
        if obstacle is :locked_folder { file_details.chmod(folder, 0x1ed) }
        io.remove_tree("build")
      })
    }

    on_machine(() => io.rename("kept", "build"))
    settle()
    expect read_file("diff") == "removed {line("lib/core.so", "core")}"
  })
}

fn obstruct(folder: Path, name: Path, obstacle: Obstacle) {
  if obstacle is not :locked_folder { io.remove_tree(folder) }
  match obstacle {
    :locked_folder => file_details.chmod(folder, 0)
    :nothing => {}
    :file => io.save(folder, "")
    :looping_link => file_details.make_symlink(name, folder)
    :dangling_link => file_details.make_symlink("nowhere", folder)
  }
}
