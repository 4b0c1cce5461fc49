// These tests run the real main, while other programs meddle with the diff file and the preview.
import file_details
import server/scenarios { main_host, read_file, remove_file, start_command, wait, write_file }
import ./machine {
  Machine, app_and_library, expect_polled_files, expect_refused, line, on_machine, one_file,
  options, settle, start_watching, stat, two_old_files, v1, v2, with_machine,
}
import ./model { Edit, apply_diff, perform, plain_manifest }
import ./pauses { at_each_file_operation }

const adopted = "{v1} app\n"
const with_preview = "{options} --preview preview"
const watch_command = "watch {with_preview} --diff diff"

const app_and_archive = Machine {
  files: [("out/app", "v1\n"), ("published", adopted), ("archive/r1.txt", "precious")],
}

fn Kind.path(self) -> Path {
  if self is :diff { "diff" } else { "preview" }
}

// Does what `ln -sf` does.
fn put_link(target: Path, at: Path) {
  on_machine(() => {
    file_details.make_symlink(target, "link")
    io.rename("link", at, durable: false)
  })
}

test "a link that's put at either path is replaced, and its target is left alone" with scenarios {
  with_machine(app_and_archive, () => {
    _ = start_watching(with_preview)
    target: Path = each("archive/r1.txt", "published", "out/app", "nothing")
    put_link(target, each(Kind.all).path())
    wait(300ms)
    expect_polled_files("")
    expect read_file("out/app") == "v1\n"

    write_file("out/app", "v2\n")
    wait(1s)
    expect_polled_files("changed {v2} app\n")
    expect read_file("archive/r1.txt") == "precious" and read_file("published") == adopted
    expect stat("nothing") is none
  })
}

test "a link that's at either path from the start is refused as one" with scenarios {
  with_machine(app_and_archive, () => {
    path = each(Kind.all).path()
    put_link("archive/r1.txt", path)
    expect_refused(watch_command, 1, "symbolic link")
    expect stat(path)?.kind == :link and read_file("archive/r1.txt") == "precious"
  })
}

// The watcher goes through its start, a change and a stop.
test "whenever a link comes, no file is changed, made or removed through it" with scenarios {
  set_time_limit(120s)
  with_machine(app_and_archive, () => {
    // As it starts, `watch` would remove a file with this text if it were at either path.
    write_file("archive/empty", "")
    target: Path = each("archive/r1.txt", "archive/empty", "archive/nothing", "archive")
    path = each(Kind.all).path()
    before = (stat("archive"), stat(target))
    at_each_file_operation((edit pause) => {
      for kind in Kind.all { on_machine(() => io.remove(kind.path())) }
      write_file("out/app", "v1\n")
      pause.interrupt(
        () => {
          watcher = start_command("{watch_command} --quiet 100ms")
          wait(200ms)
          write_file("out/app", "v2\n")
          wait(400ms)
          watcher.signal(:term)
          expect watcher.wait_for_exit(2s) is not none
        },
        () => put_link(target, path),
      )

      expect (stat("archive"), stat(target)) == before
    })
  })
}

test "a pipe or an empty folder that's put at either path is replaced too" with scenarios {
  with_machine(app_and_archive, () => {
    _ = start_watching(with_preview)
    (path, is_pipe) = (each(Kind.all).path(), each(true, false))
    on_machine(() => {
      io.remove(path, durable: false)
      if is_pipe { file_details.make_pipe(path, 0o644) } else { io.make_folders(path) }
    })

    wait(300ms)
    expect_polled_files("")
  })
}

test "a folder with a file in it that's put at --diff ends the watcher, and is left alone"
    with scenarios {
  with_machine(one_file, () => {
    watcher = start_watching(options)
    write_file("folder/keep", "precious")
    on_machine(() => {
      io.remove("diff", durable: false)
      io.rename("folder", "diff")
    })

    expect watcher.wait_for_exit(2s) == 1 and read_file("diff/keep") == "precious"
  })
}

test "a save keeps the file's mode" with scenarios {
  with_machine(app_and_archive, () => {
    _ = start_watching(with_preview)
    on_machine(() => file_details.chmod("diff", 0o640))
    write_file("out/app", "v2\n")
    wait(1s)
    expect_polled_files("changed {v2} app\n")
    on_machine(() => { expect file_details.metadata("diff", false)?.mode == 0o640 })
  })
}

test "a slash after a name isn't a way to save over its file" with scenarios {
  with_machine(app_and_archive, () => {
    watcher = start_command("watch {options} --diff archive/{each("r1.txt", "nothing")}/")
    expect watcher.wait_for_exit(2s) == 1
    expect read_file("archive/r1.txt") == "precious" and stat("archive/nothing") is none
  })
}

type Meddling =
  | remove
  | move_away
  | replace
  | empty
  | append
  | overwrite
  | overwrite_in_same_tick
  | link
  | pipe

fn Meddling.spoil(self, path: Path) {
  match self {
    :remove => on_machine(() => io.remove(path, durable: false))
    :move_away => on_machine(() => io.rename(path, "taken", durable: false))
    :replace => on_machine(() => io.save(path, "added {line("ghost", "")}", durable: false))
    :empty => on_machine(() => io.open_to_write(path, durable: false).resize(0))
    :append => on_machine(() => io.open_to_write(path, durable: false).add("junk\n"))
    :overwrite => on_machine(() => io.open_to_write(path, durable: false).write_at(0, "junk"))
    // A disk's clock may not have moved since the save, and then the size and times stay the same.
    :overwrite_in_same_tick => main_host().edit_disk(disk => {
      if edit disk.files.get(path.display()) is some(contents) { contents.reverse() }
    })
    :link => put_link("archive/r1.txt", path)
    :pipe => on_machine(() => {
      io.remove(path, durable: false)
      file_details.make_pipe(path, 0o644)
    })
  }
}

test "whatever is done to either file, however soon after a save, it's put back" with scenarios {
  set_time_limit(120s)
  with_machine(app_and_archive, () => {
    watcher = start_watching(with_preview)
    (meddling, path) = (each(Meddling.all), each(Kind.all).path())
    at_each_file_operation((edit pause) => {
      write_file("out/app", "v2\n")
      wait(450ms)
      pause.interrupt(() => wait(500ms), () => meddling.spoil(path))

      // Only on the coarsest disk could a tick last until the latest of these operations.
      wait(if meddling is :overwrite_in_same_tick { 2s } else { 500ms })
      expect_polled_files("changed {v2} app\n")

      write_file("out/app", "v1\n")
      wait(1s)
    })

    expect watcher.stderr().contains("something else has changed")
  })
}

// Only a change that comes just after a save can be in the same tick.
type LateMeddling = Meddling where it is not :overwrite_in_same_tick
type Disturbance = meddle(LateMeddling) | edit_tree(Edit)

test "whatever else is done to the diff file, it's soon right again" (
  disturbances: List<Disturbance>,
) with scenarios {
  with_machine(app_and_library, () => {
    write_file("out/app", "v2")
    watcher = start_watching(first_diff: "changed {line("app", "v2")}")
    for disturbance in disturbances {
      match disturbance {
        :meddle(meddling) => meddling.spoil("diff")
        :edit_tree(change) => perform(watcher, change)
      }

      wait(3s)
      expect apply_diff() == plain_manifest()
    }
  })
}

test "a second watcher that gives up doesn't leave the first with no diff file" with scenarios {
  with_machine(app_and_library, () => {
    write_file("out/app", "v2")
    _ = start_watching(first_diff: "changed {line("app", "v2")}")
    expect_refused("watch --tree typo --manifest published --diff diff", 1, "no such file")
    settle()
    expect read_file("diff") == "changed {line("app", "v2")}"
  })
}

test "a full disk takes the old diff away, and the new one comes when there's room" with scenarios {
  with_machine(app_and_library, () => {
    watcher = start_watching()
    write_file("out/app", "v2")
    main_host().edit_disk(disk => { disk.free_bytes = 0 })
    settle()
    expect read_file("diff") is none and watcher.stdout().contains("~ app")

    main_host().edit_disk(disk => { disk.free_bytes = 1_000_000 })
    wait(10s)
    expect read_file("diff") == "changed {line("app", "v2")}"
  })
}

test "a quiet preview is put back if it's disturbed, or once it can be written" with scenarios {
  with_machine(two_old_files, () => {
    watcher = start_watching("{with_preview} --every 200ms")
    if each(true, false) { remove_file("preview") } else { write_file("preview", "junk") }
    wait(300ms)
    expect read_file("preview") == "quiet\n"
    expect watcher.stderr().contains("something else has changed the preview file")

    write_file("out/app", "v2\n")
    main_host().edit_disk(disk => { disk.free_bytes = 0 })
    wait(2s)
    expect read_file("preview") is none

    main_host().edit_disk(disk => { disk.free_bytes = 1_000_000 })
    wait(6s)
    expect read_file("preview") == "quiet\nchanged {v2} app\n"
  })
}
