// These tests run the real main on a simulated machine.
import file_details
import sim
import system { Disks }
import server/scenarios {
  HostProcess, check_all_or_nothing, check_concurrent, main_host, read_file, read_file_bytes,
  remove_file, run_command, start_command, wait, write_file,
}
import ./machine {
  app_and_library, app_changed, expect_refused, line, on_machine, options, settle, start_watching,
  stat, with_machine,
}
import ./model {
  Edit, Noise, Patterns, Place, Step, apply_diff, first_links, make_noise, make_unheard, overflow,
  perform, plain_manifest, reset_tree,
}
import ./builds { follow_build }

test "adopt waits until the tree is quiet" with scenarios {
  with_machine(app_and_library, () => {
    adoption = start_command("adopt {options} --quiet 1s")
    for version in 2..=9 {
      wait(900ms)
      write_file("out/app", "v{version}")
    }

    expect adoption.wait_for_exit(2s) == 0
    expect read_file("published") == line("app", "v9") + line("lib/core.so", "core")
  })
}

test "a mistake in the options is refused" with scenarios {
  with_machine(app_and_library, () => {
    expect_refused("adopt --tree typo --manifest published", 1, "no such file or folder")
    expect_refused("adopt --tree out/app --manifest published", 1, "folder")
    expect_refused("adopt --tree out --manifest out/list", 2, "--manifest can't be inside the tree")
    expect_refused("watch {options} --diff out/diff", 2, "--diff can't be inside the tree")
    expect_refused("watch {options} --diff ./published", 2, "--diff can't be the manifest")
    expect_refused("watch {options} --diff typo/diff", 1, "no such file or folder")
    expect_refused("watch {options} --diff /dev/null", 1, "a pipe, a socket or a device")
    expect_refused("adopt {options} --quiet 0s", 2, "has to be more than 0s")
    expect_refused("adopt {options} --temp stage/", 2, "isn't a valid pattern")
  })
}

test "a manifest that's damaged or has a temporary path is refused" with scenarios {
  with_machine(app_and_library, () => {
    expect_refused("watch {options} --diff diff --temp *.so", 1, "line 2: the path matches")
    write_file("published", "app\n")
    expect_refused("watch {options} --diff diff", 1, "line 1: expected a digest")
  })
}

test "a run that gives up as it starts doesn't leave an earlier run's diff" with scenarios {
  // Damage can make these arguments valid, and then the watcher keeps running.
  set_time_limit(120s)
  with_machine(app_and_library, () => {
    write_file("damaged", "app\n")
    (arguments, exit_code, message) = each(
      ("--tree out --manifest damaged", 1, "line 1: expected a digest"),
      ("{options} --temp *.so", 1, "line 2: the path matches"),
      ("--tree out --manifest damaged/below", 1, "it isn't a folder"),
      ("--tree typo --manifest published", 1, "no such file or folder"),
      ("--tree damaged/below --manifest published", 1, "no such file or folder"),
      ("--tree out --manifest out/list", 2, "--manifest can't be inside the tree"),
      ("{options} --temp stage/", 2, "isn't a valid pattern"),
    )

    write_file("diff", app_changed)
    expect_refused("watch {arguments} --diff diff", exit_code, message)
    expect read_file("diff") is none
  })
}

test "a manifest is judged by where its link leads, even if nothing is there yet" with scenarios {
  with_machine(app_and_library, () => {
    on_machine(() => {
      file_details.make_symlink("out/list", "into_tree")
      file_details.make_symlink("into_tree", "by_two_links")
      file_details.make_symlink("diff", "to_diff")
    })

    link = each("into_tree", "by_two_links")
    expect_refused("adopt --tree out --manifest {link}", 2, "--manifest can't be inside the tree")
    expect read_file("out/list") is none

    expect_refused(
      "watch --tree out --manifest to_diff --diff diff",
      2,
      "--diff can't be the manifest",
    )
  })
}

test "a file of the tree that's given as the diff file isn't removed" with scenarios {
  with_machine(app_and_library, () => {
    expect_refused("watch {options} --diff out/app", 2, "--diff can't be inside the tree")
    expect read_file("out/app") == "v1"
  })
}

test "the diff follows the tree, in the file and in the terminal" with scenarios {
  with_machine(app_and_library, () => {
    watcher = start_watching()
    expect read_file("diff") == ""

    write_file("out/app", "v2")
    write_file("out/doc/readme", "hello")
    remove_file("out/lib/core.so")
    settle()
    expect read_file("diff")
      == "changed {line("app", "v2")}added {line("doc/readme", "hello")}"
        + "removed {line("lib/core.so", "core")}"
    expect watcher.stdout().lines() == [
      "No differences from the published manifest",
      "",
      "~ app (2 -> 2 bytes)",
      "+ doc/readme (5 bytes)",
      "- lib/core.so (4 bytes)",
      "1 added, 1 removed, 1 changed",
      "",
    ]
  })
}

test "a file or a folder only appears once it has its final name" with scenarios {
  with_machine(app_and_library, () => {
    _ = start_watching()
    write_file("out/tool.tmp", "tool")
    write_file("out/pkg.tmp/bin/run", "run")
    settle()
    expect read_file("diff") == ""

    on_machine(() => {
      io.rename("out/tool.tmp", "out/tool")
      io.rename("out/pkg.tmp", "out/pkg")
    })

    settle()
    expect read_file("diff") == "added {line("pkg/bin/run", "run")}added {line("tool", "tool")}"

    on_machine(() => io.rename("out/pkg", "out/pkg.tmp"))
    settle()
    expect read_file("diff") == "added {line("tool", "tool")}"
  })
}

test "touching or rewriting a file leaves the diff alone" with scenarios {
  with_machine(app_and_library, () => {
    write_file("out/app", "v2")
    watcher = start_watching(first_diff: "changed {line("app", "v2")}")
    (file, screen) = (stat("diff"), watcher.stdout())

    write_file("out/app", "v2")
    write_file("out/lib/core.so", "core")
    on_machine(() => file_details.chmod("out/lib/core.so", 0x1ed))
    settle()
    expect read_file("diff") == "changed {line("app", "v2")}"
    expect stat("diff") == file and watcher.stdout() == screen
  })
}

test "with no manifest everything is added, and with no tree everything is removed" with scenarios {
  with_machine(app_and_library, () => {
    first = start_watching()
    on_machine(() => io.remove_tree("out"))
    settle()
    expect read_file("diff") == "removed {line("app", "v1")}removed {line("lib/core.so", "core")}"
    first.signal(:term)

    remove_file("published")
    write_file("out/app", "v2")
    _ = start_watching(first_diff: "added {line("app", "v2")}")
  })
}

test "an earlier run's diff isn't left for scripts while the tree is busy" with scenarios {
  with_machine(app_and_library, () => {
    write_file("diff", app_changed)
    _ = start_command("watch {options} --diff diff --quiet 1m")
    settle()
    expect read_file("diff") is none
  })
}

test "there's no diff file while part of the tree can't be read" with scenarios {
  with_machine(app_and_library, () => {
    watcher = start_watching()
    path = each("app", "lib")
    on_machine(() => file_details.chmod("out/{path}", 0))
    wait(1m)
    expect read_file("diff") is none
    expect watcher.stderr().count("withdrawing the diff file") == 1

    on_machine(() => file_details.chmod("out/{path}", 0x1ed))
    settle()
    expect read_file("diff") == ""
  })
}

test "a file that couldn't be read is tried again without an event" with scenarios {
  with_machine(app_and_library, () => {
    _ = start_watching()
    write_file("out/app", "v2")
    wait(100ms)  // The simulated machine reports no event for a path that is already denied.
    main_host().edit_disk(disk => { disk.denied = ["out/app"] })
    settle()
    expect read_file("diff") is none

    main_host().edit_disk(disk => disk.denied.clear())
    wait(10s)
    expect read_file("diff") == "changed {line("app", "v2")}"
  })
}

test "a full disk takes the old diff away, and the new one comes when there's room" with scenarios {
  with_machine(app_and_library, () => {
    watcher = start_watching()
    write_file("out/app", "v2")
    main_host().edit_disk(disk => { disk.free_bytes = 0 })
    settle()
    expect read_file("diff") is none and watcher.stdout().contains("~ app")

    main_host().edit_disk(disk => { disk.free_bytes = 1_000_000 })
    wait(10s)
    expect read_file("diff") == "changed {line("app", "v2")}"
  })
}

test "SIGUSR1 adopts the tree once it's quiet" with scenarios {
  with_machine(app_and_library, () => {
    watcher = start_watching()
    before = read_file("published")
    write_file("out/next.tmp", "half")
    watcher.signal(:usr1)
    for version in 2..=9 {
      write_file("out/app", "v{version}")
      wait(900ms)
      expect read_file("published") == before
    }

    settle()
    adopted = line("app", "v9") + line("lib/core.so", "core")
    expect read_file("published") == adopted and read_file("diff") == ""
    expect watcher.stderr().contains("adopted the tree as the manifest files=2")

    write_file("out/app", "v10")
    settle()
    expect read_file("published") == adopted and read_file("diff") == "changed {line("app", "v10")}"
  })
}

test "a tree that's missing or unreadable isn't adopted, then or later" with scenarios {
  with_machine(app_and_library, () => {
    watcher = start_watching()
    before = read_file("published")
    is_missing = each(true, false)
    on_machine(() => if is_missing {
      io.remove_tree("out")
    } else {
      file_details.chmod("out/app", 0)
    })

    watcher.signal(:usr1)
    settle()
    expect watcher.stderr().contains("couldn't adopt the tree")

    on_machine(() => io.remove_tree("out"))
    write_file("out/app", "v1")
    settle()
    expect read_file("published") == before
    expect read_file("diff") == "removed {line("lib/core.so", "core")}"
  })
}

test "a change time in the future doesn't hold the diff back" with scenarios {
  with_machine(app_and_library, () => {
    write_file("out/app", "v2")
    main_host().move_clock(-24h)
    _ = start_watching(first_diff: "changed {line("app", "v2")}")
  })
}

test "a second watcher that gives up doesn't leave the first with no diff file" with scenarios {
  with_machine(app_and_library, () => {
    write_file("out/app", "v2")
    _ = start_watching(first_diff: "changed {line("app", "v2")}")
    expect_refused("watch --tree typo --manifest published --diff diff", 1, "no such file")
    settle()
    expect read_file("diff") == "changed {line("app", "v2")}"
  })
}

type Meddling = remove | empty | overwrite | move_away | replace | edit_tree(Edit)

test "whatever else is done to the diff file, it's soon right again" (meddlings: List<Meddling>)
    with scenarios {
  with_machine(app_and_library, () => {
    write_file("out/app", "v2")
    watcher = start_watching(first_diff: "changed {line("app", "v2")}")
    for meddling in meddlings {
      match meddling {
        :remove => remove_file("diff")
        :empty => on_machine(() => io.open_to_write("diff").resize(0))
        :overwrite => on_machine(() => io.open_to_write("diff").write_at(0, "junk"))
        :move_away => on_machine(() => io.rename("diff", "taken"))
        :replace => on_machine(() => io.save("diff", "added {line("ghost", "")}"))
        :edit_tree(change) => perform(watcher, change)
      }

      follow_build(watcher, :by_name, [])
    }
  })
}

test "the watcher outlasts a top folder that can't be read for a while" with scenarios {
  with_machine(app_and_library, () => {
    _ = start_watching()
    on_machine(() => file_details.chmod("out", 0))
    wait(1m)
    expect read_file("diff") is none

    on_machine(() => file_details.chmod("out", 0x1ed))
    settle()
    expect read_file("diff") == ""
  })
}

// What can be at a name on the way to the tree, in place of a folder that can be read.
type Obstacle = locked_folder | nothing | file | looping_link | dangling_link

test "whatever is in the way of the tree, the watcher follows it once that has gone" (
  obstacles: List<(Obstacle, Bool)>,
) with scenarios {
  with_machine(app_and_library, () => {
    write_file("build/out/app", "v1")
    _ = start_command("watch --tree build/out --manifest published --diff diff --quiet 1s")
    settle()
    on_machine(() => io.rename("build", "kept"))
    for (obstacle, is_at_top) in obstacles {
      folder: Path = if is_at_top { "build/out" } else { "build" }
      name: Path = if is_at_top { "out" } else { "build" }
      on_machine(() => {
        io.make_folders("build/out")
        obstruct(folder, name, obstacle)
      })

      settle()
      if obstacle is :locked_folder | :looping_link {
        expect read_file("diff") is none
      } else {
        expect read_file("diff")
          == "removed {line("app", "v1")}removed {line("lib/core.so", "core")}"
      }

      on_machine(() => {
        if obstacle is :locked_folder { file_details.chmod(folder, 0x1ed) }
        io.remove_tree("build")
      })
    }

    on_machine(() => io.rename("kept", "build"))
    settle()
    expect read_file("diff") == "removed {line("lib/core.so", "core")}"
  })
}

fn obstruct(folder: Path, name: Path, obstacle: Obstacle) {
  if obstacle is not :locked_folder { io.remove_tree(folder) }
  match obstacle {
    :locked_folder => file_details.chmod(folder, 0)
    :nothing => {}
    :file => io.save(folder, "")
    :looping_link => file_details.make_symlink(name, folder)
    :dangling_link => file_details.make_symlink("nowhere", folder)
  }
}

// Starts `watch`, which has to refuse what's at `diff` and leave it as it was.
fn expect_not_a_diff(arguments: Str, diff: Str) {
  before = read_file_bytes(diff)
  expect_refused("watch {arguments} --diff {diff}", 2, "the file at --diff isn't a diff")
  expect read_file_bytes(diff) == before
}

test "swapping --manifest and --diff loses neither file" with scenarios {
  with_machine(app_and_library, () => {
    earlier: Text? = each(app_changed, none)
    if earlier is some(text) { write_file("diff", text) }
    expect_not_a_diff("--tree out --manifest diff --temp *.tmp", "published")
    expect read_file("diff") == earlier
  })
}

test "a file at --diff that isn't a diff is left alone" with scenarios {
  with_machine(app_and_library, () => {
    write_file(
      "diff",
      each("added support for zlib\n", "{app_changed}my notes\n", "{app_changed.trim_end()}", "\n"),
    )

    expect_not_a_diff(options, "diff")
  })
}

test "a file at --diff that can't be read is left alone" with scenarios {
  with_machine(app_and_library, () => {
    write_file("diff", app_changed)
    on_machine(() => file_details.chmod("diff", 0))
    expect start_command("watch {options} --diff diff").wait_for_exit(2s) == 1
    on_machine(() => file_details.chmod("diff", 0o644))
    expect read_file("diff") == app_changed
  })
}

test "an earlier diff may be empty or unsorted, or have this run's temporary paths" with scenarios {
  with_machine(app_and_library, () => {
    earlier = each("", "added {line("z.tmp", "z")}added {line("a%0Ab", "a")}{app_changed}")
    write_file("diff", earlier)
    write_file("junk", "junk\n")
    expect_refused("watch --tree out --manifest junk --temp *.tmp --diff diff", 1, "line 1")
    expect read_file("diff") is none

    write_file("diff", earlier)
    watcher = start_watching()
    expect watcher.exit_code() is none and read_file("diff") == ""
  })
}
