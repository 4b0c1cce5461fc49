// These tests run the real main on a simulated machine.
import file_details
import sim
import system { Disks }
import unix
import server/scenarios {
  HostProcess, check_all_or_nothing, check_concurrent, main_host, read_file, read_file_bytes,
  remove_file, run_command, start_command, wait, write_file,
}
import ./machine {
  app_and_library, app_changed, expect_refused, line, on_machine, options, settle, start_watching,
  stat, with_machine,
}
import ./model {
  Edit, Noise, Patterns, Place, Step, apply_diff, first_links, make_noise, make_unheard, overflow,
  perform, plain_manifest, reset_tree,
}
import ./pauses { at_each_file_operation }
import ./builds { follow_build }

test "adopt publishes the tree, without its temporary files" with scenarios {
  with_machine(app_and_library, () => {
    write_file("out/app", "v2")
    write_file("out/next.tmp", "half")
    expect run_command("adopt {options}").exit_code == 0
    expect read_file("published") == line("app", "v2") + line("lib/core.so", "core")
  })
}

test "adopt waits until the tree is quiet" with scenarios {
  with_machine(app_and_library, () => {
    adoption = start_command("adopt {options} --quiet 1s")
    for version in 2..=9 {
      wait(900ms)
      write_file("out/app", "v{version}")
    }

    expect adoption.wait_for_exit(2s) == 0
    expect read_file("published") == line("app", "v9") + line("lib/core.so", "core")
  })
}

test "whatever fails, adopt leaves the old manifest or the new one" with scenarios {
  with_machine(app_and_library, () => {
    write_file("out/app", "v2")
    check_all_or_nothing("adopt {options}")
  })
}

test "two adoptions at once act as if one ran after the other" with scenarios {
  with_machine(
    app_and_library,
    () => check_concurrent("adopt {options}", "adopt {options} --temp lib"),
  )
}

test "a mistake in the options is refused" with scenarios {
  with_machine(app_and_library, () => {
    expect_refused("adopt --tree typo --manifest published", 1, "no such file or folder")
    expect_refused("adopt --tree out/app --manifest published", 1, "folder")
    expect_refused("adopt --tree out --manifest out/list", 2, "--manifest can't be inside the tree")
    expect_refused("watch {options} --diff out/diff", 2, "--diff can't be inside the tree")
    expect_refused("watch {options} --diff ./published", 2, "--diff can't be the manifest")
    expect_refused("watch {options} --diff typo/diff", 1, "no such file or folder")
    expect_refused("watch {options} --diff /dev/null", 1, "a pipe, a socket or a device")
    expect_refused("adopt {options} --quiet 0s", 2, "has to be more than 0s")
    expect_refused("adopt {options} --temp stage/", 2, "isn't a valid pattern")
  })
}

test "a manifest that's damaged or has a temporary path is refused" with scenarios {
  with_machine(app_and_library, () => {
    expect_refused("watch {options} --diff diff --temp *.so", 1, "line 2: the path matches")
    write_file("published", "app\n")
    expect_refused("watch {options} --diff diff", 1, "line 1: expected a digest")
  })
}

test "a run that gives up as it starts doesn't leave an earlier run's diff" with scenarios {
  // Damage can make these arguments valid, and then the watcher keeps running.
  set_time_limit(120s)
  with_machine(app_and_library, () => {
    write_file("damaged", "app\n")
    (arguments, exit_code, message) = each(
      ("--tree out --manifest damaged", 1, "line 1: expected a digest"),
      ("{options} --temp *.so", 1, "line 2: the path matches"),
      ("--tree out --manifest damaged/below", 1, "it isn't a folder"),
      ("--tree typo --manifest published", 1, "no such file or folder"),
      ("--tree damaged/below --manifest published", 1, "no such file or folder"),
      ("--tree out --manifest out/list", 2, "--manifest can't be inside the tree"),
      ("{options} --temp stage/", 2, "isn't a valid pattern"),
    )

    write_file("diff", app_changed)
    expect_refused("watch {arguments} --diff diff", exit_code, message)
    expect read_file("diff") is none
  })
}

test "a manifest is judged by where its link leads, even if nothing is there yet" with scenarios {
  with_machine(app_and_library, () => {
    on_machine(() => {
      file_details.make_symlink("out/list", "into_tree")
      file_details.make_symlink("into_tree", "by_two_links")
      file_details.make_symlink("diff", "to_diff")
    })

    link = each("into_tree", "by_two_links")
    expect_refused("adopt --tree out --manifest {link}", 2, "--manifest can't be inside the tree")
    expect read_file("out/list") is none

    expect_refused(
      "watch --tree out --manifest to_diff --diff diff",
      2,
      "--diff can't be the manifest",
    )
  })
}

test "a file of the tree that's given as the diff file isn't removed" with scenarios {
  with_machine(app_and_library, () => {
    expect_refused("watch {options} --diff out/app", 2, "--diff can't be inside the tree")
    expect read_file("out/app") == "v1"
  })
}

test "the diff follows the tree, in the file and in the terminal" with scenarios {
  with_machine(app_and_library, () => {
    watcher = start_watching()
    expect read_file("diff") == ""

    write_file("out/app", "v2")
    write_file("out/doc/readme", "hello")
    remove_file("out/lib/core.so")
    settle()
    expect read_file("diff")
      == "changed {line("app", "v2")}added {line("doc/readme", "hello")}"
        + "removed {line("lib/core.so", "core")}"
    expect watcher.stdout().lines() == [
      "No differences from the published manifest",
      "",
      "~ app (2 -> 2 bytes)",
      "+ doc/readme (5 bytes)",
      "- lib/core.so (4 bytes)",
      "1 added, 1 removed, 1 changed",
      "",
    ]
  })
}

test "a file or a folder only appears once it has its final name" with scenarios {
  with_machine(app_and_library, () => {
    _ = start_watching()
    write_file("out/tool.tmp", "tool")
    write_file("out/pkg.tmp/bin/run", "run")
    settle()
    expect read_file("diff") == ""

    on_machine(() => {
      io.rename("out/tool.tmp", "out/tool")
      io.rename("out/pkg.tmp", "out/pkg")
    })

    settle()
    expect read_file("diff") == "added {line("pkg/bin/run", "run")}added {line("tool", "tool")}"

    on_machine(() => io.rename("out/pkg", "out/pkg.tmp"))
    settle()
    expect read_file("diff") == "added {line("tool", "tool")}"
  })
}

test "touching or rewriting a file leaves the diff alone" with scenarios {
  with_machine(app_and_library, () => {
    write_file("out/app", "v2")
    watcher = start_watching(first_diff: "changed {line("app", "v2")}")
    (file, screen) = (stat("diff"), watcher.stdout())

    write_file("out/app", "v2")
    write_file("out/lib/core.so", "core")
    on_machine(() => file_details.chmod("out/lib/core.so", 0x1ed))
    settle()
    expect read_file("diff") == "changed {line("app", "v2")}"
    expect stat("diff") == file and watcher.stdout() == screen
  })
}

test "with no manifest everything is added, and with no tree everything is removed" with scenarios {
  with_machine(app_and_library, () => {
    first = start_watching()
    on_machine(() => io.remove_tree("out"))
    settle()
    expect read_file("diff") == "removed {line("app", "v1")}removed {line("lib/core.so", "core")}"
    first.signal(:term)

    remove_file("published")
    write_file("out/app", "v2")
    _ = start_watching(first_diff: "added {line("app", "v2")}")
  })
}

test "an earlier run's diff isn't left for scripts while the tree is busy" with scenarios {
  with_machine(app_and_library, () => {
    write_file("diff", app_changed)
    _ = start_command("watch {options} --diff diff --quiet 1m")
    settle()
    expect read_file("diff") is none
  })
}

test "there's no diff file while part of the tree can't be read" with scenarios {
  with_machine(app_and_library, () => {
    watcher = start_watching()
    path = each("app", "lib")
    on_machine(() => file_details.chmod("out/{path}", 0))
    wait(1m)
    expect read_file("diff") is none
    expect watcher.stderr().count("withdrawing the diff file") == 1

    on_machine(() => file_details.chmod("out/{path}", 0x1ed))
    settle()
    expect read_file("diff") == ""
  })
}

test "a file that couldn't be read is tried again without an event" with scenarios {
  with_machine(app_and_library, () => {
    _ = start_watching()
    write_file("out/app", "v2")
    wait(100ms)  // The simulated machine reports no event for a path that is already denied.
    main_host().edit_disk(disk => { disk.denied = ["out/app"] })
    settle()
    expect read_file("diff") is none

    main_host().edit_disk(disk => disk.denied.clear())
    wait(10s)
    expect read_file("diff") == "changed {line("app", "v2")}"
  })
}

test "a full disk takes the old diff away, and the new one comes when there's room" with scenarios {
  with_machine(app_and_library, () => {
    watcher = start_watching()
    write_file("out/app", "v2")
    main_host().edit_disk(disk => { disk.free_bytes = 0 })
    settle()
    expect read_file("diff") is none and watcher.stdout().contains("~ app")

    main_host().edit_disk(disk => { disk.free_bytes = 1_000_000 })
    wait(10s)
    expect read_file("diff") == "changed {line("app", "v2")}"
  })
}

test "running out of watches ends the program, and leaves no diff" with scenarios {
  with_machine(app_and_library, () => {
    watcher = start_watching()
    main_host().edit_disk(disk => { disk.max_watches = 2 })
    write_file("out/third/file", "")
    expect watcher.wait_for_exit(2s) == 1
    expect read_file("diff") is none
  })
}

test "a running watcher follows a manifest that someone else adopts" with scenarios {
  with_machine(app_and_library, () => {
    write_file("out/app", "v2")
    _ = start_watching(first_diff: "changed {line("app", "v2")}")
    expect run_command("adopt {options}").exit_code == 0
    settle()
    expect read_file("diff") == ""

    write_file("out/app", "v1")
    settle()
    expect read_file("diff") == "changed {line("app", "v1")}"
  })
}

test "there's no diff file while the manifest is damaged" with scenarios {
  with_machine(app_and_library, () => {
    watcher = start_watching()
    write_file("published", line("app", "v0")[..70])
    wait(1m)
    expect read_file("diff") is none
    expect watcher.stderr().count("the manifest may be cut short") == 1

    write_file("published", line("app", "v0"))
    settle()
    expect read_file("diff") == "changed {line("app", "v1")}added {line("lib/core.so", "core")}"
  })
}

test "SIGUSR1 adopts the tree once it's quiet" with scenarios {
  with_machine(app_and_library, () => {
    watcher = start_watching()
    before = read_file("published")
    write_file("out/next.tmp", "half")
    watcher.signal(:usr1)
    for version in 2..=9 {
      write_file("out/app", "v{version}")
      wait(900ms)
      expect read_file("published") == before
    }

    settle()
    adopted = line("app", "v9") + line("lib/core.so", "core")
    expect read_file("published") == adopted and read_file("diff") == ""
    expect watcher.stderr().contains("adopted the tree as the manifest files=2")

    write_file("out/app", "v10")
    settle()
    expect read_file("published") == adopted and read_file("diff") == "changed {line("app", "v10")}"
  })
}

test "a tree that's missing or unreadable isn't adopted, then or later" with scenarios {
  with_machine(app_and_library, () => {
    watcher = start_watching()
    before = read_file("published")
    is_missing = each(true, false)
    on_machine(() => if is_missing {
      io.remove_tree("out")
    } else {
      file_details.chmod("out/app", 0)
    })

    watcher.signal(:usr1)
    settle()
    expect watcher.stderr().contains("couldn't adopt the tree")

    on_machine(() => io.remove_tree("out"))
    write_file("out/app", "v1")
    settle()
    expect read_file("published") == before
    expect read_file("diff") == "removed {line("lib/core.so", "core")}"
  })
}

test "a new view isn't compared with a manifest that has been replaced" with scenarios {
  with_machine(app_and_library, () => {
    watcher = start_watching()
    screen = watcher.stdout()
    write_file("out/app", "v2")

    // This lands after the last poll of the manifest, and before the burst ends.
    wait(900ms)
    write_file("published", line("app", "v2") + line("lib/core.so", "core"))
    settle()
    expect watcher.stdout() == screen and read_file("diff") == ""
  })
}

test "a change time in the future doesn't hold the diff back" with scenarios {
  with_machine(app_and_library, () => {
    write_file("out/app", "v2")
    main_host().move_clock(-24h)
    _ = start_watching(first_diff: "changed {line("app", "v2")}")
  })
}

test "a watcher whose output is closed ends, and leaves no diff" with scenarios {
  with_machine(app_and_library, () => {
    watcher = start_watching()
    watcher.close_output()
    write_file("out/app", "v2")
    expect watcher.wait_for_exit(2s) == 1
    expect read_file("diff") is none
    expect watcher.stderr().contains("withdrawing the diff file")
  })
}

test "a second watcher that gives up doesn't leave the first with no diff file" with scenarios {
  with_machine(app_and_library, () => {
    write_file("out/app", "v2")
    _ = start_watching(first_diff: "changed {line("app", "v2")}")
    expect_refused("watch --tree typo --manifest published --diff diff", 1, "no such file")
    settle()
    expect read_file("diff") == "changed {line("app", "v2")}"
  })
}

type Meddling = remove | empty | overwrite | move_away | replace | edit_tree(Edit)

test "whatever else is done to the diff file, it's soon right again" (meddlings: List<Meddling>)
    with scenarios {
  with_machine(app_and_library, () => {
    write_file("out/app", "v2")
    watcher = start_watching(first_diff: "changed {line("app", "v2")}")
    for meddling in meddlings {
      match meddling {
        :remove => remove_file("diff")
        :empty => on_machine(() => io.open_to_write("diff").resize(0))
        :overwrite => on_machine(() => io.open_to_write("diff").write_at(0, "junk"))
        :move_away => on_machine(() => io.rename("diff", "taken"))
        :replace => on_machine(() => io.save("diff", "added {line("ghost", "")}"))
        :edit_tree(change) => perform(watcher, change)
      }

      follow_build(watcher, :by_name, [])
    }
  })
}

test "the watcher outlasts a top folder that can't be read for a while" with scenarios {
  with_machine(app_and_library, () => {
    _ = start_watching()
    on_machine(() => file_details.chmod("out", 0))
    wait(1m)
    expect read_file("diff") is none

    on_machine(() => file_details.chmod("out", 0x1ed))
    settle()
    expect read_file("diff") == ""
  })
}

// What can be at a name on the way to the tree, in place of a folder that can be read.
type Obstacle = locked_folder | nothing | file | looping_link | dangling_link

test "whatever is in the way of the tree, the watcher follows it once that has gone" (
  obstacles: List<(Obstacle, Bool)>,
) with scenarios {
  with_machine(app_and_library, () => {
    write_file("build/out/app", "v1")
    _ = start_command("watch --tree build/out --manifest published --diff diff --quiet 1s")
    settle()
    on_machine(() => io.rename("build", "kept"))
    for (obstacle, is_at_top) in obstacles {
      folder: Path = if is_at_top { "build/out" } else { "build" }
      name: Path = if is_at_top { "out" } else { "build" }
      on_machine(() => {
        io.make_folders("build/out")
        obstruct(folder, name, obstacle)
      })

      settle()
      if obstacle is :locked_folder | :looping_link {
        expect read_file("diff") is none
      } else {
        expect read_file("diff")
          == "removed {line("app", "v1")}removed {line("lib/core.so", "core")}"
      }

      on_machine(() => {
        if obstacle is :locked_folder { file_details.chmod(folder, 0x1ed) }
        io.remove_tree("build")
      })
    }

    on_machine(() => io.rename("kept", "build"))
    settle()
    expect read_file("diff") == "removed {line("lib/core.so", "core")}"
  })
}

fn obstruct(folder: Path, name: Path, obstacle: Obstacle) {
  if obstacle is not :locked_folder { io.remove_tree(folder) }
  match obstacle {
    :locked_folder => file_details.chmod(folder, 0)
    :nothing => {}
    :file => io.save(folder, "")
    :looping_link => file_details.make_symlink(name, folder)
    :dangling_link => file_details.make_symlink("nowhere", folder)
  }
}

// Starts `watch`, which has to refuse what's at `diff` and leave it as it was.
fn expect_not_a_diff(arguments: Str, diff: Str) {
  before = read_file_bytes(diff)
  expect_refused("watch {arguments} --diff {diff}", 2, "the file at --diff isn't a diff")
  expect read_file_bytes(diff) == before
}

test "swapping --manifest and --diff loses neither file" with scenarios {
  with_machine(app_and_library, () => {
    earlier: Text? = each(app_changed, none)
    if earlier is some(text) { write_file("diff", text) }
    expect_not_a_diff("--tree out --manifest diff --temp *.tmp", "published")
    expect read_file("diff") == earlier
  })
}

test "a file at --diff that isn't a diff is left alone" with scenarios {
  with_machine(app_and_library, () => {
    write_file(
      "diff",
      each("added support for zlib\n", "{app_changed}my notes\n", "{app_changed.trim_end()}", "\n"),
    )

    expect_not_a_diff(options, "diff")
  })
}

test "a file at --diff that can't be read is left alone" with scenarios {
  with_machine(app_and_library, () => {
    write_file("diff", app_changed)
    on_machine(() => file_details.chmod("diff", 0))
    expect start_command("watch {options} --diff diff").wait_for_exit(2s) == 1
    on_machine(() => file_details.chmod("diff", 0o644))
    expect read_file("diff") == app_changed
  })
}

test "an earlier diff may be empty or unsorted, or have this run's temporary paths" with scenarios {
  with_machine(app_and_library, () => {
    earlier = each("", "added {line("z.tmp", "z")}added {line("a%0Ab", "a")}{app_changed}")
    write_file("diff", earlier)
    write_file("junk", "junk\n")
    expect_refused("watch --tree out --manifest junk --temp *.tmp --diff diff", 1, "line 1")
    expect read_file("diff") is none

    write_file("diff", earlier)
    watcher = start_watching()
    expect watcher.exit_code() is none and read_file("diff") == ""
  })
}

// Where the link at `path` leads, if there's a link there.
fn link_at(path: Path) -> List<u8>? {
  main_host().run_function(() => {
    target: List<u8>? = file_details.link_target(path) catch _ { none }
    target
  })
}

test "adopt refuses a manifest that's a link, wherever it leads" with scenarios {
  with_machine(app_and_library, () => {
    target: Path = each("published", "release-2.0", "latest", "typo/release")
    on_machine(() => file_details.make_symlink(target, "latest"))
    write_file("out/app", "v2\n")
    expect_refused("adopt --tree out --manifest latest", 1, "symbolic link")
    expect link_at("latest") == target.display().bytes
    expect read_file("release-2.0") is none
  })
}

test "adopt follows a link among the folders above the manifest" with scenarios {
  with_machine(app_and_library, () => {
    on_machine(() => file_details.make_symlink(".", "here"))
    write_file("out/app", "v2\n")
    expect run_command("adopt --tree out --manifest here/published").exit_code == 0
    expect read_file("published") == plain_manifest()
  })
}

test "a watcher reads a manifest through a link, but only adopts once it's a file" with scenarios {
  with_machine(app_and_library, () => {
    before = read_file("published") else panic("no manifest")
    on_machine(() => file_details.make_symlink("published", "latest"))
    watcher = start_command("watch --tree out --manifest latest --temp *.tmp --diff diff")
    write_file("out/app", "v2\n")
    settle()
    expect read_file("diff") == app_changed

    watcher.signal(:usr1)
    settle()
    expect watcher.stderr().contains("symbolic link") and watcher.exit_code() is none
    expect read_file("published") == before and link_at("latest") == "published".bytes
    expect read_file("diff") == app_changed

    write_file("copy", before)
    on_machine(() => io.rename("copy", "latest"))
    watcher.signal(:usr1)
    settle()
    expect read_file("latest") == plain_manifest() and read_file("diff") == ""
    expect read_file("published") == before
  })
}

test "a link that takes the manifest's place during an adoption is left alone" with scenarios {
  with_machine(app_and_library, () => {
    release = read_file("published") else panic("no manifest")
    write_file("release-1.0", release)
    write_file("out/app", "v2")
    var times_replaced = 0
    at_each_file_operation((edit pause) => {
      on_machine(() => {
        io.remove("published")
        io.save("published", release)
        io.remove("link")
        file_details.make_symlink("release-1.0", "link")
      })

      adoption = pause.interrupt(
        () => run_command("adopt {options}"),
        () => on_machine(() => io.rename("link", "published")),
      )

      expect read_file("release-1.0") == release
      if adoption.exit_code != 0 {
        expect adoption.exit_code == 1 and adoption.stderr.contains("symbolic link")
        expect link_at("published") is not none
      } else if pause.was_reached and link_at("published") is none {
        times_replaced += 1
      }
    })

    // No rename can spare a link, so that leaves the last sync and the rename itself.
    expect times_replaced <= 2
  })
}

table Stop | signal: unix.SignalKind | exit_code: Int {
  term     | :term                   | 143
  int      | :int                    | 130
  hup      | :hup                    | 129
}

test "a stopped watcher leaves no diff, and drops an adoption that's waiting" with scenarios {
  with_machine(app_and_library, () => {
    before = read_file("published")
    watcher = start_command("watch {options} --diff diff --quiet 2s")
    wait(3s)
    expect read_file("diff") == ""

    stop = each(Stop.all)
    write_file("out/app", "v2\n")
    watcher.signal(:usr1)
    watcher.signal(stop.signal)
    expect watcher.wait_for_exit(2s) == stop.exit_code
    expect read_file("diff") is none and read_file("published") == before
  })
}

// The watcher goes through its start, a change and an adoption.
test "whenever a watcher is stopped, it leaves a whole manifest and nothing else" (
  stop: Stop,
  change: Edit,
) with scenarios {
  set_time_limit(120s)
  with_machine(app_and_library, () => at_each_file_operation((edit pause) => {
    before = line("old", "")
    write_file("published", before)
    make_unheard([:clean, :write(:app, :v1), :write(:in_a, :v1)], () => {})
    names = names_beside_tree()
    watcher = start_command("watch {options} --diff diff --quiet 100ms")
    pause.interrupt(
      () => {
        wait(200ms)
        make_unheard([change], () => {})
        watcher.signal(:usr1)
        wait(600ms)
      },
      () => watcher.signal(stop.signal),
    )

    if not pause.was_reached { watcher.signal(stop.signal) }
    expect watcher.wait_for_exit(2s) == stop.exit_code
    expect read_file("published") == before or read_file("published") == plain_manifest()
    expect names_beside_tree() == names
  }))
}

fn names_beside_tree() -> List<Text> {
  names = main_host().run_function(() => io.list_names(".") catch e { panic("{e}") })
  names.filter(name => name != "out")
}

test "a manifest that's removed or emptied mid-run has no files" with scenarios {
  with_machine(app_and_library, () => {
    _ = start_watching()
    if each(true, false) { remove_file("published") } else { write_file("published", "") }
    settle()
    expect read_file("diff") == "added {line("app", "v1")}added {line("lib/core.so", "core")}"
  })
}
