// These tests run the real main, to see how it saves the manifest and follows changes to it.
import server/scenarios {
  check_all_or_nothing, check_concurrent, main_host, read_file, remove_file, run_command,
  start_command, wait, write_file,
}
import ./machine {
  app_and_library, app_changed, expect_refused, line, names_beside_tree, on_machine, one_file,
  options, settle, start_watching, stat, v1, v2, with_machine,
}
import ./model { plain_manifest }
import ./pauses { at_each_file_operation }

test "adopt publishes the tree, without its temporary files" with scenarios {
  with_machine(app_and_library, () => {
    write_file("out/app", "v2")
    write_file("out/next.tmp", "half")
    expect run_command("adopt {options}").exit_code == 0
    expect read_file("published") == line("app", "v2") + line("lib/core.so", "core")
  })
}

test "a pattern that starts with / or ./ only matches at the top of the tree" with scenarios {
  with_machine(one_file, () => {
    write_file("out/tmp/a", "v1\n")
    write_file("out/lib/tmp/a", "v1\n")
    expect_refused("adopt {options} --temp tmp/", 2, "isn't a valid pattern")
    expect run_command("adopt {options} --temp {each("/tmp", "./tmp")}").exit_code == 0
    expect read_file("published") == "{v1} app\n{v1} lib/tmp/a\n"
  })
}

test "if --tree is given twice, the last one is adopted" with scenarios {
  with_machine(one_file, () => {
    write_file("other/lib", "v2\n")
    expect run_command("adopt {options} --tree other").exit_code == 0
    expect read_file("published") == "{v2} lib\n"
  })
}

test "adopt keeps the manifest's mode, and leaves its other hard links as they were"
    with scenarios {
  with_machine(one_file, () => {
    on_machine(() => {
      file_details.chmod("published", 0o640)
      file_details.make_hard_link("published", "last")
    })

    write_file("out/app", "v2\n")
    expect run_command("adopt {options}").exit_code == 0
    expect read_file("published") == "{v2} app\n" and read_file("last") == "{v1} app\n"
    on_machine(() => {
      expect file_details.metadata("published", false)?.mode == 0o640
    })
  })
}

test "adopt refuses a manifest that's a folder or a pipe, and leaves no draft" with scenarios {
  with_machine(one_file, () => {
    is_pipe = each(false, true)
    on_machine(() => {
      io.remove("published")
      if is_pipe {
        file_details.make_pipe("published", 0o644)
      } else {
        io.make_folders("published")
      }
    })

    before = (stat("published"), names_beside_tree())
    expect run_command("adopt {options}").exit_code == 1
    expect (stat("published"), names_beside_tree()) == before
  })
}

test "whatever fails, adopt leaves the old manifest or the new one" with scenarios {
  with_machine(app_and_library, () => {
    write_file("out/app", "v2")
    check_all_or_nothing("adopt {options}")
  })
}

test "two adoptions at once act as if one ran after the other" with scenarios {
  with_machine(
    app_and_library,
    () => check_concurrent("adopt {options}", "adopt {options} --temp lib"),
  )
}

test "a running watcher follows a manifest that someone else adopts" with scenarios {
  with_machine(app_and_library, () => {
    write_file("out/app", "v2")
    _ = start_watching(first_diff: "changed {line("app", "v2")}")
    expect run_command("adopt {options}").exit_code == 0
    settle()
    expect read_file("diff") == ""

    write_file("out/app", "v1")
    settle()
    expect read_file("diff") == "changed {line("app", "v1")}"
  })
}

test "a new view isn't compared with a manifest that has been replaced" with scenarios {
  with_machine(app_and_library, () => {
    watcher = start_watching()
    screen = watcher.stdout()
    write_file("out/app", "v2")

    // This lands after the last poll of the manifest, and before the burst ends.
    wait(900ms)
    write_file("published", line("app", "v2") + line("lib/core.so", "core"))
    settle()
    expect watcher.stdout() == screen and read_file("diff") == ""
  })
}

test "a manifest that's removed or emptied mid-run has no files" with scenarios {
  with_machine(app_and_library, () => {
    _ = start_watching()
    if each(true, false) { remove_file("published") } else { write_file("published", "") }
    settle()
    expect read_file("diff") == "added {line("app", "v1")}added {line("lib/core.so", "core")}"
  })
}

test "there's no diff file while the manifest is damaged" with scenarios {
  with_machine(app_and_library, () => {
    watcher = start_watching()
    write_file("published", line("app", "v0")[..70])
    wait(1m)
    expect read_file("diff") is none
    expect watcher.stderr().count("the manifest may be cut short") == 1

    write_file("published", line("app", "v0"))
    settle()
    expect read_file("diff") == "changed {line("app", "v1")}added {line("lib/core.so", "core")}"
  })
}

// Where the link at `path` leads, if there's a link there.
fn link_at(path: Path) -> List<u8>? {
  main_host().run_function(() => {
    target: List<u8>? = file_details.link_target(path) catch _ { none }
    target
  })
}

test "adopt refuses a manifest that's a link, wherever it leads" with scenarios {
  with_machine(app_and_library, () => {
    target: Path = each("published", "release-2.0", "latest", "typo/release")
    on_machine(() => file_details.make_symlink(target, "latest"))
    write_file("out/app", "v2\n")
    expect_refused("adopt --tree out --manifest latest", 1, "symbolic link")
    expect link_at("latest") == target.display().bytes
    expect read_file("release-2.0") is none
  })
}

test "adopt follows a link among the folders above the manifest" with scenarios {
  with_machine(app_and_library, () => {
    on_machine(() => file_details.make_symlink(".", "here"))
    write_file("out/app", "v2\n")
    expect run_command("adopt --tree out --manifest here/published").exit_code == 0
    expect read_file("published") == plain_manifest()
  })
}

test "a watcher reads a manifest through a link, but only adopts once it's a file" with scenarios {
  with_machine(app_and_library, () => {
    before = read_file("published") else panic("no manifest")
    on_machine(() => file_details.make_symlink("published", "latest"))
    watcher = start_command("watch --tree out --manifest latest --temp *.tmp --diff diff")
    write_file("out/app", "v2\n")
    settle()
    expect read_file("diff") == app_changed

    watcher.signal(:usr1)
    settle()
    expect watcher.stderr().contains("symbolic link") and watcher.exit_code() is none
    expect read_file("published") == before and link_at("latest") == "published".bytes
    expect read_file("diff") == app_changed

    write_file("copy", before)
    on_machine(() => io.rename("copy", "latest"))
    watcher.signal(:usr1)
    settle()
    expect read_file("latest") == plain_manifest() and read_file("diff") == ""
    expect read_file("published") == before
  })
}

test "a link that takes the manifest's place during an adoption is left alone" with scenarios {
  with_machine(app_and_library, () => {
    release = read_file("published") else panic("no manifest")
    write_file("release-1.0", release)
    write_file("out/app", "v2")
    var times_replaced = 0
    at_each_file_operation((edit pause) => {
      on_machine(() => {
        io.remove("published")
        io.save("published", release)
        io.remove("link")
        file_details.make_symlink("release-1.0", "link")
      })

      adoption = pause.interrupt(
        () => run_command("adopt {options}"),
        () => on_machine(() => io.rename("link", "published")),
      )

      expect read_file("release-1.0") == release
      if adoption.exit_code != 0 {
        expect adoption.exit_code == 1 and adoption.stderr.contains("symbolic link")
        expect link_at("published") is not none
      } else if pause.was_reached and link_at("published") is none {
        times_replaced += 1
      }
    })

    // No rename can spare a link, so that leaves the last sync and the rename itself.
    expect times_replaced <= 2
  })
}
