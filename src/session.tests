// These tests run `watch` on an ordinary build, and read its diff.
import file_details
import io
import server/scenarios { main_host, read_file, remove_file, write_file }
import ./machine {
  app_and_library, line, on_machine, one_file, options, settle, start_watching, stat, v1, v2,
  with_machine,
}

test "the diff follows the tree, in the file and in the terminal" with scenarios {
  with_machine(app_and_library, () => {
    watcher = start_watching()
    expect read_file("diff") == ""

    write_file("out/app", "v2")
    write_file("out/doc/readme", "hello")
    remove_file("out/lib/core.so")
    settle()
    expect read_file("diff")
      == "changed {line("app", "v2")}added {line("doc/readme", "hello")}"
        + "removed {line("lib/core.so", "core")}"
    expect watcher.stdout().lines() == [
      "No differences from the published manifest",
      "",
      "~ app (2 -> 2 bytes)",
      "+ doc/readme (5 bytes)",
      "- lib/core.so (4 bytes)",
      "1 added, 1 removed, 1 changed",
      "",
    ]
  })
}

test "a file or a folder only appears once it has its final name" with scenarios {
  with_machine(app_and_library, () => {
    _ = start_watching()
    write_file("out/tool.tmp", "tool")
    write_file("out/pkg.tmp/bin/run", "run")
    settle()
    expect read_file("diff") == ""

    on_machine(() => {
      io.rename("out/tool.tmp", "out/tool")
      io.rename("out/pkg.tmp", "out/pkg")
    })

    settle()
    expect read_file("diff") == "added {line("pkg/bin/run", "run")}added {line("tool", "tool")}"

    on_machine(() => io.rename("out/pkg", "out/pkg.tmp"))
    settle()
    expect read_file("diff") == "added {line("tool", "tool")}"
  })
}

test "a file that becomes a folder is removed, and the lines are sorted by their paths' bytes"
    with scenarios {
  with_machine(one_file, () => {
    _ = start_watching(options)
    remove_file("out/app")
    write_file("out/app/main", "v1\n")
    write_file("out/app.map", "v2\n")
    settle()
    expect read_file("diff") == "removed {v1} app\nadded {v2} app.map\nadded {v1} app/main\n"
  })
}

test "touching or rewriting a file leaves the diff alone" with scenarios {
  with_machine(app_and_library, () => {
    write_file("out/app", "v2")
    watcher = start_watching(first_diff: "changed {line("app", "v2")}")
    (file, screen) = (stat("diff"), watcher.stdout())

    write_file("out/app", "v2")
    write_file("out/lib/core.so", "core")
    on_machine(() => file_details.chmod("out/lib/core.so", 0x1ed))
    settle()
    expect read_file("diff") == "changed {line("app", "v2")}"
    expect stat("diff") == file and watcher.stdout() == screen
  })
}

test "with no manifest everything is added, and with no tree everything is removed" with scenarios {
  with_machine(app_and_library, () => {
    first = start_watching()
    on_machine(() => io.remove_tree("out"))
    settle()
    expect read_file("diff") == "removed {line("app", "v1")}removed {line("lib/core.so", "core")}"
    first.signal(:term)

    remove_file("published")
    write_file("out/app", "v2")
    _ = start_watching(first_diff: "added {line("app", "v2")}")
  })
}

test "a change time in the future doesn't hold the diff back" with scenarios {
  with_machine(app_and_library, () => {
    write_file("out/app", "v2")
    main_host().move_clock(-24h)
    _ = start_watching(first_diff: "changed {line("app", "v2")}")
  })
}
