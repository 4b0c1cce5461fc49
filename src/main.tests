// These tests run the real main on a simulated machine.
import file_details
import sim
import server/scenarios {
  HostProcess, check_all_or_nothing, check_concurrent, main_host, read_file, read_file_bytes,
  remove_file, run_command, start_command, wait, write_file,
}
import ./machine {
  app_and_library, app_changed, expect_refused, line, on_machine, options, settle, start_watching,
  stat, with_machine,
}

test "a mistake in the options is refused" with scenarios {
  with_machine(app_and_library, () => {
    expect_refused("adopt --tree typo --manifest published", 1, "no such file or folder")
    expect_refused("adopt --tree out/app --manifest published", 1, "folder")
    expect_refused("adopt --tree out --manifest out/list", 2, "--manifest can't be inside the tree")
    expect_refused("watch {options} --diff out/diff", 2, "--diff can't be inside the tree")
    expect_refused("watch {options} --diff ./published", 2, "--diff can't be the manifest")
    expect_refused("watch {options} --diff typo/diff", 1, "no such file or folder")
    expect_refused("watch {options} --diff /dev/null", 1, "a pipe, a socket or a device")
    expect_refused("adopt {options} --quiet 0s", 2, "has to be more than 0s")
    expect_refused("adopt {options} --temp stage/", 2, "isn't a valid pattern")
  })
}

test "a manifest that's damaged or has a temporary path is refused" with scenarios {
  with_machine(app_and_library, () => {
    expect_refused("watch {options} --diff diff --temp *.so", 1, "line 2: the path matches")
    write_file("published", "app\n")
    expect_refused("watch {options} --diff diff", 1, "line 1: expected a digest")
  })
}

test "a run that gives up as it starts doesn't leave an earlier run's diff" with scenarios {
  // Damage can make these arguments valid, and then the watcher keeps running.
  set_time_limit(120s)
  with_machine(app_and_library, () => {
    write_file("damaged", "app\n")
    (arguments, exit_code, message) = each(
      ("--tree out --manifest damaged", 1, "line 1: expected a digest"),
      ("{options} --temp *.so", 1, "line 2: the path matches"),
      ("--tree out --manifest damaged/below", 1, "it isn't a folder"),
      ("--tree typo --manifest published", 1, "no such file or folder"),
      ("--tree damaged/below --manifest published", 1, "no such file or folder"),
      ("--tree out --manifest out/list", 2, "--manifest can't be inside the tree"),
      ("{options} --temp stage/", 2, "isn't a valid pattern"),
    )

    write_file("diff", app_changed)
    expect_refused("watch {arguments} --diff diff", exit_code, message)
    expect read_file("diff") is none
  })
}

test "a manifest is judged by where its link leads, even if nothing is there yet" with scenarios {
  with_machine(app_and_library, () => {
    on_machine(() => {
      file_details.make_symlink("out/list", "into_tree")
      file_details.make_symlink("into_tree", "by_two_links")
      file_details.make_symlink("diff", "to_diff")
    })

    link = each("into_tree", "by_two_links")
    expect_refused("adopt --tree out --manifest {link}", 2, "--manifest can't be inside the tree")
    expect read_file("out/list") is none

    expect_refused(
      "watch --tree out --manifest to_diff --diff diff",
      2,
      "--diff can't be the manifest",
    )
  })
}

test "a file of the tree that's given as the diff file isn't removed" with scenarios {
  with_machine(app_and_library, () => {
    expect_refused("watch {options} --diff out/app", 2, "--diff can't be inside the tree")
    expect read_file("out/app") == "v1"
  })
}

test "an earlier run's diff isn't left for scripts while the tree is busy" with scenarios {
  with_machine(app_and_library, () => {
    write_file("diff", app_changed)
    _ = start_command("watch {options} --diff diff --quiet 1m")
    settle()
    expect read_file("diff") is none
  })
}

// Starts `watch`, which has to refuse what's at `diff` and leave it as it was.
fn expect_not_a_diff(arguments: Str, diff: Str) {
  before = read_file_bytes(diff)
  expect_refused("watch {arguments} --diff {diff}", 2, "the file at --diff isn't a diff")
  expect read_file_bytes(diff) == before
}

test "swapping --manifest and --diff loses neither file" with scenarios {
  with_machine(app_and_library, () => {
    earlier: Text? = each(app_changed, none)
    if earlier is some(text) { write_file("diff", text) }
    expect_not_a_diff("--tree out --manifest diff --temp *.tmp", "published")
    expect read_file("diff") == earlier
  })
}

test "a file at --diff that isn't a diff is left alone" with scenarios {
  with_machine(app_and_library, () => {
    write_file(
      "diff",
      each("added support for zlib\n", "{app_changed}my notes\n", "{app_changed.trim_end()}", "\n"),
    )

    expect_not_a_diff(options, "diff")
  })
}

test "a file at --diff that can't be read is left alone" with scenarios {
  with_machine(app_and_library, () => {
    write_file("diff", app_changed)
    on_machine(() => file_details.chmod("diff", 0))
    expect start_command("watch {options} --diff diff").wait_for_exit(2s) == 1
    on_machine(() => file_details.chmod("diff", 0o644))
    expect read_file("diff") == app_changed
  })
}

test "an earlier diff may be empty or unsorted, or have this run's temporary paths" with scenarios {
  with_machine(app_and_library, () => {
    earlier = each("", "added {line("z.tmp", "z")}added {line("a%0Ab", "a")}{app_changed}")
    write_file("diff", earlier)
    write_file("junk", "junk\n")
    expect_refused("watch --tree out --manifest junk --temp *.tmp --diff diff", 1, "line 1")
    expect read_file("diff") is none

    write_file("diff", earlier)
    watcher = start_watching()
    expect watcher.exit_code() is none and read_file("diff") == ""
  })
}
