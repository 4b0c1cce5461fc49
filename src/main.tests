// These tests check what the program refuses as it starts, and which earlier files it removes.
import file_details
import server/scenarios { read_file, read_file_bytes, start_command, wait, write_file }
import ./machine {
  app_and_library, app_changed, expect_refused, line, on_machine, options, settle, start_watching,
  stat, two_old_files, v2, with_machine,
}

const without_preview = "watch {options} --diff diff"
const with_preview = "{without_preview} --preview preview"

test "a mistake in the options is refused" with scenarios {
  with_machine(app_and_library, () => {
    expect_refused("adopt --tree typo --manifest published", 1, "no such file or folder")
    expect_refused("adopt --tree out/app --manifest published", 1, "folder")
    expect_refused("adopt --tree out --manifest out/list", 2, "--manifest can't be inside the tree")
    expect_refused("watch {options} --diff out/diff", 2, "--diff can't be inside the tree")
    expect_refused("watch {options} --diff ./published", 2, "--diff can't be the manifest")
    expect_refused("watch {options} --diff typo/diff", 1, "no such file or folder")
    expect_refused("watch {options} --diff /dev/null", 1, "a pipe, a socket or a device")
    expect_refused("adopt {options} --quiet 0s", 2, "has to be more than 0s")
    expect_refused("adopt {options} --temp stage/", 2, "isn't a valid pattern")
  })
}

test "a mistake in the preview's options is refused" with scenarios {
  with_machine(two_old_files, () => {
    expect_refused("{without_preview} --preview out/p", 2, "--preview can't be inside the tree")
    expect_refused(
      "{without_preview} --preview {each("diff", "./diff")}",
      2,
      "--preview can't be the diff file",
    )
    expect_refused("{without_preview} --preview published", 2, "--preview can't be the manifest")
    expect_refused("{with_preview} --every 0s", 2, "has to be more than 0s")
    expect_refused("{without_preview} --every 1s", 2, "--every needs --preview")
  })
}

test "a manifest is judged by where its link leads, even if nothing is there yet" with scenarios {
  with_machine(app_and_library, () => {
    on_machine(() => {
      file_details.make_symlink("out/list", "into_tree")
      file_details.make_symlink("into_tree", "by_two_links")
      file_details.make_symlink("diff", "to_diff")
    })

    link = each("into_tree", "by_two_links")
    expect_refused("adopt --tree out --manifest {link}", 2, "--manifest can't be inside the tree")
    expect read_file("out/list") is none

    expect_refused(
      "watch --tree out --manifest to_diff --diff diff",
      2,
      "--diff can't be the manifest",
    )
  })
}

test "a manifest that's damaged or has a temporary path is refused" with scenarios {
  with_machine(app_and_library, () => {
    expect_refused("watch {options} --diff diff --temp *.so", 1, "line 2: the path matches")
    write_file("published", "app\n")
    expect_refused("watch {options} --diff diff", 1, "line 1: expected a digest")
  })
}

test "a preview that can't be written the first time ends the watcher" with scenarios {
  with_machine(two_old_files, () => {
    expect_refused("{without_preview} --preview typo/preview", 1, "no such file or folder")
    expect read_file("diff") is none
  })
}

test "a file of the tree that's given as the diff file isn't removed" with scenarios {
  with_machine(app_and_library, () => {
    expect_refused("watch {options} --diff out/app", 2, "--diff can't be inside the tree")
    expect read_file("out/app") == "v1"
  })
}

// Starts `watch`, which has to refuse what's at `diff` and leave it as it was.
fn expect_not_a_diff(arguments: Str, diff: Str) {
  before = read_file_bytes(diff)
  expect_refused("watch {arguments} --diff {diff}", 2, "the file at --diff isn't a diff")
  expect read_file_bytes(diff) == before
}

test "swapping --manifest and --diff loses neither file" with scenarios {
  with_machine(app_and_library, () => {
    earlier: Text? = each(app_changed, none)
    if earlier is some(text) { write_file("diff", text) }
    expect_not_a_diff("--tree out --manifest diff --temp *.tmp", "published")
    expect read_file("diff") == earlier
  })
}

test "a file at --diff that isn't a diff is left alone" with scenarios {
  with_machine(app_and_library, () => {
    write_file(
      "diff",
      each("added support for zlib\n", "{app_changed}my notes\n", "{app_changed.trim_end()}", "\n"),
    )

    expect_not_a_diff(options, "diff")
  })
}

test "a file at --diff that can't be read is left alone" with scenarios {
  with_machine(app_and_library, () => {
    write_file("diff", app_changed)
    on_machine(() => file_details.chmod("diff", 0))
    expect start_command("watch {options} --diff diff").wait_for_exit(2s) == 1
    on_machine(() => file_details.chmod("diff", 0o644))
    expect read_file("diff") == app_changed
  })
}

test "a file at --preview that isn't a preview is left alone" with scenarios {
  with_machine(two_old_files, () => {
    text = each("busy week\n", "changed {v2} app\n", "busy\nmy notes\n", "busy", "busy\nquiet\n")
    write_file("preview", text)
    expect_refused(with_preview, 2, "the file at --preview isn't a preview")
    expect read_file("preview") == text
  })
}

test "a link, a folder or a device at --preview is left alone" with scenarios {
  with_machine(two_old_files, () => {
    write_file("earlier", "quiet\n")
    on_machine(() => {
      file_details.make_symlink("earlier", "link")
      io.make_folders("folder")
    })

    path = each("link", "folder", "/dev/null")
    expect_refused(
      "{without_preview} --preview {path}",
      1,
      if path == "link" { "symbolic link" } else { "a device" },
    )
    expect stat("link")?.kind == :link and stat("folder")?.kind == :folder
    expect read_file("earlier") == "quiet\n"
  })
}

test "an earlier diff may be empty or unsorted, or have this run's temporary paths" with scenarios {
  with_machine(app_and_library, () => {
    earlier = each("", "added {line("z.tmp", "z")}added {line("a%0Ab", "a")}{app_changed}")
    write_file("diff", earlier)
    write_file("junk", "junk\n")
    expect_refused("watch --tree out --manifest junk --temp *.tmp --diff diff", 1, "line 1")
    expect read_file("diff") is none

    write_file("diff", earlier)
    watcher = start_watching()
    expect watcher.exit_code() is none and read_file("diff") == ""
  })
}

test "an earlier preview may be empty or unsorted, or have temporary paths" with scenarios {
  with_machine(two_old_files, () => {
    write_file("preview", each("busy\npending z.tmp\nchanged {v2} app\n", "", "quiet\n"))
    watcher = start_command(with_preview)
    wait(100ms)
    expect read_file("preview") is none
    wait(1s)
    expect watcher.exit_code() is none and read_file("preview") == "quiet\n"
  })
}

test "an earlier run's diff isn't left for scripts while the tree is busy" with scenarios {
  with_machine(app_and_library, () => {
    write_file("diff", app_changed)
    _ = start_command("watch {options} --diff diff --quiet 1m")
    settle()
    expect read_file("diff") is none
  })
}

test "a run that gives up as it starts doesn't leave an earlier run's diff" with scenarios {
  // Damage can make these arguments valid, and then the watcher keeps running.
  set_time_limit(120s)
  with_machine(app_and_library, () => {
    write_file("damaged", "app\n")
    (arguments, exit_code, message) = each(
      ("--tree out --manifest damaged", 1, "line 1: expected a digest"),
      ("{options} --temp *.so", 1, "line 2: the path matches"),
      ("--tree out --manifest damaged/below", 1, "it isn't a folder"),
      ("--tree typo --manifest published", 1, "no such file or folder"),
      ("--tree damaged/below --manifest published", 1, "no such file or folder"),
      ("--tree out --manifest out/list", 2, "--manifest can't be inside the tree"),
      ("{options} --temp stage/", 2, "isn't a valid pattern"),
    )

    write_file("diff", app_changed)
    expect_refused("watch {arguments} --diff diff", exit_code, message)
    expect read_file("diff") is none
  })
}

test "a run that gives up as it starts leaves neither an earlier diff nor a preview"
    with scenarios {
  with_machine(two_old_files, () => {
    refused = each("diff", "preview", "published")
    write_file("diff", "changed {v2} app\n")
    write_file("preview", "busy\n")
    write_file(refused, "junk\n")
    expect start_command(with_preview).wait_for_exit(2s)
      == if refused == "published" { 1 } else { 2 }
    for name in ["diff", "preview"] {
      expect read_file(name) == if name == refused { "junk\n" } else { none }
    }
  })
}
