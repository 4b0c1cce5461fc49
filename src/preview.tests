// These tests run `watch --preview` on a simulated machine. The numbered cases are the owner's.
import file_details
import io
import sim
import server/scenarios {
  HostProcess, main_host, read_file, remove_file, start_command, wait, write_file,
}
import ./machine { line }
import ./main

const v1 = "2d27fbdf4e8ca207afbfa388ca9172fbcc6c70e534af2476b3b704f87debadcf 3"
const v2 = "81db67b6a5702b9b68f0016f061c409bf3fb16d062fc854d1b424bb4e9c28c56 3"
const adopted = "{v1} app\n{v1} old\n"

const without_preview = "watch --tree out --manifest published --temp *.tmp --diff diff"
const with_preview = "{without_preview} --preview preview"

fn with_machine(scene: fn()) {
  files = [("out/app", "v1\n".bytes), ("out/old", "v1\n".bytes), ("published", adopted.bytes)]
  scenarios.run(main.main, autostart: false, files: files, () => {
    wait(1m)  // So that those files are old.
    scene()
  })
}

// Acts as another program on the machine.
fn on_machine(action: fn() fails io.Error) {
  main_host().run_function(() => action() catch e { panic("{e}") })
}

fn stat(path: Path) -> io.Stat? {
  main_host().run_function(() => io.stat_no_follow(path) catch e { panic("{e}") })
}

fn start_watching(more_options: Str = "") -> HostProcess {
  watcher = start_command("{with_preview} --every 200ms {more_options}")
  wait(4s)
  expect read_file("preview") == "quiet\n"
  watcher
}

test "case 1: a quiet preview has the diff's lines, and temporary files leave it alone"
    with scenarios {
  with_machine(() => {
    watcher = start_watching()
    write_file("out/app", "v2\n")
    wait(1s)
    expect read_file("preview") == "quiet\nchanged {v2} app\n"
    expect read_file("diff") == "changed {v2} app\n"

    (file, screen) = (stat("preview"), watcher.stdout())
    for _ in 0..40 {
      write_file("out/x.tmp", "half")
      remove_file("out/x.tmp")
      wait(50ms)
    }

    wait(2s)
    expect stat("preview") == file and watcher.stdout() == screen
  })
}

// Waits, while a line is added to the log every 50 ms. Returns each preview that was seen.
fn make_noise(time: Duration) -> List<Text?> {
  var seen = List<Text?>()
  start = Clock.monotonic()
  while Clock.monotonic() - start < time {
    on_machine(() => {
      log = io.open_to_write("out/log")
      log.add("line\n")
      log.close()
    })

    wait(50ms)
    seen.push_unique(read_file("preview"))
  }

  seen
}

test "case 2: finished files show while another is busy" with scenarios {
  with_machine(() => {
    watcher = start_watching()
    _ = make_noise(100ms)
    write_file("out/app", "v2\n")
    write_file("out/new.tmp", "v1\n")
    on_machine(() => io.rename("out/new.tmp", "out/new"))
    remove_file("out/old")
    write_file("out/x.tmp", "half")
    _ = make_noise(750ms)
    expect read_file("preview")
      == "busy\nchanged {v2} app\npending log\nadded {v1} new\nremoved {v1} old\n"
    expect read_file("diff") == ""
    expect watcher.stdout().lines()[2..] == [
      "busy: 0 added, 0 removed, 0 changed, 4 pending",
      "busy: 1 added, 1 removed, 1 changed, 1 pending",
    ]

    remove_file("out/log")
    wait(1s)
    lines = "changed {v2} app\nadded {v1} new\nremoved {v1} old\n"
    expect read_file("preview") == "quiet\n{lines}" and read_file("diff") == lines
  })
}

test "case 3: a path is pending for the quiet interval, whatever it holds" with scenarios {
  with_machine(() => {
    _ = start_watching("--quiet 3s")
    remove_file("out/old")
    write_file("out/app", "v1\n")
    write_file("out/a\nb", "v1\n")
    var seen = make_noise(1s)
    expect read_file("preview") == "busy\npending a%0Ab\npending app\npending log\npending old\n"

    write_file("out/old", "v1\n")
    seen.append(make_noise(5s))
    expect read_file("preview") == "busy\nadded {v1} a%0Ab\npending log\n"
    expect seen.all(text => text is some(lines) and not lines.contains("removed"))
  })
}

fn publish(text: Str) { on_machine(() => io.save("published", text)) }

test "case 4: it starts in the middle of a build, and follows the manifest" with scenarios {
  with_machine(() => {
    write_file("out/app", "v2\n")
    _ = make_noise(100ms)
    watcher = start_command("{with_preview} --every 200ms")
    _ = make_noise(750ms)
    expect read_file("preview") == "busy\nchanged {v2} app\npending log\n"
    expect read_file("diff") is none

    publish("junk\n")
    _ = make_noise(300ms)
    expect read_file("preview") is none

    replacement = "{v2} app\n{v1} old\n"
    publish(replacement)
    _ = make_noise(300ms)
    expect read_file("preview") == "busy\npending log\n"

    watcher.signal(:usr1)
    expect make_noise(2s) == ["busy\npending log\n"] and read_file("published") == replacement

    wait(1s)
    log = read_file("out/log") else panic("no log")
    expect read_file("published") == "{v2} app\n{line("log", log)}{v1} old\n"
    expect read_file("diff") == "" and read_file("preview") == "quiet\n"
  })
}

test "case 6: a busy preview is left alone, put back, and removed at the end" with scenarios {
  with_machine(() => {
    watcher = start_watching()
    _ = make_noise(1s)
    (file, screen) = (stat("preview"), watcher.stdout())
    expect make_noise(2s) == ["busy\npending log\n"] and stat("preview") == file

    remove_file("preview")
    _ = make_noise(300ms)
    expect read_file("preview") == "busy\npending log\n" and watcher.stdout() == screen

    watcher.signal(:term)
    expect watcher.wait_for_exit(2s) == 143
    expect read_file("preview") is none and read_file("diff") is none
  })
}

test "by default, a busy tree is looked at every two seconds" with scenarios {
  sim.set_max_delay(0ms)
  with_machine(() => {
    _ = start_command(with_preview)
    wait(1m)
    remove_file("out/old")
    expect make_noise(1950ms) == ["quiet\n"]
    _ = make_noise(100ms)
    first = "busy\npending log\nremoved {v1} old\n"
    expect read_file("preview") == first

    write_file("out/app", "v2\n")
    expect make_noise(1900ms) == [first]
    _ = make_noise(150ms)
    expect read_file("preview") == "busy\nchanged {v2} app\npending log\nremoved {v1} old\n"
  })
}

fn expect_refused(more_options: Str, exit_code: Int, message: Str) {
  watcher = start_command("{without_preview} {more_options}")
  expect watcher.wait_for_exit(2s) == exit_code
  expect watcher.stderr().contains(message)
  expect read_file("published") == adopted
}

test "case 7: a mistake in the preview's options is refused" with scenarios {
  with_machine(() => {
    expect_refused("--preview out/p", 2, "--preview can't be inside the tree")
    expect_refused("--preview {each("diff", "./diff")}", 2, "--preview can't be the diff file")
    expect_refused("--preview published", 2, "--preview can't be the manifest")
    expect_refused("--preview preview --every 0s", 2, "has to be more than 0s")
    expect_refused("--every 1s", 2, "--every needs --preview")
  })
}

test "case 8: a file at --preview that isn't a preview is left alone" with scenarios {
  with_machine(() => {
    text = each("busy week\n", "changed {v2} app\n", "busy\nmy notes\n", "busy", "busy\nquiet\n")
    write_file("preview", text)
    expect_refused("--preview preview", 2, "the file at --preview isn't a preview")
    expect read_file("preview") == text
  })
}

test "case 8: a link, a folder or a device at --preview is left alone" with scenarios {
  with_machine(() => {
    write_file("earlier", "quiet\n")
    on_machine(() => {
      file_details.make_symlink("earlier", "link")
      io.make_folders("folder")
    })

    expect_refused("--preview {each("link", "folder", "/dev/null")}", 1, "a device")
    expect stat("link")?.kind == :link and stat("folder")?.kind == :folder
    expect read_file("earlier") == "quiet\n"
  })
}

test "case 8: an earlier preview may be empty or unsorted, or have temporary paths" with scenarios {
  with_machine(() => {
    write_file("preview", each("busy\npending z.tmp\nchanged {v2} app\n", "", "quiet\n"))
    watcher = start_command(with_preview)
    wait(100ms)
    expect read_file("preview") is none
    wait(1s)
    expect watcher.exit_code() is none and read_file("preview") == "quiet\n"
  })
}

test "a run that gives up as it starts leaves neither an earlier diff nor a preview"
    with scenarios {
  with_machine(() => {
    refused = each("diff", "preview", "published")
    write_file("diff", "changed {v2} app\n")
    write_file("preview", "busy\n")
    write_file(refused, "junk\n")
    expect start_command(with_preview).wait_for_exit(2s)
      == if refused == "published" { 1 } else { 2 }
    for name in ["diff", "preview"] {
      expect read_file(name) == if name == refused { "junk\n" } else { none }
    }
  })
}

test "a preview that can't be written the first time ends the watcher" with scenarios {
  with_machine(() => {
    expect_refused("--preview typo/preview", 1, "no such file or folder")
    expect read_file("diff") is none
  })
}

test "a watcher that's stopped or gives up leaves no preview" with scenarios {
  with_machine(() => {
    watcher = start_watching()
    if each(true, false) {
      watcher.signal(each(:term, :int, :hup))
    } else {
      main_host().edit_disk(disk => { disk.max_watches = 1 })
      write_file("out/second/file", "")
    }

    expect watcher.wait_for_exit(2s) is not none
    expect read_file("preview") is none and read_file("diff") is none
  })
}

test "a quiet preview is put back if it's disturbed, or once it can be written" with scenarios {
  with_machine(() => {
    watcher = start_watching()
    if each(true, false) { remove_file("preview") } else { write_file("preview", "junk") }
    wait(300ms)
    expect read_file("preview") == "quiet\n"
    expect watcher.stderr().contains("something else has changed the preview file")

    write_file("out/app", "v2\n")
    main_host().edit_disk(disk => { disk.free_bytes = 0 })
    wait(2s)
    expect read_file("preview") is none

    main_host().edit_disk(disk => { disk.free_bytes = 1_000_000 })
    wait(6s)
    expect read_file("preview") == "quiet\nchanged {v2} app\n"
  })
}
