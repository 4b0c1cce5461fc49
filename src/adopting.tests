// These tests check when the tree is adopted, and what the diff does while that waits.
import file_details
import io
import server/scenarios {
  HostProcess, main_host, read_file, remove_file, start_command, wait, write_file,
}
import ./machine {
  Machine, app_and_library, app_changed, expect_polled_files, line, on_machine, one_file, options,
  settle, start_watching, v1, v2, with_machine,
}
import ./model { Edit, Noise, Patterns, apply_diff, make_noise, overflow, perform, plain_manifest }

test "adopt waits until the tree is quiet" with scenarios {
  with_machine(app_and_library, () => {
    adoption = start_command("adopt {options} --quiet 1s")
    for version in 2..=9 {
      wait(900ms)
      write_file("out/app", "v{version}")
    }

    expect adoption.wait_for_exit(2s) == 0
    expect read_file("published") == line("app", "v9") + line("lib/core.so", "core")
  })
}

test "SIGUSR1 adopts the tree once it's quiet" with scenarios {
  with_machine(app_and_library, () => {
    watcher = start_watching()
    before = read_file("published")
    write_file("out/next.tmp", "half")
    watcher.signal(:usr1)
    for version in 2..=9 {
      write_file("out/app", "v{version}")
      wait(900ms)
      expect read_file("published") == before
    }

    settle()
    adopted = line("app", "v9") + line("lib/core.so", "core")
    expect read_file("published") == adopted and read_file("diff") == ""
    expect watcher.stderr().contains("adopted the tree as the manifest files=2")

    write_file("out/app", "v10")
    settle()
    expect read_file("published") == adopted and read_file("diff") == "changed {line("app", "v10")}"
  })
}

test "repeated signals lead to one adoption, a quiet interval after the last" with scenarios {
  with_machine(one_file, () => {
    write_file("out/app", "v2\n")
    watcher = start_watching("{options} --quiet 2s --preview preview", app_changed, startup: 4s)
    for _ in 0..3 {
      watcher.signal(:usr1)
      wait(1s)
    }

    expect read_file("published") == "{v1} app\n" and read_file("diff") == app_changed

    wait(3s)
    expect read_file("published") == "{v2} app\n"
    expect_polled_files("")
    expect watcher.stderr().count("adopted the tree") == 1 and restarts(watcher) == 0
  })
}

test "a tree that's missing or unreadable isn't adopted, then or later" with scenarios {
  with_machine(app_and_library, () => {
    watcher = start_watching()
    before = read_file("published")
    is_missing = each(true, false)
    on_machine(() => if is_missing {
      io.remove_tree("out")
    } else {
      file_details.chmod("out/app", 0)
    })

    watcher.signal(:usr1)
    settle()
    expect watcher.stderr().contains("couldn't adopt the tree")

    on_machine(() => io.remove_tree("out"))
    write_file("out/app", "v1")
    settle()
    expect read_file("published") == before
    expect read_file("diff") == "removed {line("lib/core.so", "core")}"
  })
}

// It takes over two seconds to read this many files.
const image_count = 600
const many_images = machine_with_images(image_count)
const images = manifest_of_images(image_count)

fn image_names(count: Size) -> List<Text> {
  List.filled_by(count, number => "image-{number.zero_pad(3)}")
}

fn manifest_of_images(count: Size) -> Text {
  image_names(count).map(name => line(name, "0")).join("")
}

fn machine_with_images(count: Size) -> Machine {
  var files: List<(Text, Text)> = [("published", manifest_of_images(count))]
  for name in image_names(count) { files.push(("out/{name}", "0")) }
  Machine { files, age: 1m }
}

// Finishes five files, 1.5 seconds apart. A second after each, `check` gets its number.
fn build_slowly(check: fn(Int)) {
  for number in 1..=5 {
    write_file("out/{number}.o", "v1\n")
    wait(1s)
    check(number)
    wait(500ms)
  }
}

// The lines for that many of the slow build's files.
fn objects(count: Int, prefix: Str = "", stem: Str = "") -> Text {
  List.filled_by(count, index => "{prefix}{v1} {stem}{index + 1}.o\n").join("")
}

fn expect_adopted(manifest: Str) {
  wait(3s)
  expect read_file("published") == manifest and read_file("diff") == ""
}

fn restarts(process: HostProcess) -> Int { process.stderr().count("starting the adoption again") }

test "the diff follows a slow build while an adoption waits" with scenarios {
  with_machine(many_images, () => {
    watcher = start_watching(options, startup: 4s)
    watcher.signal(:usr1)
    build_slowly(number => {
      expect read_file("diff") == objects(number, "added ")
      expect watcher.stdout().contains("+ {number}.o (3 bytes)")
      expect read_file("published") == images
      expect restarts(watcher) == number - 1  // Nothing had been read before the first file.
    })

    expect_adopted(objects(5) + images)
    expect restarts(watcher) == 4
  })
}

test "the preview follows a slow build while an adoption waits" with scenarios {
  with_machine(many_images, () => {
    watcher = start_watching("{options} --preview preview", startup: 4s)
    watcher.signal(:usr1)
    build_slowly(number => {
      expect read_file("preview") == "quiet\n" + objects(number, "added ")
      expect read_file("published") == images
    })

    expect_adopted(objects(5) + images)
    expect read_file("preview") == "quiet\n"
  })
}

test "an adoption doesn't hold back a watcher's first diff" with scenarios {
  with_machine(many_images, () => {
    watcher = start_command("watch {options} --diff diff {each("", "--preview preview")}")
    wait(200ms)
    watcher.signal(:usr1)

    // The first scan ends in time for that file, as it does without the signal.
    (delay, first) = each((0s, 3), (600ms, 2))
    wait(delay)
    build_slowly(number => if number >= first {
      expect read_file("diff") == objects(number, "added ")
    })

    expect_adopted(objects(5) + images)
  })
}

// Like a write through a memory map, this leaves no event and no new times.
fn write_mapped(content: Str) {
  main_host().edit_disk(disk => { disk.files["out/db"] = content.bytes })
}

test "the adoption has what a mapped file held after the last burst" with scenarios {
  with_machine(many_images, () => {
    write_file("out/db", "AAAA")
    write_file("published", line("db", "AAAA") + images)
    watcher = start_watching(options, startup: 4s)
    write_mapped("BBAA")
    watcher.signal(:usr1)
    build_slowly(number => if number == 4 { write_mapped("BBCC") })
    db = "9df0db88c0c7dd430a8912e7105edf0572d99624c9769d110130e2293c79039d 4 db\n"
    expect_adopted(objects(5) + db + images)

    // The diff doesn't go back to what it had read before.
    write_file("out/6.o", "v1\n")
    wait(1s)
    expect read_file("diff") == "added {v1} 6.o\n"
  })
}

test "adopt says each time that it starts again" with scenarios {
  with_machine(many_images, () => {
    adoption = start_command("adopt {options}")
    build_slowly(number => { expect restarts(adoption) == number - 1 })
    expect adoption.wait_for_exit(3s) == 0 and restarts(adoption) == 4
    expect read_file("published") == objects(5) + images

    undisturbed = start_command("adopt {options}")
    expect undisturbed.wait_for_exit(3200ms) == 0 and restarts(undisturbed) == 0
  })
}

test "an adoption says once that it starts again, even if the tree then stays busy" with scenarios {
  with_machine(many_images, () => {
    adoption = start_command("adopt {options}")
    wait(1s)
    for number in 0..30 {
      write_file("out/log", "line {number}")
      wait(300ms)
      expect restarts(adoption) == 1
    }
  })
}

test "temporary files don't make an adoption wait for a second reading" with scenarios {
  with_machine(many_images, () => {
    remove_file("published")
    all_added = images.lines().map(listed => "added {listed}\n").join("")
    watcher = start_watching(options, all_added, startup: 4s)
    watcher.signal(:usr1)
    churn(3500ms)
    expect read_file("published") == images and restarts(watcher) == 0
  })
}

// Waits, while a temporary file comes and goes every 50 ms.
fn churn(time: Duration) {
  start = Clock.monotonic()
  while Clock.monotonic() - start < time {
    write_file("out/x.tmp", "half")
    remove_file("out/x.tmp")
    wait(50ms)
  }
}

test "the diff follows a slow build among temporary files that come and go" with scenarios {
  with_machine(many_images, () => {
    watcher = start_watching("{options} {each("", "--preview preview")}", startup: 4s)
    watcher.signal(:usr1)
    for number in 1..=5 {
      // There's only one event, and a scan comes to this file last.
      write_file("out/next.tmp", "v1\n")
      on_machine(() => io.rename("out/next.tmp", "out/z{number}.o"))
      churn(1s)
      expect read_file("diff") == objects(number, "added ", "z")
      churn(500ms)
    }

    churn(2s)
    expect read_file("published") == images + objects(5, stem: "z")
  })
}

// An edit, and what's done in the pause after it.
type Turn { change: Edit, noise: Noise, is_signaled: Bool, pause: Ticks }
type Turns = List<Turn> where it.size <= 5
type Ticks = Int where 0 <= it <= 9  // of 50 ms each

test "whatever a build does, a waiting adoption leaves the diff as it is without the signal" (
  patterns: Patterns,
  has_preview: Bool,
  turns: Turns,
) with scenarios {
  set_time_limit(120s)
  with_machine(machine_with_images(image_count / 2), () => {
    before = read_file("published")
    shared_options = "watch {patterns.arguments(200ms)}"
    preview = if has_preview { "--preview preview" } else { "" }
    watcher = start_command("{shared_options} --diff diff {preview}")
    _ = start_command("{shared_options} --diff unsignaled")
    wait(3s)
    watcher.signal(:usr1)
    for number, turn in turns {
      perform(watcher, turn.change)
      if turn.change is :clean {
        // A new top folder is found by polling, so either watcher may find it first.
        on_machine(() => io.make_folders("out"))
        wait(250ms)
      }

      write_file("out/log", "turn {number}")  // So the burst has an event, whatever the edit was.
      wait(150ms)
      if turn.is_signaled { watcher.signal(:usr1) }
      wait(170ms)
      if read_file("published") != before { break }  // The build has removed the images.

      expected = read_file("unsignaled") else panic("no diff")
      expect read_file("diff") == expected
      if has_preview { expect read_file("preview") == "quiet\n{expected}" }

      // Lost events take a whole reading with or without the signal, and have a test below.
      if turn.noise is not :overflow { make_noise(watcher, turn.noise) }
      wait(50ms * turn.pause)
    }

    wait(3s)
    expect read_file("published") != before or turns.is_empty()
    expect apply_diff() == plain_manifest(patterns)
  })
}

test "signals that keep coming don't hold the diff back" with scenarios {
  with_machine(machine_with_images(1), () => {
    watcher = start_watching(options, startup: 4s)
    write_file("out/1.o", "v1\n")
    for _ in 0..3 {
      watcher.signal(:usr1)
      wait(200ms)
    }

    expect read_file("diff") == objects(1, "added ")
  })
}

test "a signal doesn't put off the scan for a write through a temporary hard link" with scenarios {
  with_machine(many_images, () => {
    write_file("out/b.tmp", "v1")
    on_machine(() => file_details.make_hard_link("out/b.tmp", "out/app"))
    write_file("published", line("app", "v1") + images)
    watcher = start_watching(options, startup: 4s)
    write_file("out/b.tmp", "v2")
    wait(100ms)
    watcher.signal(:usr1)
    wait(500ms)
    expect read_file("diff") == "changed {line("app", "v2")}"
  })
}

// Ways to change `app` with no event for that name, and how long after the signal its line is due.
table Unnamed | due: Duration {
  hard_link   | 3200ms
  link_target | 3200ms
  events_lost | 5700ms  // the diff has to read every file too
}

test "a change that no event names only waits for the adoption's reading to end" with scenarios {
  with_machine(many_images, () => {
    way = each(Unnamed.all)
    write_file("out/b.tmp", "v1")
    on_machine(() => match way {
      :hard_link => file_details.make_hard_link("out/b.tmp", "out/app")
      :link_target => file_details.make_symlink("b.tmp", "out/app")
      :events_lost => io.rename("out/b.tmp", "out/app")
    })

    write_file("published", line("app", "v1") + images)
    watcher = start_watching("{options} --follow-links", startup: 4s)
    watcher.signal(:usr1)
    delay = each(1s, 2s)
    wait(delay)
    if way is :events_lost {
      overflow(watcher, [:write(:app, :v2)])
    } else {
      write_file("out/b.tmp", "v2")
    }

    wait(way.due - delay)
    expect read_file("diff") == "changed {line("app", "v2")}"
    expect_adopted(line("app", "v2") + images)
    expect restarts(watcher) == 1
  })
}

test "the diff gets its turn while events keep being lost and a file keeps changing"
    with scenarios {
  with_machine(many_images, () => {
    write_file("out/app", "v1")
    write_file("published", line("app", "v1") + images)
    watcher = start_watching(options, startup: 4s)
    watcher.signal(:usr1)
    for _ in 0..6 {
      wait(2s)
      overflow(watcher, [:write(:app, :v2)])
    }

    expect read_file("diff") == "changed {line("app", "v2")}"
  })
}
