// These tests run `watch --preview` on a simulated machine.
import file_details
import io
import sim
import server/scenarios { main_host, read_file, remove_file, start_command, wait, write_file }
import ./machine {
  keep_busy, line, on_machine, options, previews_while_busy, start_watching, stat, stop_watching,
  two_old_files, v1, v2, with_machine,
}
import ./model {
  Edit, Patterns, Step, apply, apply_diff, first_links, make_unheard, overflow, path_in, perform,
  plain_manifest, reset_tree,
}
import ./pauses { at_each_file_operation }

const adopted = "{v1} app\n{v1} old\n"

const with_preview = "watch {options} --diff diff --preview preview"
const quick_looks = "{options} --preview preview --every 200ms"

test "a quiet preview has the diff's lines, and temporary files leave it alone" with scenarios {
  with_machine(two_old_files, () => {
    watcher = start_watching(quick_looks)
    write_file("out/app", "v2\n")
    wait(1s)
    expect read_file("preview") == "quiet\nchanged {v2} app\n"
    expect read_file("diff") == "changed {v2} app\n"

    (file, screen) = (stat("preview"), watcher.stdout())
    for _ in 0..40 {
      write_file("out/x.tmp", "half")
      remove_file("out/x.tmp")
      wait(50ms)
    }

    wait(2s)
    expect stat("preview") == file and watcher.stdout() == screen
  })
}

test "finished files show while another is busy" with scenarios {
  with_machine(two_old_files, () => {
    watcher = start_watching(quick_looks)
    keep_busy(100ms)
    write_file("out/app", "v2\n")
    write_file("out/new.tmp", "v1\n")
    on_machine(() => io.rename("out/new.tmp", "out/new"))
    remove_file("out/old")
    write_file("out/x.tmp", "half")
    keep_busy(750ms)
    expect read_file("preview")
      == "busy\nchanged {v2} app\npending log\nadded {v1} new\nremoved {v1} old\n"
    expect read_file("diff") == ""
    expect watcher.stdout().lines()[2..] == [
      "busy: 0 added, 0 removed, 0 changed, 4 pending",
      "busy: 1 added, 1 removed, 1 changed, 1 pending",
    ]

    remove_file("out/log")
    wait(1s)
    lines = "changed {v2} app\nadded {v1} new\nremoved {v1} old\n"
    expect read_file("preview") == "quiet\n{lines}" and read_file("diff") == lines
  })
}

test "a path is pending for the quiet interval, whatever it holds" with scenarios {
  with_machine(two_old_files, () => {
    _ = start_watching("{quick_looks} --quiet 3s", startup: 4s)
    remove_file("out/old")
    write_file("out/app", "v1\n")
    write_file("out/a\nb", "v1\n")
    var seen = previews_while_busy(1s)
    expect read_file("preview") == "busy\npending a%0Ab\npending app\npending log\npending old\n"

    write_file("out/old", "v1\n")
    seen.append(previews_while_busy(5s))
    expect read_file("preview") == "busy\nadded {v1} a%0Ab\npending log\n"
    expect seen.all(text => text is some(lines) and not lines.contains("removed"))
  })
}

fn publish(text: Str) { on_machine(() => io.save("published", text)) }

test "it starts in the middle of a build, and follows the manifest" with scenarios {
  with_machine(two_old_files, () => {
    write_file("out/app", "v2\n")
    keep_busy(100ms)
    watcher = start_command("{with_preview} --every 200ms")
    keep_busy(750ms)
    expect read_file("preview") == "busy\nchanged {v2} app\npending log\n"
    expect read_file("diff") is none

    publish("junk\n")
    keep_busy(300ms)
    expect read_file("preview") is none

    replacement = "{v2} app\n{v1} old\n"
    publish(replacement)
    keep_busy(300ms)
    expect read_file("preview") == "busy\npending log\n"

    watcher.signal(:usr1)
    expect previews_while_busy(2s) == ["busy\npending log\n"]
      and read_file("published") == replacement

    wait(1s)
    log = read_file("out/log") else panic("no log")
    expect read_file("published") == "{v2} app\n{line("log", log)}{v1} old\n"
    expect read_file("diff") == "" and read_file("preview") == "quiet\n"
  })
}

test "a busy preview is left alone, put back, and removed at the end" with scenarios {
  with_machine(two_old_files, () => {
    watcher = start_watching(quick_looks)
    keep_busy(1s)
    (file, screen) = (stat("preview"), watcher.stdout())
    expect previews_while_busy(2s) == ["busy\npending log\n"] and stat("preview") == file

    remove_file("preview")
    keep_busy(300ms)
    expect read_file("preview") == "busy\npending log\n" and watcher.stdout() == screen

    stop_watching(watcher)
    expect read_file("preview") is none and read_file("diff") is none
  })
}

test "the terminal says once when a busy tree has gone quiet with the same diff" with scenarios {
  with_machine(two_old_files, () => {
    watcher = start_watching(quick_looks)
    is_kept = each(false, true)
    for _ in 0..2 {
      before = watcher.stdout()
      while watcher.stdout() == before { keep_busy(50ms) }
      if not is_kept { remove_file("out/log") }
      wait(2s)
      screen = watcher.stdout()
      if is_kept {
        expect screen.ends_with("1 added, 0 removed, 0 changed\n\n")
          and not screen.contains("quiet:")
      } else {
        expect screen[before.size..].lines() == [
          "busy: 0 added, 0 removed, 0 changed, 1 pending",
          "busy: 0 added, 0 removed, 0 changed, 0 pending",
          "quiet: the diff is as before",
        ]
      }

      remove_file("preview")  // So that the quiet preview is shown again.
      wait(2s)
      expect watcher.stdout() == screen
    }
  })
}

test "by default, a busy tree is looked at every two seconds" with scenarios {
  sim.set_max_delay(0ms)
  with_machine(two_old_files, () => {
    _ = start_command(with_preview)
    wait(1m)
    remove_file("out/old")
    expect previews_while_busy(1950ms) == ["quiet\n"]
    keep_busy(100ms)
    first = "busy\npending log\nremoved {v1} old\n"
    expect read_file("preview") == first

    write_file("out/app", "v2\n")
    expect previews_while_busy(1900ms) == [first]
    keep_busy(150ms)
    expect read_file("preview") == "busy\nchanged {v2} app\npending log\nremoved {v1} old\n"
  })
}

fn resume_log() {
  on_machine(() => io.make_folders("out"))
  keep_busy(50ms)
}

type Steps = List<Step> where it.size <= 12

// The log is pending, and the other lines lead from the manifest to the tree's other files.
fn expect_all_but_the_log(patterns: Patterns) {
  text = read_file("preview") else panic("no preview")
  expect text.starts_with("busy\n") and text.count("pending log\n") == 1
  others = plain_manifest(patterns).lines().filter(listed => path_in(listed) != "log")
  expect apply(text.trim_prefix("busy\n").replace("pending log\n", "")).lines() == others
}

test "whatever a build does while the log is busy, the preview comes to have it" (
  patterns: Patterns,
  steps: Steps,
) with scenarios {
  set_time_limit(120s)
  with_machine(two_old_files, () => {
    watcher =
      start_command("watch {patterns.arguments()} --diff diff --preview preview --every 200ms")
    keep_busy(100ms)
    for step in steps + [:check] {
      match step {
        :build(change) => perform(watcher, change)
        // Edits take time, and the log mustn't fall quiet meanwhile.
        :overflow(changes) => for batch in changes.chunks(8) {
          overflow(watcher, batch)
          resume_log()
        }
        :pause => keep_busy(600ms)
        :adopt => watcher.signal(:usr1)
        :check => {
          keep_busy(2s)
          expect_all_but_the_log(patterns)
        }
      }

      resume_log()
    }

    expect read_file("diff") is none and read_file("published") == adopted
    wait(3s)
    expect apply_diff() == plain_manifest(patterns)
    expect read_file("preview") == "quiet\n{read_file("diff") else panic("no diff")}"
    expect read_file("published")
      == if steps.has(:adopt) { plain_manifest(patterns) } else { adopted }
  })
}

// The tree's manifest from one edit to the next. The times err on the long side.
type Period { from: MonotonicTime, to: MonotonicTime?, files: Text }

fn line_for(path: Str, manifest: Str) -> Text? {
  manifest.lines().first_where(listed => path_in(listed) == path).map(listed => "{listed}")
}

// Whether the path had this line, or none, for that long and until the last half second.
fn was_held(history: [Period], path: Str, listed: Text?, time: Duration) -> Bool {
  now = Clock.monotonic()
  history.chunks_by(period => line_for(path, period.files) == listed).any(run => {
    end = run[run.size - 1].to else now
    line_for(path, run[0].files) == listed and end - run[0].from >= time and now - end < 500ms
  })
}

fn expect_no_guess(text: Str, history: [Period]) {
  var shown = Set<Text>()
  for verdict in text.lines()[1..] {
    (word, some(rest)) = verdict.cut(' ') else panic("no word")
    path = if word == "pending" { rest } else { path_in(rest) }
    expect shown.add(path) and not path.contains(".tmp")
    if word is "added" | "changed" { expect was_held(history, path, rest, 1s) }
    if word == "removed" { expect was_held(history, path, none, 1s) }
  }

  for listed in (adopted + history[history.size - 1].files).lines() {
    path = path_in(listed)
    expect shown.has(path) or was_held(history, path, line_for(path, adopted), 0s)
  }
}

type Ticks = Int where 0 <= it <= 15
type TimedEdits = List<(Edit, Ticks)> where it.size <= 12

test "at no time does a preview guess" (edits: TimedEdits) with scenarios {
  set_time_limit(120s)
  expect_no_guesses(:by_name, edits)
}

test "nor does it guess about symbolic links" (edits: TimedEdits) with scenarios {
  set_time_limit(120s)
  expect_no_guesses(:with_links, first_links.map(change => (change, Ticks(3))) + edits)
}

fn expect_no_guesses(patterns: Patterns, edits: [(Edit, Ticks)]) {
  with_machine(two_old_files, () => {
    var history = [Period { from: Clock.monotonic(), to: none, files: adopted }].list()
    watcher = start_watching("{quick_looks} --quiet 1s {patterns.options}")
    for (change, ticks) in edits {
      from = Clock.monotonic()
      perform(watcher, change)
      history[history.size - 1].to = Clock.monotonic()
      history.push(Period { from, to: none, files: plain_manifest(patterns) })
      for _ in 0..ticks {
        // A folder keeps the tree busy, and has no line.
        on_machine(() => {
          io.make_folders("out/noise")
          io.remove("out/noise")
        })

        wait(100ms)
        expect_no_guess(read_file("preview") else panic("no preview"), history)
      }
    }
  })
}

type FewEdits = List<Edit> where it.size <= 4

test "whatever a build does during a look, a finished file keeps its line" (changes: FewEdits)
    with scenarios {
  set_time_limit(120s)
  edit_during_each_look(:by_name, changes)
}

test "a file or a folder that goes or is replaced during a look holds back no other"
    with scenarios {
  edit_during_each_look(
    :by_name,
    each(
      [Edit.remove(:app), Edit.remove(:a)],
      [Edit.write(:app, :longer), Edit.write(:in_a, :v2)],
      [Edit.remove(:a), Edit.rename(:lib, :a)],
      [Edit.remove(:a), Edit.write(:a, :v1)],
      [Edit.remove(:lib), Edit.point(:lib, :temp_x)],
      [Edit.remove(:app), Edit.rename(:lib, :app)],
    ),
  )
}

test "a link's way that changes during a look holds back no other" with scenarios {
  edit_during_each_look(
    :with_links,
    each(
      [Edit.remove(:temp)],
      [Edit.write(:in_temp, :longer)],
      [Edit.point(:in_temp, :absolute)],
      [Edit.remove(:app), Edit.write(:app, :v2)],
      [Edit.remove(:temp), Edit.point(:temp, :a)],
      [Edit.remove(:in_temp), Edit.rename(:a, :in_temp)],
    ),
  )
}

// Makes the edits, with no events, at each point of a watcher's first look.
fn edit_during_each_look(patterns: Patterns, changes: [Edit]) {
  within_tree = changes.filter(change => change != :clean)
  with_machine(two_old_files, () => at_each_file_operation((edit pause) => {
    reset_tree(patterns)
    write_file("out/zip", "finished")
    wait(2m)
    before = plain_manifest(patterns)
    write_file("out/log", "line")
    watcher = start_command("{with_preview} --quiet 1m --every 1m {patterns.options}")
    pause.interrupt(() => wait(200ms), () => make_unheard(within_tree, () => {}))

    wait(200ms)
    text = read_file("preview") else panic("no preview")
    expect text.contains("pending log\n") and text.ends_with("added {line("zip", "finished")}")

    // A folder's move may give a file that was already there another path.
    for verdict in text.lines()[1..].filter(verdict => not verdict.starts_with("pending ")) {
      expect verdict.split(' ').list() is ["added" | "changed", digest, ..]
        and before.contains(digest)
    }

    stop_watching(watcher)
  }))
}

test "a file that can't be read takes a busy preview away, once it's no longer pending"
    with scenarios {
  with_machine(two_old_files, () => {
    _ = start_watching(quick_looks)
    on_machine(() => file_details.chmod("out/app", 0))
    keep_busy(400ms)
    expect read_file("preview") == "busy\npending app\npending log\n"
    keep_busy(1s)
    expect read_file("preview") is none and read_file("diff") == ""

    on_machine(() => file_details.chmod("out/app", 0o644))
    keep_busy(1s)
    expect read_file("preview") == "busy\npending log\n"
  })
}

test "looks don't put off the retry of a diff that couldn't be written" with scenarios {
  with_machine(two_old_files, () => {
    _ = start_watching(quick_looks)
    main_host().edit_disk(disk => { disk.free_bytes = 0 })
    remove_file("out/old")
    wait(1s)
    expect read_file("diff") is none

    main_host().edit_disk(disk => { disk.free_bytes = 1_000_000 })
    keep_busy(6s)
    expect read_file("diff") == "removed {v1} old\n"
  })
}

test "with a clock that's wrong, a file is still pending for one quiet interval" with scenarios {
  with_machine(two_old_files, () => {
    write_file("out/app", "v2\n")
    main_host().move_clock(-24h)
    _ = start_command("{with_preview} --every 200ms")
    expect previews_while_busy(450ms).all(seen => not (seen else "").contains("changed"))
    keep_busy(500ms)
    expect read_file("preview") == "busy\nchanged {v2} app\npending log\n"
  })
}
