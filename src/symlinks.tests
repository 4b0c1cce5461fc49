// These tests run the real main with --follow-links.
import file_details
import io
import server/scenarios { read_file, remove_file, run_command, wait, write_file }
import ./machine {
  Machine, keep_busy, on_machine, options, point, settle, start_watching, stop_watching, v1, v2,
  with_machine,
}
import ./model { overflow }

const libraries = "{v1} libz.so.1\n{v2} libz.so.2\n"
const adopted = "{v1} libz.so\n{libraries}"

const with_links = "{options} --follow-links"

const linked_library = Machine {
  files: [("out/libz.so.1", "v1\n"), ("out/libz.so.2", "v2\n"), ("published", adopted)],
  links: [("libz.so", "libz.so.1")],
  age: 1m,
}

fn link(path: Str, target: Str) { on_machine(() => point(path, target)) }

fn adopt(arguments: Str = with_links) -> Text? {
  expect run_command("adopt {arguments}").exit_code == 0
  read_file("published")
}

fn settled_diff() -> Text? {
  settle()
  read_file("diff")
}

test "a link is only listed with --follow-links" with scenarios {
  with_machine(linked_library, () => {
    expect adopt(options) == libraries
    expect adopt() == adopted
  })
}

test "the diff follows a link that's pointed elsewhere, removed and replaced" with scenarios {
  with_machine(linked_library, () => {
    watcher = start_watching(with_links)
    link("libz.so", "libz.so.2")
    expect settled_diff() == "changed {v2} libz.so\n"
    expect watcher.stdout().lines().has("~ libz.so (3 -> 3 bytes)")

    on_machine(() => io.remove("out/libz.so"))
    expect settled_diff() == "removed {v1} libz.so\n"
    write_file("out/libz.so", "v1\n")
    expect settled_diff() == ""
  })
}

test "a way may go through several links, but nothing is listed below one" with scenarios {
  with_machine(linked_library, () => {
    write_file("out/v/2/tool", "v2\n")
    link("bin/z", "../libz.so")
    link("current", "v/2")
    link("tool", "current/tool")
    expect adopt() == "{v1} bin/z\n{adopted}{v2} tool\n{v2} v/2/tool\n"
  })
}

test "a link that leads to no file, or not within the tree, is left out" with scenarios {
  with_machine(linked_library, () => {
    write_file("secret", "secret")
    on_machine(() => file_details.make_pipe("out/pipe", 0o644))
    for (path, target) in [
      ("gone", "nothing"),
      ("a", "b"),
      ("b", "a"),
      ("here", "."),
      ("p", "pipe"),
      ("out", "../secret"),
      ("back", "../out/libz.so.1"),
      ("abs", "/here/out/libz.so.1"),
      ("via", "abs"),
    ] {
      link(path, target)
    }

    remove_file("published")
    expect adopt() == adopted
  })
}

test "a manifest doesn't record the option" with scenarios {
  with_machine(linked_library, () => {
    _ = adopt(options)
    watcher = start_watching(with_links, first_diff: "added {v1} libz.so\n")
    watcher.signal(:usr1)
    expect settled_diff() == "" and read_file("published") == adopted

    stop_watching(watcher)
    _ = start_watching(options, first_diff: "removed {v1} libz.so\n")
  })
}

test "a link changes with its file, and not when it's pointed at the same content" with scenarios {
  with_machine(linked_library, () => {
    _ = start_watching(with_links)
    write_file("out/libz.so.1", "v2\n")
    expect settled_diff() == "changed {v2} libz.so\nchanged {v2} libz.so.1\n"
    remove_file("out/libz.so.1")
    expect settled_diff() == "removed {v1} libz.so\nremoved {v1} libz.so.1\n"
    write_file("out/libz.so.2", "v1\n")
    link("libz.so", "libz.so.2")
    expect settled_diff() == "removed {v1} libz.so.1\nchanged {v1} libz.so.2\n"
  })
}

test "a link with a temporary name isn't listed" with scenarios {
  with_machine(linked_library, () => {
    link("next.tmp", "libz.so.2")
    link("stage.tmp/next", "../libz.so.2")
    expect adopt() == adopted
  })
}

test "a link follows a temporary file, from before it's made until it has gone" with scenarios {
  with_machine(linked_library, () => {
    target = each("z.tmp", "stage.tmp/z")
    link("z", target)
    _ = start_watching(with_links)
    write_file("out/{target}", "v1\n")
    expect settled_diff() == "added {v1} z\n"
    write_file("out/{target}", "v2\n")
    expect settled_diff() == "added {v2} z\n"
    remove_file("out/{target}")
    expect settled_diff() == ""
  })
}

test "a link follows a temporary link on its way" with scenarios {
  with_machine(linked_library, () => {
    link("z", "next.tmp")
    _ = start_watching(with_links)
    link("next.tmp", "libz.so.1")
    expect settled_diff() == "added {v1} z\n"
  })
}

test "changes to a linked temporary file hold the diff back, until the link has gone"
    with scenarios {
  with_machine(linked_library, () => {
    link("z", "z.tmp")
    _ = start_watching(with_links)
    write_file("out/new", "v1\n")
    is_removed = each(false, true)
    for turn in 0..10 {
      write_file("out/z.tmp", "{turn}")
      if is_removed { remove_file("out/z.tmp") }
      wait(400ms)
      expect read_file("diff") == ""
    }

    on_machine(() => io.remove("out/z"))
    for turn in 0..10 {
      write_file("out/z.tmp", "{turn}")
      wait(200ms)
    }

    expect read_file("diff") == "added {v1} new\n"
  })
}

const with_preview = "{with_links} --preview preview --every 200ms"

fn busy_preview_after(time: Duration) -> Text? {
  keep_busy(time)
  read_file("preview")
}

test "the terminal says when the diff is as before, with links too" with scenarios {
  with_machine(linked_library, () => {
    watcher = start_watching(with_preview)
    while not watcher.stdout().contains("busy:") { keep_busy(50ms) }
    is_kept = each(false, true)
    if not is_kept { remove_file("out/log") }
    wait(1s)
    screen = watcher.stdout()
    expect screen.ends_with("\nquiet: the diff is as before\n") == not is_kept
    expect screen.contains("+ log") == is_kept
      and screen.count("quiet:") == if is_kept { 0 } else { 1 }
    wait(2s)
    expect watcher.stdout() == screen
  })
}

test "a link is pending while its file is, and holds back no other" with scenarios {
  with_machine(linked_library, () => {
    _ = start_watching(with_preview)
    link("latest", "log")
    link("libz.so", "libz.so.2")
    expect busy_preview_after(400ms) == "busy\npending latest\npending libz.so\npending log\n"
    expect busy_preview_after(1s) == "busy\npending latest\nchanged {v2} libz.so\npending log\n"
  })
}

test "a link is pending once a link on its way is pointed elsewhere, even unheard" with scenarios {
  with_machine(linked_library, () => {
    write_file("out/1/tool", "v1\n")
    write_file("out/2/tool", "v2\n")
    current = each("current", "current.tmp")
    link(current, "1")
    link("tool", "{current}/tool")
    _ = adopt()
    watcher = start_watching(with_preview)
    keep_busy(1s)
    if each(true, false) {
      link(current, "2")
    } else {
      watcher.signal(:stop)
      link(current, "2")
      overflow(watcher, [])
    }

    expect busy_preview_after(400ms) == "busy\npending log\npending tool\n"
    expect busy_preview_after(1s) == "busy\npending log\nchanged {v2} tool\n"
  })
}

test "a link is pending once a temporary folder on its way has come or gone" with scenarios {
  with_machine(linked_library, () => {
    write_file("out/next.tmp/z", "v2\n")
    link("libz.so", "stage.tmp/z")
    _ = start_watching("{with_preview} --quiet 1s", first_diff: "removed {v1} libz.so\n")
    on_machine(() => io.rename("out/next.tmp", "out/stage.tmp"))
    wait(400ms)
    expect read_file("preview") == "busy\npending libz.so\n"
    expect busy_preview_after(1s) == "busy\nchanged {v2} libz.so\npending log\n"

    on_machine(() => io.rename("out/stage.tmp", "out/next.tmp"))
    expect busy_preview_after(900ms) == "busy\npending libz.so\npending log\n"
    expect busy_preview_after(1s) == "busy\nremoved {v1} libz.so\npending log\n"
  })
}

test "a link whose temporary file can't be read isn't taken for a missing one" with scenarios {
  with_machine(linked_library, () => {
    write_file("out/stage.tmp/z", "v1\n")
    link("libz.so", "stage.tmp/z")
    _ = start_watching(with_preview)
    path: Path = each("out/stage.tmp", "out/stage.tmp/z")
    on_machine(() => file_details.chmod(path, 0))
    expect busy_preview_after(1s) is none and settled_diff() is none

    remove_file("out/log")
    on_machine(() => file_details.chmod(path, 0o755))
    expect settled_diff() == "" and read_file("preview") == "quiet\n"
  })
}
