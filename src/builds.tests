// These tests take a watcher through builds, and compare its diff with the model.
import io
import server/scenarios { HostProcess, main_host, read_file, start_command, wait, write_file }
import ./machine { app_and_library, line, on_machine, settle, start_watching, with_machine }
import ./model {
  Edit, Noise, Patterns, Place, Step, apply_diff, first_links, make_noise, overflow, perform,
  plain_manifest,
}

// Runs the steps under a watcher, and compares its diff with the model at each check and at the
// end.
fn follow_build(watcher: HostProcess, patterns: Patterns, steps: [Step]) {
  for step in steps + [:check] {
    match step {
      :build(change) => perform(watcher, change)
      :overflow(changes) => overflow(watcher, changes)
      :pause => wait(600ms)
      :adopt => watcher.signal(:usr1)
      :check => {
        // A write through a temporary link can take a second interval to be sure of.
        wait(3s)
        expect apply_diff() == plain_manifest(patterns)
      }
    }
  }
}

test "whatever a build does, the diff leads from the manifest to the tree" (
  patterns: Patterns,
  steps: List<Step>,
) with scenarios {
  with_machine(
    app_and_library,
    () => follow_build(start_watching(patterns.arguments()), patterns, steps),
  )
}

// Any burst lists the whole tree, so in a longer one an edit that was missed would be found anyway.
test "each edit reaches the diff by itself" (patterns: Patterns, changes: List<Edit>)
    with scenarios {
  with_machine(app_and_library, () => {
    watcher = start_watching(patterns.arguments())
    for change in changes { follow_build(watcher, patterns, [:build(change)]) }
  })
}

test "whatever a build does to symbolic links and their ways, the diff follows" (
  steps: List<Step>,
  is_each_checked: Bool,
) with scenarios {
  set_time_limit(120s)
  with_machine(app_and_library, () => {
    watcher = start_watching(Patterns.with_links.arguments())
    follow_build(watcher, :with_links, first_links.map(change => Step.build(change)))
    if is_each_checked {
      for step in steps { follow_build(watcher, :with_links, [step]) }
    } else {
      follow_build(watcher, :with_links, steps)
    }
  })
}

test "a write through any hard link reaches the diff" with scenarios {
  with_machine(app_and_library, () => {
    link = each(Place.all)
    patterns = each(Patterns.all)
    follow_build(start_watching(patterns.arguments()), patterns, [
      :build(:write(:in_a, :v1)),
      :build(:write(:in_temp, :v1)),
      :build(:remove(link)),
      :build(:link(:app, link)),
      :check,
      :build(:write(link, :v2)),
    ])
  })
}

type Noises = List<Noise> where it.size > 0

test "however long a build works on temporary names, an edit reaches the diff" (
  noises: Noises,
  is_heard: Bool,
) with scenarios {
  with_machine(app_and_library, () => {
    write_file("out/a/x", "v1")
    watcher = start_watching(first_diff: "added {line("a/x", "v1")}")
    change = Edit.rename(:lib, :beside_a)
    if is_heard { perform(watcher, change) } else { overflow(watcher, [change]) }
    for turn in 0..10 {
      make_noise(watcher, noises[turn % noises.size])
      wait(350ms)
    }

    expect apply_diff() == plain_manifest()
  })
}

test "a folder that arrives while events are lost is followed from then on" with scenarios {
  with_machine(app_and_library, () => {
    place = each(Place.all)
    patterns = each(Patterns.all)
    follow_build(start_watching(patterns.arguments()), patterns, [
      :overflow([:write(:in_a, :v1), :rename(:lib, :temp), :write(:a_in_lib, :v1)]),
      :check,
      :build(:write(place, :v2)),
    ])
  })
}

test "after lost events, the diff is that of a watcher that has just started" (
  patterns: Patterns,
  seen: List<Edit>,
  lost: List<Edit>,
) with scenarios {
  with_machine(app_and_library, () => {
    watcher = start_watching(patterns.arguments())
    follow_build(watcher, patterns, seen.map(change => Step.build(change)))

    // Every file gets other bytes with the same stamp, so nothing that's remembered is right.
    main_host().edit_disk(disk => {
      for path in disk.files.keys().filter(path => path.starts_with("out/")) {
        disk.files[path] = disk.files[path].upper_ascii()
      }
    })

    overflow(watcher, lost)
    on_machine(() => io.make_folders("out"))
    _ = start_command("watch {patterns.arguments()} --diff fresh")
    settle()
    expect read_file("diff") == read_file("fresh")
    expect apply_diff() == plain_manifest(patterns)
  })
}

test "edits whose events are lost still hold the diff back" with scenarios {
  with_machine(app_and_library, () => {
    watcher = start_watching()
    edits = each(
      [Edit.write(:app, :v2), Edit.write(:app, :longer), Edit.remove(:app)],
      [Edit.rename(:lib, :a), Edit.rename(:a, :beside_a), Edit.rename(:beside_a, :temp)],
    )

    gap = each(300ms, 700ms, 950ms)
    for change in edits {
      overflow(watcher, [change])
      wait(gap)
      expect read_file("diff") == ""
    }

    wait(3s)
    expect apply_diff() == plain_manifest()
  })
}
