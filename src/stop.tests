// These tests end a running watcher, and look at what it leaves behind.
import server/scenarios { main_host, read_file, start_command, wait, write_file }
import ./machine {
  app_and_library, line, names_beside_tree, options, start_watching, two_old_files, with_machine,
}
import ./model { Edit, make_unheard, plain_manifest }
import ./pauses { at_each_file_operation }

table Stop | signal: unix.SignalKind | exit_code: Int {
  term     | :term                   | 143
  int      | :int                    | 130
  hup      | :hup                    | 129
}

test "a stopped watcher leaves no diff, and drops an adoption that's waiting" with scenarios {
  with_machine(app_and_library, () => {
    before = read_file("published")
    watcher = start_command("watch {options} --diff diff --quiet 2s")
    wait(3s)
    expect read_file("diff") == ""

    stop = each(Stop.all)
    write_file("out/app", "v2\n")
    watcher.signal(:usr1)
    watcher.signal(stop.signal)
    expect watcher.wait_for_exit(2s) == stop.exit_code
    expect read_file("diff") is none and read_file("published") == before
  })
}

// The watcher goes through its start, a change and an adoption.
test "whenever a watcher is stopped, it leaves a whole manifest and nothing else" (
  stop: Stop,
  change: Edit,
) with scenarios {
  set_time_limit(120s)
  with_machine(app_and_library, () => at_each_file_operation((edit pause) => {
    before = line("old", "")
    write_file("published", before)
    make_unheard([:clean, :write(:app, :v1), :write(:in_a, :v1)], () => {})
    names = names_beside_tree()
    watcher = start_command("watch {options} --diff diff --quiet 100ms")
    pause.interrupt(
      () => {
        wait(200ms)
        make_unheard([change], () => {})
        watcher.signal(:usr1)
        wait(600ms)
      },
      () => watcher.signal(stop.signal),
    )

    if not pause.was_reached { watcher.signal(stop.signal) }
    expect watcher.wait_for_exit(2s) == stop.exit_code
    expect read_file("published") == before or read_file("published") == plain_manifest()
    expect names_beside_tree() == names
  }))
}

test "running out of watches ends the program, and leaves no diff" with scenarios {
  with_machine(app_and_library, () => {
    watcher = start_watching()
    main_host().edit_disk(disk => { disk.max_watches = 2 })
    write_file("out/third/file", "")
    expect watcher.wait_for_exit(2s) == 1
    expect read_file("diff") is none
  })
}

test "a watcher whose output is closed ends, and leaves no diff" with scenarios {
  with_machine(app_and_library, () => {
    watcher = start_watching()
    watcher.close_output()
    write_file("out/app", "v2")
    expect watcher.wait_for_exit(2s) == 1
    expect read_file("diff") is none
    expect watcher.stderr().contains("withdrawing the diff file")
  })
}

test "a watcher that's stopped or gives up leaves no preview" with scenarios {
  with_machine(two_old_files, () => {
    watcher = start_watching("{options} --preview preview --every 200ms")
    if each(true, false) {
      watcher.signal(each(:term, :int, :hup))
    } else {
      main_host().edit_disk(disk => { disk.max_watches = 1 })
      write_file("out/second/file", "")
    }

    expect watcher.wait_for_exit(2s) is not none
    expect read_file("preview") is none and read_file("diff") is none
  })
}
