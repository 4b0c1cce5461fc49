// These tests change the tree in the middle of a scan, with and without events.
import file_details
import io
import system { Disks }
import server/scenarios { read_file, run_command, wait, write_file }
import ./machine { app_and_library, on_machine, options, start_watching, with_machine }
import ./model { Edit, Patterns, apply_diff, make_unheard, plain_manifest, reset_tree }
import ./pauses { at_each_file_operation }

// Calls `interfere` at each point of an adoption, on a new machine that `prepare` has set up.
fn expect_no_half_adopted(prepare: fn(), interfere: concurrent fn()) {
  at_each_file_operation((edit pause) => with_machine(app_and_library, () => {
    prepare()
    before = read_file("published")
    expect pause.interrupt(() => run_command("adopt {options}"), interfere).exit_code == 0
    expect read_file("published") == before or read_file("published") == plain_manifest()
  }))
}

test "a build that writes during the scan never has half of its work adopted" with scenarios {
  expect_no_half_adopted(
    () => {},
    () => {
      write_file("out/app", "v2")
      write_file("out/lib/core.so", "core2")
    },
  )
}

test "a folder that's renamed during the scan isn't left out when its event is late"
    with scenarios {
  // On Linux, the event may be queued behind thousands for temporary files.
  expect_no_half_adopted(
    () => {},
    () => {
      make_unheard([:rename(:lib, :a)], () => Disks.queue_change_later(50ms, :moved_here, "out/a"))
    },
  )
}

// Gives `app` another name, which is the one that the simulated machine reports its writes under.
fn link_app_from(first_name: Path) {
  on_machine(() => {
    io.rename("out/app", first_name)
    file_details.make_hard_link(first_name, "out/app")
  })
}

test "a file that's written with no event while it's read is never adopted in part" with scenarios {
  expect_no_half_adopted(
    () => link_app_from("outside"),
    () => on_machine(() => io.open_to_write("outside").write_at(0, "V1, and more")),
  )
}

test "a write through a temporary hard link during a scan isn't missed" with scenarios {
  at_each_file_operation((edit pause) => with_machine(app_and_library, () => {
    link_app_from("out/app.tmp")
    _ = start_watching()
    write_file("out/lib/core.so", "core2")
    wait(900ms)
    pause.interrupt(
      () => wait(200ms),
      () => on_machine(() => io.open_to_write("out/app.tmp").write_at(0, "v2")),
    )

    wait(3s)
    expect apply_diff() == plain_manifest()
  }))
}

fn adopt_with_edits_at_each_point(patterns: Patterns, changes: [Edit]) {
  with_machine(app_and_library, () => at_each_file_operation((edit pause) => {
    reset_tree(patterns)
    wait(1s)
    (before, published) = (plain_manifest(patterns), read_file("published"))
    adoption = pause.interrupt(
      () => run_command("adopt {patterns.arguments(500ms)}"),
      () => make_unheard(changes, () => {}),
    )

    adopted = read_file("published")
    if adoption.exit_code == 0 {
      expect adopted == before or adopted == plain_manifest(patterns)
    } else {
      // The tree was missing for a while.
      expect changes.has(:clean) and adopted == published
    }
  }))
}

// No event comes at all, so this holds however late one may be.
test "whatever a build does during the scan, what's adopted is a state that the tree was in" (
  patterns: Patterns,
  changes: List<Edit>,
) with scenarios {
  set_time_limit(120s)
  adopt_with_edits_at_each_point(patterns, changes)
}

test "files that are removed, or a folder that's replaced, during the scan don't spoil an adoption"
    with scenarios {
  adopt_with_edits_at_each_point(
    :nothing,
    each(
      [Edit.remove(:app), Edit.remove(:in_a)],
      [Edit.remove(:lib), Edit.write(:a_in_lib, :longer)],
    ),
  )
}

test "a link's way that changes during the scan doesn't spoil an adoption" with scenarios {
  adopt_with_edits_at_each_point(
    :with_links,
    each(
      [Edit.remove(:in_temp)],
      [Edit.write(:in_temp, :longer)],
      [Edit.point(:in_temp, :absolute)],
      [Edit.point(:a_in_lib, :above)],
      [Edit.remove(:temp), Edit.rename(:a, :temp)],
    ),
  )
}
