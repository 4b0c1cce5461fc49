// These tests run the real main on a simulated machine.
import server/scenarios {
  check_all_or_nothing, check_concurrent, read_file, run_command, start_command, wait, write_file,
}
import ./machine { line, options }

// The tree starts with two files, which are both in the published manifest.
fn with_machine(scene: fn()) {
  published = line("app", "v1") + line("lib/core.so", "core")
  files = [
    ("out/app", "v1".bytes),
    ("out/lib/core.so", "core".bytes),
    ("published", published.bytes),
  ]
  scenarios.run(main, autostart: false, files: files, scene)
}

test "adopt publishes the tree, without its temporary files" with scenarios {
  with_machine(() => {
    write_file("out/app", "v2")
    write_file("out/next.tmp", "half")
    expect run_command("adopt {options}").exit_code == 0
    expect read_file("published") == line("app", "v2") + line("lib/core.so", "core")
  })
}

test "adopt waits until the tree is quiet" with scenarios {
  with_machine(() => {
    adoption = start_command("adopt {options} --quiet 1s")
    for version in 2..=9 {
      wait(900ms)
      write_file("out/app", "v{version}")
    }

    expect adoption.wait_for_exit(2s) == 0
    expect read_file("published") == line("app", "v9") + line("lib/core.so", "core")
  })
}

test "whatever fails, adopt leaves the old manifest or the new one" with scenarios {
  with_machine(() => {
    write_file("out/app", "v2")
    check_all_or_nothing("adopt {options}")
  })
}

test "two adoptions at once act as if one ran after the other" with scenarios {
  with_machine(() => check_concurrent("adopt {options}", "adopt {options} --temp lib"))
}

// Runs a command that has to fail with this code and message, and leave the manifest as it was.
fn expect_refused(arguments: Str, exit_code: Int, message: Str) {
  before = read_file("published")
  outcome = run_command(arguments)
  expect outcome.exit_code == exit_code
  expect outcome.stderr.contains(message)
  expect read_file("published") == before
}

test "a mistake in the options is refused" with scenarios {
  with_machine(() => {
    expect_refused("adopt --tree typo --manifest published", 1, "no such file or folder")
    expect_refused("adopt --tree out/app --manifest published", 1, "folder")
    expect_refused("adopt --tree out --manifest out/list", 2, "--manifest can't be inside the tree")
    expect_refused("adopt {options} --quiet 0s", 2, "has to be more than 0s")
    expect_refused("adopt {options} --temp stage/", 2, "isn't a valid pattern")
  })
}
