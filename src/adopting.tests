// These tests keep an adoption waiting on a simulated machine. The numbered cases are the owner's.
import server/scenarios {
  HostProcess, main_host, read_file, remove_file, start_command, wait, write_file,
}
import ./machine { line, options, v1 }
import ./main

const watch = "watch {options} --diff diff"

// The owner has 40 large files. Here it's their number that takes over two seconds to read.
const image_count = 600

// The scene gets the manifest of the images, which has been published.
fn with_machine(images: Int, scene: fn(Str)) {
  names = List.filled_by(images, number => "image-{number.zero_pad(3)}")
  scenarios.run(main.main, autostart: false, () => {
    for name in names { write_file("out/{name}", "0") }
    adopted = names.map(name => line(name, "0")).join("")
    write_file("published", adopted)
    wait(1m)  // So that those files are old.
    scene(adopted)
  })
}

fn start_watching(more_options: Str = "") -> HostProcess {
  watcher = start_command("{watch} {more_options}")
  wait(4s)
  expect read_file("diff") is not none
  watcher
}

// Finishes five files, 1.5 seconds apart. A second after each, `check` gets its number.
fn build_slowly(check: fn(Int)) {
  for number in 1..=5 {
    write_file("out/{number}.o", "v1\n")
    wait(1s)
    check(number)
    wait(500ms)
  }
}

// The lines for that many of the slow build's files.
fn objects(count: Int, prefix: Str = "") -> Text {
  List.filled_by(count, index => "{prefix}{v1} {index + 1}.o\n").join("")
}

fn expect_adopted(manifest: Str) {
  wait(3s)
  expect read_file("published") == manifest and read_file("diff") == ""
}

test "case 1: the diff follows a slow build while an adoption waits" with scenarios {
  with_machine(image_count, images => {
    watcher = start_watching()
    watcher.signal(:usr1)
    build_slowly(number => {
      expect read_file("diff") == objects(number, "added ")
      expect watcher.stdout().contains("+ {number}.o (3 bytes)")
      expect read_file("published") == images
    })

    expect_adopted(objects(5) + images)
  })
}

test "case 2: so does the preview" with scenarios {
  with_machine(image_count, images => {
    watcher = start_watching("--preview preview")
    watcher.signal(:usr1)
    build_slowly(number => {
      expect read_file("preview") == "quiet\n" + objects(number, "added ")
      expect read_file("published") == images
    })

    expect_adopted(objects(5) + images)
    expect read_file("preview") == "quiet\n"
  })
}

test "case 3: an adoption doesn't hold back a watcher's first diff" with scenarios {
  with_machine(image_count, images => {
    watcher = start_command("{watch} {each("", "--preview preview")}")
    wait(200ms)
    watcher.signal(:usr1)
    wait(each(0s, 600ms))
    build_slowly(number => if number >= 3 { expect read_file("diff") == objects(number, "added ") })

    expect_adopted(objects(5) + images)
  })
}

// Like a write through a memory map, this leaves no event and no new times.
fn write_mapped(content: Str) {
  main_host().edit_disk(disk => { disk.files["out/db"] = content.bytes })
}

test "case 4: the adoption has what a mapped file held after the last burst" with scenarios {
  with_machine(image_count, images => {
    write_file("out/db", "AAAA")
    write_file("published", line("db", "AAAA") + images)
    watcher = start_watching()
    write_mapped("BBAA")
    watcher.signal(:usr1)
    build_slowly(number => if number == 4 { write_mapped("BBCC") })
    db = "9df0db88c0c7dd430a8912e7105edf0572d99624c9769d110130e2293c79039d 4 db\n"
    expect_adopted(objects(5) + db + images)

    // The diff doesn't go back to what it had read before.
    write_file("out/6.o", "v1\n")
    wait(1s)
    expect read_file("diff") == "added {v1} 6.o\n"
  })
}

test "case 6: temporary files don't make an adoption wait for a second reading" with scenarios {
  with_machine(image_count, images => {
    remove_file("published")
    watcher = start_watching()
    watcher.signal(:usr1)
    start = Clock.monotonic()
    while Clock.monotonic() - start < 3500ms {
      write_file("out/x.tmp", "half")
      remove_file("out/x.tmp")
      wait(50ms)
    }

    expect read_file("published") == images
  })
}
