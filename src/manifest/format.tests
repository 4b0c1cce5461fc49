import system
import ./samples { fingerprint_of, manifest_of, patterns }

// The SHA-256 of "" and of "abc", from FIPS 180.
const empty = "e3b0c44298fc1c149afbf4c8996fb92427ae41e4649b934ca495991b7852b855"
const abc = "ba7816bf8f01cfea414140de5dae2223b00361a396177a9cb410ff61f20015ad"

test "a manifest has a line for each file, sorted by path" {
  expect write(manifest_of([("z z", ""), ("lib/a", "abc")])) == "{abc} 3 lib/a\n{empty} 0 z z\n"
  expect write(manifest_of([])) == ""
}

test "a path is only escaped where it has to be" {
  expect path_text("docs/café menu.pdf") == "docs/café menu.pdf"
  expect path_text("100%\r\n") == "100%25%0D%0A"
  expect path_text([0x1b, '[', 0xff]) == "%1B[%FF"
}

// Escapes a character at a time, where `path_text` escapes a byte.
fn plain_path_text(path: [u8]) -> Text {
  var text = ""
  for char in system.decode_file_name(path).chars {
    if char == '%' or char.is_unsafe_to_print() {
      text.add(system.raw_name_bytes("{char}").percent_encode())
    } else {
      text.push_char(char)
    }
  }

  text
}

test "a path's spelling is the plain one" (before: Text, bytes: List<u8>, after: Text) {
  path = concat([before, bytes, after])
  expect path_text(path) == plain_path_text(path)
}

test "so is that of each character that might be unsafe" {
  for (first, last) in [(0, 0x2100), (0xff00, 0xffff), (0x10_fd00, 0x10_ffff)] {
    for code in first..=last {
      path = "{Char.of(u32(code)) else panic("it's no surrogate")}"
      expect path_text(path) == plain_path_text(path)
    }
  }
}

test "any file that Linux can name is read back as it was written" (names: List<List<u8>>) {
  var manifest = Manifest.empty(patterns())
  for index, name in names {
    manifest.add(
      concat(["{index}/x", name.filter(byte => byte is not 0 | '/')]),
      fingerprint_of(name),
    )
  }

  expect parse(write(manifest), patterns()).files == manifest.files
}

test "another program's manifest may be unsorted, or have capitals in its digests" {
  manifest = parse("{empty} 0 b\n{abc.upper_ascii()} 3 a\n", patterns())
  expect manifest.files == manifest_of([("a", "abc"), ("b", "")]).files
}

fn problem_in(second_line: Str) -> Problem? {
  _ = parse("{empty} 0 a\n{second_line}", patterns()) catch e {
    expect e.line_number == 2
    return e.problem
  }

  none
}

test "a bad line is refused, with its number and the reason" {
  expect problem_in("{empty} 0 b") == :unfinished
  expect problem_in(each("\n", "{empty} 0\n")) == :missing_field
  expect problem_in("{empty} 0 a\n") == :repeated
  expect problem_in("{empty} 0 b.tmp/c\n") == :temporary
}

test "a bad digest is refused" {
  expect problem_in("{each("", "abcd", "{empty}00", "g{empty[1..]}")} 0 b\n") == :bad_digest
}

test "a bad size is refused" {
  expect problem_in("{empty} {each("", "-1", "1k", "99999999999999999999")} b\n") == :bad_size
}

test "a bad path is refused" {
  path = each("", "/b", "./b", "b/", "b//c", "../b", "%2E%2E/b", "b%00")
  expect problem_in("{empty} 0 {path}\n") == :bad_path
  expect problem_in("{empty} 0 {each("b\r", "100%")}\n") == :bad_escape
}

test "a damaged manifest is either refused or can be written and read again" (at: u8, byte: u8) {
  var text = write(manifest_of([("a/b%", "abc"), ("a/c", "")])).into_bytes()
  text[Int(at) % text.size] = byte
  manifest = parse(text, patterns()) catch _ { return }
  expect parse(write(manifest), patterns()).files == manifest.files
}
