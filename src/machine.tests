// Helpers for the tests that run the real main on a simulated machine.
import codec
import sha256

pub const options = "--tree out --manifest published --temp *.tmp"

// A manifest's line for a file with this content.
pub fn line(path: Str, content: Str) -> Text {
  "{codec.hex(sha256.sha256(content))} {content.size} {path}\n"
}
