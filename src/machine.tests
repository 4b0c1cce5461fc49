// Helpers for the tests that run the real main on a simulated machine.
import codec
import io
import sha256
import server/scenarios { main_host }

pub const options = "--tree out --manifest published --temp *.tmp"

// The digests and sizes of "v1\n" and "v2\n".
pub const v1 = "2d27fbdf4e8ca207afbfa388ca9172fbcc6c70e534af2476b3b704f87debadcf 3"
pub const v2 = "81db67b6a5702b9b68f0016f061c409bf3fb16d062fc854d1b424bb4e9c28c56 3"

// A manifest's line for a file with this content.
pub fn line(path: Str, content: Str) -> Text {
  "{codec.hex(sha256.sha256(content))} {content.size} {path}\n"
}

// Acts as another program on the machine.
pub fn on_machine(action: fn() fails io.Error) {
  main_host().run_function(() => action() catch e { panic("{e}") })
}

pub fn stat(path: Path) -> io.Stat? {
  main_host().run_function(() => io.stat_no_follow(path) catch e { panic("{e}") })
}
