// The patterns that mark a path as half-written.
pub module

import glob
import system

pub type Patterns { globs: List<glob.Pattern> }

pub data BadPattern { pattern: Text, error: glob.Error }

BadPattern is Shown {
  fn text(self) -> LogLine { "{@pattern} isn't a valid pattern: {@error}" }
}

pub fn Patterns.read(texts: [Text]) -> Patterns fails BadPattern {
  var globs = List<glob.Pattern>()
  for pattern in texts {
    parsed = glob.Pattern.read(pattern, glob.Options {}) catch error {
      fail BadPattern { pattern, error }
    }

    globs.push(parsed)
  }

  Patterns { globs }
}

// Whether a pattern matches `path`, or a folder above it. A packager may fill a folder under a
// temporary name and then rename all of it.
pub fn Patterns.cover(self, path: [u8]) -> Bool {
  for at, byte in path {
    if byte == '/' and @match_exactly(path[..at]) { return true }
  }

  @match_exactly(path)
}

fn Patterns.match_exactly(self, path: [u8]) -> Bool {
  text = system.decode_file_name(path)
  @globs.any(pattern => pattern.matches(text))
}
