// Which tree to follow, and how.
pub module

import manifest/temporary

pub data Settings {
  top: Path,
  patterns: temporary.Patterns,
  quiet: Duration,
  look_interval: Duration? = none,  // only given for a preview
  follows_links: Bool = false,
}
