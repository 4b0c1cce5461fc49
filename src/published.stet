// The file that holds the last published manifest.
import io
import logging
import manifest { Manifest }
import manifest/format
import manifest/temporary

pub data BadManifest { name: LogLine, line: format.BadLine }

BadManifest is Shown {
  fn text(self) -> LogLine { "{@name}, {@line}" }
}

// Before the first build is published there's no file, and so everything counts as added.
pub fn load(path: Path, patterns: temporary.Patterns) -> Manifest {
  text = io.read(path) catch io.Error { reason: :missing, .. } {
    logging.warn("there's no published manifest", [("path", "{path.display()}")])
    return Manifest.empty(patterns)
  }

  format.parse(text, patterns) catch line { fail BadManifest { name: "{path.display()}", line } }
}

pub fn adopt(path: Path, current: Manifest) {
  io.save(path, format.write(current))
  logging.log(:info, "adopted the tree as the manifest", numbers: [("files", current.files.size)])
}
