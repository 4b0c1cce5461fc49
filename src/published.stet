// The file that holds the last published manifest.
import io
import logging
import manifest { Manifest }
import manifest/format

pub fn adopt(path: Path, current: Manifest) {
  io.save(path, format.write(current))
  logging.log(:info, "adopted the tree as the manifest", numbers: [("files", current.files.size)])
}
