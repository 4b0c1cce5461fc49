// Tells whether a file may have changed, without reading it.
pub module

import file_details
import system
import unix

// Unlike the modification time, `changed` can't be set back, as a reproducible build would do.
pub data Stamp { file: FileId, size: Int, changed: system.FileTime }

// The hard links to a file all have the same one.
pub data FileId { device: Int, inode: Int }

pub fn Stamp.of(metadata: unix.Metadata) -> Stamp {
  Stamp {
    file: FileId { device: metadata.device, inode: metadata.inode },
    size: metadata.size,
    changed: metadata.changed,
  }
}

// What's at a path. Poll it to notice that another program has changed the file.
pub type Version = stamp(Stamp) | absent | unknown(system.FsError)

pub fn version_of(path: Path, follow: Bool = true) -> Version {
  metadata = file_details.metadata(path, follow) catch e { return :unknown(e.reason) }
  if metadata is some(found) { :stamp(Stamp.of(found)) } else { :absent }
}
