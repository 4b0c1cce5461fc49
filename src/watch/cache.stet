// Remembers the files that have been read, so that a burst only costs reading what it wrote.
import manifest { FilePath, Fingerprint }
import ./stamp { FileId, Stamp }

pub data Reading { stamp: Stamp, fingerprint: Fingerprint }

pub type Cache { pub readonly readings: Map<FilePath, Reading> = Map() }

// What events have cast doubt on.
pub type Doubt = paths(Set<FilePath>) | everything

pub fn Cache.new() -> Cache { Cache {} }

// No event names a file that was written through another of its hard links, but its stamp changes.
pub fn Cache.recall(self, path: [u8], stamp: Stamp) -> Fingerprint? {
  claim if result is some(fingerprint) { @readings.get(path) == Reading { stamp, fingerprint } }

  reading = try @readings.get(path)
  if reading.stamp == stamp { reading.fingerprint } else { none }
}

pub fn Cache.remember(edit self, path: [u8], reading: Reading) { @readings[path] = reading }

// Stamps aren't enough, since two writes in one tick of the clock leave the same one.
pub fn Cache.forget(edit self, doubt: Doubt) {
  claim match doubt {
    :everything => @readings.is_empty()
    :paths(paths) => every path in paths { not @readings.has(path) }
  }

  match doubt {
    :everything => @readings.clear()
    :paths(paths) => {
      written = Set<FileId>.of(paths.filter_map(path => @readings.get(path)?.stamp.file))
      @readings.retain(
        (path, reading) => not paths.has(path) and not written.has(reading.stamp.file)
      )
    }
  }
}

// Drops the files that are no longer in the tree. A link's file may be a temporary one.
pub fn Cache.keep_only(edit self, files: Map<FilePath, Fingerprint>, linked: Set<FilePath>) {
  @readings.retain((path, _) => files.has(path) or linked.has(path))
}
