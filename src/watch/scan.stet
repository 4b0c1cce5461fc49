// Reads a tree of files into a manifest.
import file_trees
import io
import manifest { Fingerprint, Manifest }
import sha256
import tasks
import manifest/temporary

// A file that disappears during the scan is left out, but one that can't be read fails it.
pub fn scan(top: io.Folder, patterns: temporary.Patterns) -> Manifest fails io.Error {
  var found = Manifest.empty(patterns)
  file_trees.walk_in(top, entry => {
    if not tasks.yield_now() { fail file_trees.error_at(entry, :canceled) }
    path = entry.relative_path
    if patterns.cover(path) { return :skip }
    if entry.event is :failed(reason) { fail file_trees.error_at(entry, reason) }
    if entry.event is :found(:file) and file_trees.open_entry(entry) is some(file) {
      fingerprint = read_fingerprint(file)
      found.add(path, fingerprint) catch refusal {
        match refusal {
          :temporary => panic("temporary paths were skipped above")
          // A folder's listing can have a name twice if it changes while it's read.
          :repeated => fail file_trees.error_at(entry, :changed)
        }
      }
    }

    :enter
  })

  found
}

fn read_fingerprint(file: io.File) -> Fingerprint {
  var hash = sha256.Sha256.new(), size = 0
  file.read_with(chunk => {
    if not tasks.yield_now() { fail file.error(:canceled) }
    hash.add(chunk)
    size += chunk.size
  })

  Fingerprint { size, digest: hash.digest() }
}
