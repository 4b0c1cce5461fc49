// Finds where a symbolic link leads, one name at a time, without ever leaving the tree.
import file_details
import io
import manifest { FilePath }
import system
import unix

pub data Way {
  // Each path that was looked up, from the link itself to the last, at which there may be nothing.
  // So long as none of them changes, the link leads to the same place.
  paths: List<FilePath> = [],
  links: List<unix.Metadata> = [],
  file: Target? = none,
}

// The regular file that a way ends at. Its path has no link in it.
pub data Target { path: FilePath, metadata: unix.Metadata }

// Linux takes any more for a loop, so no program could open such a link.
const max_links = 40

// Linux refuses a path that's longer than this.
const max_path_bytes = 4095

// Fails if a folder on the way can't be read, or if part of the way is replaced meanwhile.
pub fn trace_link(top: io.Folder, link: [u8]) -> Way fails io.Error {
  // A link only counts if it ends at a regular file, and none of its targets was absolute.
  claim if succeeds and result.file is some(end) {
    end.metadata.kind is :file and every target_at returned target { not target.starts_with("/") }
  }

  (start, first) = split_path(link)
  var way = Way {}, folder = copy start, names = [copy first].list()  // The next name is the last.
  while names.pop() is some(name) {
    if name is "" | "." { continue }
    if name == ".." {
      if folder.is_empty() { break }
      folder.truncate(split_path(folder).0.size)
      continue
    }

    path = if folder.is_empty() { copy name } else { concat([folder, "/", name]) }
    way.paths.push(path)
    found = metadata_at(top, path) else break
    match found.kind {
      :folder => folder = path
      :link => {
        way.links.push(found)
        target = target_at(top, path)
        if target.starts_with("/") or way.links.size > max_links { break }
        names.extend(target.split('/').map(next => copy next).reversed())
      }
      else => {
        // Even a slash after a file's name leads nowhere.
        if found.kind is :file and names.is_empty() { way.file = Target { path, metadata: found } }
        break
      }
    }
  }

  way
}

pub fn Target.open(self, top: io.Folder) -> io.File fails io.Error {
  reach(top, @path, (above, rest) => above.open(rest))
}

// The folder, which is empty for the top, and the name.
pub fn split_path(path: [u8]) -> ([u8], [u8]) {
  if path.cut_last('/') is (folder, some(name)) { (folder, name) } else { (path[..0], path) }
}

// It's none if nothing is there, which includes a name that's too long for the disk.
pub fn metadata_at(top: io.Folder, path: [u8]) -> unix.Metadata? fails io.Error {
  reach(
    top,
    path,
    (above, rest) => file_details.metadata_in(above, rest),
  ) catch io.Error { reason: :invalid, .. } {
    none
  }
}

fn target_at(top: io.Folder, link: [u8]) -> List<u8> fails io.Error {
  reach(top, link, (above, rest) => file_details.link_target_in(above, rest))
}

// Calls `f` with a folder and a path from there that's short enough, however deep `path` is.
fn reach<T: Owned>(top: io.Folder, path: [u8], f: fn(io.Folder, Str) -> T fails io.Error) -> T
    fails io.Error {
  if path.size > max_path_bytes and path[..max_path_bytes].find_last('/') is some(at) {
    return reach(top.subfolder(system.decode_file_name(path[..at])), path[at + 1..], f)
  }

  f(top, system.decode_file_name(path))
}
