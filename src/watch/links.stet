// What's kept about symbolic links, with --follow-links.
import io
import manifest { FilePath }
import ./way { Way }

// The links that one scan has followed, including those that lead to no file.
pub type Followed { ways: Map<FilePath, List<FilePath>> = Map() }

pub fn Followed.new() -> Followed { Followed {} }

pub fn Followed.follow(edit self, top: io.Folder, link: [u8]) -> Way fails io.Error {
  found = way.trace_link(top, link)
  @ways[link] = found.paths
  found
}

// Every path that's on a link's way.
pub fn Followed.paths(self) -> Set<FilePath> {
  var paths = Set<FilePath>()
  for _, on_way in @ways { paths.extend(on_way) }
  paths
}
