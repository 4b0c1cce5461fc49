// What's kept about symbolic links, with --follow-links.
import io
import manifest { FilePath }
import unix
import ./way { Way }

// The links that one scan or look has followed, including those that lead to no file.
pub type Followed {
  recent: Set<FilePath>,  // the paths that were heard to change in the quiet interval before it
  ways: Map<FilePath, List<FilePath>> = Map(),
  left_out: Set<FilePath> = Set(),
}

pub fn Followed.follow(edit self, top: io.Folder, link: [u8]) -> Way fails io.Error {
  found = way.trace_link(top, link)
  @ways[link] = found.paths
  if found.file is none { @left_out.add(link) }
  found
}

pub fn Followed.has_recent_change(self, found: Way) -> Bool {
  found.paths.any(path => @recent.has(path))
}

// Every path that's on a link's way.
pub fn Followed.paths(self) -> Set<FilePath> {
  var paths = Set<FilePath>()
  for _, on_way in @ways { paths.extend(on_way) }
  paths
}

// No event names a link when something on its way changes, and that may have a temporary name.
pub type Tracker {
  quiet: Duration,
  on_ways: Set<FilePath> = Set(),                    // as of the last walk
  left_out: Set<FilePath> = Set(),                   // the links that it found to lead to no file
  changed_at: Map<FilePath, MonotonicTime> = Map(),  // any path may turn out to be on a way
}

pub fn Tracker.new(quiet: Duration) -> Tracker { Tracker { quiet } }

pub fn Tracker.hear(edit self, change: unix.Change, now: MonotonicTime) {
  // Touching a folder changes no way through it.
  if change.is_folder and change.kind is :metadata_changed { return }
  @changed_at[change.name] = now
}

pub fn Tracker.was_on_a_way(self, path: [u8]) -> Bool { @on_ways.has(path) }

pub fn Tracker.begin_walk(edit self, now: MonotonicTime) -> Followed {
  @changed_at.retain((_, changed) => now - changed < @quiet)
  Followed { recent: Set.of(@changed_at.keys()) }
}

// The links whose ways have changed since one quiet interval before a walk began.
pub data ChangedWays {
  links: List<FilePath> = [],
  are_all_left_out: Bool = true,  // by that walk and the one before
}

pub fn Tracker.end_walk(edit self, followed: Followed) -> ChangedWays {
  links = followed.ways.filter_map((link, paths) => if paths.any(path => @changed_at.has(path)) {
    copy link
  } else {
    none
  })

  are_all_left_out = links.all(link => @left_out.has(link) and followed.left_out.has(link))
  @on_ways = followed.paths()
  @left_out = followed.left_out
  ChangedWays { links, are_all_left_out }
}
