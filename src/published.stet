// The file that holds the last published manifest.
import file_details
import io
import logging
import manifest { Manifest }
import system
import manifest/format
import manifest/temporary
import watch/stamp { Version, version_of }
import ./named
import ./saves

// Keeps up with the file, which anyone may publish again at any time.
pub type Published {
  pub readonly path: Path,
  pub readonly patterns: temporary.Patterns,
  version: Version,
  pub readonly content: Content,
}
  claim if @content is :manifest(manifest) { identical(manifest.patterns, @patterns) }

pub type Content = manifest(Manifest) | unusable(LogLine)

pub fn Published.load(path: Path, patterns: temporary.Patterns) -> Published {
  // This comes first, so that a write during the read is seen as a newer version.
  version = version_of(path)
  Published { path, patterns, version, content: read_content(path, patterns) }
}

pub fn Published.reload(edit self) {
  @version = version_of(@path)
  @content = read_content(@path, @patterns)
}

// It's polled, since a watch wouldn't notice a link such as `latest` that now leads elsewhere.
pub fn Published.has_changed(self) -> Bool { version_of(@path) != @version }

fn read_content(path: Path, patterns: temporary.Patterns) -> Content {
  text = file_details.open_regular_file(path).read_all() catch e {
    if e.reason is not :missing { return :unusable("{e}") }

    // Before the first build is published, everything counts as added.
    logging.warn("there's no published manifest", [("path", "{path.display()}")])
    return :manifest(Manifest.empty(patterns))
  }

  manifest = format.parse(text, patterns) catch e { return :unusable("{path.display()}, {e}") }
  logging.log(:info, "read the published manifest", numbers: [("files", manifest.files.size)])
  :manifest(manifest)
}

// Whether the latest look at what has this name found no symbolic link.
spec fn is_no_link(path: Path) -> Bool {
  last io.stat_no_follow(seen) returned there and seen == path and there?.kind != :link
}

pub fn adopt(path: Path, current: Manifest) {
  // The manifest's text is saved, and nothing else.
  claim before io.save(to, text, _) { to == path and format.lists(text, current.entries()) }
  claim before named.save(to, text, _, _) { to == path and format.lists(text, current.entries()) }
  claim if succeeds { io.save returned _ or named.save returned _ }
  claim never uses files except [files.read, io.save, named.save]

  // The name itself has been looked at first, and wasn't a link.
  claim before io.save(to, _, _) { is_no_link(to) }
  claim before named.save(to, _, _, _) { is_no_link(to) }

  text = format.write(current)
  _permit = saves.permit()
  if refuse_link(path) == :char_device {
    io.save(path, text)  // Only this can write to /dev/null.
  } else {
    // A link may come while the disk is busy, and the rename that follows would replace it.
    named.save(path, text, :writable, () => { _ = refuse_link(path) }) catch io.Error(e) {
      _ = refuse_link(path)  // One that came as the save began is only reported as denied.
      fail e
    }
  }

  logging.log(:info, "adopted the tree as the manifest", numbers: [("files", current.files.size)])
}

// A link such as `latest` may lead to an earlier release's manifest. Returns what else is there.
fn refuse_link(path: Path) -> system.FileKind? {
  kind = io.stat_no_follow(path)?.kind
  if kind == :link {
    fail named.IsLink { path, advice: "give the manifest's own path" }
  }

  kind
}
