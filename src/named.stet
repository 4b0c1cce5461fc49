// Reads and replaces the file that has a given name. If that's a symbolic link, `io.read` and
// `io.save` would use the file that it leads to, and a look beforehand can't rule one out.
import io
import system { Disk, OpenFile, Overwrite }

// A name was refused, since a symbolic link has it.
pub data IsLink { path: Path, advice: LogLine }

pub IsLink is Shown {
  fn text(self) -> LogLine { "{@path.display()} is a symbolic link, so {@advice}" }
}

// Fails unless a regular file has the name.
pub fn holds(path: Path, text: Str) -> Bool fails io.Error {
  claim never uses files except [files.read, Disk.open_to_change]
  claim if succeeds and result {
    io.File.size returned text.size
      and any io.File.read_exact(_, at, _) returned contents { at == 0 and contents == text.bytes }
  }

  folder = folder_of(path)
  file = match Disk.open(:in_parent(folder.id(), path), :read, :default) {
    :ok(handle) => io.File.of(handle, path.display())
    :failed(reason) => fail io.error(path, reason)
  }

  file.size() == text.size and file.read_exact(0, text.size) == text.bytes
}

// Saves atomically and durably, as `io.save` does. `overwrite` says whether a link is replaced or
// refused. `last_check` runs once the text is on the disk, and can call the save off by failing.
pub fn save<E>(path: Path, text: Str, overwrite: Overwrite, last_check: fn() fails E | io.Error)
    fails E | io.Error {
  // No file is changed through a link. Each of these acts on the name itself, or on its draft.
  claim never uses files except [
    files.read,
    Disk.open_to_change,
    Disk.draft,
    io.File.add,
    io.File.sync,
    Disk.publish,
    Disk.unlink,
    io.sync_parent,
  ]

  // The draft is for this name, and only takes it once it has the text, on the disk.
  claim before Disk.open_to_change(at) { at is :path(opened) and opened == path }
  claim before Disk.draft(_, drafted, _, _) { path.name() is some(own) and drafted == own.bytes }
  claim before io.File.add(_, added) { io.File.add never called and added == text.bytes }
  claim before Disk.publish(_, _, _) {
    io.File.add returned _ and after io.File.add(_, _) returned _ { io.File.sync returned _ }
  }

  claim if succeeds { Disk.publish returned :done }

  name = path.name() else fail io.error(path, :invalid)
  if path.display().ends_with("/") { fail io.error(path, :invalid) }

  folder = folder_of(path)
  draft = match Disk.draft(folder, name.bytes, overwrite, none) {
    :ok(handle) => io.File.of(handle, path.display())
    :failed(reason) => fail io.error(path, reason)
  }

  {
    draft.add(text)
    draft.sync()
    last_check()
    publish(draft)
  } catch e {
    _ = Disk.unlink(draft.handle)
    fail e
  }

  io.sync_parent(path)
}

fn publish(draft: io.File) {
  match Disk.publish(draft.handle, false, false) {
    :done => {}
    :failed(reason) => fail draft.error(reason)
    :canceled => fail draft.error(:canceled)
    :timed_out => fail draft.error(:busy)
    :malformed => fail draft.error(:other)
  }
}

// It only reaches this one name and its drafts, so the limits needn't list the folder.
fn folder_of(path: Path) -> OpenFile {
  match Disk.open_to_change(:path(path)) {
    :ok(handle) => handle
    :failed(reason) => fail io.error(path, reason)
  }
}
