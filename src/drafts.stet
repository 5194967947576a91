// Saves a file whole or not at all, by the same steps as `io.save_with`. That only takes bytes in
// order, whereas any core can write to any part of a draft.
import file_details
import io
import system { Disk }

// A draft of /dev/null has no file, and drops everything.
pub data Draft { file: io.File? }

pub fn Draft.write_at(self, at: Size, bytes: [u8]) {
  if @file is some(file) { file.write_at(at, bytes) }
}

pub fn Draft.resize(self, size: Size) {
  if @file is some(file) { file.resize(size) }
}

pub fn Draft.sync(self) {
  if @file is some(file) { file.sync() }
}

// Has `fill` write a hidden file, and then durably puts that in the path's place. For a link, a
// pipe, or a path that has anything wrong with it, this does nothing and returns none.
// `io.save_with` follows a link, and says why it refuses the others.
pub fn save<T: Owned, E>(path: Path, fill: fn(Draft) -> T fails E | io.Error) -> T? {
  if path.display() == "/dev/null" { return fill(Draft { file: none }) }

  name = try plain_file_name(path)
  :ok(folder) = take Disk.open_to_change(:path(path)) else return none
  :ok(handle) = take Disk.draft(folder, name.bytes, :writable, none) else return none
  id = handle.id()
  draft = Draft { file: io.File.of(handle, path.display()) }
  filled = {
    value = fill(draft)
    draft.sync()
    publish(id, path)
    value
  } catch e {
    _ = as_cleanup(() => Disk.unlink(id))
    fail e
  }

  // Some folders can't be synced, and then the name lasts as well as their disk makes it.
  parent = io.File.of(folder, path.display())
  as_cleanup(() => parent.sync()) catch io.Error { reason: :invalid | :unsupported, .. } {}

  filled
}

// The path's last name, if that's an ordinary file's or is free to be one's.
fn plain_file_name(path: Path) -> system.FileName? {
  name = try path.name()
  found = file_details.metadata(path, false) catch _ { return none }
  if found is some(metadata) and metadata.kind is not :file { return none }
  if path.display().ends_with(name.bytes) { name } else { none }
}

fn publish(draft: system.OpenFile, path: Path) {
  match Disk.publish(draft, even_if_canceled: false, stays_open: false) {
    :done => {}
    :failed(reason) => fail io.error(path, reason)
    :timed_out => fail io.error(path, :busy)
    :canceled => fail io.error(path, :canceled)
    :malformed => fail io.error(path, :other)
  }
}
