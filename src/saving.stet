// Saves a file whole or not at all, and lets its start be written again at the end.
import file_changes
import io

// Calls `fill` once, with a function that writes bytes at an offset.
pub fn save<E>(path: Path, fill: fn(fn(Size, [u8]) fails io.Error) fails E | io.Error) {
  var has_begun = false
  file_changes.save_by_writer(path, (edit file) => {
    has_begun = true
    fill((at, bytes) => if at < file.position() {
      file.rewrite(at, bytes)
    } else {
      file.add(bytes)
    })
  }) catch io.Error(e) {
    if has_begun or e.reason is not :invalid { fail e }

    // The only path that this accepts and a Writer doesn't is /dev/null, where order doesn't
    // matter.
    io.save_with(path, add => fill((_, bytes) => add(bytes)))
  }
}
