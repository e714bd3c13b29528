// Notices a file that's overwritten or cut short while it's read.
import io

// Calls `read_file` with the file's details, and fails with `:changed` if the file changes
// meanwhile. That outranks any other failure, since it may have been the cause.
pub fn watch<T, E>(file: io.File, read_file: fn(io.Stat) -> T fails E) -> T {
  before = file.stat()
  found = read_file(before) catch e {
    fail_if_overwritten(file, before)
    fail e
  }

  fail_if_overwritten(file, before)
  found
}

// A file that has grown is taken to have been appended to. Any write to a named pipe changes its
// time, so that means nothing.
fn fail_if_overwritten(file: io.File, before: io.Stat) {
  if before.kind is not :file { return }
  after = file.stat()
  is_rewritten = after.size == before.size and after.modified != before.modified

  // A large file that's being cut short loses its bytes well before it gets its new time.
  if is_rewritten or after.size < before.size { fail file.error(:changed) }
}
