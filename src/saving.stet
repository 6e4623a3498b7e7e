// Saves a filter, and puts the one that it replaces aside if that's asked for.
import file_changes { Snapshot }
import io

// What became of the filter that was at `--out`.
pub type Earlier = missing | unchanged | moved

// Returns none if there's no `backup`.
pub fn save(out: Path, stored: [u8], backup: Path?) -> Earlier? {
  // With or without a backup, it succeeds just when its one durable write of `stored` to `out` has.
  claim before io.save(path, saved, is_durable) {
    backup is none and identical(path, out) and saved == stored and is_durable
  }

  claim before Snapshot.replace_if_unchanged(_, path, saved, _) {
    identical(path, out) and saved == stored
  }

  claim succeeds == (io.save returned _ or Snapshot.replace_if_unchanged returned _)
  claim io.save.calls.size + Snapshot.replace_if_unchanged.calls.size <= 1
  claim if backup is none { io.save called }

  // The only other change is a durable copy of `out` to the backup, which comes first.
  claim never uses files except [
    files.read,
    io.open_to_write,
    io.File.lock,
    io.copy_file,
    io.save,
    Snapshot.replace_if_unchanged,
  ]

  claim before io.open_to_write(_, may_create, _) { not may_create }
  claim before io.copy_file(from, to, is_durable) {
    identical(from, out)
      and identical(some(to), backup)
      and is_durable
      and not Snapshot.replace_if_unchanged called
  }

  // If a backup was asked for, a different filter is never replaced until it has been copied.
  claim before Snapshot.replace_if_unchanged(seen, _, saved, _) {
    seen.bytes is none or seen.bytes == saved or io.copy_file returned _
  }

  // Nothing but a different filter ever pushes a backup out.
  claim before io.copy_file(_, _, _) {
    any io.File.read_all(_, _) returned found { found != stored }
  }

  // The result is true of the file that was replaced.
  claim if succeeds {
    match result {
      none => backup is none and io.copy_file never called
      some(:missing) => io.copy_file never called
        and any Snapshot.replace_if_unchanged(seen, _, _, _) returned _ { seen.bytes is none }
      some(:unchanged) => io.copy_file never called
        and any Snapshot.replace_if_unchanged(seen, _, _, _) returned _ { seen.bytes == stored }
      some(:moved) => io.copy_file returned _
        and any Snapshot.replace_if_unchanged(seen, _, _, _) returned _ {
          seen.bytes is some(found) and found != stored
        }
    }
  }

  if backup is some(file) { return save_with_backup(out, stored, file) }

  io.save(out, stored)
  none
}

fn save_with_backup(out: Path, stored: [u8], backup: Path) -> Earlier {
  locked = lock_if_there(out)
  seen = Snapshot { bytes: locked.map(file => file.read_all()) }
  earlier: Earlier = match seen.bytes {
    none => :missing
    some(bytes) => if bytes == stored { :unchanged } else { :moved }
  }

  // This copies, since a crash after a rename would leave no filter at `out`.
  if earlier is :moved { io.copy_file(out, backup) }

  // The lock doesn't keep out a run that makes no backup, or the old writer.
  seen.replace_if_unchanged(out, stored)
  earlier
}

// Waits for any other run that's putting this file aside, and keeps the next one waiting until the
// result is dropped. It's opened to write so that a read-only filter is refused before its backup
// is replaced.
fn lock_if_there(path: Path) -> io.File? {
  loop {
    file = io.open_to_write(path, create: false) catch io.Error { reason: :missing, .. } {
      return none
    }

    opened = file.stat()
    if opened.kind is not :file { fail file.error(:not_file) }  // Reading a device may never end.
    file.lock()

    // The run that had the lock may have put a new file there.
    if io.stat(path) is some(now) and now.is_same_file(opened) { return file }
  }
}
