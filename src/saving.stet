// Saves a filter, and puts the one that it replaces aside if that's asked for.
import file_changes { Snapshot }
import io

// What became of the filter that was at `--out`.
pub type Earlier = missing | unchanged | moved

// Returns none if there's no `backup`.
pub fn save(out: Path, stored: [u8], backup: Path?) -> Earlier? {
  claim before io.save(path, saved, is_durable) {
    identical(path, out) and saved == stored and is_durable
  }

  claim before Snapshot.replace_if_unchanged(_, path, saved, _) {
    identical(path, out) and saved == stored
  }

  claim succeeds == (io.save returned _ or Snapshot.replace_if_unchanged returned _)
  claim io.save.calls.size + Snapshot.replace_if_unchanged.calls.size <= 1

  if backup is some(file) { return save_with_backup(out, stored, file) }

  io.save(out, stored)
  none
}

fn save_with_backup(out: Path, stored: [u8], backup: Path) -> Earlier {
  locked = lock_if_there(out)
  seen = Snapshot { bytes: locked.map(file => file.read_all()) }
  earlier: Earlier = match seen.bytes {
    none => :missing
    some(bytes) => if bytes == stored { :unchanged } else { :moved }
  }

  // This copies, since a crash after a rename would leave no filter at `out`.
  if earlier is :moved { io.copy_file(out, backup) }

  // The lock doesn't keep out a run that makes no backup, or the old writer.
  seen.replace_if_unchanged(out, stored)
  earlier
}

// Waits for any other run that's putting this file aside, and keeps the next one waiting until the
// result is dropped. It's opened to write so that a read-only filter is refused before its backup
// is replaced.
fn lock_if_there(path: Path) -> io.File? {
  loop {
    file = io.open_to_write(path, create: false) catch io.Error { reason: :missing, .. } {
      return none
    }

    file.lock()

    // The run that had the lock may have put a new file there.
    if io.stat(path) is some(now) and now.is_same_file(file.stat()) { return file }
  }
}
