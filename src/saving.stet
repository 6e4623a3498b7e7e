// Saves a filter, and puts the one that it replaces aside if that's asked for.
import io

// What became of the filter that was at `--out`.
pub type Earlier = missing | unchanged | moved

// Returns none if there's no `backup`.
pub fn save(out: Path, stored: [u8], backup: Path?) -> Earlier? {
  claim before io.save(path, saved, is_durable) {
    identical(path, out) and saved == stored and is_durable
  }

  claim succeeds == (io.save returned _)
  claim io.save.calls.size <= 1

  earlier = backup.map(file => put_aside(out, stored, file))
  io.save(out, stored)
  earlier
}

// This copies, since a crash after a rename would leave no filter at `out`.
fn put_aside(out: Path, stored: [u8], backup: Path) -> Earlier {
  found = io.read(out) catch io.Error { reason: :missing, .. } { return :missing }
  if found == stored { return :unchanged }

  io.copy_file(out, backup)
  :moved
}
