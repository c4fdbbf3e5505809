// Files that begin with their own checksum, so that damage is never read as other amounts.
import bytes { Bytes }
import io
import sha256

pub data Damaged { path: Text }

Damaged is Shown {
  fn text(self) -> LogLine {
    "{@path} is damaged or missing, so restore the ledger from a backup"
  }
}

const checksum_size = 32

pub fn encode<T: Bytes<bytes.Anywhere>>(value: T) -> List<u8> {
  body = bytes.encode(value)
  concat([sha256.sha256(body), body])
}

pub fn read<T: Bytes<bytes.Anywhere> + Owned>(path: Path) -> T {
  damaged = Damaged { path: path.display() }
  file = io.read(path) catch io.Error { reason: :missing, .. } { fail damaged }
  body = file.slice(checksum_size, file.size) else fail damaged
  if file[..checksum_size] != sha256.sha256(body) { fail damaged }
  bytes.try_decode<T>(body) else fail damaged
}

// For a file that isn't saved until there's something to put in it.
pub fn read_if_saved<T: Bytes<bytes.Anywhere> + Owned>(path: Path) -> T? {
  if io.exists(path) { read<T>(path) } else { none }
}
