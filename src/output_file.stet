// Finds out whether an earlier run left the output file with a line that's cut short.
import io

// Whether the output is a file whose last line has no newline, as a write that failed can leave it.
pub fn ends_mid_line() -> Bool {
  last = last_byte() catch _ { return false }  // The server may have no right to read it.
  last is some(byte) and byte != '\n'
}

fn last_byte() -> u8? {
  if io.stat("/dev/stdout")?.kind != :file { return none }
  file = io.open("/dev/stdout")
  size = file.size()
  if size == 0 { return none }
  file.read_exact(size - 1, 1)?.first()
}
