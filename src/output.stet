// Writes lines to standard output, without waiting for its reader.
import io
import system { FsError, Stdout }
import tasks

pub type Outcome = written | no_room | failed(FsError)

// A terminal or a TCP socket may take just part of a line. The rest is never given up, since the
// next line would be joined to that part, and the runtime would exit with 101 for lost output.
const ms_to_finish = Int.max_value()

// A line that's partly written is stuck if the rest takes longer than this.
const max_line_wait = 1ms

// Whether the output is a file whose last line has no newline, as a write that failed can leave it.
pub fn ends_mid_line() -> Bool {
  last = last_byte_of_file() catch _ { return false }  // The server may have no right to read it.
  last is some(byte) and byte != '\n'
}

fn last_byte_of_file() -> u8? {
  if io.stat("/dev/stdout")?.kind != :file { return none }
  file = io.open("/dev/stdout")
  size = file.size()
  if size == 0 { return none }
  file.read_exact(size - 1, 1)?.first()
}

// Writes all of the line, or none of it if the output has no room right now. If it gets stuck
// partway, this calls `when_stuck` and goes on waiting, even if it's canceled.
pub fn write_line(line: Str, when_stuck: concurrent fn()) -> Outcome {
  outcome = tasks.cancel_when(
    () => Stdout.write_unbuffered(line, ms_to_finish),
    () => {
      // Cancel the write as soon as it has to wait. A time limit would do that too, but even the
      // shortest takes a millisecond, so a full output would hold the server to 1,000 packets a
      // second.
      _ = tasks.sleep(0s)
      tasks.cancel_siblings()
      if tasks.sleep(max_line_wait) is :woke { when_stuck() }
    },
  )
  match outcome {
    :done => :written
    :canceled | :timed_out => :no_room
    :failed(reason) => :failed(reason)
    :torn(_) | :malformed => :failed(:other)
  }
}
