// Writes lines to standard output, without waiting for its reader.
import system { FsError, Stdout }
import tasks

pub type Outcome = written | no_room | failed(FsError)

// A line that has begun to go out is never given up, since the next would be joined to its stump.
const ms_to_finish = Int.max_value()

// Writes all of the line, or none of it if the output has no room right now.
pub fn write_line(line: Str) -> Outcome {
  // The write is canceled as soon as it has to wait. A time limit would do that too, but even the
  // shortest takes a millisecond, so a full output would limit the server to 1,000 packets a
  // second.
  outcome = tasks.cancel_when(
    () => Stdout.write_unbuffered(line, ms_to_finish),
    () => { _ = tasks.sleep(0s) },
  )
  match outcome {
    :done => :written
    :canceled | :timed_out => :no_room
    :failed(reason) => :failed(reason)
    :torn(_) | :malformed => :failed(:other)
  }
}
