// Writes lines to standard output, without waiting for its reader.
import system { FsError, Stdout }
import tasks
import ./output_file
import ./tcp_reader { TcpReader }

pub type Outcome = written | no_room | failed(FsError)

// A terminal or a TCP socket may take just part of a line. The rest is never given up, since the
// next line would be joined to that part, and the runtime would exit with 101 for lost output.
const ms_to_finish = Int.max_value()

// A line that has been begun is stuck if it takes longer than this to finish.
const max_line_wait = 1ms

// What's known of standard output.
pub type Output { pub readonly tcp_reader: TcpReader?, pub readonly has_taken_a_line: Bool = false }

// Only make one, since each opens a descriptor that stays open.
pub fn Output.new() -> Output { Output { tcp_reader: TcpReader.find() } }

// Writes all of the line, or none of it if the output has no room right now. If it gets stuck
// partway, or has to be confirmed, this calls `when_stuck` and goes on waiting, even if it's
// canceled. The first line also ends any that an earlier run left cut short.
pub fn Output.write_line(edit self, take line: Text, when_stuck: concurrent fn()) -> Outcome {
  if not @has_taken_a_line and output_file.ends_mid_line() { line.insert(0, "\n") }
  outcome = @write(line, when_stuck)
  if outcome is :written { @has_taken_a_line = true }
  outcome
}

fn Output.write(self, text: Str, when_stuck: concurrent fn()) -> Outcome {
  outcome = tasks.cancel_when(
    () => {
      answer = Stdout.write_unbuffered(text, ms_to_finish)
      if answer is :done and @tcp_reader is some(reader) and reader.follow_up_line() is :missed {
        return Stdout.write_unbuffered.failed(:closed)
      }

      answer
    },
    () => {
      // Cancel the write as soon as it has to wait. A time limit would do that too, but even the
      // shortest takes a millisecond, so a full output would hold the server to 1,000 packets a
      // second.
      _ = tasks.sleep(0s)
      tasks.cancel_siblings()
      if tasks.sleep(max_line_wait) is :woke { when_stuck() }
    },
  )
  match outcome {
    :done => :written
    :canceled | :timed_out => :no_room
    :failed(reason) => :failed(reason)
    :torn(_) | :malformed => :failed(:other)
  }
}
