// Writes lines to standard output, without waiting for its reader.
import exec { Exec }
import io
import net
import sockets { Sockets }
import system { FsError, Stdout }
import tasks

pub type Outcome = written | no_room | failed(FsError)

// A terminal or a TCP socket may take just part of a line. The rest is never given up, since the
// next line would be joined to that part, and the runtime would exit with 101 for lost output.
const ms_to_finish = Int.max_value()

// A line that has been begun is stuck if it takes longer than this to finish.
const max_line_wait = 1ms

// Nothing wakes a task when a line is confirmed, so it has to keep asking. A reader that's near and
// keeping up takes far less than a pause, so the first tries have none.
const tries_without_pause = 100
const pause_between_tries = 1ms

// Whether the output is a file whose last line has no newline, as a write that failed can leave it.
pub fn ends_mid_line() -> Bool {
  last = last_byte_of_file() catch _ { return false }  // The server may have no right to read it.
  last is some(byte) and byte != '\n'
}

fn last_byte_of_file() -> u8? {
  if io.stat("/dev/stdout")?.kind != :file { return none }
  file = io.open("/dev/stdout")
  size = file.size()
  if size == 0 { return none }
  file.read_exact(size - 1, 1)?.first()
}

// Returns the output if it's a TCP connection. Each call opens a descriptor, which stays open.
pub fn tcp_connection() -> net.ConnId? {
  :ok(stream) = Exec.standard_stream(:output) else return none
  if Sockets.peer_address(stream) is some(:ip(_, _)) { stream } else { none }
}

// The end of what a reader sends comes after any bytes, so those are thrown away. `wait_for_close`
// would leave them, but a busy server hears from it too late.
fn may_have_stopped_sending(connection: net.ConnId) -> Bool {
  claim result != (last Net.peek returned :quiet)

  if Net.peek(connection) is :quiet { return false }
  var ignored = List<u8>()
  _ = Net.read_some(connection, edit ignored, max_bytes: 4096)
  Net.peek(connection) is not :quiet
}

// A TCP reader that has closed looks just like one that has only shut its sending side, until it's
// sent something. Then its system resets the connection, where the other's confirms the bytes.
pub fn did_reader_miss_line(connection: net.ConnId) -> Bool {
  claim result or last Net.peek returned :quiet or last Net.unacked_bytes returned 0

  // It only gives up on a reset, or if a pause is cut short, which no cancel or time limit can do.
  claim if result {
    last Sockets.peer_address returned none or not (last Timer.sleep returned :woke)
  }

  tasks.uncanceled(forever, () => {
    if not may_have_stopped_sending(connection) { return false }
    var quick_tries_left = tries_without_pause
    while Net.unacked_bytes(connection) > 0 {
      if Sockets.peer_address(connection) is none { return true }  // It has been reset.
      pause = if quick_tries_left > 0 { 0s } else { pause_between_tries }
      quick_tries_left = max(quick_tries_left - 1, 0)
      if Timer.sleep(pause) is not :woke { return true }
    }

    false
  })
}

// Writes all of the line, or none of it if the output has no room right now. If it gets stuck
// partway, or has to be confirmed, this calls `when_stuck` and goes on waiting, even if it's
// canceled.
pub fn write_line(line: Str, connection: net.ConnId?, when_stuck: concurrent fn()) -> Outcome {
  outcome = tasks.cancel_when(
    () => {
      answer = Stdout.write_unbuffered(line, ms_to_finish)
      if answer is :done and connection is some(tcp) and did_reader_miss_line(tcp) {
        return Stdout.write_unbuffered.failed(:closed)
      }

      answer
    },
    () => {
      // Cancel the write as soon as it has to wait. A time limit would do that too, but even the
      // shortest takes a millisecond, so a full output would hold the server to 1,000 packets a
      // second.
      _ = tasks.sleep(0s)
      tasks.cancel_siblings()
      if tasks.sleep(max_line_wait) is :woke { when_stuck() }
    },
  )
  match outcome {
    :done => :written
    :canceled | :timed_out => :no_room
    :failed(reason) => :failed(reason)
    :torn(_) | :malformed => :failed(:other)
  }
}
