// Watches the reader of an output that's a TCP connection, since a write to one can succeed even
// though its reader has closed.
import exec { Exec }
import net
import sockets { Sockets }
import tasks

// Each line throws away at most this much of what the reader has sent, so one that never stops
// sending can't hold the server up. It's what one read takes without a larger buffer. If more is
// left, the line is only confirmed when it needn't have been.
const max_discarded_bytes = 4096

// Nothing wakes a task when a line is confirmed, so it has to keep asking. A reader that's near and
// keeping up takes far less than a pause, so the first tries have none.
const tries_without_pause = 100
const pause_between_tries = 1ms

pub type TcpReader { connection: net.ConnId }

pub type Receipt = taken | missed

// Returns none if the output isn't a TCP connection. Each call opens a descriptor, which stays
// open.
pub fn TcpReader.find() -> TcpReader? {
  :ok(connection) = Exec.standard_stream(:output) else return none
  if Sockets.peer_address(connection) is some(:ip(_, _)) { TcpReader { connection } } else { none }
}

// Whether the reader can still send, and nothing of its is waiting. `wait_for_close` would tell the
// end from other input, but a busy server hears from it too late.
fn TcpReader.is_quiet(self) -> Bool {
  claim result == (last Net.peek returned :quiet)

  Net.peek(@connection) is :quiet
}

fn TcpReader.discard_input(self) {
  var discarded = List<u8>()
  _ = Net.read_some(@connection, edit discarded, max_discarded_bytes)
}

// Call this after each line, to learn whether the reader had closed. One that has looks just like
// one that has only shut its sending side, until it's sent something. Then its system resets the
// connection, where the other's confirms the bytes. This waits for that, even if it's canceled.
pub fn TcpReader.follow_up_line(self) -> Receipt {
  claim result is :missed or last Net.peek returned :quiet or last Net.unacked_bytes returned 0

  // It only gives up on a reset, or if a pause is cut short, which no cancel or time limit can do.
  claim if result is :missed {
    last Sockets.peer_address returned none or not (last Timer.sleep returned :woke)
  }

  tasks.uncanceled(forever, () => {
    if @is_quiet() { return :taken }
    @discard_input()  // The end of what a reader sends comes after any bytes.
    if @is_quiet() { return :taken }

    var quick_tries_left = tries_without_pause
    while Net.unacked_bytes(@connection) > 0 {
      if Sockets.peer_address(@connection) is none { return :missed }  // It has been reset.
      pause = if quick_tries_left > 0 { 0s } else { pause_between_tries }
      quick_tries_left = max(quick_tries_left - 1, 0)
      if Timer.sleep(pause) is not :woke { return :missed }
    }

    :taken
  })
}
