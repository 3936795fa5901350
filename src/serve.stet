// Connects the gateway to a socket, the output and the clock.
import addr { Endpoint }
import logging
import net
import system { FsError }
import tasks
import ./cookies { Sender }
import ./counts
import ./gateway { Gateway }
import ./output { Output }
import ./output_file
import ./sessions { SessionId }
import ./tcp_reader { TcpReader }

// No datagram is larger. With a smaller limit, the runtime would drop the long ones unseen.
const max_datagram_size = 65_536

// While a reply waits for room in the socket, nobody else is answered.
const max_reply_wait = 10ms

// A receive begins again after this long, so that one which is stuck can't leave the server deaf.
const max_receive_wait = 1s

// As the server stops, a line that's partly written gets this long to finish.
const max_last_line_wait = 1s

// The task that answers datagrams and the one that writes lines take turns, by these.
const line_is_due = tasks.Notify.new()
const line_was_tried = tasks.Notify.new()

pub shared port SharedGateway = Gateway {
  ack,
  advance,
  answer,
  begin_line,
  count_unsent_reply,
  end_line,
  is_writing,
  next_bucket_at,
  report,
}

// The runtime gives no endpoint for a sender that's all zeros, which anyone can forge as [::]:0.
fn sender_of(peer: net.Peer) -> Sender {
  claim result.zone == peer.zone
  claim match peer.endpoint() {
    some(source) => result.address == source.address and result.port == source.port
    none => result.address == :v6(0, 0) and result.port == 0
  }

  endpoint = peer.endpoint() else Endpoint { address: :v6(0, 0), port: 0 }
  Sender { address: endpoint.address, port: endpoint.port, zone: peer.zone }
}

// Has the line that's due written, if there's room, and then returns its session's ack. Returns
// none if the session has expired, or if the server is stopping, as it is once the output has
// failed.
fn ack_after_line(sender: Sender, id: SessionId) -> List<u8>? {
  line_is_due.wake_all()
  if line_was_tried.wait() is not :woke { return none }
  SharedGateway.ack(sender, id)
}

// Waits a while for a datagram, and answers it. Returns false if it's canceled, or if the socket
// fails. `packet` is only a buffer.
fn answer_next_datagram(socket: net.Socket, edit packet: List<u8>) -> Bool {
  // The gateway gets the datagram as it came, with its own sender and a time from after the wait.
  claim before Udp.receive(_, buffer) { buffer.is_empty() }
  claim before SharedGateway.answer(sender, bytes, now) {
    last Udp.receive(_, datagram) returned :ok(_, peer)
      and sender == sender_of(peer)
      and bytes == datagram
      and last Clock.monotonic returned now
      and after Udp.receive(_) returned _ { Clock.monotonic called }
  }

  // The gateway's answer goes back to the datagram's sender, unchanged.
  claim before Udp.reply(_, to, bytes) {
    last Udp.receive returned :ok(_, peer)
      and to == peer
      and last SharedGateway.answer returned some(answer)
      and match answer {
        :reply(reply) => bytes == reply
        :ack_later(id) =>
          last SharedGateway.ack(sender_of(peer), id) returned some(ack) and bytes == ack
        :goodbye_accepted => false
      }
  }

  // A datagram is judged once and answered once at most, and neither step is skipped.
  claim SharedGateway.answer.calls.size <= 1 and Udp.reply.calls.size <= 1
  claim Udp.receive.calls.size == 1
  claim never uses network except [Udp.receive, Udp.reply]
  claim after Udp.receive(_) returned :ok(_, _) { SharedGateway.answer called }
  claim after SharedGateway.answer(_) returned some(:reply(_)) { Udp.reply called }
  claim after SharedGateway.answer(_) returned some(:ack_later(_)) { ack_after_line called }
  claim after ack_after_line(_) returned some(_) { Udp.reply called }

  // A flood can't fill the log.
  claim never uses Log except [SharedGateway.answer]

  // No datagram stops the server, and nor does silence, a refusal or a reply that can't be sent.
  claim every Udp.receive(_) returned outcome {
    result == (outcome is :ok(_, _) | :refused | :timed_out)
  }

  packet.clear()
  received =
    tasks.limit_waits(max_receive_wait, () => Udp.receive(socket, edit packet, max_datagram_size))
  peer = match received {
    :ok(_, peer) => peer
    :refused | :timed_out => return true
    :closed | :canceled | :malformed => return false
  }

  sender = sender_of(peer)
  answer = SharedGateway.answer(sender, packet, Clock.monotonic()) else return true
  reply = match take answer {
    :reply(bytes) => bytes
    :ack_later(id) => ack_after_line(sender, id) else return true
    :goodbye_accepted => return true
  }

  // There's no second try, since a sensor that gets no reply sends its packet again.
  outcome = tasks.limit_waits(max_reply_wait, () => Udp.reply(socket, peer, reply))
  if outcome is not :sent { SharedGateway.count_unsent_reply() }
  true
}

// Answers each datagram before it reads the next, so a flood can only queue up in the socket's own
// buffer, whose size is fixed. Returns when it's canceled, or if the socket fails.
fn answer_datagrams(socket: net.Socket) {
  claim last answer_next_datagram returned false

  var packet = List<u8>()
  packet.reserve(max_datagram_size + 1)
  while answer_next_datagram(socket, edit packet) {}
}

// Writes the line that's due, if there is one. Returns why the output failed, if it did.
fn write_due_line(edit stdout: Output) -> FsError? {
  // What's written is the line of the reading that the gateway handed out, once at most. A newline
  // goes before it exactly if an earlier run's last line was found to lack one.
  claim before Stdout.write_unbuffered(bytes, _) {
    last SharedGateway.begin_line returned some(delivery)
      and last Clock.now returned handled
      and if output_file.ends_mid_line returned true {
        bytes == ['\n'] + delivery.line(handled).bytes
      } else {
        bytes == delivery.line(handled).bytes
      }
  }

  // The file is only looked at until a line has been written, and a TCP reader is never forgotten.
  claim before output_file.ends_mid_line() { not (old stdout.has_taken_a_line) }
  claim stdout.has_taken_a_line
    == (old stdout.has_taken_a_line or SharedGateway.end_line(:written) returned _)
  claim stdout.tcp_reader == old stdout.tcp_reader

  claim SharedGateway.begin_line.calls.size == 1 and Stdout.write_unbuffered.calls.size <= 1
  claim never uses Stdout except [Stdout.write_unbuffered]

  // The gateway always learns what happened. So no ack covers a line that isn't all written, and no
  // line is written again once any of it has been.
  claim after SharedGateway.begin_line returned some(_) { SharedGateway.end_line called }
  claim before SharedGateway.end_line(outcome) {
    last Stdout.write_unbuffered returned answer
      and (outcome is :written)
        == (answer is :done and not (TcpReader.follow_up_line returned :missed))
      and (outcome is :no_room) == (answer is :canceled | :timed_out)
  }

  // No ack covers a line on a TCP connection before it's known whether the reader missed it.
  claim before SharedGateway.end_line(outcome) {
    if outcome is :written and (old stdout.tcp_reader) is some(reader) {
      last TcpReader.follow_up_line(reader) returned :taken
    }
  }

  claim before TcpReader.follow_up_line(_) { Stdout.write_unbuffered returned :done }

  // The server stops if the output has failed, and not because it's full.
  claim (result is not none)
    == (TcpReader.follow_up_line returned :missed
      or any Stdout.write_unbuffered(_) returned answer {
        answer is not :done | :canceled | :timed_out
      })

  delivery = SharedGateway.begin_line() else return none
  line = delivery.line(Clock.now())
  outcome = stdout.write_line(line, when_stuck: () => line_was_tried.wake_all())
  SharedGateway.end_line(outcome)
  if outcome is :failed(reason) { return reason }
  line_was_tried.wake_all()
  none
}

// This has a task of its own, so that datagrams are still answered while a line is stuck. Returns
// why the output failed, or none if it's canceled.
fn write_lines() -> FsError? {
  claim last write_due_line returned result
  claim before write_due_line(_) {
    every write_due_line(_) returned failure { failure is none }
  }

  var stdout = Output.new()
  loop {
    if write_due_line(edit stdout) is some(reason) { return reason }
    if line_is_due.wait() is not :woke { return none }
  }
}

// Keeps the schedule while no datagrams arrive. `answer` doesn't rely on this being on time.
fn advance_each_bucket() {
  // The gateway is never moved ahead of the clock, which would expire its cookies early.
  claim before SharedGateway.advance(time) { last Clock.monotonic returned time }

  loop {
    now = Clock.monotonic()
    SharedGateway.advance(now)
    if tasks.sleep(SharedGateway.next_bucket_at(now) - now) is not :woke { return }
  }
}

fn report_every(interval: Duration) {
  while tasks.sleep(interval) is :woke { SharedGateway.report(Clock.monotonic()) }
}

fn log_output_failure(reason: LogLine) { logging.error("output failed", [("reason", reason)]) }

// No cancel ends the write of a line that's stuck, so the only way to stop without it is to quit.
fn finish_line_or_quit() {
  is_finished = tasks.uncanceled(
    forever,
    () => line_was_tried.wait_until(max_last_line_wait, () => not SharedGateway.is_writing()),
  )
  if is_finished { return }
  log_output_failure("its last line is only partly written")
  SharedGateway.report(Clock.monotonic())
  tasks.quit(1)
}

pub type Ending = canceled | socket_failed | output_failed

pub fn run(socket: net.Socket, report_interval: Duration) -> Ending {
  claim before SharedGateway.report(time) { Clock.monotonic returned time }
  claim never uses Stdout except [write_due_line]

  // It only quits once it has stopped answering, which no datagram can bring about.
  claim never uses tasks.Exit except [finish_line_or_quit]
  claim before finish_line_or_quit() { answer_datagrams returned _ }

  // Nothing that arrives can crash the server. That leaves out a count that passes 2^56, and the
  // library code that turns a log line into JSON, which gets nothing of a sender's.
  claim never panics except [counts.add_one, system.begin_json_record, "deep recursion"]

  (_, output_failure, _, _) = tasks.race(
    () => {
      answer_datagrams(socket)
      finish_line_or_quit()
    },
    write_lines,
    advance_each_bucket,
    () => report_every(report_interval),
  )
  if output_failure is some(reason) { log_output_failure("{reason}") }
  SharedGateway.report(Clock.monotonic())
  if output_failure is not none { return :output_failed }
  if tasks.is_canceled() { :canceled } else { :socket_failed }
}
