// Scenes about readings, their acks and their lines.
import file_details
import io
import json
import system { Stdout }
import time
import server/scenarios { checkpoint, move_clock, send_sigterm, wait }
import ../main { with_delivering_server, with_server }
import ../sensor { ack, reading }
import ./helpers {
  Totals, ann_port, bo_port, expected_line, last_totals, log_before_totals, output_since, send,
  shake_hands, warning,
}

with scenarios

test "each reading is written once and in order, and only for its session's own sensor" {
  with_delivering_server(() => {
    since = checkpoint()
    ann = shake_hands("ann")
    expect send("ann", reading(ann, 0, "")) == ack(ann, 0)
    expect send("ann", reading(ann, 1, "21.5")) == ack(ann, 1)
    var lines: List<Text> = [expected_line(ann_port, ann, 1, "32312e35")]
    expect output_since(since) == lines

    expect send("ann", reading(ann, 1, "99")) == ack(ann, 1)
    expect send("ann", reading(ann, 3, "c")) == ack(ann, 1)
    expect send("ann", reading(ann, 2, "b")) == ack(ann, 2)
    expect send("ann", reading(ann, 3, "c")) == ack(ann, 3)
    expect send("ann", reading(ann, 0, "x")) == ack(ann, 3)
    expect send("ann", reading(ann, u64.max_value(), "x")) == ack(ann, 3)
    lines += [expected_line(ann_port, ann, 2, "62"), expected_line(ann_port, ann, 3, "63")]
    expect output_since(since) == lines

    // Ann reboots.
    expect shake_hands("ann") == ann
    expect send("ann", reading(ann, 4, "")) == ack(ann, 3)

    expect send("bo", reading(ann, 4, "d")).is_empty()
    bo = shake_hands("bo")
    expect send("bo", reading(ann, 4, "d")).is_empty()
    expect send("bo", reading(bo, 1, List.filled(1024, u8(0xff)))) == ack(bo, 1)
    lines.push(expected_line(bo_port, bo, 1, "f".repeat(2048)))

    expect send("ann", reading(ann, 4, "")[..27]).is_empty()
    expect send("ann", reading(ann, 4, "d".repeat(1025))).is_empty()
    expect send("ann", ack(ann, 3)).is_empty()

    send_sigterm()
    expect since.exit_codes() == [0] and output_since(since) == lines
    expect log_before_totals(since)
      == [warning("malformed", 3), warning("no_session", 1), warning("wrong_id", 1)]
    expect last_totals(since) == Totals {
      hellos: 6,
      cookies_issued: 3,
      sessions_created: 2,
      live_sessions: 2,
      check_ins: 2,
      readings_delivered: 4,
      readings_repeated: 2,
      readings_early: 2,
      rejected_malformed: 3,
      rejected_no_session: 1,
      rejected_wrong_id: 1,
    }
  })
}

test "a check-in, a repeated reading and an early one each get an ack and a count" {
  with_server(() => {
    since = checkpoint()
    ann = shake_hands("ann")
    for number in [u64(0), 1, 9] { expect send("ann", reading(ann, number, "")) == ack(ann, 0) }
    expect send("ann", reading(ann, 0, "x")) == ack(ann, 0)
    for number in [2, u64.max_value()] {
      expect send("ann", reading(ann, number, "x")) == ack(ann, 0)
    }

    send_sigterm()
    expect since.output().is_empty()
    expect last_totals(since) is Totals {
      hellos: 2,
      check_ins: 3,
      readings_delivered: 0,
      readings_repeated: 1,
      readings_early: 2,
      ..,
    }
  })
}

test "a forgotten reading can take the number after a check-in, but not the one after that" {
  with_delivering_server(() => {
    since = checkpoint()
    ann = shake_hands("ann")
    delayed = reading(ann, 1, "a")

    // Ann reboots, and spends the next number on a reading that she can afford to lose.
    expect shake_hands("ann") == ann and send("ann", reading(ann, 0, "")) == ack(ann, 0)
    spare = reading(ann, 1, "b")
    is_overtaken = each(false, true)
    for packet in if is_overtaken { [spare, delayed] } else { [delayed, spare] } {
      expect send("ann", packet) == ack(ann, 1)
    }

    expect send("ann", reading(ann, 2, "c")) == ack(ann, 2)
    first = expected_line(ann_port, ann, 1, if is_overtaken { "62" } else { "61" })
    expect output_since(since) == [first, expected_line(ann_port, ann, 2, "63")]
  })
}

test "a line has the date on which its reading was handled" {
  with_delivering_server(() => {
    ann = shake_hands("ann")
    move_clock(each(-1h, 1h))
    since = checkpoint()
    _ = send("ann", reading(ann, 1, "a"))
    written = json.parse(since.output()).at("time").text()
    expect time.parse(written) is some(handled) and since.at <= handled.ms() < since.at + 100
  })
}

test "a reading that finds no room isn't kept, and is delivered when it's sent again" {
  with_delivering_server(() => {
    since = checkpoint()
    ann = shake_hands("ann")
    Stdout.write_unbuffered.answer_next(:canceled)
    expect send("ann", reading(ann, 1, "a")) == ack(ann, 0)
    wait(1s)
    expect since.output().is_empty()

    expect send("ann", reading(ann, 1, "b")) == ack(ann, 1)
    send_sigterm()
    expect output_since(since) == [expected_line(ann_port, ann, 1, "62")]
    expect last_totals(since) is Totals {
      readings_delivered: 1,
      readings_repeated: 0,
      readings_early: 0,
      readings_deferred: 1,
      ..,
    }
  })
}

test "if the output fails, the reading gets no ack and no count, and the server exits with 1" {
  with_delivering_server(() => {
    ann = shake_hands("ann")
    expect send("ann", reading(ann, 1, "a")) == ack(ann, 1)

    since = checkpoint()
    reason = each(system.FsError.closed, :full)
    Stdout.write_unbuffered.answer_next(:failed(reason))
    expect send("ann", reading(ann, 2, "b")).is_empty()
    expect since.exit_codes() == [1]
    expect log_before_totals(since)
      == ["\"error\",\"msg\":\"output failed\",\"reason\":\"{reason}\"}"]
    expect last_totals(since) is Totals {
      readings_delivered: 1,
      readings_repeated: 0,
      readings_early: 0,
      readings_deferred: 0,
      ..,
    }
  })
}

// Returns a file's lines. The last needn't have a newline.
fn split_file(file: [u8]) -> List<List<u8>> {
  if file.is_empty() { return [] }
  (file.strip_suffix("\n") else file).split('\n').map(line => copy line)
}

test "whatever the output file already holds, each reading gets a line of its own" (
  earlier: List<u8>,
  ends_in_newline: Bool,
) {
  held = if ends_in_newline { earlier + ['\n'] } else { copy earlier }
  with_delivering_server(() => {
    scenarios.write_file("/readings", held)
    io.make_folders("/dev")
    file_details.make_symlink("/readings", at: "/dev/stdout")
    since = checkpoint()
    ann = shake_hands("ann")
    if each(false, true) {
      Stdout.write_unbuffered.answer_next(:canceled)
      expect send("ann", reading(ann, 1, "a")) == ack(ann, 0)
    }

    for number in u64(1)..=2 {
      expect send("ann", reading(ann, number, "a")) == ack(ann, number)
    }

    // A reader finds the lines that were there, as they were, and then just the two readings.
    lines = split_file(concat([held, since.output()]))
    expect lines.size == split_file(held).size + 2 and lines.starts_with(split_file(held))
    for at, line in lines.last_items(2) {
      expect json.parse(line.utf8_lossy()).at("number").int() == at + 1
    }
  })
}
