// These tests run the real main on a simulated network and clock.
import codec
import file_details
import json
import server/scenarios {
  checkpoint, kill, move_clock, start, send_sigterm, udp_connect_to, wait, write_bytes,
}
import sim
import system
import time
import ./sensor {
  ack, bucket_of, first_hello, goodbye, is_cookie, is_welcome, reading, second_hello,
}

with scenarios

// The sensors "ann" and "bo" have one address, and a port each.
fn with_server(flags: [Str] = [], scene: fn()) {
  scenarios.run(main, settings: ["--listen", "127.0.0.1:8090"] + flags, () => {
    for name in ["ann", "bo"] { udp_connect_to(name, 8090) }
    scene()
  })
}

// Sends a datagram and returns the reply, which is empty if none comes.
fn send(name: Str, packet: [u8]) -> List<u8> { write_bytes(name, packet, 100ms).bytes() }

// Sends a first hello, and returns the second hello that echoes its cookie.
fn fetch_echo(name: Str) -> List<u8> { second_hello(send(name, first_hello())) }

fn shake_hands(name: Str) -> List<u8> { send(name, fetch_echo(name)) }

// Returns the log's lines, each from its level on.
fn log_since(since: scenarios.Checkpoint) -> List<Text> {
  since.log_lines().map(line => copy (line.cut_text(`"level":`).1 else panic("not JSON: {line}")))
}

// The fields of a `counts` line.
data Totals is json.Json {
  hellos: Int = 0,
  cookies_issued: Int = 0,
  sessions_created: Int = 0,
  live_sessions: Int = 0,
  replies_unsent: Int = 0,
  check_ins: Int = 0,
  readings_delivered: Int = 0,
  readings_repeated: Int = 0,
  readings_early: Int = 0,
  readings_deferred: Int = 0,
  goodbyes: Int = 0,
  rejected_malformed: Int = 0,
  rejected_future_bucket: Int = 0,
  rejected_expired_bucket: Int = 0,
  rejected_wrong_tag: Int = 0,
  rejected_server_full: Int = 0,
  rejected_network_full: Int = 0,
  rejected_no_session: Int = 0,
  rejected_wrong_id: Int = 0,
  rejected_too_many_ended: Int = 0,
}

// Reads the log's last line, which has to be the counts, with every field and no other.
fn last_totals(since: scenarios.Checkpoint) -> Totals {
  line = copy log_since(since).last() else panic("nothing was logged")
  fields = line.strip_prefix(`"info","msg":"counts",`) else panic("not the counts: {line}")
  totals = json.decode<Totals>("\{{fields}") catch e { panic("{e}") }
  expect json.encode(totals) == "\{{fields}"
  totals
}

fn log_before_totals(since: scenarios.Checkpoint) -> List<Text> {
  var lines = log_since(since)
  _ = lines.pop()
  lines
}

// A `rejected` line, as `log_since` gives it.
fn warning(reason: Str, packets: Int) -> Text {
  "\"warn\",\"msg\":\"rejected\",\"reason\":\"{reason}\",\"packets\":{packets}}"
}

test "a first hello gets a cookie of the sender's own, for the current bucket" {
  with_server(() => {
    cookie = send("ann", first_hello())
    expect is_cookie(cookie) and bucket_of(cookie) == 0
    expect send("ann", first_hello()) == cookie
    expect send("bo", first_hello()) != cookie

    wait(1m)
    expect bucket_of(send("ann", first_hello())) == 2
  })
}

test "setting the date doesn't change the bucket" {
  with_server(["--bucket", "5s"], () => {
    wait(5s)
    move_clock(each(-1h, 1h))
    expect bucket_of(send("ann", first_hello())) == 1
  })
}

test "a packet that isn't a hello gets no reply" {
  with_server(() => {
    hello = first_hello()
    expect send("ann", hello[..19]).is_empty()
    expect send("ann", concat([hello, [0]])).is_empty()
    expect send("ann", concat(["XG", hello[2..]])).is_empty()
    expect send("ann", concat(["SG", [2], hello[3..]])).is_empty()
    expect send("ann", send("ann", hello)).is_empty()
  })
}

test "an echoed cookie opens one session, however often it's sent" {
  with_server(() => {
    echo = fetch_echo("ann")
    welcome = send("ann", echo)
    expect is_welcome(welcome)
    expect send("ann", echo) == welcome

    wait(30s)
    expect send("ann", echo) == welcome
    expect shake_hands("ann") == welcome

    other_welcome = shake_hands("bo")
    expect is_welcome(other_welcome) and other_welcome != welcome
  })
}

test "a cookie that's stolen, damaged or old gets no reply, even once its session is open" {
  with_server(() => {
    echo = fetch_echo("ann")
    if each(false, true) { expect is_welcome(send("ann", echo)) }
    expect send("bo", echo).is_empty()

    for at in 0..echo.size {
      var damaged = copy echo
      damaged[at] ^= 0x80
      expect send("ann", damaged).is_empty()
    }

    wait(1m)
    expect send("ann", echo).is_empty()
  })
}

test "an idle server rotates its secret on time, and a handshake can span a rotation" {
  with_server(["--bucket", "10s", "--buckets-per-secret", "3"], () => {
    since = checkpoint()
    wait(29s)
    echo = fetch_echo("ann")
    expect not since.was_logged("secret rotated")

    wait(2s)
    expect since.was_logged(`"msg":"secret rotated","bucket":"3"`)
    expect is_welcome(send("ann", echo))

    wait(1m)
    expect since.log_lines().count(line => line.contains("secret rotated")) == 3
  })
}

test "by default, the secret changes every ten minutes" {
  with_server(() => {
    since = checkpoint()
    wait(10m - 1s)
    expect not since.was_logged("secret rotated")
    wait(2s)
    expect since.was_logged(`"msg":"secret rotated","bucket":"20"`)
    wait(50m)
    expect since.log_lines().count(line => line.contains("secret rotated")) == 6
  })
}

test "by default, the counts come every ten seconds, and a session lasts ten idle minutes" {
  with_server(() => {
    since = checkpoint()
    ann_welcome = shake_hands("ann")
    bo_welcome = shake_hands("bo")

    // They have the rest of their own bucket too.
    wait(10m + 28s)
    expect since.log_lines().count(line => line.contains(`"msg":"counts"`)) == 62
    expect is_welcome(ann_welcome) and shake_hands("ann") == ann_welcome
    wait(2s)
    new_welcome = shake_hands("bo")
    expect is_welcome(new_welcome) and new_welcome != bo_welcome
  })
}

test "each handshake keeps a session alive, and an idle one ends" {
  with_server(["--bucket", "10s", "--idle-buckets", "3"], () => {
    ann_welcome = shake_hands("ann")
    bo_welcome = shake_hands("bo")
    wait(38s)
    expect shake_hands("ann") == ann_welcome
    _ = send("bo", first_hello())  // Anyone could have forged this, so it doesn't count.

    wait(2s)
    expect shake_hands("ann") == ann_welcome
    new_welcome = shake_hands("bo")
    expect is_welcome(new_welcome) and new_welcome != bo_welcome
  })
}

test "the shortest session still outlasts its cookie" {
  with_server(["--bucket", "10s", "--idle-buckets", "1"], () => {
    echo = fetch_echo("ann")
    welcome = send("ann", echo)
    wait(19s)
    expect is_welcome(welcome) and send("ann", echo) == welcome
    wait(1s)
    expect send("ann", echo).is_empty()
  })
}

test "with no room, a newcomer waits for a session to end" {
  with_server([each("--max-sessions", "--max-per-network"), "1", "--idle-buckets", "1"], () => {
    welcome = shake_hands("ann")
    expect shake_hands("bo").is_empty()
    expect is_welcome(welcome) and shake_hands("ann") == welcome
    wait(1m)
    expect is_welcome(shake_hands("bo"))
  })
}

test "a cookie doesn't outlast a restart" {
  with_server(() => {
    echo = fetch_echo("ann")
    kill()
    start([])
    expect send("ann", echo).is_empty()
    expect is_welcome(shake_hands("ann"))
  })
}

test "operators see the totals, and one warning for each reason since the last report" {
  with_server(["--report-every", "2m", "--max-sessions", "1"], () => {
    since = checkpoint()
    echo = fetch_echo("ann")
    for _ in 0..2 { _ = send("ann", echo) }
    for _ in 0..3 { _ = send("bo", echo) }
    for _ in 0..4 { _ = send("bo", "junk") }
    _ = send("bo", List.filled(60_000, u8(0)))
    _ = shake_hands("bo")
    wait(1m)
    _ = send("ann", echo)
    expect since.log_lines().is_empty()

    wait(1m)

    // Only this test spells out the line. The others read it with `last_totals`.
    totals = `"info","msg":"counts","hellos":9,"cookies_issued":2,"sessions_created":1,`
      + `"live_sessions":1,"replies_unsent":0,"check_ins":0,"readings_delivered":0,`
      + `"readings_repeated":0,"readings_early":0,"readings_deferred":0,"goodbyes":0,`
      + `"rejected_malformed":5,"rejected_future_bucket":0,"rejected_expired_bucket":1,`
      + `"rejected_wrong_tag":3,"rejected_server_full":1,"rejected_network_full":0,`
      + `"rejected_no_session":0,"rejected_wrong_id":0,"rejected_too_many_ended":0}`
    expect log_since(since) == [
      `"warn","msg":"rejected","reason":"malformed","packets":5}`,
      `"warn","msg":"rejected","reason":"expired_bucket","packets":1}`,
      `"warn","msg":"rejected","reason":"wrong_tag","packets":3}`,
      `"warn","msg":"rejected","reason":"server_full","packets":1}`,
      totals,
    ]

    later = checkpoint()
    wait(2m)
    expect log_since(later) == [totals]
  })
}

test "operators see early cookies, full networks and unsent replies too" {
  with_server(["--max-per-network", "1"], () => {
    since = checkpoint()
    _ = shake_hands("ann")
    for _ in 0..2 { _ = shake_hands("bo") }
    for _ in 0..3 {
      _ = send("bo", concat(["SG", [1, 3], u64(1).be_bytes(), [u8(0); 8]]))
    }

    Udp.reply.answer_next(:refused)
    expect send("ann", first_hello()).is_empty()

    send_sigterm()
    expect log_before_totals(since) == [warning("future_bucket", 3), warning("network_full", 2)]
    expect last_totals(since) == Totals {
      hellos: 10,
      cookies_issued: 4,
      sessions_created: 1,
      live_sessions: 1,
      replies_unsent: 1,
      rejected_future_bucket: 3,
      rejected_network_full: 2,
    }
  })
}

test "an idle session leaves the count of live ones" {
  with_server(["--idle-buckets", "1"], () => {
    _ = shake_hands("ann")
    wait(55s)
    since = checkpoint()
    wait(10s)
    expect last_totals(since) is Totals { sessions_created: 1, live_sessions: 0, .. }
  })
}

data Transcript { replies: List<List<u8>>, log: List<Text>, output: Text }

// Starts the server, and takes it through handshakes, rejections, two rotations and a shutdown.
fn record_a_run() -> Transcript {
  since = checkpoint()
  start([])
  var replies = List<List<u8>>()
  for _ in 0..2 {
    cookie = send("ann", first_hello())
    echo = second_hello(cookie)
    replies += [cookie, send("ann", echo), send("bo", echo), send("bo", "junk")]
    wait(31s)
  }

  send_sigterm()
  Transcript { replies, log: log_since(since), output: since.output() }
}

test "no secret reaches a reply or the log" {
  with_server(["--buckets-per-secret", "1"], () => {
    kill()
    earlier_draws = Random.bytes.calls.size
    run = record_a_run()

    // The server draws random bytes for its secrets and its session ids, and for nothing else.
    ids = run.replies.filter(reply => is_welcome(reply)).map(welcome => copy welcome[4..])
    draws = Random.bytes.calls[earlier_draws..].filter_map(call => copy call.result)
    secrets = draws.filter(draw => not ids.has(draw))
    expect draws.size == 4 and secrets.size == 3
    for secret in secrets {
      for piece in secret.chunks(4) {
        expect not run.replies.any(
          reply => reply.contains(piece) or reply.contains(piece.reversed())
        )
      }
    }

    // A run with other secrets logs just the same, so they aren't there in any encoding.
    other_run = record_a_run()
    expect other_run.replies != run.replies
    expect other_run.log == run.log and other_run.output == run.output
    expect run.log.count(line => line.contains("secret rotated")) == 2
  })
}

test "a setting that would break a rule is refused" {
  flag = each(
    "--bucket=0s",
    "--report-every=0s",
    "--buckets-per-secret=0",
    "--idle-buckets=0",
    "--max-sessions=0",
    "--max-per-network=0",
  )
  scenarios.run(main, autostart: false, () => {
    expect scenarios.start_command("--listen 127.0.0.1:8090 {flag}").wait_for_exit(1s) == 2
  })
}

test "a port that's taken ends the server with 1" {
  with_server(() => {
    expect scenarios.start_command("--listen 127.0.0.1:8090").wait_for_exit(1s) == 1
    expect is_welcome(shake_hands("ann"))
  })
}

test "a socket that fails ends the server with 1" {
  scenarios.run(main, autostart: false, () => {
    Udp.receive.answer_next(:closed)
    expect scenarios.start_command("--listen 127.0.0.1:8090").wait_for_exit(1s) == 1
  })
}

test "with port 0, the log has the port that was picked" {
  scenarios.run(main, autostart: false, () => {
    since = checkpoint()
    _server = scenarios.start_command("--listen 127.0.0.1:0")
    wait(1s)
    [line] = log_since(since) else panic("not one line")
    rest = line.strip_prefix(`"info","msg":"listening","address":"127.0.0.1:`) else panic("{line}")
    port = rest.trim_suffix(`"}`).to_int() else panic("no port")
    expect since.output().is_empty()
    udp_connect_to("ann", net.Port.of(port) else panic("not a port"))
    expect is_welcome(shake_hands("ann"))
  })
}

test "SIGTERM stops the server at once, with a last report" {
  with_server(() => {
    _ = shake_hands("ann")
    since = checkpoint()
    send_sigterm()
    expect since.exit_codes() == [0] and checkpoint().at - since.at < 1000
    expect last_totals(since).live_sessions == 1
  })
}

test "a check-in, a repeated reading and an early one each get an ack and a count" {
  with_server(() => {
    since = checkpoint()
    ann = shake_hands("ann")
    for number in [u64(0), 1, 9] { expect send("ann", reading(ann, number, "")) == ack(ann, 0) }
    expect send("ann", reading(ann, 0, "x")) == ack(ann, 0)
    for number in [2, u64.max_value()] {
      expect send("ann", reading(ann, number, "x")) == ack(ann, 0)
    }

    send_sigterm()
    expect since.output().is_empty()
    expect last_totals(since) is Totals {
      hellos: 2,
      check_ins: 3,
      readings_delivered: 0,
      readings_repeated: 1,
      readings_early: 2,
      ..,
    }
  })
}

test "a reading keeps its session alive, unless it has the wrong sender, id or size" {
  with_server(["--bucket", "10s", "--idle-buckets", "1", "--report-every", "1h"], () => {
    ann = shake_hands("ann")
    bo = shake_hands("bo")
    wait(10s)
    since = checkpoint()
    expect send("ann", reading(ann, each(u64(0), 1, 5), each("", "x"))).size == 28
    expect send("ann", reading(bo, 1, "x")).is_empty()
    expect send("bo", reading(ann, 1, "x")).is_empty()
    expect send("bo", reading(bo, 1, "")[..27]).is_empty()
    expect send("bo", reading(bo, 1, "x".repeat(1025))).is_empty()
    expect send("bo", ack(bo, 0)).is_empty()

    wait(10s)
    expect send("ann", reading(ann, 0, "")).size == 28
    expect send("bo", reading(bo, 0, "")).is_empty()

    send_sigterm()
    expect log_before_totals(since)
      == [warning("malformed", 3), warning("no_session", 1), warning("wrong_id", 2)]
    expect last_totals(since)
      is Totals { rejected_malformed: 3, rejected_no_session: 1, rejected_wrong_id: 2, .. }
  })
}

// The server only writes a line if the output takes it without a wait, as a real one with room
// does. By default, the simulator would make every write wait a little.
fn with_delivering_server(flags: [Str] = [], scene: fn()) {
  sim.set_max_delay(0ms)
  with_server(flags, scene)
}

// Returns the output's lines, each from its sender's port on.
fn output_since(since: scenarios.Checkpoint) -> List<Text> {
  since.output().lines().map(line => {
    copy (line.cut_text(`Z","from":"127.0.0.1:`).1 else panic("not a reading: {line}"))
  })
}

const ann_port = 40_001
const bo_port = 40_002

// A reading's line, as `output_since` gives it.
fn expected_line(port: Int, welcome: [u8], number: Int, hex: Str) -> Text {
  "{port}\",\"session\":\"{codec.hex(welcome[4..])}\",\"number\":{number},\"data\":\"{hex}\"}"
}

test "each reading is written once and in order, and only for its session's own sensor" {
  with_delivering_server(() => {
    since = checkpoint()
    ann = shake_hands("ann")
    expect send("ann", reading(ann, 0, "")) == ack(ann, 0)
    expect send("ann", reading(ann, 1, "21.5")) == ack(ann, 1)
    var lines: List<Text> = [expected_line(ann_port, ann, 1, "32312e35")]
    expect output_since(since) == lines

    expect send("ann", reading(ann, 1, "99")) == ack(ann, 1)
    expect send("ann", reading(ann, 3, "c")) == ack(ann, 1)
    expect send("ann", reading(ann, 2, "b")) == ack(ann, 2)
    expect send("ann", reading(ann, 3, "c")) == ack(ann, 3)
    expect send("ann", reading(ann, 0, "x")) == ack(ann, 3)
    expect send("ann", reading(ann, u64.max_value(), "x")) == ack(ann, 3)
    lines += [expected_line(ann_port, ann, 2, "62"), expected_line(ann_port, ann, 3, "63")]
    expect output_since(since) == lines

    // Ann reboots.
    expect shake_hands("ann") == ann
    expect send("ann", reading(ann, 4, "")) == ack(ann, 3)

    expect send("bo", reading(ann, 4, "d")).is_empty()
    bo = shake_hands("bo")
    expect send("bo", reading(ann, 4, "d")).is_empty()
    expect send("bo", reading(bo, 1, List.filled(1024, u8(0xff)))) == ack(bo, 1)
    lines.push(expected_line(bo_port, bo, 1, "f".repeat(2048)))

    expect send("ann", reading(ann, 4, "")[..27]).is_empty()
    expect send("ann", reading(ann, 4, "d".repeat(1025))).is_empty()
    expect send("ann", ack(ann, 3)).is_empty()

    send_sigterm()
    expect since.exit_codes() == [0] and output_since(since) == lines
    expect log_before_totals(since)
      == [warning("malformed", 3), warning("no_session", 1), warning("wrong_id", 1)]
    expect last_totals(since) == Totals {
      hellos: 6,
      cookies_issued: 3,
      sessions_created: 2,
      live_sessions: 2,
      check_ins: 2,
      readings_delivered: 4,
      readings_repeated: 2,
      readings_early: 2,
      rejected_malformed: 3,
      rejected_no_session: 1,
      rejected_wrong_id: 1,
    }
  })
}

test "readings keep a session alive, and the next session's start again at 1" {
  with_delivering_server(["--bucket", "1s", "--idle-buckets", "2"], () => {
    since = checkpoint()
    first = shake_hands("ann")
    wait(2s)
    expect send("ann", reading(first, 1, "a")) == ack(first, 1)
    wait(2s)
    expect send("ann", reading(first, 0, "")) == ack(first, 1)
    wait(3s)
    expect send("ann", reading(first, 2, "b")).is_empty()

    second = shake_hands("ann")
    expect second != first and send("ann", reading(second, 0, "")) == ack(second, 0)
    expect send("ann", reading(second, 1, "b")) == ack(second, 1)
    expect output_since(since)
      == [expected_line(ann_port, first, 1, "61"), expected_line(ann_port, second, 1, "62")]

    send_sigterm()
    expect last_totals(since).rejected_no_session == 1
  })
}

test "a line has the date on which its reading arrived" {
  with_delivering_server(() => {
    ann = shake_hands("ann")
    move_clock(each(-1h, 1h))
    since = checkpoint()
    _ = send("ann", reading(ann, 1, "a"))
    written = json.parse(since.output()).at("time").text()
    expect time.parse(written) is some(arrived) and since.at <= arrived.ms() < since.at + 100
  })
}

test "a reading that finds no room isn't kept, and is delivered when it's sent again" {
  with_delivering_server(() => {
    since = checkpoint()
    ann = shake_hands("ann")
    Stdout.write_unbuffered.answer_next(:canceled)
    expect send("ann", reading(ann, 1, "a")) == ack(ann, 0)
    wait(1s)
    expect since.output().is_empty()

    expect send("ann", reading(ann, 1, "b")) == ack(ann, 1)
    send_sigterm()
    expect output_since(since) == [expected_line(ann_port, ann, 1, "62")]
    expect last_totals(since) is Totals {
      readings_delivered: 1,
      readings_repeated: 0,
      readings_early: 0,
      readings_deferred: 1,
      ..,
    }
  })
}

test "if the output fails, the reading gets no ack and no count, and the server exits with 1" {
  with_delivering_server(() => {
    ann = shake_hands("ann")
    expect send("ann", reading(ann, 1, "a")) == ack(ann, 1)

    since = checkpoint()
    reason = each(system.FsError.closed, :full)
    Stdout.write_unbuffered.answer_next(:failed(reason))
    expect send("ann", reading(ann, 2, "b")).is_empty()
    expect since.exit_codes() == [1]
    expect log_before_totals(since)
      == ["\"error\",\"msg\":\"output failed\",\"reason\":\"{reason}\"}"]
    expect last_totals(since) is Totals {
      readings_delivered: 1,
      readings_repeated: 0,
      readings_early: 0,
      readings_deferred: 0,
      ..,
    }
  })
}

// Returns a file's lines. The last needn't have a newline.
fn split_file(file: [u8]) -> List<List<u8>> {
  if file.is_empty() { return [] }
  (file.strip_suffix("\n") else file).split('\n').map(line => copy line)
}

test "whatever the output file already holds, each reading gets a line of its own" (
  earlier: List<u8>,
  ends_in_newline: Bool,
) {
  held = if ends_in_newline { earlier + ['\n'] } else { copy earlier }
  with_delivering_server(() => {
    scenarios.write_file("/readings", held)
    io.make_folders("/dev")
    file_details.make_symlink("/readings", at: "/dev/stdout")
    since = checkpoint()
    ann = shake_hands("ann")
    if each(false, true) {
      Stdout.write_unbuffered.answer_next(:canceled)
      expect send("ann", reading(ann, 1, "a")) == ack(ann, 0)
    }

    for number in u64(1)..=2 {
      expect send("ann", reading(ann, number, "a")) == ack(ann, number)
    }

    // A reader finds the lines that were there, as they were, and then just the two readings.
    lines = split_file(concat([held, since.output()]))
    expect lines.size == split_file(held).size + 2 and lines.starts_with(split_file(held))
    for at, line in lines.last_items(2) {
      expect json.parse(line.utf8_lossy()).at("number").int() == at + 1
    }
  })
}

test "a goodbye ends its own session at once and in silence, and nobody else's" {
  with_delivering_server(() => {
    since = checkpoint()
    ann = shake_hands("ann")
    expect send("ann", reading(ann, 1, "21.5")) == ack(ann, 1)
    expect send("ann", goodbye(ann)).is_empty()
    expect send("ann", reading(ann, 2, "b")).is_empty()
    expect send("ann", goodbye(ann)).is_empty()

    bo = shake_hands("bo")
    expect send("ann", goodbye(bo)).is_empty()
    expect send("bo", goodbye(ann)).is_empty()
    expect send("bo", goodbye(bo)[..19]).is_empty()
    expect send("bo", concat([goodbye(bo), [0]])).is_empty()
    expect send("bo", reading(bo, 0, "")) == ack(bo, 0)

    send_sigterm()
    expect since.exit_codes() == [0]
    expect output_since(since) == [expected_line(ann_port, ann, 1, "32312e35")]
    expect log_before_totals(since)
      == [warning("malformed", 2), warning("no_session", 3), warning("wrong_id", 1)]
    expect last_totals(since) == Totals {
      hellos: 4,
      cookies_issued: 2,
      sessions_created: 2,
      live_sessions: 1,
      check_ins: 1,
      readings_delivered: 1,
      goodbyes: 1,
      rejected_malformed: 2,
      rejected_no_session: 3,
      rejected_wrong_id: 1,
    }
  })
}

test "a goodbye frees its place under both limits, and its old cookie can't take that back" {
  (flag, server_full, network_full) = each(("--max-sessions", 2, 0), ("--max-per-network", 0, 2))
  with_server([flag, "1"], () => {
    since = checkpoint()
    echo = fetch_echo("ann")
    ann = send("ann", echo)
    expect shake_hands("bo").is_empty()
    expect send("ann", goodbye(ann)).is_empty()
    expect is_welcome(shake_hands("bo"))
    expect send("ann", echo).is_empty()

    send_sigterm()
    totals = last_totals(since)
    expect totals.rejected_server_full == server_full
      and totals.rejected_network_full == network_full
    expect totals.live_sessions == 1
  })
}

test "a sensor that comes back after its goodbye is a newcomer" {
  with_delivering_server(["--bucket", "1s"], () => {
    since = checkpoint()
    first = shake_hands("ann")
    for number in u64(1)..=2 {
      expect send("ann", reading(first, number, "a")) == ack(first, number)
    }

    expect send("ann", goodbye(first)).is_empty()

    wait(each(1s, 3s))
    second = shake_hands("ann")
    expect second != first and send("ann", reading(second, 0, "")) == ack(second, 0)
    expect send("ann", goodbye(first)).is_empty()
    expect send("ann", reading(second, 1, "b")) == ack(second, 1)

    send_sigterm()
    expect last_totals(since) == Totals {
      hellos: 4,
      cookies_issued: 2,
      sessions_created: 2,
      live_sessions: 1,
      check_ins: 1,
      readings_delivered: 3,
      goodbyes: 1,
      rejected_wrong_id: 1,
    }
  })
}

test "a goodbye with the wrong id doesn't renew a session, and a late one finds none" {
  with_server(["--bucket", "1s", "--idle-buckets", "2"], () => {
    since = checkpoint()
    ann = shake_hands("ann")
    var damaged = goodbye(ann)
    damaged[19] ^= 1
    wait(2s)
    expect send("ann", damaged).is_empty()
    wait(1s)
    expect send("ann", goodbye(ann)).is_empty()

    send_sigterm()
    expect last_totals(since) == Totals {
      hellos: 2,
      cookies_issued: 1,
      sessions_created: 1,
      rejected_no_session: 1,
      rejected_wrong_id: 1,
    }
  })
}

test "a cookie that's replayed after a goodbye gets the same session, and no line is repeated" {
  with_delivering_server(["--buckets-per-secret", "1"], () => {
    since = checkpoint()
    echo = fetch_echo("ann")
    ann = send("ann", echo)
    for pause in [0s, 30s, 30s] {
      expect send("ann", echo) == ann
      expect send("ann", reading(ann, 1, "a")) == ack(ann, 1)
      expect send("ann", goodbye(ann)).is_empty()
      wait(pause)
    }

    expect send("ann", echo).is_empty()
    send_sigterm()
    expect output_since(since) == [expected_line(ann_port, ann, 1, "61")]
    expect last_totals(since) is Totals {
      sessions_created: 1,
      live_sessions: 0,
      goodbyes: 3,
      rejected_expired_bucket: 1,
      ..,
    }
  })
}

test "new data under a reopened session's old number is acked and not written" {
  with_delivering_server(() => {
    since = checkpoint()
    ann = shake_hands("ann")
    expect send("ann", reading(ann, 1, "21.5")) == ack(ann, 1)
    expect send("ann", goodbye(ann)).is_empty()
    expect shake_hands("ann") == ann
    expect send("ann", reading(ann, 1, "99.9")) == ack(ann, 1)

    // A check-in tells her which number to use.
    expect send("ann", reading(ann, 0, "")) == ack(ann, 1)
    expect send("ann", reading(ann, 2, "99.9")) == ack(ann, 2)

    send_sigterm()
    expect output_since(since)
      == [expected_line(ann_port, ann, 1, "32312e35"), expected_line(ann_port, ann, 2, "39392e39")]
    expect last_totals(since) is Totals { readings_delivered: 2, readings_repeated: 1, .. }
  })
}

test "a forgotten reading can take the number after a check-in, but not the one after that" {
  with_delivering_server(() => {
    since = checkpoint()
    ann = shake_hands("ann")
    delayed = reading(ann, 1, "a")

    // Ann reboots, and spends the next number on a reading that she can afford to lose.
    expect shake_hands("ann") == ann and send("ann", reading(ann, 0, "")) == ack(ann, 0)
    spare = reading(ann, 1, "b")
    is_overtaken = each(false, true)
    for packet in if is_overtaken { [spare, delayed] } else { [delayed, spare] } {
      expect send("ann", packet) == ack(ann, 1)
    }

    expect send("ann", reading(ann, 2, "c")) == ack(ann, 2)
    first = expected_line(ann_port, ann, 1, if is_overtaken { "62" } else { "61" })
    expect output_since(since) == [first, expected_line(ann_port, ann, 2, "63")]
  })
}

test "a cookie that hasn't been used opens a new session, even in the goodbye's own bucket" {
  with_delivering_server(() => {
    first = shake_hands("ann")
    wait(30s)
    echo = fetch_echo("ann")
    expect send("ann", reading(first, 1, "a")) == ack(first, 1)
    expect send("ann", goodbye(first)).is_empty()
    second = send("ann", echo)
    expect second != first and send("ann", reading(second, 0, "")) == ack(second, 0)
  })
}
