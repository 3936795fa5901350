// How a scene sends packets, and reads the server's log and output.
import codec
import json
import server/scenarios { write_bytes }
import ../sensor { first_hello, second_hello }

// Sends a datagram and returns the reply, which is empty if none comes.
pub fn send(name: Str, packet: [u8]) -> List<u8> { write_bytes(name, packet, 100ms).bytes() }

// Sends a first hello, and returns the second hello that echoes its cookie.
pub fn fetch_echo(name: Str) -> List<u8> { second_hello(send(name, first_hello())) }

pub fn shake_hands(name: Str) -> List<u8> { send(name, fetch_echo(name)) }

// Returns the log's lines, each from its level on.
pub fn log_since(since: scenarios.Checkpoint) -> List<Text> {
  since.log_lines().map(line => copy (line.cut_text(`"level":`).1 else panic("not JSON: {line}")))
}

// The fields of a `counts` line.
pub data Totals is json.Json {
  hellos: Int = 0,
  cookies_issued: Int = 0,
  sessions_created: Int = 0,
  live_sessions: Int = 0,
  replies_unsent: Int = 0,
  check_ins: Int = 0,
  readings_delivered: Int = 0,
  readings_repeated: Int = 0,
  readings_early: Int = 0,
  readings_deferred: Int = 0,
  goodbyes: Int = 0,
  rejected_malformed: Int = 0,
  rejected_future_bucket: Int = 0,
  rejected_expired_bucket: Int = 0,
  rejected_wrong_tag: Int = 0,
  rejected_server_full: Int = 0,
  rejected_network_full: Int = 0,
  rejected_no_session: Int = 0,
  rejected_wrong_id: Int = 0,
  rejected_too_many_ended: Int = 0,
}

// Reads the log's last line, which has to be the counts, with every field and no other.
pub fn last_totals(since: scenarios.Checkpoint) -> Totals {
  line = copy log_since(since).last() else panic("nothing was logged")
  fields = line.strip_prefix(`"info","msg":"counts",`) else panic("not the counts: {line}")
  totals = json.decode<Totals>("\{{fields}") catch e { panic("{e}") }
  expect json.encode(totals) == "\{{fields}"
  totals
}

pub fn log_before_totals(since: scenarios.Checkpoint) -> List<Text> {
  var lines = log_since(since)
  _ = lines.pop()
  lines
}

// A `rejected` line, as `log_since` gives it.
pub fn warning(reason: Str, packets: Int) -> Text {
  "\"warn\",\"msg\":\"rejected\",\"reason\":\"{reason}\",\"packets\":{packets}}"
}

// Returns the output's lines, each from its sender's port on.
pub fn output_since(since: scenarios.Checkpoint) -> List<Text> {
  since.output().lines().map(line => {
    copy (line.cut_text(`Z","from":"127.0.0.1:`).1 else panic("not a reading: {line}"))
  })
}

pub const ann_port = 40_001
pub const bo_port = 40_002

// A reading's line, as `output_since` gives it.
pub fn expected_line(port: Int, welcome: [u8], number: Int, hex: Str) -> Text {
  "{port}\",\"session\":\"{codec.hex(welcome[4..])}\",\"number\":{number},\"data\":\"{hex}\"}"
}
