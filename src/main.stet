// Reads the options, opens the socket, and serves until it's told to stop.
must only panic explicitly

import cli
import io
import logging
import net
import serving
import sockets
import tasks
import ./cookies { BucketCount }
import ./gateway { Interval, Config, Gateway }
import ./serve { SharedGateway }
import ./sessions { Limits, SessionCount }
import ./terminals { StandardStream }

// The claims of `answer_next_datagram` cover all that's sent, and all that the gateway is asked.
// Apart from opening the socket, the other exceptions only watch a TCP output's reader.
claim never uses network except [
  net.listen_udp,
  LocalPort,
  serve.answer_next_datagram,
  Net.peek,
  Net.read_some,
  Net.unacked_bytes,
  sockets.Sockets.peer_address,
]

claim never uses SharedGateway.answer except [serve.answer_next_datagram]

// The claims of `write_due_line` cover all of the output but --help, and all that the gateway hears
// of it.
claim never uses Stdout except [serve.write_due_line, cli.read, cli.report]
claim never uses SharedGateway.begin_line except [serve.write_due_line]
claim never uses SharedGateway.end_line except [serve.write_due_line]

// The limits let it edit its standard streams by their paths, but it only tries opening them.
claim never uses files except [files.read, StandardStream.is_blocking_terminal]

// Between its start and its end, only the reports and the changes of secret write to the log.
claim never uses Log except [
  Gateway.report,
  cookies.Issuer.advance,
  log_address,
  serve.log_output_failure,
  cli.report,
  io.report,
]

// A UDP gateway that keeps nothing for a sensor until it has echoed a cookie.
data Options is cli.Cli {
  listen: net.Address,                     // where sensors send their packets
  bucket: Interval = 30s,                  // the length of a time bucket
  buckets_per_secret: BucketCount = 20,    // how many buckets pass before the secret changes
  idle_buckets: BucketCount = 20,          // how many buckets an idle session lasts
  max_sessions: SessionCount = 1_000_000,  // the most live sessions
  max_per_network: SessionCount = 10_000,  // the most for one IPv4 address or IPv6 /64
  report_every: Interval = 10s,            // how often the counts are logged
}

// Even a small server remembers this many ended sessions, since its sensors may come and go
// quickly.
const least_max_ended = 10_000

fn Options.config(self) -> Config {
  claim result.limits.max_ended == if @max_sessions > 10_000 { @max_sessions } else { 10_000 }

  Config {
    bucket_length: @bucket,
    buckets_per_secret: @buckets_per_secret,
    limits: Limits {
      idle_buckets: @idle_buckets,
      max_sessions: @max_sessions,
      max_per_network: @max_per_network,
      max_ended: max(@max_sessions, least_max_ended),
    },
  }
}

fn log_address(address: LogLine) { logging.info("listening", [("address", address)]) }

fn refuse_terminal(stream: StandardStream) -> u8 {
  io.report(1, "gateway: {stream.title} is a terminal that could block, so use a file or a pipe")
}

// The exit code is 2 for a bad option, and 1 for any other failure.
fn main() -> u8 {
  options = cli.read<Options>("gateway") catch e { return cli.report(e) }
  for stream in StandardStream.all {
    if stream.is_blocking_terminal() { return refuse_terminal(stream) }
  }

  _serving = serving.begin()
  socket = net.listen_udp(options.listen.host, options.listen.port) catch e {
    return io.report(1, "gateway: {e}")
  }

  port = LocalPort.of_socket(socket) else return io.report(1, "gateway: the socket has no port")
  with Log = logging.JsonLogger.new() {
    with SharedGateway = Gateway.new(options.config(), Clock.monotonic()) {
      log_address(options.listen.line_with_port(port))
      ending = tasks.cancel_when(
        () => serve.run(socket, options.report_every),
        () => { _ = Signal.wait_for_term() },
      )
      match ending {
        :canceled => 0
        :socket_failed => io.report(1, "gateway: the socket failed")
        :output_failed => 1
      }
    }
  }
}
