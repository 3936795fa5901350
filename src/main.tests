// A scene runs the real main on a simulated network and clock. These are about its options, its
// start and its end, and the rest are in scenes/.
import net
import sim
import server/scenarios { checkpoint, send_sigterm, udp_connect_to, wait }
import ./sensor { bucket_of, first_hello, is_welcome }
import ./scenes/helpers { last_totals, log_since, send, shake_hands }

with scenarios

// The sensors "ann" and "bo" have one address, and a port each.
pub fn with_server(flags: [Str] = [], scene: fn()) {
  scenarios.run(main, settings: ["--listen", "127.0.0.1:8090"] + flags, () => {
    for name in ["ann", "bo"] { udp_connect_to(name, 8090) }
    scene()
  })
}

// The server only writes a line if the output takes it without a wait, as a real one with room
// does. By default, the simulator would make every write wait a little.
pub fn with_delivering_server(flags: [Str] = [], scene: fn()) {
  sim.set_max_delay(0ms)
  with_server(flags, scene)
}

test "--help names every option" {
  scenarios.run(main, autostart: false, () => {
    help = scenarios.run_command("--help")
    expect help.exit_code == 0
    options = "--listen --bucket --buckets-per-secret --idle-buckets --max-sessions "
      + "--max-per-network --report-every"
    for option in options.words() { expect help.stdout.contains("{option} ") }
  })
}

test "an option that's missing or out of range is named on standard error" {
  (flags, option) = each(("", "--listen"), ("--listen 127.0.0.1:8090 --bucket 999ms", "--bucket"))
  scenarios.run(main, autostart: false, () => {
    refused = scenarios.run_command(flags)
    expect refused.exit_code == 2 and refused.stderr.contains(option) and refused.stdout.is_empty()
  })
}

test "a bucket needn't be a whole number of seconds" {
  with_server(["--bucket", "1500ms"], () => {
    wait(3s)
    expect bucket_of(send("ann", first_hello())) == 2
  })
}

test "a setting that would break a rule is refused" {
  flag = each(
    "--bucket=0s",
    "--report-every=0s",
    "--buckets-per-secret=0",
    "--idle-buckets=0",
    "--max-sessions=0",
    "--max-per-network=0",
  )
  scenarios.run(main, autostart: false, () => {
    expect scenarios.start_command("--listen 127.0.0.1:8090 {flag}").wait_for_exit(1s) == 2
  })
}

test "with port 0, the log has the port that was picked" {
  scenarios.run(main, autostart: false, () => {
    since = checkpoint()
    _server = scenarios.start_command("--listen 127.0.0.1:0")
    wait(1s)
    [line] = log_since(since) else panic("not one line")
    rest = line.strip_prefix(`"info","msg":"listening","address":"127.0.0.1:`) else panic("{line}")
    port = rest.trim_suffix(`"}`).to_int() else panic("no port")
    expect since.output().is_empty()
    udp_connect_to("ann", net.Port.of(port) else panic("not a port"))
    expect is_welcome(shake_hands("ann"))
  })
}

test "a port that's taken ends the server with 1" {
  with_server(() => {
    expect scenarios.start_command("--listen 127.0.0.1:8090").wait_for_exit(1s) == 1
    expect is_welcome(shake_hands("ann"))
  })
}

test "a socket that fails ends the server with 1" {
  scenarios.run(main, autostart: false, () => {
    Udp.receive.answer_next(:closed)
    expect scenarios.start_command("--listen 127.0.0.1:8090").wait_for_exit(1s) == 1
  })
}

test "SIGTERM stops the server at once, with a last report" {
  with_server(() => {
    _ = shake_hands("ann")
    since = checkpoint()
    send_sigterm()
    expect since.exit_codes() == [0] and checkpoint().at - since.at < 1000
    expect last_totals(since).live_sessions == 1
  })
}
