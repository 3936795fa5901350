// These tests run the real main on a simulated network and clock.
import server/scenarios { checkpoint, move_clock, send_sigterm, udp_connect_to, wait, write_bytes }
import ./sensor { bucket_of, first_hello, is_cookie }

with scenarios

// The sensors "ann" and "bo" have one address, and a port each.
fn with_server(flags: [Str] = [], scene: fn()) {
  scenarios.run(main, settings: ["--listen", "127.0.0.1:8090"] + flags, () => {
    for name in ["ann", "bo"] { udp_connect_to(name, 8090) }
    scene()
  })
}

// Sends a datagram and returns the reply, which is empty if none comes.
fn send(name: Str, packet: [u8]) -> List<u8> { write_bytes(name, packet, 100ms).bytes() }

test "a first hello gets a cookie of the sender's own, for the current bucket" {
  with_server(() => {
    cookie = send("ann", first_hello())
    expect is_cookie(cookie) and bucket_of(cookie) == 0
    expect send("ann", first_hello()) == cookie
    expect send("bo", first_hello()) != cookie

    wait(1m)
    expect bucket_of(send("ann", first_hello())) == 2
  })
}

test "setting the date doesn't change the bucket" {
  with_server(["--bucket", "5s"], () => {
    wait(5s)
    move_clock(each(-1h, 1h))
    expect bucket_of(send("ann", first_hello())) == 1
  })
}

test "a packet that isn't a hello gets no reply" {
  with_server(() => {
    hello = first_hello()
    expect send("ann", hello[..19]).is_empty()
    expect send("ann", concat([hello, [0]])).is_empty()
    expect send("ann", concat(["XG", hello[2..]])).is_empty()
    expect send("ann", concat(["SG", [2], hello[3..]])).is_empty()
    expect send("ann", send("ann", hello)).is_empty()
  })
}

test "SIGTERM stops the server at once" {
  with_server(() => {
    since = checkpoint()
    send_sigterm()
    expect since.exit_codes() == [0] and checkpoint().at - since.at < 1000
  })
}
