// Scenes about hellos, cookies and the secret.
import server/scenarios { checkpoint, kill, move_clock, start, send_sigterm, wait }
import ../main { with_server }
import ../sensor { bucket_of, first_hello, is_cookie, is_welcome, second_hello }
import ./helpers { fetch_echo, log_since, send, shake_hands }

with scenarios

test "a first hello gets a cookie of the sender's own, for the current bucket" {
  with_server(() => {
    cookie = send("ann", first_hello())
    expect is_cookie(cookie) and bucket_of(cookie) == 0
    expect send("ann", first_hello()) == cookie
    expect send("bo", first_hello()) != cookie

    wait(1m)
    expect bucket_of(send("ann", first_hello())) == 2
  })
}

test "setting the date doesn't change the bucket" {
  with_server(["--bucket", "5s"], () => {
    wait(5s)
    move_clock(each(-1h, 1h))
    expect bucket_of(send("ann", first_hello())) == 1
  })
}

test "a hello of the wrong size or protocol gets no reply, and nor does the server's own reply" {
  with_server(() => {
    hello = first_hello()
    expect send("ann", hello[..19]).is_empty()
    expect send("ann", concat([hello, [0]])).is_empty()
    expect send("ann", concat(["XG", hello[2..]])).is_empty()
    expect send("ann", concat(["SG", [2], hello[3..]])).is_empty()
    expect send("ann", send("ann", hello)).is_empty()
  })
}

test "a cookie that's stolen, damaged or old gets no reply, even once its session is open" {
  with_server(() => {
    echo = fetch_echo("ann")
    if each(false, true) { expect is_welcome(send("ann", echo)) }
    expect send("bo", echo).is_empty()

    for at in 0..echo.size {
      var damaged = copy echo
      damaged[at] ^= 0x80
      expect send("ann", damaged).is_empty()
    }

    wait(1m)
    expect send("ann", echo).is_empty()
  })
}

test "a cookie doesn't outlast a restart" {
  with_server(() => {
    echo = fetch_echo("ann")
    kill()
    start([])
    expect send("ann", echo).is_empty()
    expect is_welcome(shake_hands("ann"))
  })
}

test "an idle server rotates its secret on time, and a handshake can span a rotation" {
  with_server(["--bucket", "10s", "--buckets-per-secret", "3"], () => {
    since = checkpoint()
    wait(29s)
    echo = fetch_echo("ann")
    expect not since.was_logged("secret rotated")

    wait(2s)
    expect since.was_logged(`"msg":"secret rotated","bucket":"3"`)
    expect is_welcome(send("ann", echo))

    wait(1m)
    expect since.log_lines().count(line => line.contains("secret rotated")) == 3
  })
}

test "by default, the secret changes every ten minutes" {
  with_server(() => {
    since = checkpoint()
    wait(10m - 1s)
    expect not since.was_logged("secret rotated")
    wait(2s)
    expect since.was_logged(`"msg":"secret rotated","bucket":"20"`)
    wait(50m)
    expect since.log_lines().count(line => line.contains("secret rotated")) == 6
  })
}

data Transcript { replies: List<List<u8>>, log: List<Text>, output: Text }

// Starts the server, and takes it through handshakes, rejections, two rotations and a shutdown.
fn record_a_run() -> Transcript {
  since = checkpoint()
  start([])
  var replies = List<List<u8>>()
  for _ in 0..2 {
    cookie = send("ann", first_hello())
    echo = second_hello(cookie)
    replies += [cookie, send("ann", echo), send("bo", echo), send("bo", "junk")]
    wait(31s)
  }

  send_sigterm()
  Transcript { replies, log: log_since(since), output: since.output() }
}

test "no secret reaches a reply or the log" {
  with_server(["--buckets-per-secret", "1"], () => {
    kill()
    earlier_draws = Random.bytes.calls.size
    run = record_a_run()

    // The server draws random bytes for its secrets and its session ids, and for nothing else.
    ids = run.replies.filter(reply => is_welcome(reply)).map(welcome => copy welcome[4..])
    draws = Random.bytes.calls[earlier_draws..].filter_map(call => copy call.result)
    secrets = draws.filter(draw => not ids.has(draw))
    expect draws.size == 4 and secrets.size == 3
    for secret in secrets {
      for piece in secret.chunks(4) {
        expect not run.replies.any(
          reply => reply.contains(piece) or reply.contains(piece.reversed())
        )
      }
    }

    // A run with other secrets logs just the same, so they aren't there in any encoding.
    other_run = record_a_run()
    expect other_run.replies != run.replies
    expect other_run.log == run.log and other_run.output == run.output
    expect run.log.count(line => line.contains("secret rotated")) == 2
  })
}
