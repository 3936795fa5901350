# Sensor gateway

A UDP server that keeps nothing for a sender until it has echoed a cookie, so a flood from forged
addresses can't fill its memory with half-open sessions.

    stet build
    tmp/main --listen 127.0.0.1:9000

To shake hands with it and print the session's id:

    python3 - <<'END'
    import socket
    sensor = socket.socket(type=socket.SOCK_DGRAM)
    sensor.connect(("127.0.0.1", 9000))
    sensor.send(b"SG\x01\x01" + bytes(16))
    cookie = sensor.recv(20)[4:]
    sensor.send(b"SG\x01\x03" + cookie)
    print(sensor.recv(20)[4:].hex())
    END

| Option | Default | Meaning |
|-|-|-|
| `--listen HOST:PORT` | required | Where sensors send their hellos |
| `--bucket TIME` | 30s | The length of a time bucket, at least 1s |
| `--buckets-per-secret N` | 20 | How many buckets pass before the secret changes |
| `--idle-buckets N` | 20 | How many whole buckets a session lasts with no handshake |
| `--max-sessions N` | 1000000 | The most live sessions. A million take about 110 MB |
| `--max-per-network N` | 10000 | The most for one IPv4 address or IPv6 /64 |
| `--report-every TIME` | 10s | How often the counts are logged, at least 1s |

SIGTERM or Ctrl-C stops it. It exits with 2 for a bad option, and with 1 for any other failure.

## The protocol
Every packet is 20 bytes: `SG`, the version 1, a byte for its kind, and a body of 16 bytes.

| Kind | From | Body |
|-|-|-|
| 1, first hello | sensor | Padding, so that the reply is no larger |
| 2, cookie | server | The bucket's number and the tag, each 8 bytes and big-endian |
| 3, second hello | sensor | The cookie's body, unchanged |
| 4, welcome | server | The session's id, which is random |

The tag is SipHash-2-4 of the bucket and the sender's address and port, under a secret that's only
ever in the server's memory. A cookie is valid in its own bucket and the next.

A rejected packet gets no reply, so a sensor that hears nothing starts again with a first hello. To
keep its session, it repeats the handshake from the same address and port, and gets the same id.

## What operators see
The log is JSON lines on standard error:
- `listening`, at the start, has the `address`, with the port that was picked if you gave 0.
- `counts`, at each report and at shutdown, has `live_sessions` and these totals since the start:
  `hellos` (first and second), `cookies_issued`, `sessions_created`, `replies_unsent`, and
  `rejected_REASON` for each reason.
- `rejected` is a warning with a `reason`, and how many `packets` had it since the last report.
- `secret rotated` has the `bucket` in which the secret changed.

| Reason | Meaning |
|-|-|
| `malformed` | The packet isn't a hello |
| `future_bucket`, `expired_bucket` | The cookie's bucket is neither the current one nor the one before |
| `wrong_tag` | The cookie wasn't issued to this sender in that bucket |
| `server_full`, `network_full` | The cookie is valid, but a new session would pass a limit |

## What's proved, and what's only tested
Proved, for every sender, packet and time:
- **Cookies.** A valid cookie is one of the current or the previous bucket, whose tag was computed
  over that bucket and the sender's address, port and network interface. The bucket is the number of
  whole `--bucket` lengths since the start, and never goes back. A first hello always gets a valid
  cookie, which stays valid through the next bucket even if the secret changes.
- **Sessions.** A session is created or renewed only for the sender of a valid cookie, who is
  welcomed unless there's no room for a new session. It keeps its id until it has been idle for
  `--idle-buckets` whole buckets, and then ends, so a replay gets the same session. Any other packet
  adds nothing to the gateway's state but counts.
- **Limits.** The sessions never pass either limit. Two senders share a quota exactly if they have
  the same IPv4 address or IPv6 /64, and a network with no sessions is forgotten.
- **The secret.** Its key is 16 random bytes from the system. It's replaced as each multiple of
  `--buckets-per-secret` is reached, and only then. A reply holds only its header and either a
  bucket and a tag, or an id that's drawn separately. The code that writes the log's lines is given
  only the counts and the bucket of a rotation.
- **The socket.** Each datagram that's received is judged as it came, with its own sender and a time
  that's read after it arrived. It gets at most one reply, which goes to that sender and is no
  larger than the datagram. Nothing else is sent, and no datagram adds a line of its own to the log.
- **Staying up.** No datagram can crash or stop the server, whatever it holds and whoever it claims
  to be from.
- **The counts** of hellos, cookies, sessions and rejections by reason are exact.

Where the proofs stop:
- That nobody can forge a tag, or work out the secret from tags, rests on SipHash and the system's
  random numbers. Nothing is proved about how long a reply takes. The compiler lets only
  src/secrets.stet read the secret.
- They take the sender and the time as Stet's runtime reports them, and don't cover its memory. On a
  socket that listens on every interface, it remembers recent senders (see NOTES.md).
- That nothing crashes leaves out running out of memory, and Stet's code for writing a log line.
- They say that a reply is handed to the socket, and not that it arrives.

Checked at run time: the options' ranges, as they're read, and that no count overflows.

Only tested:
- That each option reaches its rule, the defaults and the exit codes.
- The text of the log's lines, and that it's the same whatever the secrets are. The count of unsent
  replies.
- That the timers wake on time, so that an idle server rotates its secret and reports.
- That on an IPv6 socket, an IPv4 sender is seen as IPv4, and so has a quota of its own.
  test/quotas.py checks that on real sockets.
- That the real runtime copes with senders such as `[::]:0`. test/odd_senders.py forges them, and is
  skipped if it may not open a raw socket. No test finishes a handshake from a link-local address.
- The tasks working together. A simulation with thieves, forgers and a faulty network checks at
  every step that only the addresses and ports which echoed valid cookies have sessions.
- Memory. test/flood.py checks that 100,000 forgers don't make the built server grow when it listens
  on one address, and then opens a million sessions.

## The code
Start at src/gateway.stet, which says what each datagram does. It uses wire.stet for the packets,
cookies.stet, sessions.stet and counts.stet. serve.stet connects it to the socket and the clock.
