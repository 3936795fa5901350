# Sensor gateway

A UDP server that keeps nothing for a sender until it has echoed a cookie, so a flood from forged
addresses can't fill its memory with half-open sessions.

    stet build
    tmp/main --listen 127.0.0.1:9000

To shake hands with it and print the session's id:

    python3 - <<'END'
    import socket
    sensor = socket.socket(type=socket.SOCK_DGRAM)
    sensor.connect(("127.0.0.1", 9000))
    sensor.send(b"SG\x01\x01" + bytes(16))
    cookie = sensor.recv(20)[4:]
    sensor.send(b"SG\x01\x03" + cookie)
    print(sensor.recv(20)[4:].hex())
    END

| Option | Default | Meaning |
|-|-|-|
| `--listen HOST:PORT` | required | Where sensors send their hellos |
| `--bucket TIME` | 30s | The length of a time bucket, at least 1s |
| `--buckets-per-secret N` | 20 | How many buckets pass before the secret changes |
| `--idle-buckets N` | 20 | How many whole buckets a session lasts with no handshake |
| `--max-sessions N` | 1000000 | The most live sessions. A million take about 110 MB |
| `--max-per-network N` | 10000 | The most for one IPv4 address or IPv6 /64 |
| `--report-every TIME` | 10s | How often the counts are logged, at least 1s |

SIGTERM or Ctrl-C stops it. It exits with 2 for a bad option, and with 1 for any other failure.

## The protocol
Every packet is 20 bytes: `SG`, the version 1, a byte for its kind, and a body of 16 bytes.

| Kind | From | Body |
|-|-|-|
| 1, first hello | sensor | Padding, so that the reply is no larger |
| 2, cookie | server | The bucket's number and the tag, each 8 bytes and big-endian |
| 3, second hello | sensor | The cookie's body, unchanged |
| 4, welcome | server | The session's id, which is random |

The tag is SipHash-2-4 of the bucket and the sender's address and port, under a secret that's only
ever in the server's memory. A cookie is valid in its own bucket and the next.

A rejected packet gets no reply, so a sensor that hears nothing starts again with a first hello. To
keep its session, it repeats the handshake from the same address and port, and gets the same id.

## What operators see
The log is JSON lines on standard error:
- `counts`, at each report and at shutdown, has `live_sessions` and these totals since the start:
  `hellos` (first and second), `cookies_issued`, `sessions_created`, `replies_unsent`, and
  `rejected_REASON` for each reason.
- `rejected` is a warning with a `reason`, and how many `packets` had it since the last report.
- `secret rotated` has the `bucket` in which the secret changed.

| Reason | Meaning |
|-|-|
| `malformed` | The packet isn't a hello |
| `future_bucket`, `expired_bucket` | The cookie's bucket is neither the current one nor the one before |
| `wrong_tag` | The cookie wasn't issued to this sender in that bucket |
| `server_full`, `network_full` | The cookie is valid, but a new session would pass a limit |

## What's proved, and what's only tested
Proved, of the code that turns a sender, a packet and the time into a reply:
- A session is created or renewed only for the sender of a valid cookie. That's one of the current
  or the previous bucket, whose tag was computed over that bucket and the sender's address and port.
- A first hello always gets a valid cookie, which stays valid through the next bucket even if the
  secret changes. It's welcomed unless there's no room for a new session.
- A session keeps its id for as long as a cookie that was accepted for it is valid, so a replay gets
  the same session.
- The sessions never pass either limit, and no reply is larger than the packet that it answers.

That nobody can forge a tag rests on SipHash and the system's random numbers, and isn't proved. The
compiler lets only src/secrets.stet read the secret.

Only tested:
- That the secret changes on schedule, and reaches no reply or log line.
- Which bucket a time falls in, when an idle session ends, and which addresses share a quota.
- The counts, and the reasons for rejections.
- The loop around the socket and the clock. A simulation with thieves, forgers and a faulty network
  checks at every step that only the senders who echoed valid cookies have sessions.
- Memory. test/flood.py checks that 100,000 forgers don't make the built server grow, and then opens
  a million sessions.

## The code
Start at src/gateway.stet, which says what each datagram does. It uses wire.stet for the packets,
cookies.stet, sessions.stet and counts.stet. serve.stet connects it to the socket and the clock.
