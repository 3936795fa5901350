# Sensor gateway

This is a UDP server that takes readings from sensors, and writes each one once, as a line of JSON.
It keeps nothing for a sender until that sender has echoed a cookie, so a flood from forged
addresses can't fill its memory with half-open sessions.

## Running it
These commands build the server, start it, have a sensor send it the reading `21.5`, and stop it.

    stet build
    tmp/main --listen 127.0.0.1:9000 >> tmp/readings.jsonl 2>> tmp/log.jsonl &
    python3 examples/send_reading.py 127.0.0.1:9000 21.5
    kill $!
    cat tmp/readings.jsonl

The last one prints a line like this:

    {"time":"2027-01-07T12:00:00.123Z","from":"127.0.0.1:5001","session":"…","number":1,"data":"32312e35"}

SIGTERM or Ctrl-C stops the server. It exits with 2 for a bad option, and with 1 for any other
failure. Listen on [one exact address](#memory-and-quotas) if you can.

| Option | Default | Meaning |
|-|-|-|
| `--listen HOST:PORT` | required | Where sensors send their packets |
| `--bucket TIME` | 30s | The length of a time bucket, at least 1s |
| `--buckets-per-secret N` | 20 | How many buckets pass before the secret changes |
| `--idle-buckets N` | 20 | How many whole buckets a session lasts with no handshake or reading |
| `--max-sessions N` | 1000000 | The most live sessions. It limits [ended ones](#after-a-goodbye) too |
| `--max-per-network N` | 10000 | The most live sessions for one IPv4 address or IPv6 /64 |
| `--report-every TIME` | 10s | How often the counts are logged, at least 1s |

### The output
Each delivered reading is one line on standard output, and the server writes nothing else there.
`session` and `data` are lowercase hex. `time` is when the server handled the reading, in UTC, which
after a pause is later than its arrival. An IPv6 sender is shown as `[::1]:5001`, a link-local one
adds its interface's number, as in `[fe80::1%2]:5001`, and an IPv4 sender is always shown as IPv4.

If the output's reader falls behind, readings are deferred until it reads again, and everyone is
still answered. If it closes its end, or a write fails, that reading gets no ack and no count, and
the server exits with 1. Each kind of output has [its own limits](#limits-and-rare-cases) too.

### The log
The log is JSON lines on standard error. It names no sender, and shows no id or data. Don't send it
to the output's reader, since a log that nobody reads can hold the server up for seconds.
- `listening`, at the start, has the `address`, with the port that was picked if you gave 0.
- `rejected` is a warning with a `reason`, and how many `packets` had it since the last report.
- `secret rotated` has the `bucket` in which the secret changed.
- `output failed` is an error with a `reason`, just before the last counts.
- `counts`, at each report and at shutdown, has `live_sessions` and the totals since the start.

The totals are `hellos` (first and second), `cookies_issued`, `sessions_created`, `replies_unsent`,
the five [counts of readings](#readings), `goodbyes` (those that ended a session), and
`rejected_REASON` for each of these reasons.

| Reason | Meaning |
|-|-|
| `malformed` | The packet isn't a hello, a reading or a goodbye, or has the wrong size |
| `future_bucket`, `expired_bucket` | The cookie's bucket is neither the current one nor the one before |
| `wrong_tag` | The cookie wasn't issued to this sender in that bucket |
| `server_full`, `network_full` | The cookie is valid, but one more live session would pass a limit |
| `no_session` | The address and port of a reading or a goodbye have no live session |
| `wrong_id` | Their session has another id |
| `too_many_ended` | The goodbye is a session's own, but one more ended session would pass their limit |

## Writing a sensor
A sensor shakes hands to get a session, checks in, sends its readings and says goodbye, as
examples/send_reading.py does. **Nothing is encrypted or signed,** so anyone who can see a sensor's
packets can read them, and can forge its readings, acks and goodbyes.

Every packet has `SG`, the version 1, a byte for its kind, and a body. In the handshake, each body
is 16 bytes.

| Kind | From | Body |
|-|-|-|
| 1, first hello | sensor | Padding, so that the reply is no larger |
| 2, cookie | server | The bucket's number and the tag, each 8 bytes and big-endian |
| 3, second hello | sensor | The cookie's body, unchanged |
| 4, welcome | server | The session's id, which is random |
| 5, reading | sensor | The session's id, a big-endian number of 8 bytes, and 0 to 1,024 bytes of data |
| 6, ack | server | The session's id, and the number of its last delivered reading, or 0 |
| 7, goodbye | sensor | The session's id |

The tag is SipHash-2-4 of the bucket and the sender's address and port, under a secret that's only
ever in the server's memory. A cookie is valid in its own bucket and the next. A rejected packet
gets no reply, so a sensor that hears nothing starts again with a first hello.

A session that's left idle *expires*. To keep it, a sensor sends a reading, or repeats the handshake
from the same address and port, and gets the same id. A goodbye from that address and port, with the
id, *ends* the session at once and frees its place under both limits. It gets no reply, and writes
no line to the output or the log. If it's lost, the session just expires.

### Readings
A reading from a live session's own address and port, with its id, renews that session, gets one ack
and adds to one count.

| The reading, by the first row that fits | Delivered | Count |
|-|-|-|
| Has no data, so it's a check-in | no | `check_ins` |
| Its number is at most the last delivered | no | `readings_repeated` |
| It skips a number | no, and not kept | `readings_early` |
| Is next, but the output has no room | no, and not kept | `readings_deferred` |
| Is next | yes, before its ack | `readings_delivered` |

An ack means that standard output has taken the line, and not that it's on disk. A reading that's
resent in a new session may appear twice, if its first ack was lost.

Each new session's readings start at 1, and a repeated handshake doesn't reset that. **Within a
session, the number alone identifies a reading,** so new data under a number that has been delivered
is acked as a repeat and never written. Two habits keep a sensor from
[losing data](#how-a-sensor-can-lose-data) that way:
1. **Check in after every welcome,** and go on from the number after the ack's.
2. **Keep each reading and its number until an ack covers it,** even across a reboot or a goodbye,
   and send it again before any new data.

## What's proved, and what's only tested
These rules are proved for every sender, packet and time.
- **Cookies.** A cookie is valid in its own bucket and the next, even if the secret changes, and at
  no other time. Its tag covers that bucket and the sender's address, port and network interface.
  Buckets follow `--bucket`, and never go back. A first hello always gets a valid cookie.
- **Sessions.** Only a valid cookie opens a session, and its sender is welcomed unless that would
  pass a limit. A session keeps its id until its own goodbye, or until it has been idle for
  `--idle-buckets` whole buckets. Only a valid cookie or its own reading renews it.
- **Strangers.** Without a valid cookie, or a live session's own address, port and id, a packet
  changes only the counts, and gets no ack and no line.
- **Goodbyes and replays.** A session's own goodbye ends it, and no other, unless it has to be
  remembered and there's no room for that. It gets no reply and no line. A cookie that has been
  accepted never opens a second session or sets its readings back, even after a goodbye. An ended
  session is forgotten once those cookies have expired.
- **Readings.** A reading is picked for the output exactly if it has data, it's next, and no other
  line is under way. Its line is tried at most once for each such packet, from that packet's own
  sender, id, number and data. Nothing else goes to standard output but `--help`, and a newline for
  a file that was found to lack one.
- **Acks.** Every ack holds its session's last delivered number. That starts at 0, and only moves to
  a reading's number once standard output has taken all of its line. If a TCP reader was found to
  have stopped sending, its system has confirmed the line too.
- **Limits.** The live and the ended sessions never pass their limits. Two senders share a quota
  exactly if they have the same IPv4 address or IPv6 /64, and no count is kept for a network with no
  live sessions.
- **The secret** is 16 random bytes from the system, which only src/secrets.stet can read. It's
  replaced exactly at each multiple of `--buckets-per-secret`. Replies hold only headers, buckets,
  tags, readings' numbers and random ids. Of what the gateway knows, the log gets only the counts
  and the bucket in which the secret changed.
- **The socket.** Each datagram is judged as it came, with its own sender and a time that's read
  after it arrived. It gets at most one reply, which goes to that sender and is no larger. Nothing
  else is sent, and no datagram adds a line of its own to the log.
- **Staying up.** No datagram can crash the server, or stop one whose output works or is only full.
- **The counts** that the server keeps of hellos, cookies, sessions, readings, goodbyes and
  rejections are exact.

The proofs have limits.
- **The task that writes readings' lines is only partly proved.** What it writes and what's then
  acked are proved. It's only tested that it takes up each reading that's picked, adds nothing to
  the log, and never stalls or stops a server whose output works. So for a reading that's picked,
  the rules on staying up and on the log rest partly on tests.
- The proofs trust SipHash and the system's random numbers. So they assume that nobody can forge a
  tag or work out the secret from tags, and that two sessions' ids are never equal.
- They take the sender, the time and what became of a write as Stet's runtime reports them.
  They don't cover its memory, such as its record of recent senders.
- They say that a reply is handed to the socket, and not that it arrives or how long it takes.
- They don't rule out a crash from running out of memory, or in Stet's code for writing a log line.
- The options' ranges are checked as they're read, and each count is checked for overflow as it
  grows.

The rest is only tested.
- Tests check the defaults, the exit codes, that each option reaches its rule, and that the timers
  wake on time, so that an idle server rotates its secret and reports.
- They check the text of a reading's line, the count of unsent replies, and the text and numbers of
  the log's lines, which are the same whatever the secrets are.
- On real pipes, files, sockets and terminals, they check that a picked reading gets its ack
  promptly unless the output fails, that a full output holds nobody up, and that SIGTERM works then.
- They check that the server finds out whether the output file ends in a newline, whether the output
  is a TCP connection, whether its reader has stopped sending, and whether a terminal has to be
  refused. A distant TCP reader is only simulated, and no test uses a console or a serial line.
- test/quotas.py checks that on an IPv6 socket, an IPv4 sender is seen as IPv4, and so has a quota
  of its own. test/odd_senders.py forges senders such as `[::]:0`, and is skipped if it may not open
  a raw socket. No test finishes a handshake or sends a reading from a real link-local address.
- Simulations check that the tasks work together on a faulty network, with thieves, forgers, a slow
  output, and goodbyes that cross replays.
- test/flood.py checks that 100,000 forgers don't make the server grow when it listens on one
  address. It then opens a million sessions, and ends 100,000 of them by goodbyes.

## Limits and rare cases
### Memory and quotas
A million live sessions take about 125 MB, and with a million ended ones they took 210 MB. On
`0.0.0.0`, `[::]` or `:PORT`, Stet's runtime also keeps a record of recent senders, forged ones too,
so that it can reply from the address that each wrote to.

With the defaults, 100 real networks (IPv4 addresses or IPv6 /64s) can fill the table, and then no
new sensor gets in. All link-local senders share one quota. Ended sessions have no quota, so one
busy network can use all of their room. Other sensors' goodbyes may then be rejected, until their
cookies have expired.

### After a goodbye
An ended session is remembered until the cookies that were accepted for it have expired, which takes
two buckets at most. The server remembers at most `--max-sessions` of them, or 10,000 if that's
more, and forgets none early. A goodbye that would pass that limit is rejected as `too_many_ended`,
and changes only the counts, as if it were lost. A session whose cookies have all expired needn't be
remembered, so its goodbye always works. This limit refuses no handshake, though a session that
stays live keeps its place under the other two.

A sensor that comes back shakes hands like any newcomer. But if it echoes a valid cookie that was
already accepted, or an older one, that reopens the old session if there's room, with the same id
and last delivered number. So a sensor that returns to the same port in the bucket of its last
handshake goes on where it left off, and its check-in tells it which number is next.

The server can't tell a late copy of a packet from a new one. So a late copy of a second hello can
undo a goodbye, and a late copy of a goodbye can end a reopened session.

### How a sensor can lose data
A sensor that starts at 1 without checking in may have been welcomed to a session that already has
readings, because its address and port have just said goodbye or their session is still live. That
happens when it reboots or comes back, or gets a port that another sensor behind the same router has
just used.

A reading that was forgotten before its ack may be delayed in the network, or its line may be partly
written. A check-in doesn't show it, yet it can still take the next number, and the new data with
that number is then lost. If one may have been forgotten, by this sensor or the last on its port,
check in and spend the next number on a reading that you can afford to lose. Once that's acked,
later numbers are safe, provided that sensors only ever have one reading unacked.

### Files
A slow disk holds everyone up. A write that was delayed by 3 s held another sensor's check-in for as
long.

A write that fails, as on a full disk, may leave part of a line. If the server is restarted on that
file, the part stays, and gets a newline just before the first reading's line. For that, the server
has to be able to read the file, as /dev/stdout. If it can't, or the output isn't a file, that
reading is acked but its line is joined to the part, so add the newline yourself before a restart.

### Pipes and sockets
Lines that a reader hadn't read when it closed are lost, though they were acked. A TCP connection,
like a terminal, may take just part of a line for a while, which NOTES.md covers.

A line normally counts once a TCP connection has taken it. So acked lines are also lost if they're
written before the reader's close has reached the server, or if its machine vanishes.

**A TCP reader shouldn't send anything.** The server throws away what it sends. If it sends
something after the last line, and is behind when the server stops, acked lines can be lost. One
such reader got 836 of 5,000, and the server exited with 0.

A TCP reader that has shut its sending side still gets its lines, but it looks just like one that
has closed until it's sent something. So each line then counts only once the reader's system has
confirmed it. That takes a round trip, and can take 40 ms more if the reader isn't reading.
Meanwhile other readings are deferred, and the sensor may get an ack that doesn't cover its reading.

### Terminals
The server refuses a terminal that it can't open for itself, as its output or its log, since a full
one would stop it. That's usual under `su` or `sudo -u`, and goes for a redirect to /dev/tty too. It
exits with 1 at the start, so send both streams to files or pipes.

## The code
Start at `Gateway.answer` in src/gateway.stet, which says what each datagram does. NOTES.md has the
rules that must always hold. `stet prove` runs the proofs, and `stet test --scripts` runs the tests.

The gateway uses wire.stet for the packets, cookies.stet, sessions.stet and counts.stet. serve.stet
connects it to the socket, the clock and output.stet, which writes lines without waiting. The tests
in src/scenes/ run the real main on a simulated network, and the scripts in test/ run the built
server.
