# Sensor gateway

A UDP server that takes readings from sensors, and writes each one once, as a line of JSON. It keeps
nothing for a sender until it has echoed a cookie, so a flood from forged addresses can't fill its
memory with half-open sessions.

    stet build
    tmp/main --listen 127.0.0.1:9000 >> readings.jsonl

To send it a reading, with retries, and then say goodbye:

    python3 examples/send_reading.py 127.0.0.1:9000 21.5

| Option | Default | Meaning |
|-|-|-|
| `--listen HOST:PORT` | required | Where sensors send their packets |
| `--bucket TIME` | 30s | The length of a time bucket, at least 1s |
| `--buckets-per-secret N` | 20 | How many buckets pass before the secret changes |
| `--idle-buckets N` | 20 | How many whole buckets a session lasts with no handshake or reading |
| `--max-sessions N` | 1000000 | The most live sessions. A million take about 125 MB. It limits [ended ones](#goodbyes) too |
| `--max-per-network N` | 10000 | The most for one IPv4 address or IPv6 /64 |
| `--report-every TIME` | 10s | How often the counts are logged, at least 1s |

SIGTERM or Ctrl-C stops it. It exits with 2 for a bad option, and with 1 for any other failure.

**Listen on one exact address** if you can. On `0.0.0.0`, `[::]` or `:PORT`, Stet's runtime keeps a
record of recent senders, forged ones too, so that it can reply from the address that each wrote to.

**The quotas have limits.** With the defaults, 100 real networks (IPv4 addresses or IPv6 /64s) can
fill the table, and then no new sensor gets in. All link-local senders share one quota. The
sessions that are remembered after a goodbye have no quota, so one busy network can use all of their
room. Other sensors' goodbyes may then be rejected, until their cookies have expired. A million live
sessions and a million ended ones took 210 MB.

## The protocol
Every packet has `SG`, the version 1, a byte for its kind, and a body. In the handshake, each body
is 16 bytes.

| Kind | From | Body |
|-|-|-|
| 1, first hello | sensor | Padding, so that the reply is no larger |
| 2, cookie | server | The bucket's number and the tag, each 8 bytes and big-endian |
| 3, second hello | sensor | The cookie's body, unchanged |
| 4, welcome | server | The session's id, which is random |
| 5, reading | sensor | The session's id, a big-endian number of 8 bytes, and 0 to 1,024 bytes of data |
| 6, ack | server | The session's id, and the number of its last delivered reading, or 0 |
| 7, goodbye | sensor | The session's id |

The tag is SipHash-2-4 of the bucket and the sender's address and port, under a secret that's only
ever in the server's memory. A cookie is valid in its own bucket and the next.

A rejected packet gets no reply, so a sensor that hears nothing starts again with a first hello. To
keep its session, it sends a reading, or repeats the handshake from the same address and port, and
gets the same id.

### Readings
A reading from a live session's own address and port, with its id, renews that session, gets one ack
and adds to one count.

| The reading, by the first row that fits | Delivered | Count |
|-|-|-|
| Has no data, so it's a check-in | no | `check_ins` |
| Its number is at most the last delivered | no | `readings_repeated` |
| It skips a number | no, and not kept | `readings_early` |
| Is next, but the output has no room | no, and not kept | `readings_deferred` |
| Is next | yes, before its ack | `readings_delivered` |

Each new session's readings start at 1. A repeated handshake doesn't reset that, so a sensor checks
in after each welcome to learn where to go on. It sends the same reading again until an ack covers
it.

- **Readings aren't encrypted or signed.** Anyone who can see a sensor's packets can read them, and
  can forge its readings and acks.
- **An ack doesn't mean that the line is on disk,** only that standard output has taken it.
- **A reading that's resent in a new session may appear twice,** if its first ack was lost.

### Two ways for a sensor to lose data
**Within a session, the number alone identifies a reading.** The server doesn't compare data. So new
data under a number that has been delivered is acked, counts as `readings_repeated`, and is never
written.

1. **Starting at 1 without checking in.** A welcome may be for a session that already has readings.
   Its address and port may have just said goodbye, or their session may still be live. That happens
   to a sensor that reboots or comes back, and to one that's given a port which another sensor
   behind the same router has just used. **Check in after every welcome,** and go on from the number
   after the ack's.
2. **Forgetting a reading that wasn't acked.** It may be delayed in the network, or its line may be
   partly written. A check-in doesn't show it, yet it can still take the next number, and the new
   data with that number is then lost. **Keep each reading and its number until an ack covers it,**
   even across a reboot or a goodbye, and send it again before any new data. If one may have been
   forgotten, by this sensor or the last on its port, check in and spend the next number on a
   reading that you can afford to lose. Once that's acked, later numbers are safe, provided that
   sensors only ever have one reading unacked.

### Goodbyes
A goodbye from a live session's own address and port, with its id, ends that session at once, and
frees its place under both limits. It gets no reply, and writes no line to the output or the log. If
it's lost, the session ends when it's idle. Anyone who can see a sensor's packets can forge it.

An ended session is remembered until the cookies that were accepted for it have expired, which takes
two buckets at most. The server remembers at most `--max-sessions` of them, or 10,000 if that's
more, and forgets none early. A goodbye that would pass that limit is rejected as `too_many_ended`,
and changes only the counts, as if it were lost. A session whose cookies have all expired needn't be
remembered, so its goodbye always works. This limit refuses no handshake, though a session that
stays live keeps its place under the other two.

A sensor that comes back shakes hands like any newcomer, and its new session's readings start at 1.
But **a cookie that was already accepted never opens a second session.** If it's echoed again after
the goodbye while it's still valid, or an older one is, that reopens the old session if there's
room, with the same id and the same last delivered number. So a sensor that returns to the same port
in the bucket of its last handshake goes on where it left off, just as it would if its goodbye had
been lost. Its check-in tells it which number is next.

## What operators see
Each delivered reading is one line on standard output, and the server writes nothing else there:

    {"time":"2027-01-07T12:00:00.123Z","from":"127.0.0.1:5001","session":"…","number":1,"data":"32312e35"}

`time` is when it arrived, in UTC. `session` and `data` are lowercase hex. An IPv6 sender is
`[::1]:5001`, a link-local one adds its interface's number, as in `[fe80::1%2]:5001`, and an IPv4
sender is always shown as IPv4.

If the output's reader falls behind, readings are deferred until it reads again, and everyone is
still answered. If it closes its end, or a write fails, that reading gets no ack and no count, and
the server exits with 1. A terminal or a TCP socket may take just part of a line for a while, which
NOTES.md covers. Lines that a reader hadn't read when it closed are lost, though they were acked.

**A TCP reader that has shut its sending side** still gets its lines, but it looks just like one
that has closed until it's sent something. So each line then counts only once the reader's system
has confirmed it. That takes a round trip, and can take 40 ms more if the reader isn't reading.
Meanwhile other readings are deferred, and the sensor may get an ack that doesn't cover its reading.
For any other TCP reader, a line counts once the connection has taken it. So acked lines are also
lost if they're written before the reader's close has reached the server, or if its machine
vanishes.

A write that fails, as on a full disk, may leave part of a line. If the server is restarted on that
file, the part stays, and gets a newline just before the first reading's line. **For that, the
server has to be able to read the file,** as /dev/stdout. If it can't, or the output isn't a file,
that reading is acked but its line is joined to the part, so add the newline yourself before a
restart.

**The server refuses a terminal that it can't open for itself,** as its output or its log, since a
full one would stop it. That's usual under `su` or `sudo -u`, and goes for a redirect to /dev/tty
too. It exits with 1 at the start, so send both to files or pipes, as in
`>> readings.jsonl 2>> log.jsonl`.

The log is JSON lines on standard error. Don't send it to the output's reader, since a log that
nobody reads can hold the server up for seconds. It names no sender, and shows no id or data.
- `listening`, at the start, has the `address`, with the port that was picked if you gave 0.
- `counts`, at each report and at shutdown, has `live_sessions` and these totals since the start:
  `hellos` (first and second), `cookies_issued`, `sessions_created`, `replies_unsent`, the five
  counts of readings, `goodbyes` (those that ended a session), and `rejected_REASON` for each
  reason.
- `rejected` is a warning with a `reason`, and how many `packets` had it since the last report.
- `secret rotated` has the `bucket` in which the secret changed.
- `output failed` is an error with a `reason`, just before the last counts.

| Reason | Meaning |
|-|-|
| `malformed` | The packet isn't a hello, a reading or a goodbye, or has the wrong size |
| `future_bucket`, `expired_bucket` | The cookie's bucket is neither the current one nor the one before |
| `wrong_tag` | The cookie wasn't issued to this sender in that bucket |
| `server_full`, `network_full` | The cookie is valid, but one more live session would pass a limit |
| `no_session` | The address and port of a reading or a goodbye have no live session |
| `wrong_id` | Their session has another id |
| `too_many_ended` | The goodbye is a session's own, but one more ended session would pass their limit |

## What's proved, and what's only tested
Proved, for every sender, packet and time:
- **Cookies.** A valid cookie is one of the current or the previous bucket, whose tag was computed
  over that bucket and the sender's address, port and network interface. The bucket is the number of
  whole `--bucket` lengths since the start, and never goes back. A first hello always gets a valid
  cookie, which stays valid through the next bucket even if the secret changes.
- **Sessions.** Only a valid cookie opens a session, and its sender is welcomed unless that would
  pass a limit. A session keeps its id until it says goodbye or has been idle for `--idle-buckets`
  whole buckets, and then ends. It's renewed only by a valid cookie, or by a reading from its own
  address and port with its id.
- **Strangers.** Without a valid cookie, or a live session's own address, port and id, a packet
  changes only the counts, and gets no ack and no line.
- **Goodbyes.** A goodbye from a live session's own address and port, with its id, ends that session
  and frees its place, unless one of its accepted cookies is still valid and the ended sessions are
  at their limit. Then it changes only the counts. It ends no other session, and gets no reply and
  no line. An ended session is forgotten once its accepted cookies have expired.
- **Replays.** A cookie that has been accepted never opens a second session. If it's welcomed again,
  the sender gets its latest session, with the same id and last delivered number. After a goodbye,
  that reopens the session.
- **Readings.** A reading is picked for the output exactly if it has data, its number is one more
  than its session's last delivered, and no other line is under way. Its line is tried at most once
  for each such packet, from that packet's own sender, id, number and data. Nothing else goes to
  standard output, apart from the text of `--help`, and a newline before a line if the file was
  found to lack one.
- **Acks.** Every ack holds its session's last delivered number. That starts at 0, and moves to a
  reading's number only when standard output has taken all of its line. So no ack covers a number
  whose line hasn't been written. If a TCP reader was found to have stopped sending, its system has
  confirmed the line too.
- **Limits.** The live sessions never pass either limit, and the ended ones never pass
  `--max-sessions`, or 10,000 if that's more. Two senders share a quota exactly if they have the
  same IPv4 address or IPv6 /64, and a network with no live sessions has no count kept.
- **The secret.** Its key is 16 random bytes from the system. It's replaced as each multiple of
  `--buckets-per-secret` is reached, and only then. Replies hold only headers, buckets, tags,
  readings' numbers and random session ids. Of what the gateway knows, the log gets only the counts
  and the bucket in which the secret changed.
- **The socket.** Each datagram that's received is judged as it came, with its own sender and a time
  that's read after it arrived. It gets at most one reply, which goes to that sender and is no
  larger than the datagram. Nothing else is sent, and no datagram adds a line of its own to the log.
- **Staying up.** No datagram can crash the server, or stop one whose output works, whatever it
  holds and whoever it claims to be from. A full output doesn't count as one that has failed.
- **The counts** that the server keeps of hellos, cookies, sessions, readings, goodbyes and
  rejections by reason are exact. That the log shows them correctly is only tested.

Where the proofs stop:
- **The task that writes readings' lines is only partly proved.** What it writes and what's then
  acked are proved. It's only tested that it takes up each reading that's picked, adds nothing to
  the log, and never stalls or stops a server whose output works. So for a reading that's picked,
  the rules above on staying up and on the log rest partly on tests.
- That nobody can forge a tag, or work out the secret from tags, rests on SipHash and the system's
  random numbers. Nothing is proved about how long a reply takes. The compiler lets only
  src/secrets.stet read the secret.
- The proofs take the sender, the time and what became of a write as Stet's runtime reports them,
  and don't cover its memory, such as its record of recent senders.
- They tell a sensor's sessions apart by their ids, so they rely on two random ids never being
  equal.
- They say that a reply is handed to the socket, and not that it arrives.
- They don't rule out a crash from running out of memory, or in Stet's code for writing a log line.

Checked at run time: the options' ranges, as they're read, and that no count overflows.

Only tested:
- That each option reaches its rule, the defaults and the exit codes.
- The text and numbers of the log's lines, and that they're the same whatever the secrets are. The
  count of unsent replies.
- Finding out whether the output file ends in a newline, whether the output is a TCP connection, and
  whether its reader has stopped sending. A distant TCP reader is only simulated.
- The text of a reading's line. No test sends one from a real link-local address.
- That a picked reading gets its ack promptly, unless the output fails. That a full output holds
  nobody up, and that SIGTERM works then. The scripts in test/ check those on real pipes, files,
  sockets and terminals.
- That a terminal which could stop the server is refused. No test uses a console or a serial line.
- That the timers wake on time, so that an idle server rotates its secret and reports.
- That on an IPv6 socket, an IPv4 sender is seen as IPv4, and so has a quota of its own.
  test/quotas.py checks that on real sockets.
- That the real runtime copes with senders such as `[::]:0`. test/odd_senders.py forges them, and is
  skipped if it may not open a raw socket. No test finishes a handshake from a link-local address.
- The tasks working together. A simulation with thieves, forgers and a faulty network checks at
  every step that only the addresses and ports which echoed valid cookies have sessions. Another,
  with a slow output, checks that the lines are whole and in order, and that no ack is ahead of
  them. A third crosses goodbyes with replays and stolen ids.
- Memory. test/flood.py checks that 100,000 forgers don't make the built server grow when it listens
  on one address, and then opens a million sessions and ends 100,000 of them by goodbyes.

## The code
Start at src/gateway.stet, which says what each datagram does. It uses wire.stet for the packets,
cookies.stet, sessions.stet and counts.stet. serve.stet connects it to the socket, the clock and the
output. deliveries.stet formats a reading's line, and output.stet writes it without waiting.
output.stet also has the checks that files, TCP connections and terminals need.
