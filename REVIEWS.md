# Reviews

## 2027-01-07, at 273cf8c
**No bug found.** Five cases could hurt a user, and are for the owner to decide.

### What was tried
All of it ran against the built server, on loopback sockets.
- Cookies, replays and goodbyes across buckets and changes of secret, idle expiry, a restart,
  extreme bucket and reading numbers, and 20,000 packets with a bit flipped or the wrong size.
- Six sensors at once, retrying and saying goodbye, into slow pipes, Unix and TCP sockets and
  terminals, some of them unread for 40 s. Every acked reading came out once, whole and in order.
- Closed and read-only outputs, a log that's closed, full or unread, two servers on one pipe, a
  port that's taken, the edges of the options, and README.md's example.
- Floods of first hellos from up to two million addresses. Memory grew by 20 KB on one exact address
  and by under 3 MB on `0.0.0.0` or `[::]`. SIGTERM worked at once during a flood.
- A million sessions opening and expiring. They took 125 MB, and held no reply up for over 51 ms.

Link-local senders weren't tried.

### For the owner to decide
Each is a gap that README.md or NOTES.md names, or follows from one. The worst is first.

1. **A sensor that's back on the same port in the same bucket loses its reading 1, and is acked.**
   Shake hands, send reading 1 with `21.5`, and say goodbye. From a new socket on that port, shake
   hands afresh and send reading 1 with `99.9`. It gets ack 1 and counts as `readings_repeated`, and
   only `21.5` is written. The ticket says that a returning sensor's readings start at 1, so one
   that's built from the ticket can't tell. Nor can a second sensor that a router gives the same
   port. A sensor that checks in first, as README.md says to, is safe. This is NOTES.md's first
   open question.
2. **After a write fails partway, a restart spoils the next reading too.** Append the output to a
   file, as README.md does, with its size limited to 4,096 bytes to stand for a full disk. Send two
   readings of 1,024 bytes. The second is cut short, and the server exits with 1, as documented.
   Start it again on that file with no limit, and send reading 1 with `21.5`. It gets ack 1, but its
   line is joined to the part, as `…0000{"time":…,"data":"32312e35"}`, which isn't JSON. A reader
   that skips the bad line loses an acked reading. README.md warns of the part, but doesn't say to
   mend the file before a restart.
3. **While a line is stuck, a check-in can lead a sensor to lose its next reading.** Fill a terminal
   until the line of reading 7 is partly written. The sensor gives that reading up, says goodbye,
   shakes hands and checks in, and gets ack 6. So it sends new data as reading 7, and retries. Once
   the terminal is read, it gets ack 7, but only the old data is written. This takes a terminal or a
   TCP socket, and a sensor that drops or forgets an unacked reading.
4. **A late copy of a packet undoes a goodbye, or a return.** With `--max-per-network 1`, A shakes
   hands and says goodbye, and then a copy of its second hello arrives. That reopens its session,
   so B is refused as `network_full`, though A has gone. Likewise, a copy of a goodbye ends the
   session that its sensor has just reopened. Both come from the same open question as case 1.
5. **The limits don't stop someone who has many real addresses.** With `--max-sessions 100
   --max-per-network 1 --bucket 10m`, three million handshakes and goodbyes from different addresses
   took 38 s and 240 MB. That's NOTES.md's second open question. With the defaults, 100 addresses
   filled the table in 21 s, and the next sensor was refused.

Also seen, as README.md warns: whoever has a session's address, port and id can forge its readings
and its goodbye, and a reading that's resent in a new session appears twice. A line's `time` is when
the server read the packet, so after a pause of 3 s it was 3 s later than the reading's arrival.

## 2027-01-07, second review, at 86de78d
**Two bugs found,** both with outputs that README.md names. Neither showed with a file or a pipe.

### Bugs
1. **After a TCP output's reader has closed, the next reading is acked and lost.**
   - Input: make standard output a TCP connection. Shake hands, send reading 1 with `21.5`, and get
     ack 1. The reader reads that line and closes its socket. Five seconds later, send reading 2.
   - Right answer: no ack, no count, and an exit with 1. README.md says of the reader, "If it closes
     its end, or a write fails, that reading gets no ack and no count", and NOTES.md says that it's
     "noticed at the next line". A pipe, a Unix socket and a terminal all do that.
   - What it did: reading 2 got ack 2, so its sensor won't send it again, and nobody ever read its
     line. The server only exited at reading 3, with `readings_delivered` at 2. Nothing says that a
     reading was lost. It did so in all three tries.
2. **A full terminal that the server may write to, but not open, stops all replies and SIGTERM.**
   - Input: make standard output a terminal that nobody reads, and whose permissions don't let the
     server open it. That stands for a server that's started by `su` or `sudo -u` in another user's
     terminal. Here it was a new pty with mode 0, and the server was run by `setpriv --bounding-set
     -dac_override,-dac_read_search`, since root may otherwise open anything. The log went to a
     file. Shake hands, and send readings with `21.5` until one isn't delivered, which was the
     121st. Send a first hello from another port, and then SIGTERM.
   - Right answer: reading 121 gets ack 120, the hello gets a cookie, and the server exits with 1
     about a second after SIGTERM. README.md says that "everyone is still answered", and NOTES.md
     gives the rest. With mode 620 and nothing else changed, it does just that.
   - What it did: neither packet got a reply, and it was still running 40 s after SIGTERM. It only
     went on, and exited with 0, once the terminal was read. With 1,024 bytes of data, it stopped at
     the sixth reading.

### For the owner to decide
These add to the first review's five.

1. **A check-in doesn't always make a returning sensor safe,** though the first review's case 1
   says so. A sensor sends reading 1 with `21.5`, which the network delays, and reboots. It shakes
   hands from the same port, checks in, and gets ack 0. Then the old packet arrives. Its new reading
   1 with `99.9` gets ack 1, but only `21.5` is written. That follows from the table of readings.
2. **A slow disk holds everyone up.** With a write to the output file delayed by 5 s, using strace,
   another sensor's check-in waited 5 s. README.md only speaks of a reader that falls behind.

### What was tried
All of it ran against the built server, listening on loopback addresses. Nothing else went wrong.
- Each kind of output with its reader closing, both while it's empty and while it's full. A named
  pipe whose reader is replaced, a file that's truncated in use, Ctrl-S for 45 s, and the log sharing
  a stopped terminal or a full pipe with the readings.
- Link-local and other odd IPv6 senders, forged on a raw socket, with their replies read by strace:
  handshakes, stolen cookies, the shared quota, a goodbye and the line's `from`. An address such as
  `fe80:0:0:1::1`, which is outside `fe80::/64`, has a quota of its own.
- Three sensors sending 2.2 million readings without waiting for each ack, partly under a flood,
  with a new secret each second. Then 16 runs that SIGTERM or SIGKILL ended under load. Every acked
  reading was written once and in order, and memory grew by 20 KB in the long run.
- README.md's example, 60 at once, through a relay that lost, doubled and delayed packets. Each
  delivered exactly one line.
- Empty and largest datagrams, errors injected into receives and sends, a pause of 40 s with an old
  cookie waiting, and other signals. SIGQUIT's dump shows no secret. SIGHUP ends the server with no
  last counts.

Senders on a real link, and on two interfaces at once, weren't tried.
