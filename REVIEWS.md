# Reviews

## 2027-01-07, at 273cf8c
**No bug found.** Five cases could hurt a user, and are for the owner to decide.

### What was tried
All of it ran against the built server, on loopback sockets.
- Cookies, replays and goodbyes across buckets and changes of secret, idle expiry, a restart,
  extreme bucket and reading numbers, and 20,000 packets with a bit flipped or the wrong size.
- Six sensors at once, retrying and saying goodbye, into slow pipes, Unix and TCP sockets and
  terminals, some of them unread for 40 s. Every acked reading came out once, whole and in order.
- Closed and read-only outputs, a log that's closed, full or unread, two servers on one pipe, a
  port that's taken, the edges of the options, and README.md's example.
- Floods of first hellos from up to two million addresses. Memory grew by 20 KB on one exact address
  and by under 3 MB on `0.0.0.0` or `[::]`. SIGTERM worked at once during a flood.
- A million sessions opening and expiring. They took 125 MB, and held no reply up for over 51 ms.

Link-local senders weren't tried.

### For the owner to decide
Each is a gap that README.md or NOTES.md names, or follows from one. The worst is first.

1. **A sensor that's back on the same port in the same bucket loses its reading 1, and is acked.**
   Shake hands, send reading 1 with `21.5`, and say goodbye. From a new socket on that port, shake
   hands afresh and send reading 1 with `99.9`. It gets ack 1 and counts as `readings_repeated`, and
   only `21.5` is written. The ticket says that a returning sensor's readings start at 1, so one
   that's built from the ticket can't tell. Nor can a second sensor that a router gives the same
   port. A sensor that checks in first, as README.md says to, is safe. This is NOTES.md's first
   open question.
2. **After a write fails partway, a restart spoils the next reading too.** Append the output to a
   file, as README.md does, with its size limited to 4,096 bytes to stand for a full disk. Send two
   readings of 1,024 bytes. The second is cut short, and the server exits with 1, as documented.
   Start it again on that file with no limit, and send reading 1 with `21.5`. It gets ack 1, but its
   line is joined to the part, as `…0000{"time":…,"data":"32312e35"}`, which isn't JSON. A reader
   that skips the bad line loses an acked reading. README.md warns of the part, but doesn't say to
   mend the file before a restart.
3. **While a line is stuck, a check-in can lead a sensor to lose its next reading.** Fill a terminal
   until the line of reading 7 is partly written. The sensor gives that reading up, says goodbye,
   shakes hands and checks in, and gets ack 6. So it sends new data as reading 7, and retries. Once
   the terminal is read, it gets ack 7, but only the old data is written. This takes a terminal or a
   TCP socket, and a sensor that drops or forgets an unacked reading.
4. **A late copy of a packet undoes a goodbye, or a return.** With `--max-per-network 1`, A shakes
   hands and says goodbye, and then a copy of its second hello arrives. That reopens its session,
   so B is refused as `network_full`, though A has gone. Likewise, a copy of a goodbye ends the
   session that its sensor has just reopened. Both come from the same open question as case 1.
5. **The limits don't stop someone who has many real addresses.** With `--max-sessions 100
   --max-per-network 1 --bucket 10m`, three million handshakes and goodbyes from different addresses
   took 38 s and 240 MB. That's NOTES.md's second open question. With the defaults, 100 addresses
   filled the table in 21 s, and the next sensor was refused.

Also seen, as README.md warns: whoever has a session's address, port and id can forge its readings
and its goodbye, and a reading that's resent in a new session appears twice. A line's `time` is when
the server read the packet, so after a pause of 3 s it was 3 s later than the reading's arrival.
