# Notes

## Rules that must always hold
1. Nobody gets a session without echoing a valid cookie, and no other packet makes the server
   remember anything about a sender that has none. The one exception is the record of recent senders
   that Stet's runtime keeps on a socket that listens on every interface (`stet doc Udp.reply`).
2. A cookie works only from the address and port that it was sent to. It works in its own time
   bucket and the next one, even if the secret changes in between, and at no other time.
3. A sensor that sends its cookie again gets the session that it already has, and never a second. So
   no ended session is forgotten while a cookie that was accepted for it is valid.
4. Only a live session's own address and port, with its id, can deliver a reading, get an ack, renew
   the session by a reading or end it by a goodbye. That ends no other session, and anyone else's
   reading or goodbye changes only the counts.
5. A session's readings appear as whole lines numbered 1, 2, 3 and so on, with the data that was
   sent, and none is repeated or skipped. No ack covers a reading whose line hasn't been written.
   Within a session, the number alone identifies a reading.
6. No run of packets takes the live or the ended sessions past their limits.
7. The secret never appears in a log or a reply.
8. Nobody can use the server to multiply a flood: a packet gets at most one reply, which is no
   larger than the packet.
9. No packet stops a server whose output works, whatever address and port it claims to be from.
10. A full pipe, socket or terminal never stops replies or SIGTERM, though a full log can hold them
    up for seconds.

## Other rules
- A session belongs to an address and port, so a sensor whose port changes gets a new session. A
  link-local address on another network interface is another sender.
- A replay of a valid cookie renews its session, as a new handshake does.
- A session that's reopened after its goodbye doesn't add to `sessions_created`. Another goodbye
  ends it again, and is counted again.
- Buckets count from the server's start, on the monotonic clock, so setting the date changes nothing
  but the `time` of later lines. Time that the machine spends suspended doesn't count.
- A restart forgets every session, makes every cookie invalid and resets the counts. Two servers
  don't accept each other's cookies.
- A reply is dropped, and counted as unsent, if its sender can't be answered, as with port 0, or if
  it isn't sent within 10 ms, as when the socket is full or the server was paused. Its packet is
  judged like any other, and its cookie, session or reading still counts.
- If the output takes only part of a line, as a terminal or a TCP socket can, the line is finished
  when the reader reads again, and its reading then counts as delivered, even if its sensor has said
  goodbye. Meanwhile it gets a prompt ack that doesn't cover it, and other next readings are
  deferred. If the server is told to stop and the line isn't finished within a second, it logs that
  and exits with 1. All of that goes for a line that a TCP reader has yet to confirm, too.
- The output file's last byte is only looked at before the server's first line, and the file is
  taken to be open for appending.
- A reader that has closed its end is noticed at the next line, and not before.
- A reading that arrives just as the server is told to stop may get no ack.
