# Notes

## Open questions about the spec
- **Should a terminal that the server can't open be refused as the log too?** The ticket only speaks
  of standard output, but a full one as the log also stops replies and SIGTERM for good, against
  rule 12. So it's refused, and a server that's started by `sudo -u` needs both streams redirected.
- **Is it worth giving up some proofs to accept such a terminal?** Stet's standard output and log
  both block on it. A thread that writes the lines past them does meet the ticket's case 8. But the
  proofs of rule 8 wouldn't cover what it writes, and the log would need a thread too.

## Rules that must always hold
1. Nobody gets a session without echoing a valid cookie, and no other packet makes the server
   remember anything about a sender that has none. The one exception is the record of recent senders
   that Stet's runtime keeps on a socket that listens on every interface (`stet doc Udp.reply`).
2. A cookie works only from the address and port that it was sent to.
3. A cookie works in its own time bucket and the next one, even if the secret changes in between,
   and at no other time.
4. A sensor that sends its cookie again gets the session that it already has, and never a second.
5. The secret never appears in a log or a reply.
6. Nobody can use the server to multiply a flood: a packet gets at most one reply, which is no
   larger than the packet.
7. No packet stops a server whose output works, whatever address and port it claims to be from.
8. A session's readings appear as whole lines numbered 1, 2, 3 and so on, with the data that was
   sent, and none is repeated or skipped. No ack covers a reading whose line hasn't been written.
   Within a session, the number alone identifies a reading.
9. Only a live session's own address and port, with its id, can deliver a reading, get an ack or
   renew it by a reading. Anyone else's reading changes only the counts.
10. Only a live session's own address and port, with its id, can end it by a goodbye, and that ends
    no other session. Anyone else's goodbye changes only the counts.
11. No run of packets takes the live or the ended sessions past their limits, and no ended session
    is forgotten while a cookie that was accepted for it is valid.
12. A full pipe, socket or terminal never stops replies or SIGTERM, though a full log can hold them
    up for seconds.

## Other rules
- A session belongs to an address and port, so a sensor whose port changes gets a new session. A
  link-local address on another network interface is another sender.
- A replay of a valid cookie renews its session, as a new handshake does. A first hello doesn't.
- A session that's reopened after its goodbye doesn't add to `sessions_created`. Another goodbye
  ends it again, and is counted again.
- When there's no room, the newcomer is turned away. No live session is ended for it.
- Buckets count from the server's start, on the monotonic clock, so setting the date changes nothing
  but the `time` of later lines. Time that the machine spends suspended doesn't count.
- A restart ends every session, makes every cookie invalid and resets the counts. Two servers don't
  accept each other's cookies.
- The log names no sender, since the address on a rejected packet may be forged. It shows no
  session's id and no reading's data.
- A sender that can't be answered, such as one with port 0, is judged and counted like any other.
  Its cookie counts as issued, and as unsent.
- A reply that isn't sent within 10 ms is dropped, be it that the socket is full or that the server
  was paused. Its cookie, session or reading still counts.
- The server doesn't wait for room in its output. Each next reading tries it afresh.
- If the output takes only part of a line, as a terminal or a TCP socket can, the line is finished
  when the reader reads again, and its reading then counts as delivered, even if its sensor has said
  goodbye. Meanwhile it gets a prompt ack that doesn't cover it, and other next readings are
  deferred. If the server is told to stop and the line isn't finished within a second, it logs that
  and exits with 1. All of that goes for a line that a TCP reader has yet to confirm, too.
- The output file's last byte is only looked at before the server's first line, and the file is
  taken to be open for appending.
- Whatever a TCP reader sends to the server is thrown away.
- A reader that has closed its end is noticed at the next line, and not before.
- A reading that arrives just as the server is told to stop may get no ack.
