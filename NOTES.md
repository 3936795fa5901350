# Notes

## Open questions about the spec
- **May the server listen on every interface?** On `0.0.0.0`, `[::]` or `:PORT`, Stet's runtime
  remembers which local address "at least the latest 16,384 senders" wrote to, so that it can reply
  from there (`stet doc Udp.reply`). That includes forgers, so it falls short of rule 1, though it's
  no session. Its memory hasn't been measured. Such addresses are still accepted, and listening on
  one exact address avoids it.
- **Is a /64 the right size for a quota?** With the defaults, 100 IPv4 addresses or 100 IPv6 /64s
  fill the table, and then no new sensor gets in. One home connection often has a /56, which is 256
  of them. It takes real addresses, so forgers can't do it. A second quota for each /48 would stop
  that, but would also cap a large site.
- **Should each link have its own quota?** All of fe80::/64 shares one, so a host on one network
  interface can shut out new link-local sensors on the others.
- **What does a session carry?** SPEC.md stops at the handshake, and so does this server. There's no
  packet for a sensor's readings, and nothing uses a session's id yet.
- **When does a session end?** SPEC.md counts live sessions, but never ends one. Here a session ends
  once its sensor has stopped repeating the handshake, or the table would only grow.
- **Where do operators see the counts?** Here they're in the log, so that the port which is open to
  floods tells a stranger nothing.

## Rules that must always hold
1. Nobody gets a session without echoing a valid cookie, and no other packet makes the server
   remember anything about its sender.
2. A cookie works only from the address and port that it was sent to.
3. A cookie works in its own time bucket and the next one, even if the secret changes in between,
   and at no other time.
4. A sensor that sends its cookie again gets the session that it already has, and never a second.
5. The secret never appears in a log or a reply.
6. Nobody can use the server to multiply a flood: a packet gets at most one reply, which is no
   larger than the packet.
7. No packet stops the server, whatever address and port it claims to be from.

## Other rules
- A session belongs to an address and port, so a sensor whose port changes gets a new session. A
  link-local address on another network interface is another sender.
- A replay of a valid cookie renews its session, as a new handshake does. A first hello doesn't.
- When there's no room, the newcomer is turned away. No live session is ended for it.
- Buckets count from the server's start, on the monotonic clock, so setting the date changes nothing.
  Time that the machine spends suspended doesn't count.
- A restart ends every session, makes every cookie invalid and resets the counts. Two servers don't
  accept each other's cookies.
- The log names no sender, since the address on a rejected packet may be forged.
- A sender that can't be answered, such as one with port 0, is judged and counted like any other. Its
  cookie counts as issued, and as unsent.
- A reply that the socket can't take within 10 ms is dropped. Its cookie or session still counts.
