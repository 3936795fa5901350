# Notes

## Open questions about the spec
- **What does a session carry?** SPEC.md stops at the handshake, and so does this server. There's no
  packet for a sensor's readings, and nothing uses a session's id yet.
- **When does a session end?** SPEC.md counts live sessions, but never ends one. Here a session ends
  once its sensor has stopped repeating the handshake, or the table would only grow.
- **Where do operators see the counts?** Here they're in the log, so that the port which is open to
  floods tells a stranger nothing.

## Rules that must always hold
1. Nobody gets a session without echoing a valid cookie, and no other packet makes the server
   remember anything about its sender.
2. A cookie works only from the address and port that it was sent to.
3. A cookie works in its own time bucket and the next one, even if the secret changes in between,
   and at no other time.
4. A sensor that sends its cookie again gets the session that it already has, and never a second.
5. The secret never appears in a log or a reply.
6. Nobody can use the server to multiply a flood: a packet gets at most one reply, which is no
   larger than the packet.
