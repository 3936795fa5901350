// The terms that the gateway's claims use. They read a packet's bytes themselves, so that the
// claims cover wire.stet too.
part of gateway

spec fn is_hello(packet: [u8], kind: u8) -> Bool {
  packet.size == 20 and packet.starts_with(['S', 'G', 1, kind])
}

spec fn is_reading(packet: [u8]) -> Bool {
  28 <= packet.size <= 28 + 1024 and packet.starts_with(['S', 'G', 1, 5])
}

spec fn is_goodbye(packet: [u8]) -> Bool {
  packet.size == 20 and packet.starts_with(['S', 'G', 1, 7])
}

spec fn has_id(packet: [u8], id: SessionId) -> Bool {
  packet.be64(4) == id.high and packet.be64(12) == id.low
}

spec fn is_ack_of(reply: [u8], session: sessions.Session) -> Bool {
  reply.size == 28
    and reply.starts_with(['S', 'G', 1, 6])
    and has_id(reply, session.id)
    and reply.be64(20) == session.last_delivered
}

// Whether the packet is a second hello, with a cookie that's valid for this sender.
spec fn Gateway.is_valid_echo(self, sender: Sender, packet: [u8]) -> Bool {
  is_hello(packet, kind: 3)
    and packet.be64(4) is some(bucket)
    and packet.be64(12) is some(tag)
    and @issuer.accepts(sender, Cookie { bucket, tag })
}

// The reason that README.md gives for a packet, if it was rejected.
spec fn Gateway.reason_to_reject(self, sender: Sender, packet: [u8]) -> Rejection {
  if is_reading(packet) or is_goodbye(packet) {
    session = @sessions.live.get(sender) else return :no_session
    return if has_id(packet, session.id) { :too_many_ended } else { :wrong_id }
  }

  if not is_hello(packet, kind: 3) { return :malformed }
  bucket = packet.be64(4) else return :malformed
  if bucket > @issuer.bucket { return :future_bucket }
  if bucket + 1 < @issuer.bucket { return :expired_bucket }
  if not @is_valid_echo(sender, packet) { return :wrong_tag }
  if @sessions.live.size == @config.limits.max_sessions { :server_full } else { :network_full }
}

// Whether the sender has a session that lasts into this bucket.
spec fn Gateway.has_session(self, sender: Sender, bucket: Bucket) -> Bool {
  @sessions.live.get(sender) is some(session)
    and bucket <= session.last_seen + @config.limits.idle_buckets
}

// Whether the packet has the id of the sender's own session, which is still live in this bucket.
spec fn Gateway.has_own_id(self, sender: Sender, packet: [u8], bucket: Bucket) -> Bool {
  @has_session(sender, bucket)
    and @sessions.live.get(sender) is some(session)
    and has_id(packet, session.id)
}

spec fn Gateway.is_own_reading(self, sender: Sender, packet: [u8], bucket: Bucket) -> Bool {
  is_reading(packet) and @has_own_id(sender, packet, bucket)
}

spec fn Gateway.is_own_goodbye(self, sender: Sender, packet: [u8], bucket: Bucket) -> Bool {
  is_goodbye(packet) and @has_own_id(sender, packet, bucket)
}

// The sender's session, be it live or ended and not yet forgotten.
spec fn Gateway.remembered(self, sender: Sender) -> sessions.Session? {
  @sessions.live.get(sender) else @sessions.ended.get(sender)
}

// Whether the sender's remembered session was given for its cookie of this bucket, or a newer one.
spec fn Gateway.has_accepted(self, sender: Sender, cookie_bucket: Bucket) -> Bool {
  @remembered(sender) is some(session) and cookie_bucket <= session.newest_cookie
}

spec fn Gateway.is_replay(self, sender: Sender, packet: [u8]) -> Bool {
  is_hello(packet, kind: 3) and packet.be64(4) is some(bucket) and @has_accepted(sender, bucket)
}

spec type Row = unfit | check_in | repeated | early | next

// The row of README.md's table of readings that a packet fits.
spec fn Gateway.row_of(self, sender: Sender, packet: [u8], bucket: Bucket) -> Row {
  if not @is_own_reading(sender, packet, bucket) { return :unfit }
  session = @sessions.live.get(sender) else return :unfit
  number = packet.be64(20) else return :unfit
  if packet.size == 28 { return :check_in }
  if number == session.last_delivered + 1 { return :next }
  if number > session.last_delivered { :early } else { :repeated }
}

spec fn one_if(condition: Bool) -> Int {
  if condition { 1 } else { 0 }
}
