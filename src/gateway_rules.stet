// The rules that `Gateway.answer` and `Gateway.end_line` claim to keep. Each is about one call, and
// `prior` is the gateway before it, `self` the gateway after it, and `answer` what it returned.
part of gateway

// ---- Handshakes ----

// A first hello always gets a cookie, which is valid as soon as it's echoed.
spec fn Gateway.gives_each_hello_a_cookie(
  self,
  sender: Sender,
  packet: [u8],
  answer: Answer?,
) -> Bool {
  if is_hello(packet, kind: 1) {
    answer is some(:reply(reply))
      and reply.size == 20
      and reply.starts_with(['S', 'G', 1, 2])
      and reply.be64(4) == @issuer.bucket
      and reply.be64(12) is some(tag)
      and @issuer.accepts(sender, Cookie { bucket: @issuer.bucket, tag })
  }
}

// A valid cookie is only turned away if its sender has no session, and there's no room for one.
spec fn Gateway.welcomes_valid_echoes_if_room(
  self,
  sender: Sender,
  packet: [u8],
  answer: Answer?,
) -> Bool {
  if @is_valid_echo(sender, packet) {
    match answer {
      some(given) => given is :reply(reply) and reply[3] == 4
      none => not @sessions.live.has(sender) and not @sessions.has_room_for(sender)
    }
  }
}

// Nobody is welcomed without a valid cookie and a session. From then on, that packet is a replay.
spec fn Gateway.welcomes_only_valid_echoes(
  self,
  sender: Sender,
  packet: [u8],
  answer: Answer?,
) -> Bool {
  if answer is some(:reply(reply)) and reply[3] == 4 {
    @is_valid_echo(sender, packet)
      and @sessions.live.get(sender) is some(session)
      and session.last_seen == @issuer.bucket
      and @is_replay(sender, packet)
      and reply.size == 20
      and reply.starts_with(['S', 'G', 1, 4])
      and has_id(reply, session.id)
  }
}

// A replay never gets a second session or sets the readings back, even after a goodbye.
spec fn Gateway.gives_replays_their_session(
  self,
  prior: Gateway,
  sender: Sender,
  packet: [u8],
  answer: Answer?,
) -> Bool {
  if prior.is_replay(sender, packet) and answer is not none {
    @sessions.live.get(sender) is some(session)
      and prior.remembered(sender) is some(earlier)
      and session.id == earlier.id
      and session.last_delivered == earlier.last_delivered
  }
}

// Only a cookie that's accepted makes any packet a replay.
spec fn Gateway.accepts_only_echoed_cookies(
  self,
  prior: Gateway,
  sender: Sender,
  packet: [u8],
) -> Bool {
  every owner: Sender, cookie_bucket: Bucket {
    if @has_accepted(owner, cookie_bucket) and not prior.has_accepted(owner, cookie_bucket) {
      owner == sender
        and @is_valid_echo(sender, packet)
        and packet.be64(4) is some(echoed)
        and cookie_bucket <= echoed
    }
  }
}

// ---- Sessions ----

// No session is created or renewed, except the sender's own, by a valid cookie or its reading.
spec fn Gateway.renews_only_own_session(
  self,
  prior: Gateway,
  sender: Sender,
  packet: [u8],
) -> Bool {
  every owner, session in @sessions.live {
    prior.sessions.live.get(owner) == session
      or (owner == sender and @is_valid_echo(sender, packet))
      or (owner == sender and prior.is_own_reading(sender, packet, @issuer.bucket))
  }
}

// No packet can remove or replace a session before it expires, except its own goodbye.
spec fn Gateway.keeps_live_sessions(self, prior: Gateway, sender: Sender, packet: [u8]) -> Bool {
  every owner, session in prior.sessions.live {
    if @issuer.bucket <= session.last_seen + @config.limits.idle_buckets
        and not (owner == sender and prior.is_own_goodbye(sender, packet, @issuer.bucket)) {
      @sessions.live.get(owner) is some(kept)
        and kept.id == session.id
        and kept.last_seen >= session.last_seen
    }
  }
}

// Without a valid cookie or its sender's id, a packet changes nothing but the counts and what its
// time changes. Nor does a goodbye that's rejected.
spec fn Gateway.ignores_strangers(
  self,
  prior: Gateway,
  sender: Sender,
  packet: [u8],
  answer: Answer?,
) -> Bool {
  if not @is_valid_echo(sender, packet)
      and not prior.is_own_reading(sender, packet, @issuer.bucket)
      and answer is not some(:goodbye_accepted) {
    identical(self, Gateway { ..prior, issuer: @issuer, sessions: @sessions, counts: @counts })
      and if @issuer.bucket == prior.issuer.bucket {
        identical(@issuer, prior.issuer) and identical(@sessions, prior.sessions)
      }
  }
}

// ---- Readings ----

// A session's own reading always renews it, and is acked with its last delivered number.
spec fn Gateway.acks_own_readings(
  self,
  prior: Gateway,
  sender: Sender,
  packet: [u8],
  answer: Answer?,
) -> Bool {
  if prior.is_own_reading(sender, packet, @issuer.bucket) {
    @sessions.live.get(sender) is some(session)
      and session.last_seen == @issuer.bucket
      and match answer {
        some(:reply(reply)) => is_ack_of(reply, session)
        some(:ack_later(id)) => id == session.id
        some(:goodbye_accepted) | none => false
      }
  }
}

// A line falls due exactly if the reading is next and no other is under way. It has the packet's
// own sender, id, number and data.
spec fn Gateway.makes_only_next_readings_due(
  self,
  prior: Gateway,
  sender: Sender,
  packet: [u8],
  answer: Answer?,
) -> Bool {
  if prior.row_of(sender, packet, @issuer.bucket) is :next and prior.line is :idle {
    answer is some(:ack_later(_))
      and @line is :due(delivery)
      and delivery.sender == sender
      and has_id(packet, delivery.session)
      and packet.be64(20) == delivery.number
      and delivery.data == packet[28..]
  } else {
    answer is not some(:ack_later(_)) and @line == prior.line
  }
}

// ---- Goodbyes ----

// A goodbye that's accepted is its session's own, and ends that session.
spec fn Gateway.accepts_only_own_goodbyes(
  self,
  prior: Gateway,
  sender: Sender,
  packet: [u8],
  answer: Answer?,
) -> Bool {
  if answer is some(:goodbye_accepted) {
    prior.is_own_goodbye(sender, packet, @issuer.bucket) and not @sessions.live.has(sender)
  }
}

// A session's own goodbye is only rejected if the session still has a valid cookie, and the ended
// ones are at their limit. The session is then left as it was.
spec fn Gateway.accepts_own_goodbyes_if_room(
  self,
  prior: Gateway,
  sender: Sender,
  packet: [u8],
  answer: Answer?,
) -> Bool {
  if prior.is_own_goodbye(sender, packet, @issuer.bucket)
      and answer is not some(:goodbye_accepted) {
    answer is none
      and @sessions.ended.size == @config.limits.max_ended
      and @sessions.live.get(sender) is some(session)
      and prior.sessions.live.get(sender) == session
      and @issuer.bucket <= session.newest_cookie + 1
  }
}

// Only a goodbye that's accepted adds to the ended sessions, and no packet changes one.
spec fn Gateway.keeps_ended_sessions_as_they_were(
  self,
  prior: Gateway,
  sender: Sender,
  answer: Answer?,
) -> Bool {
  every owner, session in @sessions.ended {
    prior.sessions.ended.get(owner) == session
      or (owner == sender
        and answer is some(:goodbye_accepted)
        and prior.sessions.live.get(owner) == session)
  }
}

// ---- Replies ----

// Only a first hello, a valid echo or a session's own reading gets a reply, so two servers can't be
// set to answer each other.
spec fn Gateway.replies_only_to_requests(
  self,
  prior: Gateway,
  sender: Sender,
  packet: [u8],
  answer: Answer?,
) -> Bool {
  if answer is some(:reply(_) | :ack_later(_)) {
    is_hello(packet, kind: 1)
      or @is_valid_echo(sender, packet)
      or prior.is_own_reading(sender, packet, @issuer.bucket)
  }
}

// ---- Counts ----

// Both kinds of hello are counted, even if they're rejected.
spec fn Gateway.counts_hellos(self, prior: Gateway, packet: [u8]) -> Bool {
  @counts.hellos
    == prior.counts.hellos + one_if(is_hello(packet, kind: 1) or is_hello(packet, kind: 3))
}

// Each first hello counts as a cookie, whether or not that can be sent.
spec fn Gateway.counts_cookies(self, prior: Gateway, packet: [u8]) -> Bool {
  @counts.cookies_issued == prior.counts.cookies_issued + one_if(is_hello(packet, kind: 1))
}

// A session that's reopened isn't counted again.
spec fn Gateway.counts_new_sessions(self, prior: Gateway, sender: Sender, packet: [u8]) -> Bool {
  @counts.sessions_created
    == prior.counts.sessions_created + one_if(
      @sessions.live.has(sender)
        and not prior.has_session(sender, @issuer.bucket)
        and not prior.is_replay(sender, packet)
    )
}

// A reading whose line is due is counted by `end_line`.
spec fn Gateway.counts_readings(self, prior: Gateway, sender: Sender, packet: [u8]) -> Bool {
  row = prior.row_of(sender, packet, @issuer.bucket)
  @counts.check_ins == prior.counts.check_ins + one_if(row is :check_in)
    and @counts.readings_repeated == prior.counts.readings_repeated + one_if(row is :repeated)
    and @counts.readings_early == prior.counts.readings_early + one_if(row is :early)
    and @counts.readings_deferred
      == prior.counts.readings_deferred + one_if(row is :next and prior.line is not :idle)
}

// Only a goodbye that ends its session is counted as one.
spec fn Gateway.counts_goodbyes(self, prior: Gateway, answer: Answer?) -> Bool {
  @counts.goodbyes == prior.counts.goodbyes + one_if(answer is some(:goodbye_accepted))
}

// A packet that's rejected is counted once, under its true reason.
spec fn Gateway.counts_rejections(
  self,
  prior: Gateway,
  sender: Sender,
  packet: [u8],
  answer: Answer?,
) -> Bool {
  every reason: Rejection {
    @counts.rejected(reason)
      == prior.counts.rejected(reason)
        + one_if(answer is none and reason == @reason_to_reject(sender, packet))
  }
}

// Nothing else is noted among the counts, such as who the sender was.
spec fn Gateway.counts_nothing_else(self, prior: Gateway) -> Bool {
  @counts == Counts {
    ..prior.counts,
    hellos: @counts.hellos,
    cookies_issued: @counts.cookies_issued,
    sessions_created: @counts.sessions_created,
    check_ins: @counts.check_ins,
    readings_repeated: @counts.readings_repeated,
    readings_early: @counts.readings_early,
    readings_deferred: @counts.readings_deferred,
    goodbyes: @counts.goodbyes,
    rejections: @counts.rejections,
  }
}

// ---- The end of a line ----

// A live session moves on exactly if its own line has been written, and then to that line's number.
spec fn Gateway.moves_on_written_live_session(self, prior: Gateway, outcome: Outcome) -> Bool {
  every owner, earlier in prior.sessions.live {
    @sessions.live.get(owner) is some(session)
      and if outcome is :written
          and prior.line is :writing(delivery)
          and delivery.sender == owner
          and delivery.session == earlier.id {
            session.last_delivered == delivery.number
          } else {
            session.last_delivered == earlier.last_delivered
          }
  }
}

// A session that has said goodbye while its line was being written moves on in the same way, or it
// could repeat the line once it's reopened.
spec fn Gateway.moves_on_written_ended_session(self, prior: Gateway, outcome: Outcome) -> Bool {
  every owner, session in @sessions.ended {
    prior.sessions.ended.get(owner) is some(earlier)
      and if outcome is :written
          and prior.line is :writing(delivery)
          and delivery.sender == owner
          and delivery.session == earlier.id {
            session == sessions.Session { ..earlier, last_delivered: delivery.number }
          } else {
            session == earlier
          }
  }
}
