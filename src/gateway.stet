// All of the server's state, and what each datagram does to it. Nothing here waits.
part gateway_terms

import ./cookies { Bucket, BucketCount, Cookie, Issuer, Sender }
import ./counts { Counts, add_one }
import ./deliveries { Delivery }
import ./output { Outcome }
import ./rejections { Rejection }
import ./sessions { Limits, SessionId, Sessions }
import ./wire

pub type Interval = Duration where it >= 1s, "has to be at least 1s"

pub data Config { bucket_length: Interval, buckets_per_secret: BucketCount, limits: Limits }

// The output takes one line at a time, so this is the only reading that the server ever holds.
type Line = idle | due(Delivery) | writing(Delivery)

// What the gateway makes of a packet that it doesn't reject.
pub type Answer =
  | reply(List<u8>)
  | ack_later(SessionId)  // The reading's line is due. Once that's been tried, `ack` has the reply.
  | goodbye_accepted      // Its session has ended, and there's no reply.

pub type Gateway {
  config: Config,
  started: MonotonicTime,
  issuer: Issuer,
  sessions: Sessions,
  line: Line = :idle,
  counts: Counts = Counts {},
  reported: Counts = Counts {},
}
  claim @sessions.limits == @config.limits
  claim @issuer.buckets_per_secret == @config.buckets_per_secret

  // A session ends once it has been idle for `idle_buckets` whole buckets.
  claim every _, session in @sessions.live {
    session.last_seen <= @issuer.bucket <= session.last_seen + @config.limits.idle_buckets
  }

  claim every _, session in @sessions.live { session.newest_cookie <= session.last_seen }

  // One that has said goodbye is forgotten as soon as its cookies have expired.
  claim every _, session in @sessions.ended {
    session.newest_cookie <= @issuer.bucket <= session.newest_cookie + 1
  }

  // Until a cookie expires, nothing makes the gateway forget that it was accepted.
  claim every method {
    every sender: Sender, cookie_bucket: Bucket {
      if (old self).has_accepted(sender, cookie_bucket) and @issuer.bucket <= cookie_bucket + 1 {
        @has_accepted(sender, cookie_bucket)
      }
    }
  }

  // No timer or report ends or replaces a session early, and `answer` says which packets do.
  claim every method except [answer, reply_to] {
    every owner, session in old @sessions.live {
      if @issuer.bucket <= session.last_seen + @config.limits.idle_buckets {
        @sessions.live.get(owner) is some(kept)
          and kept.id == session.id
          and kept.last_seen >= session.last_seen
      }
    }
  }

  // Nothing spoils a valid cookie before the bucket after its own has ended.
  claim every method {
    every sender: Sender, cookie: Cookie {
      if (old @issuer).accepts(sender, cookie) and @issuer.bucket <= cookie.bucket + 1 {
        @issuer.accepts(sender, cookie)
      }
    }
  }

  // Only a packet creates or renews a session, and `answer` says which packets do.
  claim every method except [answer, reply_to, take_reading] {
    every owner, session in @sessions.live {
      (old @sessions.live).get(owner) is some(earlier)
        and earlier.id == session.id
        and earlier.last_seen == session.last_seen
    }
  }

  // Only a packet or the end of a line changes what's kept of an ended session.
  claim every method except [answer, reply_to, end_line] {
    every owner, session in @sessions.ended { (old @sessions.ended).get(owner) == session }
  }

  // A session's readings start at 1, and only the end of a line moves it on. A handshake doesn't,
  // even if it reopens the session.
  claim every method except [end_line] {
    every owner, session in @sessions.live {
      if (old self).has_session(owner, @issuer.bucket) {
        (old @sessions.live).get(owner)?.last_delivered == session.last_delivered
      } else if (old @sessions.ended).get(owner) is some(earlier)
          and session.newest_cookie == earlier.newest_cookie {
        session.id == earlier.id and session.last_delivered == earlier.last_delivered
      } else {
        session.last_delivered == 0
      }
    }
  }

  // Only a packet makes a line due, and no timer or report disturbs one.
  claim every method except [answer, reply_to, take_reading, begin_line, end_line] {
    @line == old @line
  }

  // The buckets never move or go back, so an expired cookie stays expired.
  claim every method {
    @config == old @config and @started == old @started and @issuer.bucket >= old @issuer.bucket
  }

pub fn Gateway.new(config: Config, now: MonotonicTime) -> Gateway {
  claim result.config == config and result.started == now and result.issuer.bucket == 0
  claim result.sessions.live.is_empty()
    and result.sessions.ended.is_empty()
    and result.line is :idle
  claim result.counts == Counts {
    hellos: 0,
    cookies_issued: 0,
    sessions_created: 0,
    replies_unsent: 0,
    check_ins: 0,
    readings_delivered: 0,
    readings_repeated: 0,
    readings_early: 0,
    readings_deferred: 0,
    goodbyes: 0,
    rejections: Map(),
  }

  Gateway {
    config,
    started: now,
    issuer: Issuer.new(config.buckets_per_secret),
    sessions: Sessions.new(config.limits),
  }
}

// Returns the answer to a datagram, or none if it's rejected.
pub fn Gateway.answer(edit self, sender: Sender, packet: [u8], now: MonotonicTime) -> Answer? {
  // A cookie is judged by the bucket that `now` is in.
  claim @issuer.bucket == max(old @issuer.bucket, @bucket_at(now))

  // No session is created or renewed, except the sender's own, by a valid cookie or its reading.
  claim every owner, session in @sessions.live {
    (old @sessions.live).get(owner) == session
      or (owner == sender and @is_valid_echo(sender, packet))
      or (owner == sender and (old self).is_own_reading(sender, packet, @issuer.bucket))
  }

  // Nobody is welcomed without a valid cookie and a session. From then on, that packet is a replay.
  claim if result is some(:reply(reply)) and reply[3] == 4 {
    @is_valid_echo(sender, packet)
      and @sessions.live.get(sender) is some(session)
      and session.last_seen == @issuer.bucket
      and @is_replay(sender, packet)
      and reply.size == 20
      and reply.starts_with(['S', 'G', 1, 4])
      and has_id(reply, session.id)
  }

  // No packet can end or replace a session before it's idle, except its own goodbye.
  claim every owner, session in old @sessions.live {
    if @issuer.bucket <= session.last_seen + @config.limits.idle_buckets
        and not (owner == sender and (old self).is_own_goodbye(sender, packet, @issuer.bucket)) {
      @sessions.live.get(owner) is some(kept)
        and kept.id == session.id
        and kept.last_seen >= session.last_seen
    }
  }

  // That ends it, and gets no reply. It's only rejected if the session still has a valid cookie,
  // and the ended ones are at their limit.
  claim if result is some(:goodbye_accepted) {
    (old self).is_own_goodbye(sender, packet, @issuer.bucket) and not @sessions.live.has(sender)
  }

  claim if (old self).is_own_goodbye(sender, packet, @issuer.bucket)
      and result is not some(:goodbye_accepted) {
    result is none
      and @sessions.ended.size == @config.limits.max_ended
      and @sessions.live.get(sender) is some(session)
      and (old @sessions.live).get(sender) == session
      and @issuer.bucket <= session.newest_cookie + 1
  }

  // Nothing else adds to the ended sessions, or changes one.
  claim every owner, session in @sessions.ended {
    (old @sessions.ended).get(owner) == session
      or (owner == sender
        and result is some(:goodbye_accepted)
        and (old @sessions.live).get(owner) == session)
  }

  // A replay never gets a second session or sets the readings back, even after a goodbye.
  claim if (old self).is_replay(sender, packet) and result is not none {
    @sessions.live.get(sender) is some(session)
      and (old self).remembered(sender) is some(earlier)
      and session.id == earlier.id
      and session.last_delivered == earlier.last_delivered
  }

  // Only a cookie that's accepted makes any packet a replay.
  claim every owner: Sender, cookie_bucket: Bucket {
    if @has_accepted(owner, cookie_bucket) and not (old self).has_accepted(owner, cookie_bucket) {
      owner == sender
        and @is_valid_echo(sender, packet)
        and packet.be64(4) is some(echoed)
        and cookie_bucket <= echoed
    }
  }

  // A valid cookie is only turned away if its sender has no session, and there's no room for one.
  claim if @is_valid_echo(sender, packet) {
    match result {
      some(answer) => answer is :reply(reply) and reply[3] == 4
      none => not @sessions.live.has(sender) and not @sessions.has_room_for(sender)
    }
  }

  // A first hello always gets a cookie, which is valid as soon as it's echoed.
  claim if is_hello(packet, kind: 1) {
    result is some(:reply(reply))
      and reply.size == 20
      and reply.starts_with(['S', 'G', 1, 2])
      and reply.be64(4) == @issuer.bucket
      and reply.be64(12) is some(tag)
      and @issuer.accepts(sender, Cookie { bucket: @issuer.bucket, tag })
  }

  // A session's own reading always renews it, and is acked with its last delivered number.
  claim if (old self).is_own_reading(sender, packet, @issuer.bucket) {
    @sessions.live.get(sender) is some(session)
      and session.last_seen == @issuer.bucket
      and match result {
        some(:reply(reply)) => is_ack_of(reply, session)
        some(:ack_later(id)) => id == session.id
        some(:goodbye_accepted) | none => false
      }
  }

  // A line falls due exactly if the reading is next and no other is under way. It has the packet's
  // own sender, id, number and data.
  claim if (old self).row_of(sender, packet, @issuer.bucket) is :next and (old @line) is :idle {
    result is some(:ack_later(_))
      and @line is :due(delivery)
      and delivery.sender == sender
      and has_id(packet, delivery.session)
      and packet.be64(20) == delivery.number
      and delivery.data == packet[28..]
  } else {
    result is not some(:ack_later(_)) and @line == old @line
  }

  // Only those three get a reply, so two servers can't be set to answer each other.
  claim if result is some(:reply(_) | :ack_later(_)) {
    is_hello(packet, kind: 1)
      or @is_valid_echo(sender, packet)
      or (old self).is_own_reading(sender, packet, @issuer.bucket)
  }

  claim if result is some(:reply(reply)) { reply.size <= packet.size }
  claim if result is some(:ack_later(_)) { 28 <= packet.size }

  // Without a valid cookie or its sender's id, a packet changes nothing but the counts and what its
  // time changes. Nor does a goodbye that's rejected.
  claim if not @is_valid_echo(sender, packet)
      and not (old self).is_own_reading(sender, packet, @issuer.bucket)
      and result is not some(:goodbye_accepted) {
    identical(self, Gateway { ..(old self), issuer: @issuer, sessions: @sessions, counts: @counts })
      and if @issuer.bucket == old @issuer.bucket {
        identical(@issuer, old @issuer) and identical(@sessions, old @sessions)
      }
  }

  // A packet adds no line to the log, unless it's the first to find that a new bucket has begun.
  claim never uses Log except [Issuer.advance]

  // Each packet is counted once, and a rejected one under its true reason.
  claim @counts.hellos
    == old @counts.hellos + one_if(is_hello(packet, kind: 1) or is_hello(packet, kind: 3))
  claim @counts.cookies_issued == old @counts.cookies_issued + one_if(is_hello(packet, kind: 1))
  claim @counts.sessions_created
    == old @counts.sessions_created + one_if(
      @sessions.live.has(sender)
        and not (old self).has_session(sender, @issuer.bucket)
        and not (old self).is_replay(sender, packet)
    )
  claim @counts.goodbyes == old @counts.goodbyes + one_if(result is some(:goodbye_accepted))
  claim every reason: Rejection {
    @counts.rejected(reason)
      == (old @counts).rejected(reason)
        + one_if(result is none and reason == @reason_to_reject(sender, packet))
  }

  // A reading whose line is due is counted by `end_line`.
  claim {
    row = (old self).row_of(sender, packet, @issuer.bucket)
    @counts.check_ins == old @counts.check_ins + one_if(row is :check_in)
      and @counts.readings_repeated == old @counts.readings_repeated + one_if(row is :repeated)
      and @counts.readings_early == old @counts.readings_early + one_if(row is :early)
      and @counts.readings_deferred
        == old @counts.readings_deferred + one_if(row is :next and (old @line) is not :idle)
  }

  // Nothing else is noted among the counts, such as who the sender was.
  claim @counts == Counts {
    ..(old @counts),
    hellos: @counts.hellos,
    cookies_issued: @counts.cookies_issued,
    sessions_created: @counts.sessions_created,
    check_ins: @counts.check_ins,
    readings_repeated: @counts.readings_repeated,
    readings_early: @counts.readings_early,
    readings_deferred: @counts.readings_deferred,
    goodbyes: @counts.goodbyes,
    rejections: @counts.rejections,
  }

  @advance(now)

  // What the new bucket has left of the sender's session.
  prove @sessions.live.has(sender) == (old self).has_session(sender, @issuer.bucket)
  prove if @sessions.live.has(sender) {
    @sessions.live.get(sender) == (old @sessions.live).get(sender)
  }

  @reply_to(sender, packet) catch reason {
    add_one(edit @counts.rejections.get_or_insert(reason, 0))
    return none
  }
}

fn Gateway.reply_to(edit self, sender: Sender, packet: [u8]) -> Answer {
  // These are the hardest parts of `answer`'s claims, which are easier while time stands still.
  claim identical(@issuer, old @issuer) and identical(@counts.rejections, old @counts.rejections)
  claim if fails reason { reason == @reason_to_reject(sender, packet) }
  claim if succeeds and result is :reply(reply) and reply[3] == 4 {
    @is_valid_echo(sender, packet) and @is_replay(sender, packet)
  }

  claim every owner: Sender, cookie_bucket: Bucket {
    if @has_accepted(owner, cookie_bucket) and not (old self).has_accepted(owner, cookie_bucket) {
      owner == sender
        and @is_valid_echo(sender, packet)
        and packet.be64(4) is some(echoed)
        and cookie_bucket <= echoed
    }
  }

  request = wire.decode_request(packet) else fail Rejection.malformed
  match request {
    :first_hello => {
      add_one(edit @counts.hellos)
      add_one(edit @counts.cookies_issued)
      :reply(wire.encode_reply(:cookie(@issuer.issue(sender))))
    }
    :second_hello(cookie) => {
      add_one(edit @counts.hellos)
      verified = @issuer.verify(sender, cookie)
      is_new = not @sessions.live.has(sender) and @sessions.to_reopen(verified) is none
      id = @sessions.admit(verified, @issuer.bucket)
      if is_new { add_one(edit @counts.sessions_created) }
      :reply(wire.encode_reply(:welcome(id)))
    }
    :reading(reading) => @take_reading(sender, reading)
    :goodbye(id) => {
      @sessions.end(sender, id, @issuer.bucket)
      add_one(edit @counts.goodbyes)
      :goodbye_accepted
    }
  }
}

fn Gateway.take_reading(edit self, sender: Sender, reading: wire.Reading) -> Answer {
  last_delivered = @sessions.renew(sender, reading.session, @issuer.bucket)
  if reading.data.is_empty() {
    add_one(edit @counts.check_ins)
  } else if reading.number <= last_delivered {
    add_one(edit @counts.readings_repeated)
  } else if reading.number - last_delivered > 1 {
    add_one(edit @counts.readings_early)
  } else if @line is not :idle {
    add_one(edit @counts.readings_deferred)
  } else {
    @line = :due(Delivery {
      sender,
      session: reading.session,
      number: reading.number,
      data: copy reading.data,
    })

    return :ack_later(reading.session)
  }

  :reply(wire.encode_reply(:ack(reading.session, last_delivered)))
}

// Returns the reading whose line is due, if there is one. The caller has to call `end_line`.
pub fn Gateway.begin_line(edit self) -> Delivery? {
  // A line is handed out once, as it was.
  claim match old @line {
    :due(delivery) => result == delivery and @line == :writing(delivery)
    :idle | :writing(_) => result is none and @line == old @line
  }

  claim @counts == old @counts

  :due(delivery) = copy @line else return none
  @line = :writing(delivery)
  delivery
}

pub fn Gateway.is_writing(self) -> Bool { @line is :writing(_) }

// Takes in what became of the line that was begun. Unless it was written, its reading is forgotten.
pub fn Gateway.end_line(edit self, outcome: Outcome) {
  // A session moves on exactly if its own line has been written, and then to that line's number.
  claim every owner, earlier in old @sessions.live {
    @sessions.live.get(owner) is some(session)
      and if outcome is :written
          and (old @line) is :writing(delivery)
          and delivery.sender == owner
          and delivery.session == earlier.id {
            session.last_delivered == delivery.number
          } else {
            session.last_delivered == earlier.last_delivered
          }
  }

  // So does one that has said goodbye meanwhile, or it could repeat the line once it's reopened.
  claim every owner, session in @sessions.ended {
    (old @sessions.ended).get(owner) is some(earlier)
      and if outcome is :written
          and (old @line) is :writing(delivery)
          and delivery.sender == owner
          and delivery.session == earlier.id {
            session == sessions.Session { ..earlier, last_delivered: delivery.number }
          } else {
            session == earlier
          }
  }

  claim if (old @line) is :writing(_) {
    @line is :idle
      and @counts == Counts {
        ..(old @counts),
        readings_delivered: old @counts.readings_delivered + one_if(outcome is :written),
        readings_deferred: old @counts.readings_deferred + one_if(outcome is :no_room),
      }
  } else {
    identical(self, old self)
  }

  :writing(delivery) = @line else return
  match outcome {
    :written => {
      @sessions.note_delivery(delivery.sender, delivery.session, delivery.number)
      add_one(edit @counts.readings_delivered)
    }
    :no_room => add_one(edit @counts.readings_deferred)
    :failed(_) => {}
  }

  @line = :idle
}

// Returns the session's ack as it stands, or none if that session has ended.
pub fn Gateway.ack(self, sender: Sender, id: SessionId) -> List<u8>? {
  claim if @sessions.live.get(sender) is some(session) and session.id == id {
    result is some(reply) and is_ack_of(reply, session)
  } else {
    result is none
  }

  session = try @sessions.live.get(sender)
  if session.id != id { return none }
  wire.encode_reply(:ack(id, session.last_delivered))
}

pub fn Gateway.count_unsent_reply(edit self) {
  claim @counts == Counts { ..(old @counts), replies_unsent: old @counts.replies_unsent + 1 }

  add_one(edit @counts.replies_unsent)
}

// Buckets follow the monotonic clock, so setting the date can't bring an old cookie back.
fn Gateway.bucket_at(self, now: MonotonicTime) -> Int {
  claim if now >= @started {
    length = @config.bucket_length.micros()
    result * length <= (now - @started).micros() < (result + 1) * length
  }

  (now - @started) / @config.bucket_length
}

pub fn Gateway.next_bucket_at(self, now: MonotonicTime) -> MonotonicTime {
  @started + @config.bucket_length * (@bucket_at(now) + 1)
}

// Moves on to the bucket that `now` is in.
pub fn Gateway.advance(edit self, now: MonotonicTime) {
  claim @issuer.bucket == max(old @issuer.bucket, @bucket_at(now))
  claim every owner, session in @sessions.live { (old @sessions.live).get(owner) == session }
  claim every owner: Sender, cookie_bucket: Bucket {
    if @has_accepted(owner, cookie_bucket) { (old self).has_accepted(owner, cookie_bucket) }
  }

  bucket = @bucket_at(now)
  if bucket <= @issuer.bucket { return }
  @issuer.advance(u64(bucket))
  @sessions.expire(@issuer.bucket)
}

// Logs the counts as they stand at `now`.
pub fn Gateway.report(edit self, now: MonotonicTime) {
  claim @issuer.bucket == max(old @issuer.bucket, @bucket_at(now))
  claim @counts == old @counts and @reported == @counts

  // The log gets the true counts, and nothing else that the gateway knows.
  claim never uses Log except [Counts.report, Issuer.advance]
  claim Counts.report.calls.size == 1
  claim every Counts.report(totals, earlier, live) returned _ {
    totals == @counts and earlier == old @reported and live == @sessions.live.size
  }

  @advance(now)
  @counts.report(earlier: @reported, live_sessions: @sessions.live.size)
  @reported = @counts
}
