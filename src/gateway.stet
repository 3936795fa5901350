// All of the server's state, and what each datagram does to it. Nothing here waits.
//
// Start at `Gateway.answer`. Its claims are spelled out in gateway_rules.stet, in the terms that
// gateway_terms.stet defines.
part gateway_rules, gateway_terms

import ./cookies { Bucket, BucketCount, Cookie, Issuer, Sender }
import ./counts { Counts, add_one }
import ./deliveries { Delivery }
import ./output { Outcome }
import ./rejections { Rejection }
import ./sessions { Limits, SessionId, Sessions }
import ./wire

pub type Interval = Duration where it >= 1s, "has to be at least 1s"

pub data Config { bucket_length: Interval, buckets_per_secret: BucketCount, limits: Limits }

// The output takes one line at a time, so this is the only reading that the server ever holds.
type Line = idle | due(Delivery) | writing(Delivery)

// What the gateway makes of a packet that it doesn't reject.
pub type Answer =
  | reply(List<u8>)
  | ack_later(SessionId)  // The reading's line is due. Once that's been tried, `ack` has the reply.
  | goodbye_accepted      // Its session has ended, and there's no reply.

pub type Gateway {
  config: Config,
  started: MonotonicTime,
  issuer: Issuer,
  sessions: Sessions,
  line: Line = :idle,
  counts: Counts = Counts {},
  reported: Counts = Counts {},
}
  claim @sessions.limits == @config.limits
  claim @issuer.buckets_per_secret == @config.buckets_per_secret

  // The buckets keep their start and length and never go back, so an expired cookie stays expired.
  claim every method {
    @config == old @config and @started == old @started and @issuer.bucket >= old @issuer.bucket
  }

  // Nothing spoils a valid cookie before the bucket after its own has ended.
  claim every method {
    every sender: Sender, cookie: Cookie {
      if (old @issuer).accepts(sender, cookie) and @issuer.bucket <= cookie.bucket + 1 {
        @issuer.accepts(sender, cookie)
      }
    }
  }

  // Until a cookie expires, nothing makes the gateway forget that it was accepted.
  claim every method {
    every sender: Sender, cookie_bucket: Bucket {
      if (old self).has_accepted(sender, cookie_bucket) and @issuer.bucket <= cookie_bucket + 1 {
        @has_accepted(sender, cookie_bucket)
      }
    }
  }

  // A live session expires once it has been idle for `idle_buckets` whole buckets.
  claim every _, session in @sessions.live {
    session.last_seen <= @issuer.bucket <= session.last_seen + @config.limits.idle_buckets
  }

  claim every _, session in @sessions.live { session.newest_cookie <= session.last_seen }

  // No timer or report removes or replaces a session early, and `answer` says which packets do.
  claim every method except [answer, reply_to] {
    every owner, session in old @sessions.live {
      if @issuer.bucket <= session.last_seen + @config.limits.idle_buckets {
        @sessions.live.get(owner) is some(kept)
          and kept.id == session.id
          and kept.last_seen >= session.last_seen
      }
    }
  }

  // Only a packet creates or renews a session, and `answer` says which packets do.
  claim every method except [answer, reply_to, take_reading] {
    every owner, session in @sessions.live {
      (old @sessions.live).get(owner) is some(earlier)
        and earlier.id == session.id
        and earlier.last_seen == session.last_seen
    }
  }

  // An ended session is forgotten as soon as its cookies have expired.
  claim every _, session in @sessions.ended {
    session.newest_cookie <= @issuer.bucket <= session.newest_cookie + 1
  }

  // Only a packet or the end of a line changes what's kept of an ended session.
  claim every method except [answer, reply_to, end_line] {
    every owner, session in @sessions.ended { (old @sessions.ended).get(owner) == session }
  }

  // A session's readings start at 1, and only the end of a line moves it on. A handshake doesn't,
  // even if it reopens the session.
  claim every method except [end_line] {
    every owner, session in @sessions.live {
      if (old self).has_session(owner, @issuer.bucket) {
        (old @sessions.live).get(owner)?.last_delivered == session.last_delivered
      } else if (old @sessions.ended).get(owner) is some(earlier)
          and session.newest_cookie == earlier.newest_cookie {
        session.id == earlier.id and session.last_delivered == earlier.last_delivered
      } else {
        session.last_delivered == 0
      }
    }
  }

  // Only a packet makes a line due, and no timer or report disturbs one.
  claim every method except [answer, reply_to, take_reading, begin_line, end_line] {
    @line == old @line
  }

pub fn Gateway.new(config: Config, now: MonotonicTime) -> Gateway {
  claim result.config == config and result.started == now and result.issuer.bucket == 0
  claim result.sessions.live.is_empty()
    and result.sessions.ended.is_empty()
    and result.line is :idle
  claim result.counts == Counts {
    hellos: 0,
    cookies_issued: 0,
    sessions_created: 0,
    replies_unsent: 0,
    check_ins: 0,
    readings_delivered: 0,
    readings_repeated: 0,
    readings_early: 0,
    readings_deferred: 0,
    goodbyes: 0,
    rejections: Map(),
  }

  Gateway {
    config,
    started: now,
    issuer: Issuer.new(config.buckets_per_secret),
    sessions: Sessions.new(config.limits),
  }
}

// Returns the answer to a datagram, or none if it's rejected.
pub fn Gateway.answer(edit self, sender: Sender, packet: [u8], now: MonotonicTime) -> Answer? {
  // A packet is judged by the bucket that `now` is in.
  claim @issuer.bucket == max(old @issuer.bucket, @bucket_at(now))

  // Handshakes
  claim @gives_each_hello_a_cookie(sender, packet, result)
  claim @welcomes_valid_echoes_if_room(sender, packet, result)
  claim @welcomes_only_valid_echoes(sender, packet, result)
  claim @gives_replays_their_session(old self, sender, packet, result)
  claim @accepts_only_echoed_cookies(old self, sender, packet)

  // Sessions
  claim @renews_only_own_session(old self, sender, packet)
  claim @keeps_live_sessions(old self, sender, packet)
  claim @ignores_strangers(old self, sender, packet, result)

  // Readings
  claim @acks_own_readings(old self, sender, packet, result)
  claim @makes_only_next_readings_due(old self, sender, packet, result)

  // Goodbyes
  claim @accepts_only_own_goodbyes(old self, sender, packet, result)
  claim @accepts_own_goodbyes_if_room(old self, sender, packet, result)
  claim @keeps_ended_sessions_as_they_were(old self, sender, result)

  // Replies
  claim @replies_only_to_requests(old self, sender, packet, result)
  claim if result is some(:reply(reply)) { reply.size <= packet.size }
  claim if result is some(:ack_later(_)) { 28 <= packet.size }  // An ack has 28 bytes.

  // Counts
  claim @counts_hellos(old self, packet)
  claim @counts_cookies(old self, packet)
  claim @counts_new_sessions(old self, sender, packet)
  claim @counts_readings(old self, sender, packet)
  claim @counts_goodbyes(old self, result)
  claim @counts_rejections(old self, sender, packet, result)
  claim @counts_nothing_else(old self)

  // A packet adds no line to the log, unless it's the first to find that a new bucket has begun.
  claim never uses Log except [Issuer.advance]

  @advance(now)

  // What the new bucket has left of the sender's session.
  prove @sessions.live.has(sender) == (old self).has_session(sender, @issuer.bucket)
  prove if @sessions.live.has(sender) {
    @sessions.live.get(sender) == (old @sessions.live).get(sender)
  }

  @reply_to(sender, packet) catch reason {
    add_one(edit @counts.rejections.get_or_insert(reason, 0))
    return none
  }
}

fn Gateway.reply_to(edit self, sender: Sender, packet: [u8]) -> Answer {
  // These are the hardest parts of `answer`'s claims, which are easier while time stands still.
  claim identical(@issuer, old @issuer) and identical(@counts.rejections, old @counts.rejections)
  claim if fails reason { reason == @reason_to_reject(sender, packet) }
  claim if succeeds and result is :reply(reply) and reply[3] == 4 {
    @is_valid_echo(sender, packet) and @is_replay(sender, packet)
  }

  claim @accepts_only_echoed_cookies(old self, sender, packet)

  request = wire.decode_request(packet) else fail Rejection.malformed
  match request {
    :first_hello => {
      add_one(edit @counts.hellos)
      add_one(edit @counts.cookies_issued)
      :reply(wire.encode_reply(:cookie(@issuer.issue(sender))))
    }
    :second_hello(cookie) => {
      add_one(edit @counts.hellos)
      verified = @issuer.verify(sender, cookie)
      is_new = not @sessions.live.has(sender) and @sessions.to_reopen(verified) is none
      id = @sessions.admit(verified, @issuer.bucket)
      if is_new { add_one(edit @counts.sessions_created) }
      :reply(wire.encode_reply(:welcome(id)))
    }
    :reading(reading) => @take_reading(sender, reading)
    :goodbye(id) => {
      @sessions.end(sender, id, @issuer.bucket)
      add_one(edit @counts.goodbyes)
      :goodbye_accepted
    }
  }
}

fn Gateway.take_reading(edit self, sender: Sender, reading: wire.Reading) -> Answer {
  last_delivered = @sessions.renew(sender, reading.session, @issuer.bucket)
  if reading.data.is_empty() {
    add_one(edit @counts.check_ins)
  } else if reading.number <= last_delivered {
    add_one(edit @counts.readings_repeated)
  } else if reading.number - last_delivered > 1 {
    add_one(edit @counts.readings_early)
  } else if @line is not :idle {
    add_one(edit @counts.readings_deferred)
  } else {
    @line = :due(Delivery {
      sender,
      session: reading.session,
      number: reading.number,
      data: copy reading.data,
    })

    return :ack_later(reading.session)
  }

  :reply(wire.encode_reply(:ack(reading.session, last_delivered)))
}

// Returns the reading whose line is due, if there is one. The caller has to call `end_line`.
pub fn Gateway.begin_line(edit self) -> Delivery? {
  // A line is handed out once, as it was.
  claim match old @line {
    :due(delivery) => result == delivery and @line == :writing(delivery)
    :idle | :writing(_) => result is none and @line == old @line
  }

  claim @counts == old @counts

  :due(delivery) = copy @line else return none
  @line = :writing(delivery)
  delivery
}

pub fn Gateway.is_writing(self) -> Bool { @line is :writing(_) }

// Takes in what became of the line that was begun. Unless it was written, its reading is forgotten.
pub fn Gateway.end_line(edit self, outcome: Outcome) {
  claim @moves_on_written_live_session(old self, outcome)
  claim @moves_on_written_ended_session(old self, outcome)

  claim if (old @line) is :writing(_) {
    @line is :idle
      and @counts == Counts {
        ..(old @counts),
        readings_delivered: old @counts.readings_delivered + one_if(outcome is :written),
        readings_deferred: old @counts.readings_deferred + one_if(outcome is :no_room),
      }
  } else {
    identical(self, old self)
  }

  :writing(delivery) = @line else return
  match outcome {
    :written => {
      @sessions.note_delivery(delivery.sender, delivery.session, delivery.number)
      add_one(edit @counts.readings_delivered)
    }
    :no_room => add_one(edit @counts.readings_deferred)
    :failed(_) => {}
  }

  @line = :idle
}

// Returns the session's ack as it stands, or none if that session is no longer live.
pub fn Gateway.ack(self, sender: Sender, id: SessionId) -> List<u8>? {
  claim if @sessions.live.get(sender) is some(session) and session.id == id {
    result is some(reply) and is_ack_of(reply, session)
  } else {
    result is none
  }

  session = try @sessions.live.get(sender)
  if session.id != id { return none }
  wire.encode_reply(:ack(id, session.last_delivered))
}

pub fn Gateway.count_unsent_reply(edit self) {
  claim @counts == Counts { ..(old @counts), replies_unsent: old @counts.replies_unsent + 1 }

  add_one(edit @counts.replies_unsent)
}

// Buckets follow the monotonic clock, so setting the date can't bring an old cookie back.
fn Gateway.bucket_at(self, now: MonotonicTime) -> Int {
  claim if now >= @started {
    length = @config.bucket_length.micros()
    result * length <= (now - @started).micros() < (result + 1) * length
  }

  (now - @started) / @config.bucket_length
}

pub fn Gateway.next_bucket_at(self, now: MonotonicTime) -> MonotonicTime {
  @started + @config.bucket_length * (@bucket_at(now) + 1)
}

// Moves on to the bucket that `now` is in.
pub fn Gateway.advance(edit self, now: MonotonicTime) {
  claim @issuer.bucket == max(old @issuer.bucket, @bucket_at(now))
  claim every owner, session in @sessions.live { (old @sessions.live).get(owner) == session }
  claim every owner: Sender, cookie_bucket: Bucket {
    if @has_accepted(owner, cookie_bucket) { (old self).has_accepted(owner, cookie_bucket) }
  }

  bucket = @bucket_at(now)
  if bucket <= @issuer.bucket { return }
  @issuer.advance(u64(bucket))
  @sessions.expire(@issuer.bucket)
}

// Logs the counts as they stand at `now`.
pub fn Gateway.report(edit self, now: MonotonicTime) {
  claim @issuer.bucket == max(old @issuer.bucket, @bucket_at(now))
  claim @counts == old @counts and @reported == @counts

  // The log gets the true counts, and nothing else that the gateway knows.
  claim never uses Log except [Counts.report, Issuer.advance]
  claim Counts.report.calls.size == 1
  claim every Counts.report(totals, earlier, live) returned _ {
    totals == @counts and earlier == old @reported and live == @sessions.live.size
  }

  @advance(now)
  @counts.report(earlier: @reported, live_sessions: @sessions.live.size)
  @reported = @counts
}
