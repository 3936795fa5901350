// All of the server's state, and what each datagram does to it. Nothing here waits.
import ./cookies { BucketCount, Issuer, Sender }
import ./counts { Counts }
import ./rejections { Rejection }
import ./sessions { Limits, Sessions }
import ./wire

pub type Interval = Duration where it >= 1s, "has to be at least 1s"

pub data Config { bucket_length: Interval, buckets_per_secret: BucketCount, limits: Limits }

pub type Gateway {
  config: Config,
  started: MonotonicTime,
  issuer: Issuer,
  sessions: Sessions,
  counts: Counts = Counts {},
  reported: Counts = Counts {},
}

pub fn Gateway.new(config: Config, now: MonotonicTime) -> Gateway {
  Gateway {
    config,
    started: now,
    issuer: Issuer.new(config.buckets_per_secret),
    sessions: Sessions.new(config.limits),
  }
}

// Buckets follow the monotonic clock, so setting the date can't bring an old cookie back.
fn Gateway.bucket_at(self, now: MonotonicTime) -> Int { (now - @started) / @config.bucket_length }

pub fn Gateway.next_bucket_at(self, now: MonotonicTime) -> MonotonicTime {
  @started + @config.bucket_length * (@bucket_at(now) + 1)
}

// Moves on to the bucket that `now` is in.
pub fn Gateway.advance(edit self, now: MonotonicTime) {
  bucket = @bucket_at(now)
  if bucket <= @issuer.bucket { return }
  @issuer.advance(u64(bucket))
  @sessions.expire(@issuer.bucket)
}

fn Gateway.reply_to(edit self, sender: Sender, packet: [u8]) -> wire.Reply {
  hello = wire.decode_hello(packet) else fail Rejection.malformed
  @counts.hellos += 1
  match hello {
    :first => {
      @counts.cookies_issued += 1
      :cookie(@issuer.issue(sender))
    }
    :second(cookie) => {
      verified = @issuer.verify(sender, cookie)
      is_new = not @sessions.live.has(sender)
      id = @sessions.admit(verified, @issuer.bucket)
      if is_new { @counts.sessions_created += 1 }
      :welcome(id)
    }
  }
}

// Returns the reply to a datagram, or none if it's rejected.
pub fn Gateway.answer(edit self, sender: Sender, packet: [u8], now: MonotonicTime) -> List<u8>? {
  @advance(now)
  reply = @reply_to(sender, packet) catch reason {
    @counts.rejections.increment(reason)
    return none
  }

  wire.encode_reply(reply)
}

pub fn Gateway.count_unsent_reply(edit self) { @counts.replies_unsent += 1 }

// Logs the counts as they stand at `now`.
pub fn Gateway.report(edit self, now: MonotonicTime) {
  @advance(now)
  @counts.report(earlier: @reported, live_sessions: @sessions.live.size)
  @reported = @counts
}
