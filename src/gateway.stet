// All of the server's state, and what each datagram does to it. Nothing here waits.
import ./cookies { BucketCount, Issuer, Sender }
import ./sessions { Limits, Sessions }
import ./wire

pub type BucketLength = Duration where it >= 1s, "has to be at least 1s"

pub data Config { bucket_length: BucketLength, buckets_per_secret: BucketCount, limits: Limits }

pub type Gateway { config: Config, started: MonotonicTime, issuer: Issuer, sessions: Sessions }

pub fn Gateway.new(config: Config, now: MonotonicTime) -> Gateway {
  Gateway {
    config,
    started: now,
    issuer: Issuer.new(config.buckets_per_secret),
    sessions: Sessions.new(config.limits),
  }
}

// Buckets follow the monotonic clock, so setting the date can't bring an old cookie back.
fn Gateway.bucket_at(self, now: MonotonicTime) -> Int { (now - @started) / @config.bucket_length }

pub fn Gateway.next_bucket_at(self, now: MonotonicTime) -> MonotonicTime {
  @started + @config.bucket_length * (@bucket_at(now) + 1)
}

// Moves on to the bucket that `now` is in.
pub fn Gateway.advance(edit self, now: MonotonicTime) {
  bucket = @bucket_at(now)
  if bucket <= @issuer.bucket { return }
  @issuer.advance(u64(bucket))
  @sessions.expire(@issuer.bucket)
}

// Returns the reply to a datagram, or none if it's rejected.
pub fn Gateway.answer(edit self, sender: Sender, packet: [u8], now: MonotonicTime) -> List<u8>? {
  @advance(now)
  reply: wire.Reply = match try wire.decode_hello(packet) {
    :first => :cookie(@issuer.issue(sender))
    :second(cookie) => {
      verified = @issuer.verify(sender, cookie) catch _ { return none }
      :welcome(@sessions.admit(verified, @issuer.bucket) catch _ { return none })
    }
  }

  wire.encode_reply(reply)
}
