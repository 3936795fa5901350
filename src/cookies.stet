// Issues and verifies cookies, without remembering any of them.
import addr { Addr }
import logging
import ./rejections { Rejection }
import ./secrets { Secret }

// The number of a time bucket, counted from the server's start.
pub type Bucket = u64

// Where a datagram says that it came from. `zone` is the network interface of a link-local address,
// since two links can each have a host with the same one.
pub data Sender { address: Addr, port: u16, zone: u32 = 0 }

pub data Cookie { bucket: Bucket, tag: u64 }

// Shows that `sender` has just echoed a valid cookie, so it can receive at that address.
pub check Verified { pub sender: Sender, pub cookie_bucket: Bucket }

pub type BucketCount = u32 where it >= 1, "has to be at least 1"

// The secret only changes between buckets, so a cookie's bucket says which secret tagged it.
pub type Issuer {
  pub readonly buckets_per_secret: BucketCount,
  pub readonly bucket: Bucket = 0,
  secret: Secret,
  previous_secret: Secret,  // the previous bucket's, which is usually the same
}

pub fn Issuer.new(buckets_per_secret: BucketCount) -> Issuer {
  claim result.bucket == 0 and result.buckets_per_secret == buckets_per_secret
  claim last Secret.random returned fresh
    and identical(result.secret, fresh)
    and identical(result.previous_secret, fresh)

  secret = Secret.random()
  Issuer { buckets_per_secret, secret, previous_secret: secret }
}

// Moves on to a later bucket, and changes the secret if that's due. If buckets are skipped, no
// cookie was issued in the previous one, so it doesn't matter which secret that gets.
pub fn Issuer.advance(edit self, bucket: Bucket) {
  require bucket > @bucket

  claim @bucket == bucket and @buckets_per_secret == old @buckets_per_secret

  // The secret is replaced as each multiple of `buckets_per_secret` is reached, and only then.
  claim if bucket - bucket % @buckets_per_secret > old @bucket {
    last Secret.random returned fresh and identical(@secret, fresh)
  } else {
    identical(@secret, old @secret)
  }

  // Nothing is kept of any secret before the one that was just in use.
  claim identical(@previous_secret, old @secret)

  // A change of secret never spoils a cookie that was issued in the bucket before.
  claim if bucket == old @bucket + 1 {
    every sender: Sender { @accepts(sender, (old self).issue(sender)) }
  }

  // The log learns in which bucket a secret was replaced, and nothing more.
  claim before log_rotation(logged) { logged == bucket }
  claim log_rotation.calls.size == Secret.random.calls.size and log_rotation.calls.size <= 1
  claim never uses Log except [log_rotation]

  is_rotation_due = bucket / @buckets_per_secret > @bucket / @buckets_per_secret
  @bucket = bucket
  @previous_secret = @secret
  if is_rotation_due {
    @secret = Secret.random()
    log_rotation(bucket)
  }
}

fn log_rotation(bucket: Bucket) { logging.info("secret rotated", [("bucket", "{bucket}")]) }

fn tagged_message(sender: Sender, bucket: Bucket) -> List<u8> {
  var message = List<u8>()
  message.put_be64(bucket)
  message.put_be16(sender.port)
  message.put_be32(sender.zone)
  message.extend(sender.address.bytes())
  message
}

// The tag covers all of the sender and the bucket, so no two of those share a message.
pub proof fn messages_differ(a: Sender, a_bucket: Bucket, b: Sender, b_bucket: Bucket) {
  claim if tagged_message(a, a_bucket) == tagged_message(b, b_bucket) {
    a == b and a_bucket == b_bucket
  }
}

// Whether the cookie is of this bucket or the one before, with that bucket's tag for this sender.
pub spec fn Issuer.accepts(self, sender: Sender, cookie: Cookie) -> Bool {
  if cookie.bucket == @bucket {
    cookie.tag == @secret.tag(tagged_message(sender, cookie.bucket))
  } else {
    cookie.bucket + 1 == @bucket
      and cookie.tag == @previous_secret.tag(tagged_message(sender, cookie.bucket))
  }
}

pub fn Issuer.issue(self, sender: Sender) -> Cookie {
  claim result.bucket == @bucket and @accepts(sender, result)

  Cookie { bucket: @bucket, tag: @secret.tag(tagged_message(sender, @bucket)) }
}

pub fn Issuer.verify(self, sender: Sender, cookie: Cookie) -> Verified {
  claim succeeds == @accepts(sender, cookie)
  claim if succeeds {
    result.sender == sender and result.cookie_bucket == cookie.bucket
  }

  if cookie.bucket > @bucket { fail Rejection.future_bucket }
  if @bucket - cookie.bucket > 1 { fail Rejection.expired_bucket }

  secret = if cookie.bucket == @bucket { @secret } else { @previous_secret }

  // A tag is compared as one word, so the time that takes doesn't say how much of it was right.
  if cookie.tag != secret.tag(tagged_message(sender, cookie.bucket)) { fail Rejection.wrong_tag }
  Verified { sender, cookie_bucket: cookie.bucket }
}
