import siphash

// The key of the first secret, the second, and so on. No byte is in two places.
fn nth_key(n: u8) -> [u8; 16] {
  var key = [u8(0); 16]
  for at in 0..16 { key[at] = 16 * n + u8(at) }
  key
}

shared type CountingRandom { draws: u8 = 0 }

CountingRandom is Random {
  forward below

  fn bytes(edit self, n: Int) -> List<u8> {
    @draws += 1
    copy nth_key(@draws)[..n]
  }
}

const ann = Sender { address: :v4(0xc0000201), port: 0x1234 }

test "a tag is SipHash-2-4 of the bucket, port, zone and address" with Random = CountingRandom {} {
  var issuer = Issuer.new(buckets_per_secret: 10)
  issuer.advance(7)
  message: List<u8> = [0, 0, 0, 0, 0, 0, 0, 7, 0x12, 0x34, 0, 0, 0, 0, 192, 0, 2, 1]
  expect issuer.issue(ann) == Cookie { bucket: 7, tag: siphash.siphash(nth_key(1), message) }
}

test "the secret changes on schedule, even if that bucket is skipped"
    with Random = CountingRandom {} {
  var issuer = Issuer.new(buckets_per_secret: 3)
  for (bucket, secret) in [(1, 1), (2, 1), (3, 2), (5, 2), (7, 3), (8, 3), (100, 4)] {
    issuer.advance(u64(bucket))
    key = nth_key(u8(secret))
    expect issuer.issue(ann).tag == siphash.siphash(key, tagged_message(ann, u64(bucket)))
  }
}

test "whoever learns an old secret can't make a cookie for a later bucket"
    with Random = CountingRandom {} {
  var issuer = Issuer.new(buckets_per_secret: 2)
  for bucket in u64(2)..=3 {
    issuer.advance(bucket)
    for claimed in u64(2)..=bucket {
      tag = siphash.siphash(nth_key(1), tagged_message(ann, claimed))
      expect issuer.rejection(ann, Cookie { bucket: claimed, tag }) == :wrong_tag
    }
  }
}

test "two servers give one sender different cookies" {
  expect Issuer.new(buckets_per_secret: 10).issue(ann)
    != Issuer.new(buckets_per_secret: 10).issue(ann)
}

// Returns why the cookie is rejected, or none if it's accepted.
fn Issuer.rejection(self, sender: Sender, cookie: Cookie) -> Rejection? {
  verified = @verify(sender, cookie) catch e { return e }
  expect verified.sender == sender
  none
}

test "a cookie works in its own bucket and the next, whenever the secret changes" {
  var issuer = Issuer.new(buckets_per_secret: each(1, 2, 10))
  cookie = issuer.issue(ann)
  expect issuer.rejection(ann, cookie) is none
  issuer.advance(1)
  expect issuer.rejection(ann, cookie) is none
  issuer.advance(2)
  expect issuer.rejection(ann, cookie) == :expired_bucket
}

test "a cookie's bucket can't be changed" {
  var issuer = Issuer.new(buckets_per_secret: 10)
  cookie = issuer.issue(ann)
  issuer.advance(each(1, 2))
  expect issuer.rejection(ann, Cookie { ..cookie, bucket: 1 }) == :wrong_tag
  expect issuer.rejection(ann, Cookie { ..cookie, bucket: 3 }) == :future_bucket
  expect issuer.rejection(ann, Cookie { ..cookie, bucket: u64.max_value() }) == :future_bucket
}

test "a cookie doesn't work from another address, port or link" (owner: Sender) {
  issuer = Issuer.new(buckets_per_secret: 10)
  address: Addr = match owner.address {
    :v4(bits) => each(Addr.v4(bits ^ 1), Addr.v6(0, bits))
    :v6(high, low) => each(Addr.v6(high ^ 1, low), Addr.v6(high, low ^ 1))
  }

  cookie = issuer.issue(owner)
  expect issuer.rejection(owner, cookie) is none
  expect issuer.rejection(Sender { ..owner, address }, cookie) == :wrong_tag
  expect issuer.rejection(Sender { ..owner, port: owner.port ^ 1 }, cookie) == :wrong_tag
  expect issuer.rejection(Sender { ..owner, zone: owner.zone ^ 1 }, cookie) == :wrong_tag
}
