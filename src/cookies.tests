import siphash

// Each secret is one byte sixteen times: 1 for the first, 2 for the second, and so on.
shared type CountingRandom { draws: u8 = 0 }

CountingRandom is Random {
  forward below

  fn bytes(edit self, n: Int) -> List<u8> {
    @draws += 1
    List.filled(n, @draws)
  }
}

const ann = Sender { address: :v4(0xc0000201), port: 0x1234 }

test "a tag is SipHash-2-4 of the bucket, port, zone and address" with Random = CountingRandom {} {
  var issuer = Issuer.new()
  issuer.advance(7)
  message: List<u8> = [0, 0, 0, 0, 0, 0, 0, 7, 0x12, 0x34, 0, 0, 0, 0, 192, 0, 2, 1]
  expect issuer.issue(ann) == Cookie { bucket: 7, tag: siphash.siphash([1; 16], message) }
}

test "two servers give one sender different cookies" {
  expect Issuer.new().issue(ann) != Issuer.new().issue(ann)
}

// Returns why the cookie is rejected, or none if it's accepted.
fn Issuer.rejection(self, sender: Sender, cookie: Cookie) -> CookieError? {
  verified = @verify(sender, cookie) catch e { return e }
  expect verified.sender == sender
  none
}

test "a cookie works in its own bucket and the next" {
  var issuer = Issuer.new()
  cookie = issuer.issue(ann)
  expect issuer.rejection(ann, cookie) is none
  issuer.advance(1)
  expect issuer.rejection(ann, cookie) is none
  issuer.advance(2)
  expect issuer.rejection(ann, cookie) == :expired_bucket
}

test "a cookie's bucket can't be changed" {
  var issuer = Issuer.new()
  cookie = issuer.issue(ann)
  issuer.advance(each(1, 2))
  expect issuer.rejection(ann, Cookie { ..cookie, bucket: 1 }) == :wrong_tag
  expect issuer.rejection(ann, Cookie { ..cookie, bucket: 3 }) == :future_bucket
  expect issuer.rejection(ann, Cookie { ..cookie, bucket: u64.max_value() }) == :future_bucket
}

test "a cookie doesn't work from another address, port or link" (owner: Sender) {
  issuer = Issuer.new()
  address: Addr = match owner.address {
    :v4(bits) => each(Addr.v4(bits ^ 1), Addr.v6(0, bits))
    :v6(high, low) => each(Addr.v6(high ^ 1, low), Addr.v6(high, low ^ 1))
  }

  cookie = issuer.issue(owner)
  expect issuer.rejection(owner, cookie) is none
  expect issuer.rejection(Sender { ..owner, address }, cookie) == :wrong_tag
  expect issuer.rejection(Sender { ..owner, port: owner.port ^ 1 }, cookie) == :wrong_tag
  expect issuer.rejection(Sender { ..owner, zone: owner.zone ^ 1 }, cookie) == :wrong_tag
}
