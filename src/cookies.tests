import siphash

// Each secret is one byte sixteen times: 1 for the first, 2 for the second, and so on.
shared type CountingRandom { draws: u8 = 0 }

CountingRandom is Random {
  forward below

  fn bytes(edit self, n: Int) -> List<u8> {
    @draws += 1
    List.filled(n, @draws)
  }
}

const ann = Sender { address: :v4(0xc0000201), port: 0x1234 }

test "a tag is SipHash-2-4 of the bucket, port, zone and address" with Random = CountingRandom {} {
  var issuer = Issuer.new()
  issuer.advance(7)
  message: List<u8> = [0, 0, 0, 0, 0, 0, 0, 7, 0x12, 0x34, 0, 0, 0, 0, 192, 0, 2, 1]
  expect issuer.issue(ann) == Cookie { bucket: 7, tag: siphash.siphash([1; 16], message) }
}

test "two servers give one sender different cookies" {
  expect Issuer.new().issue(ann) != Issuer.new().issue(ann)
}
