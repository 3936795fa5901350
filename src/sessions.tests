import ./cookies { Issuer }

// Returns why the sender gets no session, or none if it gets one.
fn Sessions.refusal(edit self, endpoint: Str, bucket: Bucket = 0) -> Rejection? {
  addr.Endpoint { address, port } = addr.parse_endpoint(endpoint) else panic("a bad endpoint")
  sender = Sender { address, port }
  issuer = Issuer.new(buckets_per_secret: 1)
  verified = issuer.verify(sender, issuer.issue(sender)) catch _ { panic("the cookie is fresh") }
  _ = @admit(verified, bucket) catch e { return e }
  none
}

const limits = Limits { idle_buckets: 1, max_sessions: 5, max_per_network: 2 }

test "an IPv4 address or an IPv6 /64 can't take more than its share" {
  var sessions = Sessions.new(limits)
  expect sessions.refusal("192.0.2.1:1") is none
  expect sessions.refusal("192.0.2.1:2") is none
  expect sessions.refusal("192.0.2.1:3") == :network_full
  expect sessions.refusal("[2001:db8::1]:1") is none
  expect sessions.refusal("[2001:db8::2]:1") is none
  expect sessions.refusal("[2001:db8::3]:1") == :network_full
  expect sessions.refusal("[2001:db8:0:1::1]:1") is none
  expect sessions.refusal("192.0.2.2:1") == :server_full
  expect sessions.refusal("192.0.2.1:1") is none
}

test "a session that ends gives its place back, and leaves nothing behind" {
  var sessions = Sessions.new(limits)
  expect sessions.refusal("192.0.2.1:1", bucket: 0) is none
  expect sessions.refusal("192.0.2.1:2", bucket: 1) is none
  sessions.expire(2)
  expect sessions.refusal("192.0.2.1:3", bucket: 2) is none
  expect sessions.refusal("192.0.2.1:4", bucket: 2) == :network_full

  sessions.expire(4)
  expect sessions.live.is_empty() and sessions.count_by_network.is_empty()
}
