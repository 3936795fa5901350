import ./cookies { Issuer }

fn echo_of(sender: Sender, cookie_bucket: Bucket) -> Verified {
  var issuer = Issuer.new(buckets_per_secret: 100)
  if cookie_bucket > 0 { issuer.advance(cookie_bucket) }
  issuer.verify(sender, issuer.issue(sender)) catch _ { panic("the cookie is fresh") }
}

// Returns why the sender gets no session, or none if it gets one.
fn Sessions.refusal_of(edit self, sender: Sender, bucket: Bucket = 0) -> Rejection? {
  _ = @admit(echo_of(sender, bucket), bucket) catch e { return e }
  none
}

fn Sessions.refusal(edit self, endpoint: Str, bucket: Bucket = 0) -> Rejection? {
  addr.Endpoint { address, port } = addr.parse_endpoint(endpoint) else panic("a bad endpoint")
  @refusal_of(Sender { address, port }, bucket)
}

const limits = Limits { idle_buckets: 1, max_sessions: 5, max_per_network: 2, max_ended: 5 }

test "an IPv4 address or an IPv6 /64 can't take more than its share" {
  var sessions = Sessions.new(limits)
  expect sessions.refusal("192.0.2.1:1") is none
  expect sessions.refusal("192.0.2.1:2") is none
  expect sessions.refusal("192.0.2.1:3") == :network_full
  expect sessions.refusal("[2001:db8::1]:1") is none
  expect sessions.refusal("[2001:db8::2]:1") is none
  expect sessions.refusal("[2001:db8::3]:1") == :network_full
  expect sessions.refusal("[2001:db8:0:1::1]:1") is none
  expect sessions.refusal("192.0.2.2:1") == :server_full
  expect sessions.refusal("192.0.2.1:1") is none
}

test "a session that expires gives its place back, and leaves nothing behind" {
  var sessions = Sessions.new(limits)
  expect sessions.refusal("192.0.2.1:1", bucket: 0) is none
  expect sessions.refusal("192.0.2.1:2", bucket: 1) is none
  sessions.expire(2)
  expect sessions.refusal("192.0.2.1:3", bucket: 2) is none
  expect sessions.refusal("192.0.2.1:4", bucket: 2) == :network_full

  sessions.expire(4)
  expect sessions.live.is_empty() and sessions.count_by_network.is_empty()
}

// Whether `b` is turned away once `a` has their network's only place.
fn share_a_quota(a: Sender, b: Sender) -> Bool {
  var sessions = Sessions.new(Limits { ..limits, max_per_network: 1 })
  expect sessions.refusal_of(a) is none
  sessions.refusal_of(b) == :network_full
}

test "every bit of an IPv4 address or an IPv6 /64 tells networks apart, and nothing else does" (
  sender: Sender,
) {
  expect share_a_quota(sender, Sender { ..sender, port: sender.port ^ 1 })
  expect share_a_quota(sender, Sender { ..sender, zone: sender.zone ^ 1 })
  match sender.address {
    :v4(bits) => {
      for at in 0..32 {
        expect not share_a_quota(sender, Sender { ..sender, address: :v4(bits ^ (1 << at)) })
      }

      expect not share_a_quota(sender, Sender { ..sender, address: :v6(bits, 0) })
    }
    :v6(prefix, host) => for at in 0..64 {
      bit = u64(1) << at
      expect not share_a_quota(sender, Sender { ..sender, address: :v6(prefix ^ bit, host) })
      expect share_a_quota(sender, Sender { ..sender, address: :v6(prefix, host ^ bit) })
    }
  }
}

const ann = Sender { address: :v4(1), port: 1 }
const bo = Sender { address: :v4(1), port: 2 }

test "an ended session is remembered only while one of its cookies is valid" {
  var sessions = Sessions.new(Limits { ..limits, idle_buckets: 20 })
  ann_id = sessions.admit(echo_of(ann, 0), 0)
  bo_id = sessions.admit(echo_of(bo, 0), 0)
  sessions.end(ann, ann_id, 0)
  sessions.expire(1)
  expect sessions.ended.keys() == [ann] and sessions.live.keys() == [bo]

  sessions.expire(2)
  sessions.end(bo, bo_id, 2)
  expect sessions.live.is_empty() and sessions.count_by_network.is_empty()
  expect sessions.ended.is_empty()
}

test "an ended session is reopened by its own cookies, and replaced by a newer one" {
  var sessions = Sessions.new(limits)
  first = sessions.admit(echo_of(ann, 0), 0)
  expect sessions.admit(echo_of(ann, 1), 1) == first
  expect sessions.admit(echo_of(ann, 0), 1) == first
  sessions.end(ann, first, 1)
  sessions.note_delivery(ann, first, 1)
  expect sessions.admit(echo_of(ann, each(u64(0), 1)), 1) == first
  expect sessions.renew(ann, first, 1) == 1

  sessions.end(ann, first, 1)
  sessions.expire(2)
  second = sessions.admit(echo_of(ann, 2), 2)
  expect second != first and sessions.renew(ann, second, 2) == 0 and sessions.ended.is_empty()
  expect sessions.admit(echo_of(ann, 1), 2) == second
}
