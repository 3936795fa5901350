// The live sessions, and the ended ones that are still remembered. Opening one takes a `Verified`,
// which only a valid cookie can produce.
//
// A session *ends* only by its goodbye. One that's idle for too long *expires*, and is forgotten.
import addr { Addr }
import ./cookies { Bucket, BucketCount, Sender, Verified }
import ./rejections { Rejection }

// An id is random, so that nobody can guess another sensor's.
pub data SessionId { high: u64, low: u64 }

fn SessionId.random() -> SessionId {
  claim last Random.bytes(16) returned drawn
    and drawn.be64(0) == result.high
    and drawn.be64(8) == result.low

  bytes = Random.bytes(16)
  SessionId {
    high: bytes.be64(0) else panic("there are 16 bytes"),
    low: bytes.be64(8) else panic("there are 16 bytes"),
  }
}

pub data Session {
  id: SessionId,
  last_seen: Bucket,
  newest_cookie: Bucket,    // the bucket of the newest cookie that was accepted for it
  last_delivered: u64 = 0,  // the number of its last reading whose line has been written
}

fn Session.has_valid_cookie(self, bucket: Bucket) -> Bool {
  bucket <= @newest_cookie or bucket - @newest_cookie == 1
}

pub type SessionCount = Int where it >= 1, "has to be at least 1"

pub data Limits {
  // This is at least 1, so an idle session outlasts any cookie that was accepted for it. If it
  // didn't, a replay of that cookie could open a second session.
  idle_buckets: BucketCount,
  max_sessions: SessionCount,
  max_per_network: SessionCount,
  max_ended: SessionCount,
}

// One host can earn a cookie for each of its ports, and in IPv6 for each address of its /64. So all
// of those share a quota.
fn network_of(sender: Sender) -> Addr {
  match sender.address {
    :v4(bits) => :v4(bits)
    :v6(prefix, _) => :v6(prefix, 0)
  }
}

// Whether two senders have the same IPv4 address, or IPv6 addresses whose first 64 bits agree.
spec fn are_neighbors(a: Sender, b: Sender) -> Bool {
  match (a.address, b.address) {
    (:v4(a_bits), :v4(b_bits)) => a_bits == b_bits
    (:v6(a_prefix, _), :v6(b_prefix, _)) => a_prefix == b_prefix
    else => false
  }
}

// Nobody uses up a stranger's quota, and nobody gets a new one by changing port or host bits.
pub proof fn only_neighbors_share_a_quota(a: Sender, b: Sender) {
  claim (network_of(a) == network_of(b)) == are_neighbors(a, b)
}

pub type Sessions {
  pub readonly limits: Limits,
  pub readonly live: Map<Sender, Session> = Map(),
  count_by_network: Map<Addr, Int> = Map(),

  // A session that has said goodbye is kept until its cookies expire, so that a replay of one can't
  // open a second session. It takes no place under the limits on live ones.
  pub readonly ended: Map<Sender, Session> = Map(),
}
  claim @live.size <= @limits.max_sessions
  claim @ended.size <= @limits.max_ended
  claim every network: Addr {
    (@count_by_network.get(network) else 0)
      == @live.count((sender, _) => network_of(sender) == network)
  }
  // A network that has no sessions isn't remembered.
  claim every _, count in @count_by_network { 1 <= count <= @limits.max_per_network }
  claim every sender, _ in @ended { not @live.has(sender) }

pub fn Sessions.new(limits: Limits) -> Sessions { Sessions { limits } }

pub spec fn Sessions.has_room_for(self, sender: Sender) -> Bool {
  neighbors = @live.count((owner, _) => network_of(owner) == network_of(sender))
  @live.size < @limits.max_sessions and neighbors < @limits.max_per_network
}

// Returns the ended session that this cookie would reopen. Only a newer cookie opens a new one.
pub fn Sessions.to_reopen(self, verified: Verified) -> Session? {
  session = try @ended.get(verified.sender)
  if verified.cookie_bucket <= session.newest_cookie { session } else { none }
}

// Returns the id of the sender's session, which is reopened or created if it has none. A newcomer
// never displaces a session.
pub fn Sessions.admit(edit self, verified: Verified, bucket: Bucket) -> SessionId {
  claim if succeeds {
    earlier = (old @live).get(verified.sender) else (old self).to_reopen(verified)
    @live.get(verified.sender) == Session {
      id: result,
      last_seen: bucket,
      newest_cookie: max(earlier?.newest_cookie else 0, verified.cookie_bucket),
      last_delivered: earlier?.last_delivered else 0,
    }
  }

  claim if (old @live).get(verified.sender) is some(session) { succeeds and result == session.id }
  claim if succeeds and (old self).to_reopen(verified) is some(session) { result == session.id }
  claim every other: Sender {
    other == verified.sender
      or (@live.get(other) == (old @live).get(other)
        and @ended.get(other) == (old @ended).get(other))
  }

  claim succeeds == ((old @live).has(verified.sender) or (old self).has_room_for(verified.sender))
  claim if fails { identical(self, old self) }

  // A new id has random bytes of its own, so it says nothing about a secret or another session.
  claim if succeeds
      and not (old @live).has(verified.sender)
      and (old self).to_reopen(verified) is none {
    last SessionId.random returned id and result == id
  }

  if edit @live.get(verified.sender) is some(session) {
    session.last_seen = bucket
    session.newest_cookie = max(session.newest_cookie, verified.cookie_bucket)
    return session.id
  }

  network = network_of(verified.sender)
  if @live.size >= @limits.max_sessions { fail Rejection.server_full }
  if (@count_by_network.get(network) else 0) >= @limits.max_per_network {
    fail Rejection.network_full
  }

  session = match @to_reopen(verified) {
    some(earlier) => Session { ..earlier, last_seen: bucket }
    none => Session {
      id: SessionId.random(),
      last_seen: bucket,
      newest_cookie: verified.cookie_bucket,
    }
  }

  @ended.swap_remove(verified.sender)
  @count_by_network.increment(network)
  @live[verified.sender] = session
  session.id
}

// Renews the sender's session if it has this id, and returns its last delivered reading's number.
pub fn Sessions.renew(edit self, sender: Sender, id: SessionId, bucket: Bucket) -> u64 {
  claim match (old @live).get(sender) {
    none => fails Rejection.no_session
    some(session) => if session.id != id {
      fails Rejection.wrong_id
    } else {
      succeeds
        and result == session.last_delivered
        and @live.get(sender) == Session { ..session, last_seen: bucket }
    }
  }

  claim every other: Sender {
    other == sender or @live.get(other) == (old @live).get(other)
  }

  claim identical(@ended, old @ended)
  claim if fails { identical(self, old self) }

  edit session = @live.get(sender) else fail Rejection.no_session
  if session.id != id { fail Rejection.wrong_id }
  session.last_seen = bucket
  session.last_delivered
}

// Ends the sender's session if it has this id, and frees its place under both limits. No ended
// session is forgotten to make room for it.
pub fn Sessions.end(edit self, sender: Sender, id: SessionId, bucket: Bucket) {
  claim match (old @live).get(sender) {
    none => fails Rejection.no_session
    some(session) => if session.id != id {
      fails Rejection.wrong_id
    } else if bucket <= session.newest_cookie + 1 and (old @ended).size == @limits.max_ended {
      fails Rejection.too_many_ended
    } else {
      succeeds
        and not @live.has(sender)
        and if bucket <= session.newest_cookie + 1 {
          @ended.get(sender) == session
        } else {
          not @ended.has(sender)
        }
    }
  }

  claim every other: Sender {
    other == sender
      or (@live.get(other) == (old @live).get(other)
        and @ended.get(other) == (old @ended).get(other))
  }

  claim if fails { identical(self, old self) }

  session = copy @live.get(sender) else fail Rejection.no_session
  if session.id != id { fail Rejection.wrong_id }
  if session.has_valid_cookie(bucket) {
    if @ended.size >= @limits.max_ended { fail Rejection.too_many_ended }
    @ended[sender] = session
  }

  network = network_of(sender)
  @count_by_network[network] -= 1
  if @count_by_network[network] == 0 { @count_by_network.swap_remove(network) }
  @live.swap_remove(sender)
}

// Notes that a reading's line has been written. Its session may have ended or expired meanwhile.
pub fn Sessions.note_delivery(edit self, sender: Sender, id: SessionId, number: u64) {
  if edit @live.get(sender) is some(session) and session.id == id {
    session.last_delivered = number
  }

  if edit @ended.get(sender) is some(session) and session.id == id {
    session.last_delivered = number
  }
}

// As `bucket` begins, forgets the live sessions that have been idle for `idle_buckets` whole
// buckets, and the ended ones whose cookies have expired.
pub fn Sessions.expire(edit self, bucket: Bucket) {
  claim every sender, session in @live { (old @live).get(sender) == session }
  claim every sender, session in old @live {
    @live.has(sender) == (bucket <= session.last_seen + @limits.idle_buckets)
  }

  claim every sender, session in @ended { (old @ended).get(sender) == session }
  claim every sender, session in old @ended {
    @ended.has(sender) == (bucket <= session.newest_cookie + 1)
  }

  @ended.retain((_, session) => session.has_valid_cookie(bucket))

  idle_buckets = u64(@limits.idle_buckets)
  if bucket <= idle_buckets { return }
  oldest_kept = bucket - idle_buckets
  for sender, session in @live {
    invariant every network: Addr {
      (@count_by_network.get(network) else 0)
        == @live.count(
          (owner, other) => network_of(owner) == network and other.last_seen >= oldest_kept
        )
          + _rest.entry_list().count(
            entry => network_of(entry.key) == network and entry.value.last_seen < oldest_kept
          )
    }

    invariant every _, count in @count_by_network { count <= @limits.max_per_network }

    if session.last_seen < oldest_kept { @count_by_network[network_of(sender)] -= 1 }
  }

  @count_by_network.retain((_, count) => count > 0)
  @live.retain((_, session) => session.last_seen >= oldest_kept)
}
