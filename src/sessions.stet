// The live sessions. Opening one takes a `Verified`, which only a valid cookie can produce.
import ./cookies { Bucket, BucketCount, Sender, Verified }

// An id is random, so that nobody can guess another sensor's.
pub data SessionId { high: u64, low: u64 }

fn SessionId.random() -> SessionId {
  bytes = Random.bytes(16)
  SessionId {
    high: bytes.be64(0) else panic("there are 16 bytes"),
    low: bytes.be64(8) else panic("there are 16 bytes"),
  }
}

pub data Session { id: SessionId, last_seen: Bucket }

// `idle_buckets` is at least 1, so a session outlasts any cookie that was accepted for it. If it
// didn't, a replay of that cookie could open a second session.
pub data Limits { idle_buckets: BucketCount }

pub type Sessions { limits: Limits, pub readonly live: Map<Sender, Session> = Map() }

pub fn Sessions.new(limits: Limits) -> Sessions { Sessions { limits } }

// Returns the id of the sender's session, which is created if it has none.
pub fn Sessions.admit(edit self, verified: Verified, bucket: Bucket) -> SessionId {
  if edit @live.get(verified.sender) is some(session) {
    session.last_seen = bucket
    return session.id
  }

  id = SessionId.random()
  @live[verified.sender] = Session { id, last_seen: bucket }
  id
}

// Ends the sessions that have been idle for `idle_buckets` whole buckets, as `bucket` begins.
pub fn Sessions.expire(edit self, bucket: Bucket) {
  idle_buckets = u64(@limits.idle_buckets)
  if bucket <= idle_buckets { return }
  @live.retain((_, session) => session.last_seen >= bucket - idle_buckets)
}
