// The live sessions. Opening one takes a `Verified`, which only a valid cookie can produce.
import ./cookies { Sender, Verified }

// An id is random, so that nobody can guess another sensor's.
pub data SessionId { high: u64, low: u64 }

fn SessionId.random() -> SessionId {
  bytes = Random.bytes(16)
  SessionId {
    high: bytes.be64(0) else panic("there are 16 bytes"),
    low: bytes.be64(8) else panic("there are 16 bytes"),
  }
}

pub data Session { id: SessionId }

pub type Sessions { pub readonly live: Map<Sender, Session> = Map() }

pub fn Sessions.new() -> Sessions { Sessions {} }

// Returns the id of the sender's session, which is created if it has none.
pub fn Sessions.admit(edit self, verified: Verified) -> SessionId {
  if @live.get(verified.sender) is some(session) { return session.id }
  id = SessionId.random()
  @live[verified.sender] = Session { id }
  id
}
