// The secret that cookies are tagged with. Only this module can read one, and all that it lets out
// is a tag.
import siphash

const key_size = 16

sealed Hidden

pub type Secret { key: Hidden<[u8; key_size]> }

// Whether the secret's tags are those of SipHash-2-4 under this key.
pub spec fn Secret.is_keyed_by(self, key: [u8]) -> Bool {
  key.size == 16
    and every message: List<u8> { @tag(message) == siphash.siphash_spec(key, message, 2, 4) }
}

pub fn Secret.random() -> Secret uses Random.bytes {
  // All 128 bits of the key come from the system.
  claim last Random.bytes(16) returned drawn and result.is_keyed_by(drawn)

  var key = [u8(0); key_size]
  for at, byte in Random.bytes(key_size) { key[at] = byte }
  Secret { key: Hidden(key) }
}

pub fn Secret.tag(self, message: [u8]) -> u64 uses nothing { siphash.siphash(reveal @key, message) }
