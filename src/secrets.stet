// The secret that cookies are tagged with. Only this module can read one, and all that it lets out
// is a tag.
import siphash

const key_size = 16

sealed Hidden

pub type Secret { key: Hidden<[u8; key_size]> }

pub fn Secret.random() -> Secret {
  var key = [u8(0); key_size]
  for at, byte in Random.bytes(key_size) { key[at] = byte }
  Secret { key: Hidden(key) }
}

pub fn Secret.tag(self, message: [u8]) -> u64 { siphash.siphash(reveal @key, message) }
