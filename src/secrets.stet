// The secret that cookies are tagged with. Only this module can read one, and all that it lets out
// is a tag.
import arrays
import siphash

const key_size = 16

sealed Hidden

pub type Secret { key: Hidden<[u8; key_size]> }

pub fn Secret.random() -> Secret {
  bytes = Random.bytes(key_size)
  key: [u8; key_size] = arrays.filled_by(i => bytes[i])
  Secret { key: Hidden(key) }
}

pub fn Secret.tag(self, message: [u8]) -> u64 { siphash.siphash(reveal @key, message) }
