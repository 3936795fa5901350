// The packets. Each has "SG", the protocol's version, a byte for its kind, and a body of 16 bytes.
// They're all the same size, so that a forged packet can't draw a larger one onto its victim.
import ./cookies { Cookie }
import ./sessions { SessionId }

const prefix: [u8; 3] = ['S', 'G', 1]
const packet_size = 20

table Kind     | code: u8 {
  first_hello  | 1
  cookie       | 2
  second_hello | 3
  welcome      | 4
}

pub type Hello = first | second(Cookie)
pub type Reply = cookie(Cookie) | welcome(SessionId)

// A reply isn't a hello, so two servers can't be tricked into answering each other forever.
pub fn decode_hello(packet: [u8]) -> Hello? {
  if packet.size != packet_size or not packet.starts_with(prefix) { return none }
  if packet[3] == Kind.first_hello.code { return :first }
  if packet[3] != Kind.second_hello.code { return none }
  :second(Cookie { bucket: try packet.be64(4), tag: try packet.be64(12) })
}

pub fn encode_reply(reply: Reply) -> List<u8> {
  match reply {
    :cookie(cookie) => encode(:cookie, cookie.bucket, cookie.tag)
    :welcome(id) => encode(:welcome, id.high, id.low)
  }
}

fn encode(kind: Kind, first_half: u64, second_half: u64) -> List<u8> {
  var packet = List<u8>()
  packet.extend(prefix)
  packet.push(kind.code)
  packet.put_be64(first_half)
  packet.put_be64(second_half)
  packet
}
