// The packets. Each has "SG", the protocol's version, a byte for its kind, and a body. No reply is
// larger than what it answers, so that a forged packet can't draw a larger one onto its victim.
import ./cookies { Cookie }
import ./sessions { SessionId }

const prefix: [u8; 3] = ['S', 'G', 1]
const short_size = 20  // of a hello or a goodbye
const data_offset = 28
const max_data_size = 1024

table Kind     | code: u8 {
  first_hello  | 1
  cookie       | 2
  second_hello | 3
  welcome      | 4
  reading      | 5
  ack          | 6
  goodbye      | 7
}

pub data Reading { session: SessionId, number: u64, data: [u8] }

pub type Request = first_hello | second_hello(Cookie) | reading(Reading) | goodbye(SessionId)
pub type Reply = cookie(Cookie) | welcome(SessionId) | ack(SessionId, last_delivered: u64)

// A reply isn't a request, so two servers can't be tricked into answering each other forever.
pub fn decode_request(packet: [u8]) -> Request? {
  if packet.size < short_size or not packet.starts_with(prefix) { return none }
  if packet[3] == Kind.reading.code { return :reading(try decode_reading(packet)) }
  if packet.size != short_size { return none }
  if packet[3] == Kind.first_hello.code { return :first_hello }
  if packet[3] == Kind.goodbye.code { return :goodbye(try decode_id(packet)) }
  if packet[3] != Kind.second_hello.code { return none }
  :second_hello(Cookie { bucket: try packet.be64(4), tag: try packet.be64(12) })
}

fn decode_id(packet: [u8]) -> SessionId? {
  SessionId { high: try packet.be64(4), low: try packet.be64(12) }
}

fn decode_reading(packet: [u8]) -> Reading? {
  if packet.size < data_offset or packet.size > data_offset + max_data_size { return none }
  Reading {
    session: try decode_id(packet),
    number: try packet.be64(20),
    data: packet[data_offset..],
  }
}

pub fn encode_reply(reply: Reply) -> List<u8> {
  match reply {
    :cookie(cookie) => encode(:cookie, cookie.bucket, cookie.tag)
    :welcome(id) => encode(:welcome, id.high, id.low)
    :ack(id, last_delivered) => {
      var packet = encode(:ack, id.high, id.low)
      packet.put_be64(last_delivered)
      packet
    }
  }
}

fn encode(kind: Kind, first_half: u64, second_half: u64) -> List<u8> {
  var packet = List<u8>()
  packet.extend(prefix)
  packet.push(kind.code)
  packet.put_be64(first_half)
  packet.put_be64(second_half)
  packet
}
