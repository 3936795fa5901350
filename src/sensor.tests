// A sensor's side of the protocol, for tests. It shares no code with the server's.
pub fn first_hello() -> List<u8> { concat(["SG", [1, 1], [u8(0); 16]]) }

// Echoes the server's reply to a first hello.
pub fn second_hello(cookie: [u8]) -> List<u8> { concat(["SG", [1, 3], cookie[4..]]) }

pub fn is_cookie(reply: [u8]) -> Bool { reply.size == 20 and reply.starts_with(['S', 'G', 1, 2]) }

pub fn is_welcome(reply: [u8]) -> Bool { reply.size == 20 and reply.starts_with(['S', 'G', 1, 4]) }

pub fn bucket_of(cookie: [u8]) -> u64? { cookie.be64(4) }

// A reading for the session that this welcome opened. With no data, it's a check-in.
pub fn reading(welcome: [u8], number: u64, data: [u8]) -> List<u8> {
  concat(["SG", [1, 5], welcome[4..], number.be_bytes(), data])
}

pub fn ack(welcome: [u8], number: u64) -> List<u8> {
  concat(["SG", [1, 6], welcome[4..], number.be_bytes()])
}

pub fn goodbye(welcome: [u8]) -> List<u8> { concat(["SG", [1, 7], welcome[4..]]) }
