// Issues cookies, without remembering any of them.
import addr { Addr }
import ./secrets { Secret }

// The number of a time bucket, counted from the server's start.
pub type Bucket = u64

// Where a datagram says that it came from. `zone` is the network interface of a link-local address,
// since two links can each have a host with the same one.
pub data Sender { address: Addr, port: u16, zone: u32 = 0 }

pub data Cookie { bucket: Bucket, tag: u64 }

pub type Issuer { pub readonly bucket: Bucket = 0, secret: Secret }

pub fn Issuer.new() -> Issuer { Issuer { secret: Secret.random() } }

// Moves on to a later bucket.
pub fn Issuer.advance(edit self, bucket: Bucket) {
  require bucket > @bucket

  @bucket = bucket
}

// Only the address varies in size, so no two senders or buckets have the same message.
fn tagged_message(sender: Sender, bucket: Bucket) -> List<u8> {
  var message = List<u8>()
  message.put_be64(bucket)
  message.put_be16(sender.port)
  message.put_be32(sender.zone)
  message.extend(sender.address.bytes())
  message
}

pub fn Issuer.issue(self, sender: Sender) -> Cookie {
  Cookie { bucket: @bucket, tag: @secret.tag(tagged_message(sender, @bucket)) }
}
