import addr
import json

fn shown(address: Str, zone: u32 = 0) -> Text {
  sender_text(Sender { address: addr.parse(address) else panic("a bad address"), port: 5001, zone })
}

expect shown("127.0.0.1") == "127.0.0.1:5001"
expect shown("::1") == "[::1]:5001"
expect shown("fe80::1", zone: 2) == "[fe80::1%2]:5001"

test "a line has the time in milliseconds, and keeps the id's leading zeros" {
  delivery = Delivery {
    sender: Sender { address: :v4(0x7f00_0001), port: 5001 },
    session: SessionId { high: 0xab, low: 0xcd },
    number: u64.max_value(),
    data: copy "21.5".bytes,
  }

  expect delivery.line(Moment.from_ms(1_799_323_200_123) + 999us)
    == `{"time":"2027-01-07T12:00:00.123Z","from":"127.0.0.1:5001",`
      + `"session":"00000000000000ab00000000000000cd","number":18446744073709551615,`
      + `"data":"32312e35"}`
      + "\n"
}

data Fields is json.Json { time: Text, from: Text, session: Text, number: u64, data: Text }

test "whatever the reading, it's one line of JSON from which its data can be read back" (
  delivery: Delivery,
  handled: Moment,
) {
  line = delivery.line(handled)
  expect line.find('\n') == line.size - 1
  fields = json.decode_strict<Fields>(line)
  expect fields.number == delivery.number and codec.from_hex(fields.data) == delivery.data
}

// Linux writes up to 4,096 bytes to a pipe either whole or not at all.
test "the longest line is short enough that a pipe never takes part of it" {
  most = u64.max_value()
  delivery = Delivery {
    sender: Sender { address: :v6(most, most), port: 65_535, zone: u32.max_value() },
    session: SessionId { high: most, low: most },
    number: most,
    data: List.filled(1024, u8(0xff)),
  }

  expect delivery.line(Clock.now()).size <= 4096
}
