// A reading that's next in its session, and the line that operators get for it.
import codec
import time
import ./cookies { Sender }
import ./sessions { SessionId }

pub data Delivery { sender: Sender, session: SessionId, number: u64, data: List<u8> }

// No field can hold a character that JSON would have to escape.
pub fn Delivery.line(self, handled: Moment) -> Text {
  id = codec.hex(concat([@session.high.be_bytes(), @session.low.be_bytes()]))
  "\{\"time\":\"{time.format_ms(handled)}\",\"from\":\"{sender_text(@sender)}\","
    + "\"session\":\"{id}\",\"number\":{@number},\"data\":\"{codec.hex(@data)}\"}\n"
}

fn sender_text(sender: Sender) -> Text {
  if sender.address is :v4(_) { return "{sender.address}:{sender.port}" }
  if sender.zone == 0 { return "[{sender.address}]:{sender.port}" }
  "[{sender.address}%{sender.zone}]:{sender.port}"
}
