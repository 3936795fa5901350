// Connects the gateway to a socket and the clock.
import net
import tasks
import ./cookies { Sender }
import ./gateway { Gateway }

// No datagram is larger. With a smaller limit, the runtime would drop the long ones unseen.
const max_datagram_size = 65_536

// While a reply waits for room in the socket, nobody else is answered.
const max_reply_wait = 10ms

// A receive begins again after this long, so that one which is stuck can't leave the server deaf.
const max_receive_wait = 1s

pub shared port SharedGateway = Gateway {
  advance,
  answer,
  count_unsent_reply,
  next_bucket_at,
  report,
}

fn sender_of(peer: net.Peer) -> Sender {
  endpoint = peer.endpoint() else panic("only a Unix socket's senders have no address")
  Sender { address: endpoint.address, port: endpoint.port, zone: peer.zone }
}

// Answers each datagram before it reads the next, so a flood can only queue up in the socket's own
// buffer, whose size is fixed. Returns when it's canceled, or if the socket fails.
fn answer_datagrams(socket: net.Socket) {
  var packet = List<u8>()
  packet.reserve(max_datagram_size + 1)
  loop {
    packet.clear()
    received =
      tasks.limit_waits(max_receive_wait, () => Udp.receive(socket, edit packet, max_datagram_size))
    peer = match received {
      :ok(_, peer) => peer
      :refused | :timed_out => continue
      :closed | :canceled | :malformed => return
    }

    reply = SharedGateway.answer(sender_of(peer), packet, Clock.monotonic()) else continue

    // There's no second try, since a sensor that gets no reply sends its hello again.
    outcome = tasks.limit_waits(max_reply_wait, () => Udp.reply(socket, peer, reply))
    if outcome is not :sent { SharedGateway.count_unsent_reply() }
  }
}

// Keeps the schedule while no datagrams arrive. `answer` doesn't rely on this being on time.
fn advance_each_bucket() {
  loop {
    now = Clock.monotonic()
    SharedGateway.advance(now)
    if tasks.sleep(SharedGateway.next_bucket_at(now) - now) is not :woke { return }
  }
}

fn report_every(interval: Duration) {
  while tasks.sleep(interval) is :woke { SharedGateway.report(Clock.monotonic()) }
}

// Returns true if it was canceled, and false if the socket failed.
pub fn run(socket: net.Socket, report_interval: Duration) -> Bool {
  tasks.cancel_when(
    () => answer_datagrams(socket),
    () => {
      _ = tasks.all(advance_each_bucket, () => report_every(report_interval))
    },
  )
  SharedGateway.report(Clock.monotonic())
  tasks.is_canceled()
}
