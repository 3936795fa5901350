// These tests serve on a simulated network, where they can see inside the gateway.
import addr { Endpoint }
import codec
import exec { Exec }
import fake_net
import json
import sim
import sockets { Datagrams, Sockets }
import ./gateway { Config }
import ./sensor { ack, first_hello, goodbye, is_cookie, is_welcome, reading, second_hello }
import ./sessions { Limits }

const config = Config {
  bucket_length: 1s,
  buckets_per_secret: 2,
  limits: Limits { idle_buckets: 100_000, max_sessions: 100, max_per_network: 100, max_ended: 100 },
}

const unreliable_network = fake_net.Faults {
  losses_per_1000: 100,
  duplicates_per_1000: 200,
  max_datagram_delay_ms: 80,
}

// What the honest sensors have done, as they saw it. Each is known by its address and port.
type Diary {
  overheard: List<List<u8>> = [],  // the second hellos that a thief could put together
  echoers: Set<Endpoint> = Set(),  // those who have echoed a cookie in time
  welcomes: Set<(Endpoint, List<u8>)> = Set(),
}

fn Diary.note_cookie(edit self, cookie: [u8]) { @overheard.push(second_hello(cookie)) }

fn Diary.note_echo(edit self, sensor: Endpoint) { @echoers.add(sensor) }

fn Diary.note_welcome(edit self, sensor: Endpoint, welcome: [u8]) {
  @welcomes.add((sensor, welcome))
}

shared port Honest = Diary { note_cookie, note_echo, note_welcome }

with fake_net,
  Udp = fake_net.FakeUdp {},
  Stdout = system.FakeStdout.new(),
  Fs, Disk, FileInfo, FileControl = system.FakeDisk.new(),
  Reader = Screen {},
  Honest = Diary {},
  SharedGateway = Gateway.new(config, Clock.monotonic())

fn listen(host: net.Host = "127.0.0.1") -> net.Socket { net.listen_udp(host, 9000) }

// Runs the server, whose output is a TCP connection if it's given one.
fn run_on(socket: net.Socket, tcp_output: net.ConnId? = none) -> Ending {
  Exec.standard_stream.answer_next(if tcp_output is some(id) { :ok(id) } else { :failed(:other) })
  run(socket, report_interval: 1m)
}

fn with_server(host: net.Host = "127.0.0.1", tcp_output: net.ConnId? = none, clients: fn()) {
  socket = listen(host)
  tasks.cancel_when(clients, () => { _ = run_on(socket, tcp_output) })
}

data Client { endpoint: Endpoint, socket: net.Socket }

fn Client.new(address: Str) -> Client {
  fake_net.at(address)
  :ok(socket) = Udp.connect("127.0.0.1", 9000) else panic("the client has no socket")
  port = LocalPort.of_socket(socket) else panic("the client has no port")
  endpoint = Endpoint { address: addr.parse(address) else panic("a bad address"), port: u16(port) }
  Client { endpoint, socket }
}

fn Client.send(self, packet: [u8]) { _ = Udp.write(@socket, packet) }

// Returns nothing if no datagram comes in time.
fn Client.receive(self) -> List<u8> {
  var packet = List<u8>()
  _ = tasks.limit_waits(200ms, () => Udp.receive(@socket, edit packet, 100))
  packet
}

// Shakes hands once, and returns the welcome. It needs a network that works, and the diary isn't
// told.
fn Client.fetch_welcome(self) -> List<u8> {
  @send(first_hello())
  @send(second_hello(@receive()))
  @receive()
}

// A handshake that copes with lost and doubled packets, and may get no session. It echoes each
// cookie twice, as if the first echo had been lost, and notes what happens in the diary.
fn Client.try_noted_handshake(self) {
  @send(first_hello())
  for _ in 0..4 {
    reply = @receive()
    if is_welcome(reply) { Honest.note_welcome(@endpoint, reply) }
    if is_cookie(reply) {
      Honest.note_cookie(reply)
      Honest.note_echo(@endpoint)
      for _ in 0..2 { @send(second_hello(reply)) }
    }
  }
}

// Like a forger, it never sees its cookie, so it has to guess the tag.
fn Client.flood(self) {
  for guess in u8(0)..3 {
    @send(first_hello())
    @send(concat(["SG", [1, 3], [u8(0); 8], [guess; 8]]))
  }
}

fn Client.replay_overheard_cookies(self) {
  for _ in 0..4 {
    _ = tasks.sleep(100ms)
    for echo in copy Honest.overheard { @send(echo) }
  }
}

fn Client.echo_too_late(self) {
  @send(first_hello())
  reply = @receive()
  if is_cookie(reply) { Honest.note_cookie(reply) }
  _ = tasks.sleep(2s)
  if is_cookie(reply) { @send(second_hello(reply)) }
}

fn session_owners() -> Set<Endpoint> {
  senders = SharedGateway.sessions.live.keys()
  Set.of(senders.map(sender => Endpoint { address: sender.address, port: sender.port }))
}

fn only_echoers_have_sessions() -> Bool {
  owners = session_owners()
  owners.size == SharedGateway.sessions.live.size and Honest.echoers.has_all(owners)
}

test "at every step, only the senders who echoed valid cookies have sessions" {
  honest = [Client("192.0.2.1"), Client("192.0.2.2")]
  forger = Client("198.51.100.2")
  latecomer = Client("198.51.100.3")

  // One shares its address with a sensor that gets a session, and the other with one that doesn't.
  thieves = [Client("192.0.2.1"), Client("198.51.100.3")]

  sim.always(only_echoers_have_sessions, () => with_server(() => {
    _ = tasks.sleep(1900ms)  // The secret changes during the handshakes.
    fake_net.Network.set_faults(unreliable_network)

    simulate(() => {
      _ = tasks.all(
        () => tasks.map_index(2, i => honest[i].try_noted_handshake()),
        () => tasks.map_index(2, i => thieves[i].replay_overheard_cookies()),
        () => forger.flood(),
        () => latecomer.echo_too_late(),
      )
    })

    // Once the network is well, each honest sensor gets in, and has only ever seen one id.
    fake_net.Network.set_faults(fake_net.no_faults)
    for _ in 0..3 { _ = tasks.map_index(2, i => honest[i].try_noted_handshake()) }
    expect session_owners() == Set.of([honest[0].endpoint, honest[1].endpoint])
    expect Honest.welcomes.size == 2
    expect Set.of(Honest.welcomes.map(((sensor, _)) => sensor)) == session_owners()
  }))
}

const one_per_network = Config { ..config, limits: Limits { ..config.limits, max_per_network: 1 } }

test "on an IPv6 socket, each IPv4 address and each /64 has a quota of its own"
    with SharedGateway = Gateway.new(one_per_network, Clock.monotonic()) {
  addresses = [
    ("192.0.2.1", true),
    ("192.0.2.1", false),
    ("192.0.2.2", true),
    ("::1", true),  // It has the same first 64 bits as an IPv4-mapped address.
    ("2001:db8::1", true),
    ("2001:db8::2", false),
    ("2001:db8:0:1::1", true),
    ("2001:db9::1", true),
  ]

  with_server("::", () => {
    for (address, gets_in) in addresses {
      client = Client(address)
      client.try_noted_handshake()
      expect session_owners().has(client.endpoint) == gets_in
      expect Honest.welcomes.any(((sensor, _)) => sensor == client.endpoint) == gets_in
    }
  })
}

test "a reply that can't be sent is counted, and the server carries on" {
  client = Client("192.0.2.1")
  with_server(() => {
    Udp.reply.answer_next(each(:refused, :timed_out))
    client.send(first_hello())
    expect client.receive().is_empty() and SharedGateway.counts.replies_unsent == 1
    client.try_noted_handshake()
    expect session_owners() == Set.of([client.endpoint])
  })
}

// Returns a socket at which `packet` is waiting, from a sender whose address and port are all
// zeros. The simulated network has no port 0, but the runtime reports a Unix socket's senders the
// same way.
fn socket_with_datagram_from_zeros(packet: [u8]) -> net.Socket {
  name = net.socket_at("@gateway")
  :ok(socket) = Datagrams.open(:local) else panic("the server has no socket")
  :ok(forger) = Datagrams.open(:local) else panic("the forger has no socket")
  expect Datagrams.bind(socket, name, 0) is :done
  expect Datagrams.send_path(forger, name, packet) is :sent
  socket
}

test "a datagram that's forged to come from [::]:0 is counted, and the server carries on"
    with Datagrams = fake_net.FakeDatagrams {} {
  client = Client("192.0.2.1")
  with_server(() => client.try_noted_handshake())
  earlier = copy SharedGateway.counts

  var buffer = List<u8>()
  for packet in [concat(["junk"]), first_hello(), Honest.overheard[0]] {
    expect answer_next_datagram(socket_with_datagram_from_zeros(packet), edit buffer)
  }

  counts = SharedGateway.counts
  expect counts.rejected(:malformed) == 1 and counts.rejected(:wrong_tag) == 1
  expect counts.cookies_issued == earlier.cookies_issued + 1 and counts.replies_unsent == 1
  expect session_owners() == Set.of([client.endpoint])
}

test "a socket that fails ends the server" {
  Udp.receive.answer_next(:closed)
  expect run_on(listen()) == :socket_failed
}

test "a reply that's stuck doesn't hold up the next sensor" {
  stuck = Client("192.0.2.1")
  next = Client("192.0.2.2")
  with_server(() => simulate(replay: "lost_request(Udp.reply, 1)", () => {
    stuck.send(first_hello())
    next.try_noted_handshake()
    expect session_owners() == Set.of([next.endpoint])
  }))
}

// What has reached the output's reader, and the highest ack that each session's sensor has seen.
type Screen { bytes: List<u8> = [], writes: Int = 0, acks: Map<Text, u64> = Map() }

fn Screen.show(edit self, bytes: [u8]) { @bytes.extend(bytes) }

fn Screen.count_write(edit self) -> Int {
  @writes += 1
  @writes
}

fn Screen.note_ack(edit self, ack: [u8]) {
  edit highest = @acks.get_or_insert(codec.hex(ack[4..20]), 0)
  highest = max(highest, ack.be64(20) else panic("not an ack"))
}

shared port Reader = Screen { show, count_write, note_ack }

// Of every three lines, it takes one in two parts, one at once, and has no room for one.
data SlowOutput {}

SlowOutput is system.Stdout {
  forward write, flush

  fn write_unbuffered(self, data: [u8], _more_ms: Int) -> Stdout.write_unbuffered {
    match Reader.count_write() % 3 {
      0 => return :canceled
      1 => {
        Reader.show(data[..10])
        _ = tasks.uncanceled(forever, () => tasks.sleep(300ms))
        Reader.show(data[10..])
      }
      else => Reader.show(data)
    }

    :done
  }
}

data Written is json.Json { session: Text, number: u64, data: Text }

// Each sensor's reading n has the data n.
fn lines_are_in_order_and_cover_the_acks() -> Bool {
  var last = Map<Text, u64>()
  bytes = Reader.bytes
  for line in bytes[..bytes.find_last('\n') else 0].split('\n') {
    if line.is_empty() { continue }
    written = json.try_decode<Written>(line.utf8_lossy()) else return false
    expected = (last.get(written.session) else 0) + 1
    if written.number != expected or written.data != codec.hex("{expected}") { return false }
    last[written.session] = expected
  }

  Reader.acks.all((session, number) => number <= (last.get(session) else 0))
}

// Sends readings 1 to `last`, and goes on from each ack, until they're delivered or it runs out of
// tries. Returns the highest ack.
fn Client.deliver(self, welcome: [u8], last: u64, tries: Int) -> u64 {
  var acked = u64(0)
  for _ in 0..tries {
    if acked == last { break }
    @send(reading(welcome, acked + 1, "{acked + 1}"))
    reply = @receive()
    number = reply.be64(20) else continue
    expect reply == ack(welcome, number)
    Reader.note_ack(reply)
    if number <= acked { _ = tasks.sleep(100ms) }
    acked = max(acked, number)
  }

  acked
}

test "whatever fails, the lines are whole and in order, and no ack is ahead of them"
    with Stdout = SlowOutput {} {
  sensors = [Client("192.0.2.1"), Client("192.0.2.2")]
  thief = Client("192.0.2.1")
  sim.always(lines_are_in_order_and_cover_the_acks, () => with_server(() => {
    welcomes = sensors.map(sensor => sensor.fetch_welcome())
    expect is_welcome(thief.fetch_welcome())
    fake_net.Network.set_faults(unreliable_network)

    simulate(() => {
      _ = tasks.all(
        () => tasks.map_index(2, i => sensors[i].deliver(welcomes[i], last: 2, tries: 4)),
        () => for number in u64(1)..=2 {
          thief.send(reading(welcomes[0], number, "stolen"))
          expect thief.receive().is_empty()
        },
      )
    })

    // An output that fails ends the server, with a last report.
    if Stdout.write_unbuffered returned :failed(_) {
      expect SharedGateway.reported.readings_delivered == Reader.bytes.count(byte => byte == '\n')
      expect SharedGateway.reported.sessions_created == 3
      return
    }

    // Otherwise, once the network is well, the rest arrive.
    fake_net.Network.set_faults(fake_net.no_faults)
    sim.set_max_delay(0ms)
    expect tasks.map_index(2, i => sensors[i].deliver(welcomes[i], last: 3, tries: 50)) == [3, 3]
    expect Reader.bytes.count(byte => byte == '\n') == 6
    expect SharedGateway.counts.readings_delivered == 6
  }))
}

test "while a line is stuck, everyone is answered, and it's delivered once it's whole"
    with Stdout = SlowOutput {} {
  sim.set_max_delay(0ms)
  ann = Client("192.0.2.1")
  bo = Client("192.0.2.2")
  with_server(() => {
    ann_welcome = ann.fetch_welcome()
    for data in ["1", "something else"] {
      ann.send(reading(ann_welcome, 1, data))
      expect ann.receive() == ack(ann_welcome, 0)
    }

    bo_welcome = bo.fetch_welcome()
    bo.send(reading(bo_welcome, 1, "1"))
    expect bo.receive() == ack(bo_welcome, 0) and Reader.bytes.size == 10

    _ = tasks.sleep(1s)
    ann.send(reading(ann_welcome, 0, ""))
    expect ann.receive() == ack(ann_welcome, 1)
  })

  expect json.decode<Written>(Reader.bytes).data == "31"
  expect SharedGateway.counts.readings_delivered == 1
    and SharedGateway.counts.readings_deferred == 2
}

test "a server that's told to stop finishes the line that it has begun"
    with Stdout = SlowOutput {} {
  sim.set_max_delay(0ms)
  ann = Client("192.0.2.1")
  with_server(() => {
    ann.send(reading(ann.fetch_welcome(), 1, "1"))
    expect not ann.receive().is_empty() and Reader.bytes.size == 10
  })

  expect Reader.bytes.ends_with("}\n") and SharedGateway.reported.readings_delivered == 1
}

test "a line that's stuck is still finished and counted if its sensor says goodbye"
    with Stdout = SlowOutput {} {
  sim.set_max_delay(0ms)
  ann = Client("192.0.2.1")
  with_server(() => {
    welcome = ann.fetch_welcome()
    ann.send(reading(welcome, 1, "1"))
    expect ann.receive() == ack(welcome, 0)
    ann.send(goodbye(welcome))
    expect ann.receive().is_empty() and session_owners().is_empty() and Reader.bytes.size == 10
    expect ann.receive().is_empty() and session_owners().is_empty()
  })

  expect json.decode<Written>(Reader.bytes).data == "31"
  expect SharedGateway.reported.readings_delivered == 1 and SharedGateway.reported.goodbyes == 1
}

test "a line for a distant TCP reader that has stopped sending only counts once it's confirmed"
    with Sockets = fake_net.FakeSockets {} {
  sim.set_max_delay(0ms)
  listener = net.listen("127.0.0.1", 9001)
  connection = net.connect("127.0.0.1", 9001)
  :ok(reader) = Net.accept(listener) else panic("there's no connection")
  Net.shutdown(reader)
  ann = Client("192.0.2.1")
  bo = Client("192.0.2.2")
  has_closed = each(false, true)
  with_server(tcp_output: connection.id(), () => {
    welcome = ann.fetch_welcome()
    for _ in 0..200 { Net.unacked_bytes.answer_next(135) }  // That lasts for about 100 ms.
    ann.send(reading(welcome, 1, "1"))
    expect ann.receive() == ack(welcome, 0) and is_welcome(bo.fetch_welcome())
    if has_closed { Sockets.peer_address.answer_next(none) }

    _ = tasks.sleep(1s)
    ann.send(reading(welcome, 0, ""))
    expect ann.receive() == if has_closed { [] } else { ack(welcome, 1) }
  })

  expect SharedGateway.reported.readings_delivered == if has_closed { 0 } else { 1 }
  expect Stdout.out.count(byte => byte == '\n') == 1
}

// Three sensors have each echoed one cookie, and `stayer` never says goodbye.
fn no_session_is_stolen_or_doubled(stayer: Endpoint) -> Bool {
  session_owners().has(stayer) and SharedGateway.counts.sessions_created == 3
}

test "however goodbyes and replays cross, no session is doubled, and none ends but its sender's" {
  stayer = Client("192.0.2.1")
  leavers = [Client("192.0.2.1"), Client("192.0.2.2")]
  with_server(() => {
    kept = stayer.fetch_welcome()
    echoes = leavers.map(leaver => {
      leaver.send(first_hello())
      second_hello(leaver.receive())
    })

    welcomes = tasks.map_index(2, i => {
      leavers[i].send(echoes[i])
      leavers[i].receive()
    })

    fake_net.Network.set_faults(unreliable_network)

    sim.always(
      () => no_session_is_stolen_or_doubled(stayer.endpoint),
      () => simulate(() => {
        _ = tasks.all(
          () => tasks.map_index(2, i => {
            for packet in [goodbye(kept), goodbye(welcomes[i]), echoes[i], goodbye(welcomes[i])] {
              leavers[i].send(packet)
              reply = leavers[i].receive()
              expect reply.is_empty() or reply == welcomes[i]
            }
          }),
          () => for welcome in welcomes {
            stayer.send(goodbye(welcome))
            expect stayer.receive().is_empty()
          },
        )
      }),
    )

    // Once the network is well and the cookies have expired, nothing is left of those who leave.
    fake_net.Network.set_faults(fake_net.no_faults)
    _ = tasks.sleep(2s)
    for i in 0..2 { leavers[i].send(goodbye(welcomes[i])) }
    _ = tasks.sleep(1s)
    expect session_owners() == Set.of([stayer.endpoint]) and SharedGateway.sessions.ended.is_empty()
  })
}
