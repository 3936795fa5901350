// Compares the gateway with a model that's written from the rules. The model has no secret: it
// simply remembers every cookie that was handed out.
import ./sensor { first_hello, is_cookie, is_welcome, second_hello }

// Ann, Bo and Cy share an address.
table Who | address: u32 | port: u16 {
  ann     | 1            | 1000
  bo      | 1            | 1001
  cy      | 1            | 1002
  di      | 2            | 1000
  ed      | 3            | 1000
}

fn Who.sender(self) -> Sender { Sender { address: :v4(@address), port: @port } }

// Returns the reply to a datagram whose line isn't due.
fn Gateway.exchange(edit self, sender: Sender, packet: [u8], now: MonotonicTime) -> List<u8>? {
  :reply(bytes) = try @answer(sender, packet, now) else panic("a line is due")
  bytes
}

type Age = Int where 0 <= it < 4  // 0 is the latest cookie that anyone was given.
type Position = Int where 0 <= it < 16
type Seconds = Int where 0 <= it <= 25

type Step =
  | hello(Who)
  | handshake(Who)
  | replay(Age)
  | steal(Age, thief: Who)
  | damage(Age, Position)
  | junk(Who, List<u8>)
  | wait(Seconds)

data GivenCookie { owner: Who, bucket: Int, echo: List<u8> }
data ModelSession { owner: Who, welcome: List<u8>, last_seen: Int }

type Trial {
  gateway: Gateway,
  started: MonotonicTime,
  seconds: Int = 0,
  given: List<GivenCookie> = [],
  sessions: List<ModelSession> = [],
  welcomes: Set<List<u8>> = Set(),
}

const config = Config {
  bucket_length: 10s,
  buckets_per_secret: 2,
  limits: Limits { idle_buckets: 2, max_sessions: 3, max_per_network: 2 },
}

fn Trial.bucket(self) -> Int { @seconds / 10 }

fn Trial.send(edit self, who: Who, packet: [u8]) -> List<u8>? {
  bucket = @bucket()
  @sessions.retain(session => bucket - session.last_seen <= 2)
  @gateway.exchange(who.sender(), packet, @started + 1s * @seconds)
}

fn Trial.hello(edit self, who: Who) -> List<u8> {
  cookie = @send(who, first_hello()) else panic("a first hello is always answered")
  expect is_cookie(cookie)
  echo = second_hello(cookie)
  @given.push(GivenCookie { owner: who, bucket: @bucket(), echo })
  echo
}

fn Trial.echo(edit self, who: Who, echo: [u8]) {
  reply = @send(who, echo)
  bucket = @bucket()
  is_valid = @given.any(it => it.owner == who and it.echo == echo and bucket - it.bucket <= 1)
  neighbors = @sessions.count(session => session.owner.address == who.address)
  if is_valid and @sessions.find_where(session => session.owner == who) is some(at) {
    expect reply == @sessions[at].welcome
    @sessions[at].last_seen = bucket
  } else if is_valid and @sessions.size < 3 and neighbors < 2 {
    welcome = reply else panic("a valid cookie got no reply")
    expect is_welcome(welcome) and not @welcomes.has(welcome)
    @welcomes.add(welcome)
    @sessions.push(ModelSession { owner: who, welcome, last_seen: bucket })
  } else {
    expect reply is none
  }
}

fn Trial.cookie(self, age: Age) -> GivenCookie? { copy try @given.get(@given.size - 1 - age) }

fn Trial.take_step(edit self, step: Step) {
  match step {
    :hello(who) => _ = @hello(who)
    :handshake(who) => @echo(who, @hello(who))
    :replay(age) => if @cookie(age) is some(given) { @echo(given.owner, given.echo) }
    :steal(age, thief) => if @cookie(age) is some(given) { @echo(thief, given.echo) }
    :damage(age, position) => {
      given = @cookie(age) else return
      var echo = copy given.echo
      echo[4 + position] ^= 1
      @echo(given.owner, echo)
    }
    :junk(who, packet) => {
      is_first_hello = packet.size == 20 and packet[..4] == first_hello()[..4]
      if is_first_hello { _ = @hello(who) } else { @echo(who, packet) }
    }
    :wait(seconds) => @seconds += seconds
  }
}

test "the gateway agrees with a model that remembers every cookie" (steps: List<Step>) {
  started = Clock.monotonic()
  var trial = Trial { gateway: Gateway.new(config, started), started }
  for step in steps {
    trial.take_step(step)
    expect Set.of(trial.gateway.sessions.live.keys())
      == Set.of(trial.sessions.map(session => session.owner.sender()))
    expect trial.gateway.counts.cookies_issued == trial.given.size
    expect trial.gateway.counts.sessions_created == trial.welcomes.size
  }
}

test "a cookie expires exactly as the second bucket after its own begins" {
  started = Clock.monotonic()
  var gateway = Gateway.new(config, started)
  cookie = gateway.exchange(Who.ann.sender(), first_hello(), started + each(10s, 20s - 1us))
  echo = second_hello(cookie else panic("a first hello is always answered"))
  expect gateway.exchange(Who.ann.sender(), echo, started + 30s - 1us) is not none
  expect gateway.exchange(Who.ann.sender(), echo, started + each(30s, 24h * 36_500)) is none
}

test "a cookie lasts at least one bucket's length and less than two, whenever it's issued" (
  extra_micros: u32,
  issued_micros: u32,
) {
  length = 1s + 1us * extra_micros
  started = Clock.monotonic()
  issued = started + 1us * issued_micros
  var gateway = Gateway.new(Config { ..config, bucket_length: length }, started)
  cookie = gateway.exchange(Who.ann.sender(), first_hello(), issued)
  echo = second_hello(cookie else panic("a first hello is always answered"))
  expect gateway.exchange(Who.ann.sender(), echo, issued + length) is not none
  expect gateway.exchange(Who.ann.sender(), echo, issued + length * 2) is none

  // A stale reading of the clock doesn't bring it back.
  expect gateway.exchange(Who.ann.sender(), echo, each(issued, started - 1h)) is none
}

test "the timer is set for the first instant of the next bucket" (elapsed_micros: u32) {
  started = Clock.monotonic()
  gateway = Gateway.new(config, started)
  now = started + 1us * elapsed_micros
  next = gateway.next_bucket_at(now)
  expect gateway.bucket_at(next - 1us) == gateway.bucket_at(now)
  expect gateway.bucket_at(next) == gateway.bucket_at(now) + 1
}
