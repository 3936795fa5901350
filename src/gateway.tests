// Compares the gateway with a model that's written from the rules. The model has no secret: it
// simply remembers every cookie that was handed out.
import ./sensor { ack, first_hello, goodbye, is_cookie, is_welcome, reading, second_hello }

// Ann, Bo and Cy share an address.
table Who | address: u32 | port: u16 {
  ann     | 1            | 1000
  bo      | 1            | 1001
  cy      | 1            | 1002
  di      | 2            | 1000
  ed      | 3            | 1000
}

fn Who.sender(self) -> Sender { Sender { address: :v4(@address), port: @port } }

// Returns the reply to a datagram whose line isn't due.
fn Gateway.exchange(edit self, sender: Sender, packet: [u8], now: MonotonicTime) -> List<u8>? {
  :reply(bytes) = try @answer(sender, packet, now) else panic("a line is due")
  bytes
}

type Age = Int where 0 <= it < 4  // 0 is the latest cookie that anyone was given.
type Position = Int where 0 <= it < 16
type Seconds = Int where 0 <= it <= 25

// A reading's number, beside the last that was delivered for its sender.
type Numbered = zero | same | next | skipping | highest

// What the output does with a line.
type Room = plenty | full | partial

type Step =
  | hello(Who)
  | handshake(Who)
  | replay(Age)
  | steal(Age, thief: Who)
  | damage(Age, Position)
  | junk(Who, List<u8>)
  | wait(Seconds)
  | report(Who, Numbered, data: List<u8>, Room)
  | report_with_id(Who, Age, Room)  // 0 is the latest id that anyone was given.
  | finish_line
  | leave(Who)
  | leave_with_id(Who, Age)

data GivenCookie { owner: Who, bucket: Int, echo: List<u8> }

data ModelSession {
  owner: Who,
  welcome: List<u8>,
  last_seen: Int,
  cookie_buckets: List<Int>,
  delivered: u64 = 0,
}

type Trial {
  gateway: Gateway,
  started: MonotonicTime,
  seconds: Int = 0,
  given: List<GivenCookie> = [],
  sessions: List<ModelSession> = [],
  departed: List<ModelSession> = [],  // those that said goodbye, however long ago
  welcomes: Set<List<u8>> = Set(),
  accepted: Set<List<u8>> = Set(),  // the second hellos that have been welcomed
  stuck: List<u8>? = none,          // the welcome of the session whose line is partly written
  tally: Map<Text, Int> = Map(),
}

const config = Config {
  bucket_length: 10s,
  buckets_per_secret: 2,
  limits: Limits { idle_buckets: 2, max_sessions: 3, max_per_network: 2, max_ended: 2 },
}

fn Trial.bucket(self) -> Int { @seconds / 10 }

fn Trial.expire(edit self) {
  bucket = @bucket()
  @sessions.retain(session => bucket - session.last_seen <= 2)
}

fn Trial.send(edit self, who: Who, packet: [u8]) -> List<u8>? {
  @expire()
  @gateway.exchange(who.sender(), packet, @started + 1s * @seconds)
}

fn Trial.hello(edit self, who: Who) -> List<u8> {
  cookie = @send(who, first_hello()) else panic("a first hello is always answered")
  expect is_cookie(cookie)
  echo = second_hello(cookie)
  @given.push(GivenCookie { owner: who, bucket: @bucket(), echo })
  echo
}

fn Trial.echo(edit self, who: Who, echo: [u8]) {
  reply = @send(who, echo)
  bucket = @bucket()
  given = copy @given.first_where(
    it => it.owner == who and it.echo == echo and bucket - it.bucket <= 1
  ) else {
    expect reply is none
    return
  }

  // Whatever has happened since, a cookie that was accepted never gets a session that's new.
  if reply is some(welcome) {
    expect @welcomes.has(welcome) or not @accepted.has(echo)
    @accepted.add(echo)
  }

  neighbors = @sessions.count(session => session.owner.address == who.address)
  if @sessions.find_where(session => session.owner == who) is some(at) {
    expect reply == @sessions[at].welcome
    @sessions[at].last_seen = bucket
    @sessions[at].cookie_buckets.push(given.bucket)
  } else if @sessions.size == 3 or neighbors == 2 {
    expect reply is none
  } else if @departed.find_last_where(session => session.owner == who) is some(at)
      and @departed[at].cookie_buckets.any(used => used >= given.bucket) {
    session = @departed.remove(at)
    expect reply == session.welcome
    @sessions.push(ModelSession { ..session, last_seen: bucket })
  } else {
    welcome = reply else panic("a valid cookie got no reply")
    expect is_welcome(welcome) and not @welcomes.has(welcome)
    @welcomes.add(welcome)
    @sessions.push(ModelSession {
      owner: who,
      welcome,
      last_seen: bucket,
      cookie_buckets: [given.bucket],
    })
  }
}

fn ModelSession.has_valid_cookie(self, bucket: Int) -> Bool {
  @cookie_buckets.any(used => bucket - used <= 1)
}

// How many sensors have said goodbye, and could still come back with a cookie that they've used.
fn Trial.count_remembered(self) -> Int {
  Who.all.count(who => {
    not @sessions.any(session => session.owner == who)
      and @departed.any(session => session.owner == who and session.has_valid_cookie(@bucket()))
  })
}

fn Trial.leave(edit self, who: Who, welcome: [u8]) {
  @expire()
  answer = @gateway.answer(who.sender(), goodbye(welcome), @started + 1s * @seconds)
  found = @sessions.find_where(session => session.owner == who)
  if found is some(at) and @sessions[at].welcome == welcome {
    if @sessions[at].has_valid_cookie(@bucket()) and @count_remembered() == 2 {
      expect answer is none
      @tally.increment("too_many_ended")
      return
    }

    expect answer is some(:no_reply)
    @departed.push(@sessions.remove(at))
    @tally.increment("goodbye")
  } else {
    expect answer is none
    @tally.increment(if found is none { "no_session" } else { "wrong_id" })
  }
}

// Sends a reading, and plays the output's part. Returns the ack, and the line that fell due.
fn Trial.send_reading(edit self, who: Who, packet: [u8], room: Room) -> (List<u8>?, Delivery?) {
  answer = @gateway.answer(who.sender(), packet, @started + 1s * @seconds)
  due = @gateway.begin_line()
  if due is not none and room != :partial {
    @gateway.end_line(if room == :plenty { :written } else { :no_room })
  }

  match answer {
    none => (none, due)
    some(:no_reply) => panic("a reading was taken for a goodbye")
    some(:reply(bytes)) => (bytes, due)
    some(:ack_later(id)) => (@gateway.ack(who.sender(), id), due)
  }
}

fn Trial.report(edit self, who: Who, welcome: [u8], numbered: Numbered, data: [u8], room: Room) {
  @expire()
  found = @sessions.find_where(session => session.owner == who)
  last = if found is some(at) { @sessions[at].delivered } else { 0 }
  number: u64 = match numbered {
    :zero => 0
    :same => last
    :next => last + 1
    :skipping => last + 2
    :highest => u64.max_value()
  }

  (reply, due) = @send_reading(who, reading(welcome, number, data), room)
  if data.size > 1024
      or found is none
      or @sessions.all(it => it.owner != who or it.welcome != welcome) {
    if data.size <= 1024 {
      @tally.increment(if found is none { "no_session" } else { "wrong_id" })
    }

    expect reply is none and due is none
    return
  }

  at = found else panic("it was found")
  @sessions[at].last_seen = @bucket()
  is_due = not data.is_empty() and numbered == :next and @stuck is none
  expect (due is not none) == is_due
  if due is some(line) {
    expect line.sender == who.sender() and line.number == number and line.data == data
    expect line.session.high == welcome.be64(4) and line.session.low == welcome.be64(12)
  }

  if data.is_empty() {
    @tally.increment("check_in")
  } else if numbered is :zero | :same {
    @tally.increment("repeated")
  } else if numbered is :skipping | :highest {
    @tally.increment("early")
  } else if not is_due or room == :full {
    @tally.increment("deferred")
  } else if room == :partial {
    @stuck = copy welcome
  } else {
    @note_delivery(welcome)
  }

  expect reply == ack(welcome, @sessions[at].delivered)
}

fn Trial.note_delivery(edit self, welcome: [u8]) {
  @tally.increment("delivered")
  for edit session in @sessions {
    if session.welcome == welcome { session.delivered += 1 }
  }

  for edit session in @departed {
    if session.welcome == welcome { session.delivered += 1 }
  }
}

fn Trial.cookie(self, age: Age) -> GivenCookie? { copy try @given.get(@given.size - 1 - age) }

fn Trial.take_step(edit self, step: Step) {
  match step {
    :hello(who) => _ = @hello(who)
    :handshake(who) => @echo(who, @hello(who))
    :replay(age) => if @cookie(age) is some(given) { @echo(given.owner, given.echo) }
    :steal(age, thief) => if @cookie(age) is some(given) { @echo(thief, given.echo) }
    :damage(age, position) => {
      given = @cookie(age) else return
      var echo = copy given.echo
      echo[4 + position] ^= 1
      @echo(given.owner, echo)
    }
    :junk(who, packet) => {
      is_first_hello = packet.size == 20 and packet[..4] == first_hello()[..4]
      if is_first_hello {
        _ = @hello(who)
      } else if packet.size >= 28 and packet.starts_with(['S', 'G', 1, 5]) {
        @report(who, packet[..20], :next, packet[28..], :plenty)
      } else if packet.size == 20 and packet.starts_with(['S', 'G', 1, 7]) {
        @leave(who, packet)
      } else {
        @echo(who, packet)
      }
    }
    :wait(seconds) => @seconds += seconds
    :report(who, numbered, data, room) => {
      if not @sessions.any(session => session.owner == who) { @echo(who, @hello(who)) }
      own = copy @sessions.first_where(session => session.owner == who) else return
      @report(who, own.welcome, numbered, data, room)
    }
    :report_with_id(who, age, room) => {
      welcomes = @welcomes.keys()
      @report(who, welcomes.get(welcomes.size - 1 - age) else return, :next, "x", room)
    }
    :finish_line => {
      welcome = @stuck.take() else return
      @gateway.end_line(:written)
      @note_delivery(welcome)
    }
    :leave(who) => {
      if not @sessions.any(session => session.owner == who) { @echo(who, @hello(who)) }
      own = copy @sessions.first_where(session => session.owner == who) else return
      @leave(who, own.welcome)
    }
    :leave_with_id(who, age) => {
      welcomes = @welcomes.keys()
      @leave(who, welcomes.get(welcomes.size - 1 - age) else return)
    }
  }
}

test "the gateway agrees with a model that remembers every cookie" (steps: List<Step>) {
  started = Clock.monotonic()
  var trial = Trial { gateway: Gateway.new(config, started), started }
  for step in steps {
    trial.take_step(step)
    expect Set.of(trial.gateway.sessions.live.keys())
      == Set.of(trial.sessions.map(session => session.owner.sender()))
    expect trial.gateway.sessions.ended.size <= 2
    expect trial.gateway.counts.cookies_issued == trial.given.size
    expect trial.gateway.counts.sessions_created == trial.welcomes.size
    for session in trial.sessions {
      expect trial.gateway.sessions.live.get(session.owner.sender()) is some(live)
        and live.last_delivered == session.delivered
        and live.last_seen == session.last_seen
    }

    counts = trial.gateway.counts
    for (name, count) in [
      ("check_in", counts.check_ins),
      ("repeated", counts.readings_repeated),
      ("early", counts.readings_early),
      ("deferred", counts.readings_deferred),
      ("delivered", counts.readings_delivered),
      ("goodbye", counts.goodbyes),
      ("no_session", counts.rejected(:no_session)),
      ("wrong_id", counts.rejected(:wrong_id)),
      ("too_many_ended", counts.rejected(:too_many_ended)),
    ] {
      expect count == (trial.tally.get(name) else 0)
    }
  }
}

test "a line that outlasts its session counts for nothing in the sensor's next one" {
  started = Clock.monotonic()
  var trial = Trial { gateway: Gateway.new(config, started), started }
  steps: List<Step> = [
    :report(:ann, :next, ['a'], :partial),
    :wait(20),
    :wait(20),
    :handshake(:ann),
    :finish_line,
    :report(:ann, :next, ['b'], :plenty),
  ]
  for step in steps { trial.take_step(step) }
  expect trial.gateway.counts.sessions_created == 2 and trial.gateway.counts.readings_delivered == 2
  expect trial.gateway.sessions.live.get(Who.ann.sender())?.last_delivered == 1
}

test "a line that's stuck at a goodbye is finished and counted, and is never written again" {
  started = Clock.monotonic()
  var trial = Trial { gateway: Gateway.new(config, started), started }
  trial.take_step(:report(:ann, :next, ['a'], :partial))
  trial.take_step(:leave(:ann))
  steps: List<Step> = [:finish_line, :replay(0)]
  for step in if each(false, true) { steps.reversed() } else { steps } { trial.take_step(step) }
  expect trial.gateway.counts.sessions_created == 1 and trial.gateway.counts.readings_delivered == 1
  expect trial.gateway.sessions.live.get(Who.ann.sender())?.last_delivered == 1
}

// Returns the goodbye of the session that the handshake opens.
fn Gateway.shake_hands(edit self, sender: Sender, now: MonotonicTime) -> List<u8> {
  cookie = @exchange(sender, first_hello(), now) else panic("a first hello is always answered")
  goodbye(@exchange(sender, second_hello(cookie), now) else panic("it wasn't welcomed"))
}

test "with no room for another ended session, a goodbye works once its cookies have expired" {
  started = Clock.monotonic()
  limits = Limits { idle_buckets: 20, max_sessions: 100, max_per_network: 100, max_ended: 10_000 }
  var gateway = Gateway.new(Config { ..config, bucket_length: 2s, limits }, started)
  ann_goodbye = gateway.shake_hands(Who.ann.sender(), started)
  for port in u16(1)..=10_000 {
    other = Sender { address: :v4(9), port }
    other_goodbye = gateway.shake_hands(other, started + 4s)
    expect gateway.answer(other, other_goodbye, started + 4s) is some(:no_reply)
  }

  expect gateway.answer(Who.ann.sender(), ann_goodbye, started + 6s) is some(:no_reply)
  bo_goodbye = gateway.shake_hands(Who.bo.sender(), started + 6s)
  expect gateway.answer(Who.bo.sender(), bo_goodbye, started + 8s - 1us) is none
  expect gateway.answer(Who.bo.sender(), bo_goodbye, started + 8s) is some(:no_reply)
  expect gateway.counts.rejected(:too_many_ended) == 1 and gateway.sessions.live.is_empty()
}

test "a cookie expires exactly as the second bucket after its own begins" {
  started = Clock.monotonic()
  var gateway = Gateway.new(config, started)
  cookie = gateway.exchange(Who.ann.sender(), first_hello(), started + each(10s, 20s - 1us))
  echo = second_hello(cookie else panic("a first hello is always answered"))
  expect gateway.exchange(Who.ann.sender(), echo, started + 30s - 1us) is not none
  expect gateway.exchange(Who.ann.sender(), echo, started + each(30s, 24h * 36_500)) is none
}

test "a cookie lasts at least one bucket's length and less than two, whenever it's issued" (
  extra_micros: u32,
  issued_micros: u32,
) {
  length = 1s + 1us * extra_micros
  started = Clock.monotonic()
  issued = started + 1us * issued_micros
  var gateway = Gateway.new(Config { ..config, bucket_length: length }, started)
  cookie = gateway.exchange(Who.ann.sender(), first_hello(), issued)
  echo = second_hello(cookie else panic("a first hello is always answered"))
  expect gateway.exchange(Who.ann.sender(), echo, issued + length) is not none
  expect gateway.exchange(Who.ann.sender(), echo, issued + length * 2) is none

  // A stale reading of the clock doesn't bring it back.
  expect gateway.exchange(Who.ann.sender(), echo, each(issued, started - 1h)) is none
}

test "the timer is set for the first instant of the next bucket" (elapsed_micros: u32) {
  started = Clock.monotonic()
  gateway = Gateway.new(config, started)
  now = started + 1us * elapsed_micros
  next = gateway.next_bucket_at(now)
  expect gateway.bucket_at(next - 1us) == gateway.bucket_at(now)
  expect gateway.bucket_at(next) == gateway.bucket_at(now) + 1
}
