// Compares the gateway with a model that's written from the rules. The model has no secret: it
// simply remembers every cookie that was handed out.
import ./sensor { ack, first_hello, goodbye, is_cookie, is_welcome, reading, second_hello }

// The limits are so small that a few steps reach each of them.
const bucket_seconds = 10
const idle_buckets = 2
const max_sessions = 3
const max_per_network = 2
const max_ended = 2

const config = Config {
  bucket_length: 1s * bucket_seconds,
  buckets_per_secret: 2,
  limits: Limits { idle_buckets, max_sessions, max_per_network, max_ended },
}

const max_data_size = 1024

// Ann, Bo and Cy share an address.
table Who | address: u32 | port: u16 {
  ann     | 1            | 1000
  bo      | 1            | 1001
  cy      | 1            | 1002
  di      | 2            | 1000
  ed      | 3            | 1000
}

fn Who.sender(self) -> Sender { Sender { address: :v4(@address), port: @port } }

// Returns the reply to a datagram that's either answered at once or rejected.
fn Gateway.exchange(edit self, sender: Sender, packet: [u8], now: MonotonicTime) -> List<u8>? {
  :reply(bytes) = try @answer(sender, packet, now) else panic("it was accepted with no reply")
  bytes
}

type Age = Int where 0 <= it < 4  // 0 is the latest cookie that anyone was given.
type Position = Int where 0 <= it < 16
type Seconds = Int where 0 <= it <= 25

// A reading's number, beside the last that was delivered for its sender.
type Numbered = zero | same | next | skipping | highest

// What the output does with a line.
type Room = plenty | full | partial

type Step =
  | hello(Who)
  | handshake(Who)
  | replay(Age)
  | steal(Age, thief: Who)
  | damage(Age, Position)
  | junk(Who, List<u8>)
  | wait(Seconds)
  | send_reading(Who, Numbered, data: List<u8>, Room)
  | send_reading_with_id(Who, Age, Room)  // 0 is the latest id that anyone was given.
  | finish_line
  | say_goodbye(Who)
  | say_goodbye_with_id(Who, Age)

data GivenCookie { owner: Who, bucket: Int, echo: List<u8> }

data ModelSession {
  owner: Who,
  welcome: List<u8>,
  last_seen: Int,
  cookie_buckets: List<Int>,
  delivered: u64 = 0,
}

// The counts that the model keeps.
type Tallied =
  | check_in
  | repeated
  | early
  | deferred
  | delivered
  | goodbye
  | no_session
  | wrong_id
  | too_many_ended

// A gateway and its model, which take each step together.
type Trial {
  gateway: Gateway,
  started: MonotonicTime,
  seconds: Int = 0,
  given: List<GivenCookie> = [],
  sessions: List<ModelSession> = [],
  ended: List<ModelSession> = [],  // those that said goodbye, however long ago
  welcomes: Set<List<u8>> = Set(),
  accepted: Set<List<u8>> = Set(),  // the second hellos that have been welcomed
  stuck: List<u8>? = none,          // the welcome of the session whose line is partly written
  tally: Map<Tallied, Int> = Map(),
}

fn Trial.new() -> Trial {
  started = Clock.monotonic()
  Trial { gateway: Gateway.new(config, started), started }
}

fn Trial.now(self) -> MonotonicTime { @started + 1s * @seconds }

fn Trial.bucket(self) -> Int { @seconds / bucket_seconds }

fn Trial.find_session(self, who: Who) -> Int? {
  @sessions.find_where(session => session.owner == who)
}

// Finds the sender's live session, if this welcome has its id. Otherwise, tallies the rejection.
fn Trial.find_own_session(edit self, who: Who, welcome: [u8]) -> Int? {
  at = @find_session(who) else {
    @tally.increment(:no_session)
    return none
  }

  if @sessions[at].welcome == welcome { return at }
  @tally.increment(:wrong_id)
  none
}

fn is_unexpired(cookie_bucket: Int, bucket: Int) -> Bool { bucket - cookie_bucket <= 1 }

fn Trial.expire(edit self) {
  bucket = @bucket()
  @sessions.retain(session => bucket - session.last_seen <= idle_buckets)
}

fn Trial.send(edit self, who: Who, packet: [u8]) -> List<u8>? {
  @expire()
  @gateway.exchange(who.sender(), packet, @now())
}

fn Trial.hello(edit self, who: Who) -> List<u8> {
  cookie = @send(who, first_hello()) else panic("a first hello is always answered")
  expect is_cookie(cookie)
  echo = second_hello(cookie)
  @given.push(GivenCookie { owner: who, bucket: @bucket(), echo })
  echo
}

fn Trial.echo(edit self, who: Who, echo: [u8]) {
  reply = @send(who, echo)
  bucket = @bucket()
  given = copy @given.first_where(
    it => it.owner == who and it.echo == echo and is_unexpired(it.bucket, bucket)
  ) else {
    expect reply is none
    return
  }

  // Whatever has happened since, a cookie that was accepted never gets a session that's new.
  if reply is some(welcome) {
    expect @welcomes.has(welcome) or not @accepted.has(echo)
    @accepted.add(echo)
  }

  neighbors = @sessions.count(session => session.owner.address == who.address)
  if @find_session(who) is some(at) {
    expect reply == @sessions[at].welcome
    @sessions[at].last_seen = bucket
    @sessions[at].cookie_buckets.push(given.bucket)
  } else if @sessions.size == max_sessions or neighbors == max_per_network {
    expect reply is none
  } else if @ended.find_last_where(session => session.owner == who) is some(at)
      and @ended[at].cookie_buckets.any(used => used >= given.bucket) {
    session = @ended.remove(at)
    expect reply == session.welcome
    @sessions.push(ModelSession { ..session, last_seen: bucket })
  } else {
    welcome = reply else panic("a valid cookie got no reply")
    expect is_welcome(welcome) and not @welcomes.has(welcome)
    @welcomes.add(welcome)
    @sessions.push(ModelSession {
      owner: who,
      welcome,
      last_seen: bucket,
      cookie_buckets: [given.bucket],
    })
  }
}

fn ModelSession.has_valid_cookie(self, bucket: Int) -> Bool {
  @cookie_buckets.any(used => is_unexpired(used, bucket))
}

// How many sensors have said goodbye, and could still come back with a cookie that they've used.
fn Trial.count_remembered(self) -> Int {
  Who.all.count(who => {
    @find_session(who) is none
      and @ended.any(session => session.owner == who and session.has_valid_cookie(@bucket()))
  })
}

fn Trial.say_goodbye(edit self, who: Who, welcome: [u8]) {
  @expire()
  answer = @gateway.answer(who.sender(), goodbye(welcome), @now())
  at = @find_own_session(who, welcome) else {
    expect answer is none
    return
  }

  if @sessions[at].has_valid_cookie(@bucket()) and @count_remembered() == max_ended {
    expect answer is none
    @tally.increment(:too_many_ended)
  } else {
    expect answer is some(:goodbye_accepted)
    @ended.push(@sessions.remove(at))
    @tally.increment(:goodbye)
  }
}

// Gives the gateway a reading, and plays the output's part. Returns the ack, and the line that fell
// due.
fn Trial.answer_reading(edit self, who: Who, packet: [u8], room: Room) -> (List<u8>?, Delivery?) {
  answer = @gateway.answer(who.sender(), packet, @now())
  due = @gateway.begin_line()
  if due is not none and room != :partial {
    @gateway.end_line(if room == :plenty { :written } else { :no_room })
  }

  match answer {
    none => (none, due)
    some(:goodbye_accepted) => panic("a reading was taken for a goodbye")
    some(:reply(bytes)) => (bytes, due)
    some(:ack_later(id)) => (@gateway.ack(who.sender(), id), due)
  }
}

fn Trial.send_reading(
  edit self,
  who: Who,
  welcome: [u8],
  numbered: Numbered,
  data: [u8],
  room: Room,
) {
  @expire()
  last = if @find_session(who) is some(at) { @sessions[at].delivered } else { 0 }
  number: u64 = match numbered {
    :zero => 0
    :same => last
    :next => last + 1
    :skipping => last + 2
    :highest => u64.max_value()
  }

  (reply, due) = @answer_reading(who, reading(welcome, number, data), room)
  found = if data.size <= max_data_size { @find_own_session(who, welcome) } else { none }
  at = found else {
    expect reply is none and due is none
    return
  }

  @sessions[at].last_seen = @bucket()
  is_due = not data.is_empty() and numbered == :next and @stuck is none
  expect (due is not none) == is_due
  if due is some(line) {
    expect line.sender == who.sender() and line.number == number and line.data == data
    expect line.session.high == welcome.be64(4) and line.session.low == welcome.be64(12)
  }

  if data.is_empty() {
    @tally.increment(:check_in)
  } else if numbered is :zero | :same {
    @tally.increment(:repeated)
  } else if numbered is :skipping | :highest {
    @tally.increment(:early)
  } else if not is_due or room == :full {
    @tally.increment(:deferred)
  } else if room == :partial {
    @stuck = copy welcome
  } else {
    @note_delivery(welcome)
  }

  expect reply == ack(welcome, @sessions[at].delivered)
}

fn Trial.note_delivery(edit self, welcome: [u8]) {
  @tally.increment(:delivered)
  for edit session in @sessions {
    if session.welcome == welcome { session.delivered += 1 }
  }

  for edit session in @ended {
    if session.welcome == welcome { session.delivered += 1 }
  }
}

fn Trial.cookie(self, age: Age) -> GivenCookie? { copy try @given.get(@given.size - 1 - age) }

fn Trial.welcome(self, age: Age) -> List<u8>? {
  copy try @welcomes.keys().get(@welcomes.size - 1 - age)
}

// Returns the welcome of the sender's session. If it has none, it first tries a handshake.
fn Trial.own_welcome(edit self, who: Who) -> List<u8>? {
  if @find_session(who) is none { @echo(who, @hello(who)) }
  copy @sessions[try @find_session(who)].welcome
}

fn Trial.take_step(edit self, step: Step) {
  match step {
    :hello(who) => _ = @hello(who)
    :handshake(who) => @echo(who, @hello(who))
    :replay(age) => if @cookie(age) is some(given) { @echo(given.owner, given.echo) }
    :steal(age, thief) => if @cookie(age) is some(given) { @echo(thief, given.echo) }
    :damage(age, position) => {
      given = @cookie(age) else return
      var echo = copy given.echo
      echo[4 + position] ^= 1
      @echo(given.owner, echo)
    }
    :junk(who, packet) => {
      is_first_hello = packet.size == 20 and packet[..4] == first_hello()[..4]
      if is_first_hello {
        _ = @hello(who)
      } else if packet.size >= 28 and packet.starts_with(['S', 'G', 1, 5]) {
        @send_reading(who, packet[..20], :next, packet[28..], :plenty)
      } else if packet.size == 20 and packet.starts_with(['S', 'G', 1, 7]) {
        @say_goodbye(who, packet)
      } else {
        @echo(who, packet)
      }
    }
    :wait(seconds) => @seconds += seconds
    :send_reading(who, numbered, data, room) => if @own_welcome(who) is some(welcome) {
      @send_reading(who, welcome, numbered, data, room)
    }
    :send_reading_with_id(who, age, room) => if @welcome(age) is some(welcome) {
      @send_reading(who, welcome, :next, "x", room)
    }
    :finish_line => {
      welcome = @stuck.take() else return
      @gateway.end_line(:written)
      @note_delivery(welcome)
    }
    :say_goodbye(who) => if @own_welcome(who) is some(welcome) { @say_goodbye(who, welcome) }
    :say_goodbye_with_id(who, age) => if @welcome(age) is some(welcome) {
      @say_goodbye(who, welcome)
    }
  }
}

fn Trial.expect_same_sessions(self) {
  expect Set.of(@gateway.sessions.live.keys())
    == Set.of(@sessions.map(session => session.owner.sender()))
  expect @gateway.sessions.ended.size <= max_ended
  for session in @sessions {
    expect @gateway.sessions.live.get(session.owner.sender()) is some(live)
      and live.last_delivered == session.delivered
      and live.last_seen == session.last_seen
  }
}

fn Trial.expect_same_counts(self) {
  counts = @gateway.counts
  expect counts.cookies_issued == @given.size
  expect counts.sessions_created == @welcomes.size
  for tallied in Tallied.all {
    count = match tallied {
      :check_in => counts.check_ins
      :repeated => counts.readings_repeated
      :early => counts.readings_early
      :deferred => counts.readings_deferred
      :delivered => counts.readings_delivered
      :goodbye => counts.goodbyes
      :no_session => counts.rejected(:no_session)
      :wrong_id => counts.rejected(:wrong_id)
      :too_many_ended => counts.rejected(:too_many_ended)
    }

    expect count == (@tally.get(tallied) else 0)
  }
}

test "the gateway agrees with a model that remembers every cookie" (steps: List<Step>) {
  var trial = Trial.new()
  for step in steps {
    trial.take_step(step)
    trial.expect_same_sessions()
    trial.expect_same_counts()
  }
}

test "a line that outlasts its session counts for nothing in the sensor's next one" {
  var trial = Trial.new()
  steps: List<Step> = [
    :send_reading(:ann, :next, ['a'], :partial),
    :wait(20),
    :wait(20),  // Her session has now expired.
    :handshake(:ann),
    :finish_line,
    :send_reading(:ann, :next, ['b'], :plenty),
  ]
  for step in steps { trial.take_step(step) }
  expect trial.gateway.counts.sessions_created == 2 and trial.gateway.counts.readings_delivered == 2
  expect trial.gateway.sessions.live.get(Who.ann.sender())?.last_delivered == 1
}

test "a line that's stuck at a goodbye is finished and counted, and is never written again" {
  var trial = Trial.new()
  trial.take_step(:send_reading(:ann, :next, ['a'], :partial))
  trial.take_step(:say_goodbye(:ann))
  steps: List<Step> = [:finish_line, :replay(0)]
  for step in if each(false, true) { steps.reversed() } else { steps } { trial.take_step(step) }
  expect trial.gateway.counts.sessions_created == 1 and trial.gateway.counts.readings_delivered == 1
  expect trial.gateway.sessions.live.get(Who.ann.sender())?.last_delivered == 1
}

// Returns the welcome.
fn Gateway.shake_hands(edit self, sender: Sender, now: MonotonicTime) -> List<u8> {
  cookie = @exchange(sender, first_hello(), now) else panic("a first hello is always answered")
  @exchange(sender, second_hello(cookie), now) else panic("it wasn't welcomed")
}

// Other senders take turns to shake hands and say goodbye, until no more can be remembered.
fn Gateway.fill_ended_sessions(edit self, now: MonotonicTime) {
  for port in 1..=@config.limits.max_ended {
    other = Sender { address: :v4(9), port: u16(port) }
    welcome = @shake_hands(other, now)
    expect @answer(other, goodbye(welcome), now) is some(:goodbye_accepted)
  }
}

test "with no room for another ended session, a goodbye works once its cookies have expired" {
  started = Clock.monotonic()
  limits = Limits { idle_buckets: 20, max_sessions: 100, max_per_network: 100, max_ended: 10_000 }
  var gateway = Gateway.new(Config { ..config, bucket_length: 2s, limits }, started)
  ann_goodbye = goodbye(gateway.shake_hands(Who.ann.sender(), started))
  gateway.fill_ended_sessions(started + 4s)

  expect gateway.answer(Who.ann.sender(), ann_goodbye, started + 6s) is some(:goodbye_accepted)
  bo_goodbye = goodbye(gateway.shake_hands(Who.bo.sender(), started + 6s))
  expect gateway.answer(Who.bo.sender(), bo_goodbye, started + 8s - 1us) is none
  expect gateway.answer(Who.bo.sender(), bo_goodbye, started + 8s) is some(:goodbye_accepted)
  expect gateway.counts.rejected(:too_many_ended) == 1 and gateway.sessions.live.is_empty()
}

test "a goodbye that finds no room doesn't renew its session" {
  started = Clock.monotonic()
  limits = Limits { idle_buckets: 1, max_sessions: 100, max_per_network: 10_000, max_ended: 10_000 }
  var gateway = Gateway.new(Config { ..config, bucket_length: 3s, limits }, started)
  ann = Who.ann.sender()
  welcome = gateway.shake_hands(ann, started)
  gateway.fill_ended_sessions(started + 3s)
  expect gateway.answer(ann, goodbye(welcome), started + 3s) is none
  expect gateway.counts.rejected(:too_many_ended) == 1

  expect gateway.answer(ann, reading(welcome, 0, ""), started + 6s) is none
  expect gateway.counts.rejected(:no_session) == 1
}

test "a cookie expires exactly as the second bucket after its own begins" {
  length = config.bucket_length
  started = Clock.monotonic()
  var gateway = Gateway.new(config, started)
  cookie =
    gateway.exchange(Who.ann.sender(), first_hello(), started + each(length, length * 2 - 1us))
  echo = second_hello(cookie else panic("a first hello is always answered"))
  expect gateway.exchange(Who.ann.sender(), echo, started + length * 3 - 1us) is not none
  expect gateway.exchange(Who.ann.sender(), echo, started + each(length * 3, 24h * 36_500)) is none
}

test "a cookie lasts at least one bucket's length and less than two, whenever it's issued" (
  extra_micros: u32,
  issued_micros: u32,
) {
  length = 1s + 1us * extra_micros
  started = Clock.monotonic()
  issued = started + 1us * issued_micros
  var gateway = Gateway.new(Config { ..config, bucket_length: length }, started)
  cookie = gateway.exchange(Who.ann.sender(), first_hello(), issued)
  echo = second_hello(cookie else panic("a first hello is always answered"))
  expect gateway.exchange(Who.ann.sender(), echo, issued + length) is not none
  expect gateway.exchange(Who.ann.sender(), echo, issued + length * 2) is none

  // A stale reading of the clock doesn't bring it back.
  expect gateway.exchange(Who.ann.sender(), echo, each(issued, started - 1h)) is none
}

test "the timer is set for the first instant of the next bucket" (elapsed_micros: u32) {
  started = Clock.monotonic()
  gateway = Gateway.new(config, started)
  now = started + 1us * elapsed_micros
  next = gateway.next_bucket_at(now)
  expect gateway.bucket_at(next - 1us) == gateway.bucket_at(now)
  expect gateway.bucket_at(next) == gateway.bucket_at(now) + 1
}
