// Scenes about how a session opens, lasts and expires.
import server/scenarios { checkpoint, send_sigterm, wait }
import ../main { with_delivering_server, with_server }
import ../sensor { ack, first_hello, is_welcome, reading }
import ./helpers {
  Totals, ann_port, expected_line, fetch_echo, last_totals, log_before_totals, output_since, send,
  shake_hands, warning,
}

with scenarios

test "an echoed cookie opens one session, however often it's sent" {
  with_server(() => {
    echo = fetch_echo("ann")
    welcome = send("ann", echo)
    expect is_welcome(welcome)
    expect send("ann", echo) == welcome

    wait(30s)
    expect send("ann", echo) == welcome
    expect shake_hands("ann") == welcome

    other_welcome = shake_hands("bo")
    expect is_welcome(other_welcome) and other_welcome != welcome
  })
}

test "with no room, a newcomer waits for a session to expire" {
  with_server([each("--max-sessions", "--max-per-network"), "1", "--idle-buckets", "1"], () => {
    welcome = shake_hands("ann")
    expect shake_hands("bo").is_empty()
    expect is_welcome(welcome) and shake_hands("ann") == welcome
    wait(1m)
    expect is_welcome(shake_hands("bo"))
  })
}

test "each handshake keeps a session alive, and an idle one expires" {
  with_server(["--bucket", "10s", "--idle-buckets", "3"], () => {
    ann_welcome = shake_hands("ann")
    bo_welcome = shake_hands("bo")
    wait(38s)
    expect shake_hands("ann") == ann_welcome
    _ = send("bo", first_hello())  // Anyone could have forged this, so it doesn't count.

    wait(2s)
    expect shake_hands("ann") == ann_welcome
    new_welcome = shake_hands("bo")
    expect is_welcome(new_welcome) and new_welcome != bo_welcome
  })
}

test "the shortest session still outlasts its cookie" {
  with_server(["--bucket", "10s", "--idle-buckets", "1"], () => {
    echo = fetch_echo("ann")
    welcome = send("ann", echo)
    wait(19s)
    expect is_welcome(welcome) and send("ann", echo) == welcome
    wait(1s)
    expect send("ann", echo).is_empty()
  })
}

test "by default, the counts come every ten seconds, and a session lasts ten idle minutes" {
  with_server(() => {
    since = checkpoint()
    ann_welcome = shake_hands("ann")
    bo_welcome = shake_hands("bo")

    // They have the rest of their own bucket too.
    wait(10m + 28s)
    expect since.log_lines().count(line => line.contains(`"msg":"counts"`)) == 62
    expect is_welcome(ann_welcome) and shake_hands("ann") == ann_welcome
    wait(2s)
    new_welcome = shake_hands("bo")
    expect is_welcome(new_welcome) and new_welcome != bo_welcome
  })
}

test "a reading keeps its session alive, unless it has the wrong sender, id or size" {
  with_server(["--bucket", "10s", "--idle-buckets", "1", "--report-every", "1h"], () => {
    ann = shake_hands("ann")
    bo = shake_hands("bo")
    wait(10s)
    since = checkpoint()
    expect send("ann", reading(ann, each(u64(0), 1, 5), each("", "x"))).size == 28
    expect send("ann", reading(bo, 1, "x")).is_empty()
    expect send("bo", reading(ann, 1, "x")).is_empty()
    expect send("bo", reading(bo, 1, "")[..27]).is_empty()
    expect send("bo", reading(bo, 1, "x".repeat(1025))).is_empty()
    expect send("bo", ack(bo, 0)).is_empty()

    wait(10s)
    expect send("ann", reading(ann, 0, "")).size == 28
    expect send("bo", reading(bo, 0, "")).is_empty()

    send_sigterm()
    expect log_before_totals(since)
      == [warning("malformed", 3), warning("no_session", 1), warning("wrong_id", 2)]
    expect last_totals(since)
      is Totals { rejected_malformed: 3, rejected_no_session: 1, rejected_wrong_id: 2, .. }
  })
}

test "readings keep a session alive, and the next session's start again at 1" {
  with_delivering_server(["--bucket", "1s", "--idle-buckets", "2"], () => {
    since = checkpoint()
    first = shake_hands("ann")
    wait(2s)
    expect send("ann", reading(first, 1, "a")) == ack(first, 1)
    wait(2s)
    expect send("ann", reading(first, 0, "")) == ack(first, 1)
    wait(3s)
    expect send("ann", reading(first, 2, "b")).is_empty()

    second = shake_hands("ann")
    expect second != first and send("ann", reading(second, 0, "")) == ack(second, 0)
    expect send("ann", reading(second, 1, "b")) == ack(second, 1)
    expect output_since(since)
      == [expected_line(ann_port, first, 1, "61"), expected_line(ann_port, second, 1, "62")]

    send_sigterm()
    expect last_totals(since).rejected_no_session == 1
  })
}
