// Scenes about goodbyes, and sensors that come back after one.
import server/scenarios { checkpoint, send_sigterm, wait }
import ../main { with_delivering_server, with_server }
import ../sensor { ack, goodbye, is_welcome, reading }
import ./helpers {
  Totals, ann_port, expected_line, fetch_echo, last_totals, log_before_totals, output_since, send,
  shake_hands, warning,
}

with scenarios

test "a goodbye ends its own session at once and in silence, and nobody else's" {
  with_delivering_server(() => {
    since = checkpoint()
    ann = shake_hands("ann")
    expect send("ann", reading(ann, 1, "21.5")) == ack(ann, 1)
    expect send("ann", goodbye(ann)).is_empty()
    expect send("ann", reading(ann, 2, "b")).is_empty()
    expect send("ann", goodbye(ann)).is_empty()

    bo = shake_hands("bo")
    expect send("ann", goodbye(bo)).is_empty()
    expect send("bo", goodbye(ann)).is_empty()
    expect send("bo", goodbye(bo)[..19]).is_empty()
    expect send("bo", concat([goodbye(bo), [0]])).is_empty()
    expect send("bo", reading(bo, 0, "")) == ack(bo, 0)

    send_sigterm()
    expect since.exit_codes() == [0]
    expect output_since(since) == [expected_line(ann_port, ann, 1, "32312e35")]
    expect log_before_totals(since)
      == [warning("malformed", 2), warning("no_session", 3), warning("wrong_id", 1)]
    expect last_totals(since) == Totals {
      hellos: 4,
      cookies_issued: 2,
      sessions_created: 2,
      live_sessions: 1,
      check_ins: 1,
      readings_delivered: 1,
      goodbyes: 1,
      rejected_malformed: 2,
      rejected_no_session: 3,
      rejected_wrong_id: 1,
    }
  })
}

test "a goodbye frees its place under both limits, and its old cookie can't take that back" {
  (flag, server_full, network_full) = each(("--max-sessions", 2, 0), ("--max-per-network", 0, 2))
  with_server([flag, "1"], () => {
    since = checkpoint()
    echo = fetch_echo("ann")
    ann = send("ann", echo)
    expect shake_hands("bo").is_empty()
    expect send("ann", goodbye(ann)).is_empty()
    expect is_welcome(shake_hands("bo"))
    expect send("ann", echo).is_empty()

    send_sigterm()
    totals = last_totals(since)
    expect totals.rejected_server_full == server_full
      and totals.rejected_network_full == network_full
    expect totals.live_sessions == 1
  })
}

test "a goodbye with the wrong id doesn't renew a session, and a late one finds none" {
  with_server(["--bucket", "1s", "--idle-buckets", "2"], () => {
    since = checkpoint()
    ann = shake_hands("ann")
    var damaged = goodbye(ann)
    damaged[19] ^= 1
    wait(2s)
    expect send("ann", damaged).is_empty()
    wait(1s)
    expect send("ann", goodbye(ann)).is_empty()

    send_sigterm()
    expect last_totals(since) == Totals {
      hellos: 2,
      cookies_issued: 1,
      sessions_created: 1,
      rejected_no_session: 1,
      rejected_wrong_id: 1,
    }
  })
}

test "a sensor that comes back after its goodbye is a newcomer" {
  with_delivering_server(["--bucket", "1s"], () => {
    since = checkpoint()
    first = shake_hands("ann")
    for number in u64(1)..=2 {
      expect send("ann", reading(first, number, "a")) == ack(first, number)
    }

    expect send("ann", goodbye(first)).is_empty()

    wait(each(1s, 3s))
    second = shake_hands("ann")
    expect second != first and send("ann", reading(second, 0, "")) == ack(second, 0)
    expect send("ann", goodbye(first)).is_empty()
    expect send("ann", reading(second, 1, "b")) == ack(second, 1)

    send_sigterm()
    expect last_totals(since) == Totals {
      hellos: 4,
      cookies_issued: 2,
      sessions_created: 2,
      live_sessions: 1,
      check_ins: 1,
      readings_delivered: 3,
      goodbyes: 1,
      rejected_wrong_id: 1,
    }
  })
}

test "a cookie that hasn't been used opens a new session, even in the goodbye's own bucket" {
  with_delivering_server(() => {
    first = shake_hands("ann")
    wait(30s)
    echo = fetch_echo("ann")
    expect send("ann", reading(first, 1, "a")) == ack(first, 1)
    expect send("ann", goodbye(first)).is_empty()
    second = send("ann", echo)
    expect second != first and send("ann", reading(second, 0, "")) == ack(second, 0)
  })
}

test "a cookie that's replayed after a goodbye gets the same session, and no line is repeated" {
  with_delivering_server(["--buckets-per-secret", "1"], () => {
    since = checkpoint()
    echo = fetch_echo("ann")
    ann = send("ann", echo)
    for pause in [0s, 30s, 30s] {
      expect send("ann", echo) == ann
      expect send("ann", reading(ann, 1, "a")) == ack(ann, 1)
      expect send("ann", goodbye(ann)).is_empty()
      wait(pause)
    }

    expect send("ann", echo).is_empty()
    send_sigterm()
    expect output_since(since) == [expected_line(ann_port, ann, 1, "61")]
    expect last_totals(since) is Totals {
      sessions_created: 1,
      live_sessions: 0,
      goodbyes: 3,
      rejected_expired_bucket: 1,
      ..,
    }
  })
}

test "a late second hello undoes a goodbye, and a late goodbye ends the reopened session" {
  with_delivering_server(["--max-sessions", "1", "--max-per-network", "1"], () => {
    since = checkpoint()
    echo = fetch_echo("ann")
    ann = send("ann", echo)
    expect send("ann", reading(ann, 1, "a")) == ack(ann, 1)
    expect send("ann", goodbye(ann)).is_empty()

    expect send("ann", echo) == ann and shake_hands("bo").is_empty()
    expect send("ann", goodbye(ann)).is_empty() and send("ann", reading(ann, 0, "")).is_empty()

    bo = shake_hands("bo")
    expect is_welcome(bo) and send("bo", goodbye(bo)).is_empty()
    expect shake_hands("ann") == ann and send("ann", reading(ann, 0, "")) == ack(ann, 1)

    send_sigterm()
    expect last_totals(since) is Totals {
      sessions_created: 2,
      live_sessions: 1,
      goodbyes: 3,
      rejected_server_full: 1,
      rejected_network_full: 0,
      rejected_no_session: 1,
      ..,
    }
  })
}

test "new data under a reopened session's old number is acked and not written" {
  with_delivering_server(() => {
    since = checkpoint()
    ann = shake_hands("ann")
    expect send("ann", reading(ann, 1, "21.5")) == ack(ann, 1)
    expect send("ann", goodbye(ann)).is_empty()
    expect shake_hands("ann") == ann
    expect send("ann", reading(ann, 1, "99.9")) == ack(ann, 1)

    // A check-in tells her which number to use.
    expect send("ann", reading(ann, 0, "")) == ack(ann, 1)
    expect send("ann", reading(ann, 2, "99.9")) == ack(ann, 2)

    send_sigterm()
    expect output_since(since)
      == [expected_line(ann_port, ann, 1, "32312e35"), expected_line(ann_port, ann, 2, "39392e39")]
    expect last_totals(since) is Totals { readings_delivered: 2, readings_repeated: 1, .. }
  })
}
