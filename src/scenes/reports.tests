// Scenes about the counts and warnings in the log.
import server/scenarios { checkpoint, send_sigterm, wait }
import ../main { with_server }
import ../sensor { first_hello }
import ./helpers {
  Totals, fetch_echo, last_totals, log_before_totals, log_since, send, shake_hands, warning,
}

with scenarios

test "operators see the totals, and one warning for each reason since the last report" {
  with_server(["--report-every", "2m", "--max-sessions", "1"], () => {
    since = checkpoint()
    echo = fetch_echo("ann")
    for _ in 0..2 { _ = send("ann", echo) }
    for _ in 0..3 { _ = send("bo", echo) }
    for _ in 0..4 { _ = send("bo", "junk") }
    _ = send("bo", List.filled(60_000, u8(0)))
    _ = shake_hands("bo")
    wait(1m)
    _ = send("ann", echo)
    expect since.log_lines().is_empty()

    wait(1m)

    // Only this test spells out the line. The others read it with `last_totals`.
    totals = `"info","msg":"counts","hellos":9,"cookies_issued":2,"sessions_created":1,`
      + `"live_sessions":1,"replies_unsent":0,"check_ins":0,"readings_delivered":0,`
      + `"readings_repeated":0,"readings_early":0,"readings_deferred":0,"goodbyes":0,`
      + `"rejected_malformed":5,"rejected_future_bucket":0,"rejected_expired_bucket":1,`
      + `"rejected_wrong_tag":3,"rejected_server_full":1,"rejected_network_full":0,`
      + `"rejected_no_session":0,"rejected_wrong_id":0,"rejected_too_many_ended":0}`
    expect log_since(since) == [
      `"warn","msg":"rejected","reason":"malformed","packets":5}`,
      `"warn","msg":"rejected","reason":"expired_bucket","packets":1}`,
      `"warn","msg":"rejected","reason":"wrong_tag","packets":3}`,
      `"warn","msg":"rejected","reason":"server_full","packets":1}`,
      totals,
    ]

    later = checkpoint()
    wait(2m)
    expect log_since(later) == [totals]
  })
}

test "operators see early cookies, full networks and unsent replies too" {
  with_server(["--max-per-network", "1"], () => {
    since = checkpoint()
    _ = shake_hands("ann")
    for _ in 0..2 { _ = shake_hands("bo") }
    for _ in 0..3 {
      _ = send("bo", concat(["SG", [1, 3], u64(1).be_bytes(), [u8(0); 8]]))
    }

    Udp.reply.answer_next(:refused)
    expect send("ann", first_hello()).is_empty()

    send_sigterm()
    expect log_before_totals(since) == [warning("future_bucket", 3), warning("network_full", 2)]
    expect last_totals(since) == Totals {
      hellos: 10,
      cookies_issued: 4,
      sessions_created: 1,
      live_sessions: 1,
      replies_unsent: 1,
      rejected_future_bucket: 3,
      rejected_network_full: 2,
    }
  })
}

test "an idle session leaves the count of live ones" {
  with_server(["--idle-buckets", "1"], () => {
    _ = shake_hands("ann")
    wait(55s)
    since = checkpoint()
    wait(10s)
    expect last_totals(since) is Totals { sessions_created: 1, live_sessions: 0, .. }
  })
}
