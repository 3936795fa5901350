// What operators see. Rejections are counted and then logged together, since a line for each would
// let a flood fill the disk.
import logging
import ./rejections { Rejection }

// Totals since the server started.
pub data Counts {
  hellos: Size = 0,  // first and second hellos, whether or not they were rejected
  cookies_issued: Size = 0,
  sessions_created: Size = 0,
  replies_unsent: Size = 0,
  check_ins: Size = 0,
  readings_delivered: Size = 0,
  readings_repeated: Size = 0,
  readings_early: Size = 0,
  readings_deferred: Size = 0,
  goodbyes: Size = 0,  // those that ended a session
  rejections: Map<Rejection, Size> = Map(),
}

// This panics at 2^56, which takes over 200 years at ten million packets a second.
pub fn add_one(edit count: Size) { count += 1 }

pub fn Counts.rejected(self, reason: Rejection) -> Size { @rejections.get(reason) else 0 }

// Logs a warning for each reason that has come up since `earlier`, and then all of the totals.
pub fn Counts.report(self, earlier: Counts, live_sessions: Int) {
  var numbers: List<(LogLine, Int)> = [
    ("hellos", @hellos),
    ("cookies_issued", @cookies_issued),
    ("sessions_created", @sessions_created),
    ("live_sessions", live_sessions),
    ("replies_unsent", @replies_unsent),
    ("check_ins", @check_ins),
    ("readings_delivered", @readings_delivered),
    ("readings_repeated", @readings_repeated),
    ("readings_early", @readings_early),
    ("readings_deferred", @readings_deferred),
    ("goodbyes", @goodbyes),
  ]

  for reason in Rejection.all {
    numbers.push(("rejected_{reason}", @rejected(reason)))
    packets = @rejected(reason) - earlier.rejected(reason)
    if packets > 0 {
      logging.log(:warn, "rejected", [("reason", "{reason}")], [("packets", packets)])
    }
  }

  logging.log(:info, "counts", [], numbers)
}
