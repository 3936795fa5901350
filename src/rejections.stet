// Why a packet is rejected. Operators see these names in the log.
pub type Rejection =
  | malformed       // It's not a hello, a reading or a goodbye.
  | future_bucket   // Its cookie's bucket hasn't begun.
  | expired_bucket  // Its cookie's bucket is older than the previous one.
  | wrong_tag       // Its cookie wasn't issued to this sender in that bucket.
  | server_full     // Its cookie is valid, but there's no room for another session.
  | network_full    // Its cookie is valid, but its sender's network has used its quota.
  | no_session      // It's a reading or a goodbye, and its sender has no live session.
  | wrong_id        // It's a reading or a goodbye, and its sender's session has another id.
  | too_many_ended  // It's a session's own goodbye, but there's no room to remember that session.
