// The times at which controllers and workers say that something happened.
import error

// How far a caller's clock may differ from the server's.
pub const max_skew = 1m

// When something happened, which is now unless the caller gives an earlier time. A reading from the
// future would outrank every true one until its time came.
pub fn resolve(given: Moment?, now: Moment) -> Moment {
  at = given else return now
  error.check(at <= now + max_skew, "That time is in the future.", code: "future_time")
  min(at, now)
}

// Work on a batch can't start before its loading, except by as much as a clock may be out.
pub fn require_after_loading(started_at: Moment, loaded_at: Moment) {
  error.check(started_at >= loaded_at - max_skew, "The batch wasn't loaded then.")
}
