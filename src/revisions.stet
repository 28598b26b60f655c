// Refuses a caller who was looking at another revision of a book or a vocabulary, so that nobody
// overwrites or approves what they haven't seen.
import error

pub fn require_current(current: Int, seen: Int) {
  if seen != current { fail stale(current) }
}

pub fn stale(current: Int) -> error.Error {
  error.conflict("the revision is now {current}", code: "stale_revision")
}
