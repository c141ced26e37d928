// When a file expires.

// A file is gone from the very instant of its expiry. One that has none never goes.
pub fn has_expired(expires_at: Moment?, now: Moment) -> Bool {
  expires_at is some(expiry) and expiry <= now
}
