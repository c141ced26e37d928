// Decides which files share a volume.
//
// A file's expiry is rounded up to the end of a window, and files with the same result go together.
// The window is an hour times a power of two, and at most a quarter of the file's lifetime unless
// it's just one hour. So a volume dies soon after its first file does, and each doubling of the
// lifetime adds only a few groups, however the expiries are spread.

import ./layout { Group }

pub fn group_for(expires_at: Moment?, now: Moment) -> Group {
  // A file that's kept for good never pins a volume of expiring ones.
  claim (result is none) == (expires_at is none)
  claim if expires_at is some(expiry) and result is some(end) {
    expiry <= end and end - expiry < max(1h, (expiry - now) / 4)
  }

  expiry = try expires_at
  expiry.round_up(window_for(expiry - now))
}

fn window_for(lifetime: Duration) -> Duration {
  claim 1h <= result <= max(1h, lifetime / 4)

  var window = 1h
  while window <= lifetime / 8 { window = window * 2 }
  window
}
