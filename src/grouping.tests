const day = 24h
const now = Moment.from_seconds(1_800_000_000)  // This is on the hour.

test window_for {
  -1h       => 1h
  1s        => 1h
  8h - 1us  => 1h
  8h        => 2h
  day * 365 => 2048h
}

test "files that expire within the same hour go together" {
  expect group_for(now + 1s, now) == now + 1h
  expect group_for(now + 1h, now) == now + 1h
  expect group_for(now + 1h + 1us, now) == now + 2h
  expect group_for(none, now) is none
}

test "an expiry for each hour of ten years needs few groups" {
  var groups = Set<Group>()
  for hours in 1..=24 * 3650 { groups.add(group_for(now + 1h * hours, now)) }
  expect groups.size <= 70
}

test "a month of uploads that are each kept for a year share one or two groups" {
  var groups = Set<Group>()
  for days in 0..30 {
    groups.add(group_for(now + day * (days + 365), now + day * days))
  }

  expect groups.size <= 2
}
