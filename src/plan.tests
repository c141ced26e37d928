import ./volume { Usage }

// A volume with one live file, whose record has `cost` bytes, and `dead_bytes` in another.
fn volume(number: VolumeNumber, cost: Size, dead_bytes: Size) -> Summary {
  usage = Usage { live_files: 1, live_bytes: cost - 37, dead_bytes, bookkeeping_bytes: 32 + 2 * 37 }
  Summary { number, size: 32 + cost + 37 + dead_bytes, usage }
}

fn chosen(volumes: [Summary], budget: Size) -> List<Int> {
  choose(volumes, budget).map(pick => Int(pick.number))
}

test "the best ratio goes first, and not the largest gain" {
  volumes = [volume(1, 1000, 5000), volume(2, 100, 900), volume(3, 500, 100)]
  expect chosen(volumes, 1600) == [2, 1, 3]
  expect chosen(volumes, 1599) == [2, 1]
  expect chosen(volumes, 99).is_empty()
}

test "the ranking is the order in which an ample budget takes the volumes" (sizes: [(u8, u8)]) {
  volumes = List.filled_by(sizes.size, at => volume(at + 1, 37 + Int(sizes[at].0), sizes[at].1))
  expect rank(volumes) == choose(volumes, 1 << 40)
}

test "a volume that doesn't fit is passed over for one that does" {
  expect chosen([volume(1, 1000, 9000), volume(2, 100, 1)], 999) == [2]
}

test "the older volume wins a tie" {
  expect chosen([volume(1, 200, 163), volume(2, 100, 63)], 200) == [1]
}

test "a volume with nothing alive is free, and one with no holes is left alone" {
  dead = Usage { live_files: 0, live_bytes: 0, dead_bytes: 10, bookkeeping_bytes: 69 }
  full = Usage { live_files: 1, live_bytes: 10, dead_bytes: 0, bookkeeping_bytes: 69 }
  volumes = [
    Summary { number: 1, size: 79, usage: full },
    Summary { number: 2, size: 79, usage: dead },
  ]

  expect choose(volumes, each(0, 1000)) == [Candidate { number: 2, cost: 0, gain: 79 }]
}

test "ratios that a float couldn't tell apart are ranked exactly" {
  huge = 1 << 54
  expect chosen([volume(1, huge, huge), volume(2, huge, huge + 1)], huge) == [2]
}
