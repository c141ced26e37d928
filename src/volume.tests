const noon = Moment.from_seconds(43_200)

fn id(number: u64) -> Uuid { Uuid { high: 0, low: number } }

fn file(number: u64, size: layout.ContentSize, expires_at: Moment? = none) -> FileHeader {
  FileHeader { id: id(number), expires_at, size, checksum: 0 }
}

test "records follow each other after the volume's header" {
  var volume = Volume.new(none)
  volume.add_file(file(1, 100))
  volume.add_deletion(id(1))
  volume.add_file(file(2, 5))
  expect volume.files[id(2)].at == 32 + 137 + 37
  expect volume.size == 32 + 137 + 37 + 42
}

test "deleted, moved and expired files are dead" {
  var volume = Volume.new(noon)
  volume.add_file(file(1, 1))
  volume.add_file(file(2, 20))
  volume.add_file(file(3, 300, noon))
  volume.add_file(file(4, 4000))
  volume.add_deletion(id(1))
  volume.mark_moved(id(2))

  bookkeeping_bytes = 32 + 5 * 37
  expect volume.usage(noon - 1us)
    == Usage { live_files: 2, live_bytes: 4300, dead_bytes: 21, bookkeeping_bytes }
  expect volume.usage(noon)
    == Usage { live_files: 1, live_bytes: 4000, dead_bytes: 321, bookkeeping_bytes }
}

test "a moved copy is remembered until it's deleted, and is only counted once" {
  var volume = Volume.new(none)
  volume.add_file(file(1, 10))
  volume.mark_moved(id(1))
  expect volume.moved.has(id(1))

  volume.add_deletion(id(1))
  expect volume.moved.is_empty() and volume.usage(noon).dead_bytes == 10
}

test "a change is bookkeeping, and live and dead bytes follow it" {
  var volume = Volume.new(noon)
  volume.add_file(file(1, 1, noon))
  volume.add_file(file(2, 20))
  volume.add_change(ExpiryChange { id: id(1), expires_at: none })
  volume.add_change(ExpiryChange { id: id(2), expires_at: noon })

  usage = volume.usage(noon)
  expect (usage.live_bytes, usage.dead_bytes, usage.bookkeeping_bytes) == (1, 20, 32 + 4 * 37)
}

test "a volume expires with its group, or with the last live file to outlast that" {
  var volume = Volume.new(noon)
  for number in [1, 2, 3] { volume.add_file(file(u64(number), 1, noon - 1m)) }
  expect volume.usage(noon - 1h).expires_by == noon

  volume.add_change(ExpiryChange { id: id(1), expires_at: none })
  volume.add_change(ExpiryChange { id: id(2), expires_at: noon + 2h })
  volume.add_change(ExpiryChange { id: id(3), expires_at: noon + 1h })
  expect volume.usage(noon).expires_by is none

  volume.add_deletion(id(1))
  expect volume.usage(noon).expires_by == noon + 2h

  volume.mark_moved(id(2))
  expect volume.usage(noon).expires_by == noon + 1h
  expect volume.usage(noon + 1h).expires_by == noon
}
