const noon = Moment.from_seconds(43_200)
const id = Uuid { high: 0, low: 1 }

fn file(expires_at: Moment? = none) -> Record {
  :file(FileHeader { id, expires_at, size: 10, checksum: 0 })
}

fn change(expires_at: Moment?) -> Record { :change(layout.ExpiryChange { id, expires_at }) }

fn two_volumes() -> Catalog {
  var catalog = Catalog.new()
  catalog.add_volume(1, none)
  catalog.add_volume(2, none)
  catalog
}

test "a file is found until it's deleted" {
  var catalog = two_volumes()
  expect catalog.locate(id, noon) is none

  catalog.apply(1, file())
  expect catalog.locate(id, noon)
    == Location { volume: 1, slot: Slot { at: 32, size: 10, expires_at: none } }

  catalog.apply(1, :deletion(id))
  expect catalog.locate(id, noon) is none
}

test "a file is gone from the instant that it expires" {
  var catalog = two_volumes()
  catalog.apply(1, file(noon))
  expect catalog.locate(id, noon - 1us) is not none
  expect catalog.locate(id, noon) is none
}

test "the newest copy is the file, and deleting an older one leaves it" {
  var catalog = two_volumes()
  catalog.apply(1, file())
  catalog.apply(2, file())
  expect catalog.locate(id, noon)?.volume == 2

  catalog.apply(1, :deletion(id))
  expect catalog.locate(id, noon)?.volume == 2
}

test "every copy that a rebuild would find has to be deleted" {
  var catalog = two_volumes()
  catalog.apply(1, file())
  catalog.apply(2, file())
  expect catalog.holders(id) == [1, 2]

  catalog.apply(1, :deletion(id))
  expect catalog.holders(id) == [2]

  catalog.apply(2, :deletion(id))
  expect catalog.holders(id).is_empty()
}

test "a volume is only removed once its files have moved or expired" {
  var catalog = two_volumes()
  catalog.apply(1, file(noon))
  expect catalog.survivors(1, noon - 1s) == [id] and not catalog.remove_volume(1, noon - 1s)

  catalog.apply(2, file(noon))
  expect catalog.survivors(1, noon - 1s).is_empty() and catalog.remove_volume(1, noon - 1s)
  expect catalog.locate(id, noon - 1s)?.volume == 2

  expect catalog.remove_volume(2, noon)
  expect catalog.locate(id, noon - 1s) is none and catalog.holders(id).is_empty()
}

test "the last change sets a file's expiry, and it counts as changed until it moves" {
  var catalog = two_volumes()
  for record in [file(noon), change(none), change(noon + 1h)] { catalog.apply(1, record) }
  expect catalog.locate(id, noon)?.slot
    == Slot { at: 32, size: 10, expires_at: noon + 1h, is_changed: true }
  expect catalog.locate(id, noon + 1h) is none and not catalog.remove_volume(1, noon)

  catalog.apply(2, file(noon + 1h))
  expect catalog.locate(id, noon)?.slot == Slot { at: 32, size: 10, expires_at: noon + 1h }
}

test "a change doesn't bring back a deleted file" {
  var catalog = two_volumes()
  for record in [file(noon), :deletion(id), change(none)] { catalog.apply(1, record) }
  expect catalog.locate(id, noon - 1s) is none and catalog.holders(id).is_empty()
}

test "a volume has an expiring file from the instant of that file's own expiry, while it's live" {
  var catalog = two_volumes()
  for record in [file(), change(noon)] { catalog.apply(1, record) }
  expect catalog.with_expiring_files(noon, noon - 1h) == Set.of([1])
  expect catalog.with_expiring_files(each(some(noon - 1us), none), noon - 1h).is_empty()
  expect catalog.with_expiring_files(noon + 1h, noon).is_empty()

  catalog.apply(2, file(noon))
  expect catalog.with_expiring_files(noon, noon - 1h) == Set.of([2])
}
