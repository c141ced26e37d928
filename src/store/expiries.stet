// Changes files' expiries.

part of store

// What became of a change of expiry. `size` is the file's.
pub type Outcome = expiry_set(size: Size) | no_such_file | failed(Failure)

// Sets the expiries of live files, in order, and returns what became of each change.
pub fn Store.change_expiries(edit self, changes: [ExpiryChange], now: Moment) -> List<Outcome> {
  found = changes.map(change => Index.locate(change.id, now))
  needed = without_repeats(changes, found)
  failures = @add_changes(needed)

  tried = Set.of(needed.map(((_, change)) => change))
  var outcomes = List<Outcome>()
  for at, change in changes {
    outcomes.push(@outcome_of(change, found[at], tried.has(change), failures.get(change.id)))
  }

  outcomes
}

// Returns the changes that have to be written, each with its file's home.
fn without_repeats(
  changes: [ExpiryChange],
  found: [Location?],
) -> List<(VolumeNumber, ExpiryChange)> {
  var needed = List<(VolumeNumber, ExpiryChange)>(), expiries = Map<Uuid, Moment?>()
  for at, change in changes {
    location = found[at] else continue
    edit expiry = expiries.get_or_insert(change.id, location.slot.expires_at)
    if change.expires_at != expiry { needed.push((location.volume, change)) }
    expiry = change.expires_at
  }

  needed
}

// Appends each change to its file's home, once the file has no other copy. An older copy would keep
// the old expiry, and so could bring the file back when its home had expired and been removed.
fn Store.add_changes(edit self, changes: [(VolumeNumber, ExpiryChange)]) -> Failures {
  ids = Set.of(changes.map(((_, change)) => change.id))
  bytes = changes.size * layout.record_header_size
  if not room.has_disk_to_add(@free_space(), @volume_size, bytes, new_files: 0) {
    return Map.of(ids.keys(), id => (id, Failure.disk_full))
  }

  var failures = @delete_copies(ids, kept: 1), appends = Map<VolumeNumber, Append>()
  for (home, change) in changes {
    if failures.has(change.id) { continue }
    appends.get_or_insert(home, Append {}).add(:change(change), [])
  }

  if appends.is_empty() { return failures }
  for id, failure in @commit(appends) { failures[id] = failure }
  failures
}

// `found` is from before the batch, and `failure` is why the batch's changes to that file failed.
fn Store.outcome_of(
  self,
  change: ExpiryChange,
  found: Location?,
  was_tried: Bool,
  failure: Failure?,
) -> Outcome {
  location = found else return :no_such_file
  is_written = was_tried and failure is none

  // What the index says of an unsettled volume may not be what a restart would find.
  had_expiry = change.expires_at == location.slot.expires_at and not @unsettled.has(location.volume)
  if is_written or had_expiry { return :expiry_set(location.slot.size) }
  :failed(failure else :disk_failed)
}
