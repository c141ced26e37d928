// Changes files' expiries.

part of store

// What became of a change of expiry. `size` is the file's.
pub type Outcome = expiry_set(size: Size) | no_such_file | failed(Failure)

// Sets the expiries of live files, in order, and returns what became of each change.
pub fn Store.change_expiries(edit self, changes: [ExpiryChange], now: Moment) -> List<Outcome> {
  found = changes.map(change => Index.locate(change.id, now))
  failures = @add_changes(without_repeats(changes, found))
  List.filled_by(changes.size, at => @outcome_of(changes[at], found[at], failures))
}

// `found` is from before the batch. A file's changes are written together, or else they all fail.
fn Store.outcome_of(self, change: ExpiryChange, found: Location?, failures: Failures) -> Outcome {
  location = found else return :no_such_file
  failure = failures.get(change.id)

  // What the index says of an unsettled volume may not be what a restart would find.
  if @unsettled.has(location.volume) { return :failed(failure else :disk_failed) }

  // A failure left the file with its old expiry, which is all that some callers asked for.
  if failure is some(why) and change.expires_at != location.slot.expires_at { return :failed(why) }
  :expiry_set(location.slot.size)
}

// Returns the changes that have to be written, each with its file's home.
fn without_repeats(
  changes: [ExpiryChange],
  found: [Location?],
) -> List<(VolumeNumber, ExpiryChange)> {
  var needed = List<(VolumeNumber, ExpiryChange)>(), expiries = Map<Uuid, Moment?>()
  for at, change in changes {
    location = found[at] else continue
    edit expiry = expiries.get_or_insert(change.id, location.slot.expires_at)
    if change.expires_at != expiry { needed.push((location.volume, change)) }
    expiry = change.expires_at
  }

  needed
}

// Appends each change to its file's home, once the file has no other copy. An older copy would keep
// the old expiry, and so could bring the file back when its home had expired and been removed.
fn Store.add_changes(edit self, changes: [(VolumeNumber, ExpiryChange)]) -> Failures {
  ids = Set.of(changes.map(((_, change)) => change.id))
  bytes = changes.size * layout.record_header_size
  if not room.has_disk_to_add(@free_space(), @volume_size, bytes, new_files: 0) {
    return fail_all(ids.keys(), :disk_full)
  }

  var failures = @delete_copies(ids, kept: 1), appends = Map<VolumeNumber, Append>()
  for (home, change) in changes {
    if failures.has(change.id) { continue }
    appends.get_or_insert(home, Append {}).add(:change(change), [])
  }

  if appends.is_empty() { return failures }
  for id, failure in @commit(appends) { failures[id] = failure }
  failures
}
