// The index of every volume and file. It's never saved: applying each volume's records in order,
// from the lowest volume number up, builds it again.

import uuid { Uuid }
import ./history { was_written }
import ./layout { FileHeader, Group, Record }
import ./peak { Peak }
import ./volume { Slot, Usage, Volume, outlasts }

pub type VolumeNumber = Int where it >= 1

pub data Location { volume: VolumeNumber, slot: Slot }

pub data Summary { number: VolumeNumber, size: Size, usage: Usage }

pub shared port Index = Catalog

pub port type Catalog {
  volumes: Map<VolumeNumber, Volume> = Map(),
  // The volume that has each file's newest copy.
  homes: Map<Uuid, VolumeNumber> = Map(),
  homes_peak: Peak = Peak {},
  older_copies: Size = 0,
}
  claim @older_copies == @volumes.values().sum(volume => volume.moved.size)
  claim every id, number in @homes { @volumes.has(number) and @volumes[number].files.has(id) }
  claim every number, volume in @volumes {
    every id, _ in volume.files { @homes.get(id) == number }
  }

pub fn Catalog.new() -> Catalog { Catalog {} }

pub spec fn Catalog.has_volume(self, number: VolumeNumber) -> Bool { @volumes.has(number) }

// Whether the file is where a rebuild puts it: in the highest volume that it was ever written to,
// unless it's been deleted there. This depends on the volumes' records, and not on when they came.
pub spec fn Catalog.matches_rebuild(self, id: Uuid) -> Bool {
  every number, volume in @volumes {
    volume.files.has(id) == (volume.holds(id) and @has_nothing_newer(number, id))
  }
}

spec fn Catalog.has_nothing_newer(self, number: VolumeNumber, id: Uuid) -> Bool {
  every other, volume in @volumes { other <= number or not was_written(volume.records, id) }
}

// Whether the file has a copy but no home, so that removing a volume could bring it back.
spec fn Catalog.has_stray_copy(self, id: Uuid) -> Bool {
  not @homes.has(id) and any _, volume in @volumes { volume.holds(id) }
}

spec fn Catalog.is_sound(self, id: Uuid) -> Bool {
  @matches_rebuild(id) and not @has_stray_copy(id)
}

// An upload meets this by its new id, and a move by going to a higher volume than the file's home.
spec fn Catalog.is_written_in_order(self, number: VolumeNumber, record: Record) -> Bool {
  id = record.id()
  record is not :file(_)
    or @has_nothing_newer(number, id)
    or (@homes.get(id) is some(home) and home < number)
}

spec fn Catalog.is_deleted_in_order(self, number: VolumeNumber, record: Record) -> Bool {
  record is not :deletion(_)
    or every other, volume in @volumes { other >= number or not volume.holds(record.id()) }
}

// Returns where a file can be read, unless it's unknown, deleted or expired.
pub fn Catalog.locate(self, id: Uuid, now: Moment) -> Location? {
  claim if result is some(found) and found.slot.expires_at is some(expiry) { now < expiry }

  number = try @homes.get(id)
  slot = @volumes[number].files[id]
  if slot.is_live(now) { Location { volume: number, slot } } else { none }
}

// Returns the volumes in which a rebuild would find the file, oldest first. There are several
// while a compaction is moving it, and afterward if that was interrupted or its old volume had to
// stay.
pub fn Catalog.holders(self, id: Uuid) -> List<VolumeNumber> {
  claim every number, volume in @volumes { result.has(number) == volume.holds(id) }
  claim every number in result { @volumes.has(number) and result[0] <= number }
  claim every now: Moment {
    if result.is_empty() { @locate(id, now) is none }
  }

  home = @homes.get(id)
  numbers = @volumes.filter_map((number, volume) => {
    if number == home or volume.moved.has(id) { number } else { none }
  })

  numbers.sorted()
}

// This includes the files that have expired, until their volumes are removed.
pub fn Catalog.file_count(self) -> Size { @homes.size }

// How many records it would take to delete every file, which is one for each of its copies.
pub fn Catalog.copy_count(self) -> Size {
  claim result == @homes.size + @volumes.values().sum(volume => volume.moved.size)

  @homes.size + @older_copies
}

pub fn Catalog.files_in(self, number: VolumeNumber) -> Size { @volumes[number].files.size }

pub fn Catalog.size_of(self, number: VolumeNumber) -> Size {
  claim result == history.size_with(@volumes[number].records)

  @volumes[number].size
}

// The size of the largest volume, or 0 if there's none.
pub fn Catalog.largest_size(self) -> Size {
  claim every _, volume in @volumes { volume.size <= result }
  claim result == 0 or any _, volume in @volumes { volume.size == result }

  var largest: Size = 0
  for _, volume in @volumes { largest = max(largest, volume.size) }
  largest
}

pub fn Catalog.largest_file_in(self, number: VolumeNumber) -> Size { @volumes[number].largest_file }

pub fn Catalog.volume_count(self) -> Size { @volumes.size }

pub fn Catalog.group_of(self, number: VolumeNumber) -> Group { @volumes[number].group }

// Describes every volume at one instant, lowest number first. It visits every file.
pub fn Catalog.summaries(self, now: Moment) -> List<Summary> {
  claim result.size == @volumes.size
  claim every summary in result {
    summary.size == @volumes[summary.number].size
      and summary.usage.live_bytes + summary.usage.dead_bytes + summary.usage.bookkeeping_bytes
        == summary.size
  }

  claim every number, _ in @volumes {
    any summary in result { summary.number == number }
  }

  claim every i in 1..result.size { result[i - 1].number < result[i].number }
  claim every summary in result {
    volume = @volumes[summary.number]
    summary.usage.live_files == volume.files.values().count(slot => slot.is_live(now))
      and summary.usage.live_bytes
        == volume.files.values().sum(slot => if slot.is_live(now) { slot.size } else { 0 })
  }

  // No live file outlasts what's said of its volume.
  claim every summary in result {
    every _, slot in @volumes[summary.number].files {
      not (slot.is_live(now) and outlasts(slot.expires_at, summary.usage.expires_by))
    }
  }

  summaries = @volumes.map((number, volume) => {
    Summary { number, size: volume.size, usage: volume.usage(now) }
  })

  summaries.sorted_by(summary => summary.number)
}

// Returns the files that have to leave a volume before it can go, in the order that it has them.
pub fn Catalog.survivors(self, number: VolumeNumber, now: Moment) -> List<Uuid> {
  claim every id: Uuid {
    result.has(id) == (@locate(id, now) is some(found) and found.volume == number)
  }

  claim result.size == @volumes[number].files.values().count(slot => slot.is_live(now))

  files = @volumes[number].files
  var found = files.filter_map((id, slot) => if slot.is_live(now) { (slot.at, id) } else { none })
  found.sort_by_int(((at, _)) => at)
  prove every pair in found { files.has(pair.1) and files[pair.1].is_live(now) }
  prove every pair in found { @homes.get(pair.1) == number }
  prove found.size == files.values().count(slot => slot.is_live(now))
  found.map(((_, id)) => id)
}

// Whether a volume is the home of a live file that expires by `limit`. With no limit, it visits no
// file.
pub fn Catalog.has_expiring_file(self, number: VolumeNumber, limit: Moment?, now: Moment) -> Bool {
  claim result == (limit is not none and @volumes[number].has_expiry_between(now, limit))

  limit is not none
    and @volumes[number].files.any((_, slot) => slot.is_live(now) and slot.expires_by(limit))
}

pub fn Catalog.with_expiring_files(self, limit: Moment?, now: Moment) -> Set<VolumeNumber> {
  claim every number: VolumeNumber {
    result.has(number) == (@volumes.has(number) and @volumes[number].has_expiry_between(now, limit))
  }

  // With no time, or one that has passed, no volume is held back.
  claim if not (limit is some(time) and now < time) { result.is_empty() }

  // Nor is one with nothing alive.
  claim every number in result {
    any _, slot in @volumes[number].files { slot.is_live(now) }
  }

  Set.of(@volumes.keys().filter(number => @has_expiring_file(number, limit, now)))
}

pub fn Catalog.add_volume(edit self, number: VolumeNumber, group: Group) {
  claim every other: VolumeNumber {
    @has_volume(other) == (other == number or (old self).has_volume(other))
  }

  claim every id: Uuid {
    @matches_rebuild(id) == (old self).matches_rebuild(id)
      and @has_stray_copy(id) == (old self).has_stray_copy(id)
  }

  if @volumes.has(number) { panic("a volume's number is used twice") }
  @volumes[number] = Volume.new(group)
}

// Forgets a volume, unless it's still the home of a live file. Returns whether it did.
pub fn Catalog.remove_volume(edit self, number: VolumeNumber, now: Moment) -> Bool {
  claim result == (old @volumes)[number].files.values().all(slot => not slot.is_live(now))
  claim result == not @volumes.has(number)

  // No file is lost, and none appears.
  claim every id: Uuid { @locate(id, now) == (old self).locate(id, now) }

  // Nor does a rebuild differ, unless a file that has expired here has an older copy elsewhere.
  claim every id: Uuid {
    uncovers_a_copy = (old @volumes)[number].files.has(id)
      and any other, volume in old @volumes { other != number and volume.holds(id) }
    if (old self).is_sound(id) and not uncovers_a_copy { @is_sound(id) }
  } by {
    still_sound_without(old self, self, number, id)
  }

  claim every other, volume in @volumes { (old @volumes).get(other)?.records == volume.records }

  if @volumes[number].files.any((_, slot) => slot.is_live(now)) { return false }
  expired = @volumes[number].files
  for id, _ in expired {
    invariant identical(@volumes, old @volumes)
    invariant every other: Uuid {
      @homes.get(other)
        == if expired.has(other) and not _rest.has(other) { none } else { (old @homes).get(other) }
    }

    @homes.swap_remove(id)
  }

  @homes_peak.trim_map(edit @homes)
  @older_copies -= @volumes[number].moved.size
  @volumes.swap_remove(number)
  prove every id: Uuid {
    @homes.get(id) == if (old @volumes)[number].files.has(id) { none } else { (old @homes).get(id) }
  }

  prove every id, home in @homes { home != number and (old @homes).get(id) == home }
  prove every other, volume in @volumes {
    other != number and (old @volumes).has(other) and identical(volume, (old @volumes)[other])
  }

  true
}

// Gives back the memory of a volume's deleted files. Call it after applying a run of records to
// that volume. Trimming at each deletion would shrink the tables several times on the way, which
// made a start about a quarter slower.
pub fn Catalog.trim(edit self, number: VolumeNumber) {
  claim every other: VolumeNumber { @has_volume(other) == (old self).has_volume(other) }
  claim every id: Uuid { @matches_rebuild(id) == (old self).matches_rebuild(id) }

  @volumes[number].trim()
  @homes_peak.trim_map(edit @homes)
}

// Frees all the room that its tables have to spare.
pub fn Catalog.shrink_to_fit(edit self) {
  claim every number: VolumeNumber { @has_volume(number) == (old self).has_volume(number) }
  claim every id: Uuid { @matches_rebuild(id) == (old self).matches_rebuild(id) }

  for _, edit volume in @volumes { volume.shrink_to_fit() }
  @homes.shrink_to_fit()
}

// Takes in a record that's been committed at the end of a volume. After the last of a run, `trim`
// that volume.
pub fn Catalog.apply(edit self, number: VolumeNumber, record: Record) {
  claim @volumes[number].size == (old @volumes)[number].size + record.size()

  // A record never affects another file.
  claim every id: Uuid {
    every now: Moment {
      id == record.id() or @locate(id, now) == (old self).locate(id, now)
    }
  }

  // A file is found where its record was written, for as long as it's live.
  claim if record is :file(header) {
    every now: Moment {
      if header.expires_at is some(expiry) and expiry <= now {
        @locate(header.id, now) is none
      } else {
        @locate(header.id, now) is some(found)
          and found.volume == number
          and found.slot.at == (old @volumes)[number].size
          and found.slot.size == header.size
      }
    }
  }

  // Moving a file doesn't lose track of the copy that it leaves behind.
  claim if record is :file(header) {
    every other, volume in old @volumes {
      if volume.holds(header.id) { @volumes[other].holds(header.id) }
    }
  }

  claim if record is :deletion(id) { not @volumes[number].holds(id) }

  // After a change in its home, a file is found in the same place until the new expiry.
  claim if record is :change(change) and (old @volumes)[number].files.get(change.id) is some(slot) {
    every now: Moment {
      if change.expires_at is some(expiry) and expiry <= now {
        @locate(change.id, now) is none
      } else {
        @locate(change.id, now) is some(found)
          and found.volume == number
          and found.slot == Slot { ..slot, expires_at: change.expires_at, is_changed: true }
      }
    }
  }

  // No change brings back a copy that was deleted, or loses one.
  claim if record is :change(change) {
    every other, volume in old @volumes {
      @volumes[other].holds(change.id) == volume.holds(change.id)
    }
  }

  // The record joins that volume's, and no other's.
  claim every other: VolumeNumber { @has_volume(other) == (old self).has_volume(other) }
  claim every other, volume in old @volumes {
    @volumes[other].records
      == if other == number { volume.records + [record] } else { volume.records }
  }

  // A rebuild agrees, as long as a file's copy doesn't go to a lower volume than an earlier one.
  claim every id: Uuid {
    if (old self).matches_rebuild(id) and (old self).is_written_in_order(number, record) {
      @matches_rebuild(id)
    }
  } by {
    still_matches_rebuild(old self, self, number, record, id)
  }

  // No copy is left astray, as long as a file's oldest copy is deleted first.
  claim every id: Uuid {
    if (old self).is_sound(id) and (old self).is_deleted_in_order(number, record) {
      not @has_stray_copy(id)
    }
  } by {
    still_matches_rebuild(old self, self, number, record, id)
  }

  match record {
    :file(header) => @add_file(number, header)
    :deletion(id) => @add_deletion(number, id)
    :change(change) => @add_change(number, change)
  }
}

fn Catalog.add_change(edit self, number: VolumeNumber, change: layout.ExpiryChange) {
  claim @has_taken_in(old self, number, :change(change))

  @volumes[number].add_change(change)
}

fn Catalog.add_file(edit self, number: VolumeNumber, header: FileHeader) {
  claim @has_taken_in(old self, number, :file(header))

  if @homes.get(header.id) is some(previous) {
    if not @volumes[previous].moved.has(header.id) { @older_copies += 1 }
    @volumes[previous].mark_moved(header.id)

    // The caller only trims the volume that it's writing to, and doesn't know of this one.
    @volumes[previous].trim()
  }

  @volumes[number].add_file(header)
  @homes[header.id] = number
  @homes_peak.note(@homes.size)
}

fn Catalog.add_deletion(edit self, number: VolumeNumber, id: Uuid) {
  claim @has_taken_in(old self, number, :deletion(id))

  if @volumes[number].moved.has(id) { @older_copies -= 1 }
  @volumes[number].add_deletion(id)
  if @homes.get(id) == number { @homes.swap_remove(id) }
}

// Whether this index is `earlier` with one more record, in that volume.
spec fn Catalog.has_taken_in(self, earlier: Catalog, number: VolumeNumber, record: Record) -> Bool {
  id = record.id()
  home = match record {
    :file(_) => some(number)
    :deletion(_) if earlier.homes.get(id) == number => none
    else => earlier.homes.get(id)
  }

  earlier.volumes.has(number)
    and @homes.get(id) == home
    and (every other: Uuid { other == id or @homes.get(other) == earlier.homes.get(other) })
    and (every other: VolumeNumber { @volumes.has(other) == earlier.volumes.has(other) })
    and every other, volume in earlier.volumes {
      @volumes[other].records
        == if other == number { volume.records + [record] } else { volume.records }
    }
}

proof fn still_matches_rebuild(
  earlier: Catalog,
  later: Catalog,
  number: VolumeNumber,
  record: Record,
  id: Uuid,
) {
  require later.has_taken_in(earlier, number, record)

  claim if earlier.matches_rebuild(id) and earlier.is_written_in_order(number, record) {
    later.matches_rebuild(id)
  }

  claim if earlier.is_sound(id) and earlier.is_deleted_in_order(number, record) {
    not later.has_stray_copy(id)
  }

  is_new_copy = record is :file(_) and record.id() == id
  prove every other, volume in earlier.volumes {
    was_written(later.volumes[other].records, id)
      == (was_written(volume.records, id) or (is_new_copy and other == number))
  }

  prove every other, volume in earlier.volumes {
    later.volumes[other].holds(id)
      == if other == number and record.id() == id and record is not :change(_) {
        is_new_copy
      } else {
        volume.holds(id)
      }
  }

  prove every other: VolumeNumber {
    later.has_nothing_newer(other, id)
      == (earlier.has_nothing_newer(other, id) and not (is_new_copy and other < number))
  }

  prove every other, volume in earlier.volumes {
    volume.files.has(id) == (earlier.homes.get(id) == other)
  }

  prove every other, volume in later.volumes {
    volume.files.has(id) == (later.homes.get(id) == other)
  }
}

proof fn still_sound_without(earlier: Catalog, later: Catalog, number: VolumeNumber, id: Uuid) {
  require earlier.volumes.has(number), later.is_within(earlier)
  require every other, _ in earlier.volumes { other == number or later.volumes.has(other) }
  require later.homes.get(id) == earlier.homes.get(id)
    or (earlier.homes.get(id) == number
      and not later.homes.has(id)
      and not later.volumes.has(number))

  claim {
    uncovers_a_copy = earlier.volumes[number].files.has(id)
      and any other, volume in earlier.volumes { other != number and volume.holds(id) }
    if earlier.is_sound(id) and not uncovers_a_copy { later.is_sound(id) }
  }

  prove every other, volume in later.volumes {
    volume.holds(id) == earlier.volumes[other].holds(id)
  }

  prove every other, volume in earlier.volumes {
    volume.files.has(id) == (earlier.homes.get(id) == other)
  }

  prove every other, volume in later.volumes {
    volume.files.has(id) == (later.homes.get(id) == other)
  }
}

// Whether each of this index's volumes is in `other` too, with the same records.
spec fn Catalog.is_within(self, other: Catalog) -> Bool {
  every number, volume in @volumes {
    other.volumes.has(number) and other.volumes[number].records == volume.records
  }
}

pub proof fn a_rebuild_finds_the_same(running: Catalog, rebuilt: Catalog, id: Uuid, now: Moment) {
  require rebuilt.is_within(running), running.is_within(rebuilt)
  require running.matches_rebuild(id), rebuilt.matches_rebuild(id)

  claim rebuilt.locate(id, now) == running.locate(id, now)
  claim rebuilt.has_stray_copy(id) == running.has_stray_copy(id)

  prove every number, volume in running.volumes {
    rebuilt.volumes.has(number) and rebuilt.volumes[number].holds(id) == volume.holds(id)
  }

  same_home(running, rebuilt, id)
  same_home(rebuilt, running, id)
}

proof fn same_home(a: Catalog, b: Catalog, id: Uuid) {
  require a.is_within(b), b.is_within(a), a.matches_rebuild(id), b.matches_rebuild(id)

  claim if a.homes.get(id) is some(home) {
    b.homes.get(id) == home and b.volumes[home].files[id] == a.volumes[home].files[id]
  }

  if a.homes.get(id) is some(home) {
    prove a.volumes[home].holds(id) and a.has_nothing_newer(home, id)
    prove b.volumes[home].holds(id) and b.has_nothing_newer(home, id)
  }
}

// This holds whichever volumes have been removed or lost since.
pub proof fn no_rebuild_revives(running: Catalog, rebuilt: Catalog, id: Uuid, now: Moment) {
  require rebuilt.is_within(running)

  claim if running.holders(id).is_empty() { rebuilt.locate(id, now) is none }
}
