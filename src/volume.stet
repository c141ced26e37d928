// What's known in memory about one volume: where its files are, and what each byte is used for.

import uuid { Uuid }
import ./expiry { has_expired }
import ./history { copy_in, size_with }
import ./layout { ExpiryChange, FileHeader, Group, Record, record_header_size, volume_header_size }
import ./peak { Peak }

// A file's record in a volume. `at` is the offset of the record's header. If `is_changed`, the
// expiry has been changed since that was written, so the one in the header no longer counts.
// There's one for every file, and with these types in this order it takes 32 bytes, and not 40.
pub data Slot { at: Size, size: u32, is_changed: Bool = false, expires_at: Moment? }

// `live_bytes` is the content of the files that can be downloaded, and `dead_bytes` is that of the
// ones that were deleted, have expired or have moved away. Headers, deletions and changes are
// bookkeeping.
pub data Usage {
  live_files: Size,
  live_bytes: Size,
  dead_bytes: Size,
  bookkeeping_bytes: Size,
  // The end of the volume's group, unless a live file outlasts that. None is never.
  expires_by: Moment? = none,
}

pub type Volume {
  pub readonly group: Group,
  pub readonly size: Size = volume_header_size,
  // The files whose home this is, including any that have expired.
  pub readonly files: Map<Uuid, Slot> = Map(),
  // The files that have a newer copy elsewhere, and whose copy here no deletion has canceled.
  pub readonly moved: Set<Uuid> = Set(),
  // The size of the largest file that it's ever had.
  pub readonly largest_file: Size = 0,
  files_peak: Peak = Peak {},
  moved_peak: Peak = Peak {},
  hole_bytes: Size = 0,
  bookkeeping_bytes: Size = volume_header_size,
  // Every record that it has taken in, in order. This takes no memory.
  pub readonly records: ProofOnly<List<Record>> = proof_only([]),
}
  claim @files.values().sum(slot => slot.size) + @hole_bytes + @bookkeeping_bytes == @size

  // What it says is what its records say.
  claim @size == size_with(@records) and @bookkeeping_bytes == 32 + 37 * @records.size
  claim every id: Uuid {
    (@files.has(id) or @moved.has(id)) == (copy_in(@records, id) is not none)
  }
  claim every id, slot in @files {
    copy_in(@records, id) is some(placed)
      and slot.at == placed.at
      and slot.size == placed.header.size
      and slot.expires_at == placed.header.expires_at
      and slot.is_changed == placed.is_changed
  }

pub fn Slot.is_live(self, now: Moment) -> Bool { not has_expired(@expires_at, now) }

// Nothing expires by a `limit` of none.
pub fn Slot.expires_by(self, limit: Moment?) -> Bool { limit is some(time) and not @is_live(time) }

pub fn Slot.record_size(self) -> Size { record_header_size + @size }

pub fn Volume.new(group: Group) -> Volume { Volume { group } }

// Whether a rebuild would find a copy of the file here.
pub spec fn Volume.holds(self, id: Uuid) -> Bool { @files.has(id) or @moved.has(id) }

pub spec fn Volume.has_expiry_between(self, now: Moment, limit: Moment?) -> Bool {
  limit is some(time)
    and any _, slot in @files { slot.expires_at is some(expiry) and now < expiry <= time }
}

// Notes that a file's record was appended.
pub fn Volume.add_file(edit self, header: FileHeader) {
  claim @size == old @size + record_header_size + header.size

  @hole_bytes += @files.get(header.id)?.size else 0
  @files[header.id] = Slot { at: @size, size: u32(header.size), expires_at: header.expires_at }
  @files_peak.note(@files.size)
  @largest_file = max(@largest_file, header.size)
  @bookkeeping_bytes += record_header_size
  @size += record_header_size + header.size
  @records = proof_only(@records + [:file(header)])
}

// Notes that a deletion was appended.
pub fn Volume.add_deletion(edit self, id: Uuid) {
  claim @size == old @size + record_header_size

  if @files.swap_remove(id) is some(slot) { @hole_bytes += slot.size }
  @moved.swap_remove(id)
  @bookkeeping_bytes += record_header_size
  @size += record_header_size
  @records = proof_only(@records + [:deletion(id)])
}

// Notes that a change of expiry was appended.
pub fn Volume.add_change(edit self, change: ExpiryChange) {
  claim @size == old @size + record_header_size

  if edit @files.get(change.id) is some(slot) {
    slot.expires_at = change.expires_at
    slot.is_changed = true
  }

  @bookkeeping_bytes += record_header_size
  @size += record_header_size
  @records = proof_only(@records + [:change(change)])
}

// Notes that a file now has a newer copy.
pub fn Volume.mark_moved(edit self, id: Uuid) {
  claim @size == old @size

  slot = @files.swap_remove(id) else return
  @hole_bytes += slot.size
  @moved.add(id)
  @moved_peak.note(@moved.size)
}

// Gives back the memory of the files that have gone, if they're enough to be worth it. No other
// method does that, so the caller decides when.
pub fn Volume.trim(edit self) {
  @files_peak.trim_map(edit @files)
  @moved_peak.trim_set(edit @moved)
}

pub fn Volume.shrink_to_fit(edit self) {
  @files.shrink_to_fit()
  @moved.shrink_to_fit()
}

pub fn Volume.usage(self, now: Moment) -> Usage {
  claim result.live_bytes + result.dead_bytes + result.bookkeeping_bytes == @size
  claim result.bookkeeping_bytes == 32 + 37 * @records.size
  claim result.live_files == @files.values().count(slot => slot.is_live(now))
  claim result.live_bytes
    == @files.values().sum(slot => if slot.is_live(now) { slot.size } else { 0 })

  claim not outlasts(@group, result.expires_by)
  claim every _, slot in @files {
    not (slot.is_live(now) and outlasts(slot.expires_at, result.expires_by))
  }

  claim result.expires_by == @group
    or any _, slot in @files { slot.is_live(now) and slot.expires_at == result.expires_by }

  var live_files = 0, live_bytes = 0, expired_bytes = 0, expires_by = @group
  for _, slot in @files {
    invariant live_bytes + expired_bytes + _rest.entry_list().sum(left => left.value.size)
      == @files.values().sum(file => file.size)

    if slot.is_live(now) {
      live_files += 1
      live_bytes += slot.size
      expires_by = later_of(expires_by, slot.expires_at)
    } else {
      expired_bytes += slot.size
    }
  }

  Usage {
    live_files,
    live_bytes,
    dead_bytes: @hole_bytes + expired_bytes,
    bookkeeping_bytes: @bookkeeping_bytes,
    expires_by,
  }
}

fn later_of(a: Moment?, b: Moment?) -> Moment? { max(try a, try b) }

pub spec fn outlasts(expiry: Moment?, limit: Moment?) -> Bool {
  limit is some(end) and not (expiry is some(time) and time <= end)
}
