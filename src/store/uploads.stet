// Adds files to their groups' volumes, whether they're new or being moved.

part of store

// Stores new files, unless that would use up the room that deletions and compactions need.
pub fn Store.upload(edit self, files: [File], now: Moment) -> Failures {
  claim every file in files { result.has(file.header.id) or is_stored(file) }
  claim before Store.add_files(_, accepted, _, _) {
    Disk.free_space called
      and every Disk.free_space(_) returned answer {
        if answer is :ok(free) { leaves_room(accepted, free, old @volume_size) }
      }
  }

  bytes = files.sum(file => Record.file(file.header).size())
  if not room.has_disk_to_add(@free_space(), @volume_size, bytes, files.size) {
    return fail_all(ids_of(files), :disk_full)
  }

  _memory = room.reserve_memory_to_add(files.size) else return fail_all(ids_of(files), :index_full)
  @add_files(files, newer_than: 0, file => grouping.group_for(file.header.expires_at, now))
}

// Appends each file to the open volume of its group. A rebuild prefers the copy in the highest
// volume, so a file that's being moved has to go to one that's `newer_than` its own.
pub fn Store.add_files(
  edit self,
  files: [File],
  newer_than: Size,
  group_of: fn(File) -> Group,
) -> Failures {
  require newer_than < @next_number
  claim every file in files { result.has(file.header.id) or is_stored(file) }

  // Nothing else is written, and each new volume is counted.
  claim before Store.commit(_, appends) {
    appends.values().sum(new => new.bytes.size)
      == files.sum(file => layout.record_header_size + file.content.size)
  }

  claim before Store.commit(_, appends) {
    every number, _ in appends { number > newer_than and (old self).may_take_files(number) }
  }

  claim Store.commit.calls.size <= 1
  claim @next_number == old @next_number + Index.add_volume.calls.size

  var appends = Map<VolumeNumber, Append>()
  {
    @settle()
    for at, file in files {
      invariant @is_settled() and @next_number == old @next_number + Index.add_volume.calls.size
      invariant every number, _ in appends {
        number > newer_than and (old self).may_take_files(number)
      }

      invariant every _, number in @open_volumes { (old self).may_take_files(number) }
      invariant appends.values().sum(new => new.bytes.size)
        == files[..at].sum(done => layout.record_header_size + done.content.size)
      invariant every i in 0..at {
        any _, new in appends { new.records.has(:file(files[i].header)) }
      }

      number = @volume_for(group_of(file), newer_than, appends)
      appends.get_or_insert(number, Append {}).add(:file(file.header), file.content)
    }
  } catch e {
    return fail_all(ids_of(files), log_disk_error(e))
  }

  @commit(appends)
}

// Returns the group's open volume, or starts another if that's full, counting `pending`.
fn Store.volume_for(
  edit self,
  group: Group,
  newer_than: Size,
  pending: Map<VolumeNumber, Append>,
) -> VolumeNumber {
  // Otherwise the next number might still be waiting for removal.
  proved require @is_settled()

  // A new volume never replaces one that the store has.
  claim before VolumeFolder.create(_, number, _) { number >= old @next_number }

  if @open_volumes.get(group) is some(open) and open > newer_than {
    size = Index.size_of(open) + (pending.get(open)?.bytes.size else 0)
    file_count = Index.files_in(open) + (pending.get(open)?.records.size else 0)
    if size < @volume_size and file_count < room.max_files_per_volume { return open }
  }

  number = @next_number
  @folder.create(number, group) catch e {
    @to_remove.add(number)  // Its file may be there all the same.
    fail e
  }

  Index.add_volume(number, group)
  @open_volumes[group] = number
  @next_number += 1
  number
}

fn ids_of(files: [File]) -> List<Uuid> { files.map(file => file.header.id) }

spec fn is_stored(file: File) -> Bool { is_committed(:file(file.header)) }

// Whether, once the files are stored, there'd be room to delete every file, and besides that to
// copy any one volume. That includes a volume which the largest file has just filled.
spec fn leaves_room(files: [File], free: Int, volume_size: Size) -> Bool {
  left = free - files.sum(file => 37 + file.content.size)
  any Index.copy_count() returned count {
    any Index.largest_size() returned largest {
      left - 37 * (count + files.size) >= max(largest, volume_size + 37 + (4 << 20))
    }
  }
}
