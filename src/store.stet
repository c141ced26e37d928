// Keeps the volumes and the index in step. One task owns the Store and makes every change, and a
// record only reaches the index once it's committed. Any task may read.
//
// This file has the store's state, the rules that all its methods keep, and what they share. Each
// kind of change is in a part of its own.

part store/start, store/recovery, store/commit, store/uploads, store/deletions, store/expiries

import file_changes
import io
import tasks
import uuid { Uuid }
import ./catalog { Catalog, Index, Location, Summary, VolumeNumber }
import ./disk { InDoubt, VolumeFolder }
import ./doubts { Doubts }
import ./grouping
import ./health { Health }
import ./layout { ExpiryChange, FileHeader, Group, Record }
import ./room

const max_parallel_writes = 16

pub data File { header: FileHeader, content: List<u8> } where content.size == header.size

// Why a change wasn't acknowledged. The log has the details.
pub type Failure = disk_full | disk_failed | index_full

// The files for which a change failed. It was made for all the others.
pub type Failures = Map<Uuid, Failure>

pub type Store {
  pub readonly folder: VolumeFolder,
  // A volume takes no more files once it has this many bytes.
  pub readonly volume_size: Size,
  lock: io.Lock,
  // The volume that takes each group's files. It's always the group's newest.
  open_volumes: Map<Group, VolumeNumber> = Map(),
  pub readonly next_number: VolumeNumber = 1,
  // Volumes whose files may differ from what the index says. Nothing is written until they don't.
  unsettled: Set<VolumeNumber> = Set(),
  // Volumes that aren't in the index, but may be on the disk, even with old copies that a deletion
  // would miss. Nothing is written until they've gone, either.
  to_remove: Set<VolumeNumber> = Set(),
  is_folder_synced: Bool = false,
}
  // A volume's file only goes once the index has found no live file in it, or making it failed.
  claim every method {
    before VolumeFolder.remove(_, number) { (old @to_remove).has(number) or is_unused(number) }
  }

  claim every method {
    every number in @to_remove { (old @to_remove).has(number) or is_unused(number) }
  }

  // A volume that's been closed stays closed.
  claim every method {
    @next_number >= old @next_number
      and every _, number in @open_volumes { (old self).may_take_files(number) }
  }

  // What's owed to the disk is never forgotten.
  claim every method {
    every number in old @unsettled {
      @unsettled.has(number) or VolumeFolder.settle(number: number) returned _
    }
  }

  claim every method {
    every number in old @to_remove { @to_remove.has(number) or is_removed(number) }
  }

  claim every method {
    every number: VolumeNumber {
      not is_half_made(number) or @to_remove.has(number) or is_removed(number)
    }
  }

// Returns a file's content, or none if it's unknown, deleted or expired.
pub fn read(folder: VolumeFolder, id: Uuid, now: Moment) -> List<u8>? {
  claim if succeeds { (result is none) == Index.locate(id, now) returned none }
  claim if succeeds and result is some(content) {
    any disk.Reader.read_file(_, asked, _) returned checked { asked == id and checked.1 == content }
  }

  // A wait between finding the volume and opening it would let a compaction remove it.
  found = try Index.locate(id, now)
  (_, content) = folder.open(found.volume).read_file(id, found.slot)
  content
}

// Describes every volume as it is on the disk. What a failed write has left in one, and can't be
// cut off yet, counts as bookkeeping.
pub fn Store.summaries(edit self, now: Moment) -> List<Summary> {
  @try_to_settle()
  var summaries = Index.summaries(now)
  for edit summary in summaries {
    if not @unsettled.has(summary.number) { continue }
    stray_bytes = @folder.stray_bytes(summary.number, summary.size)
    summary.size += stray_bytes
    summary.usage.bookkeeping_bytes += stray_bytes
  }

  summaries
}

// The bytes that are free on the disk, or none if it can't say.
pub fn Store.free_space(self) -> Int? {
  if Disk.free_space(@lock.file) is :ok(free) { free } else { none }
}

// Stops these volumes from taking any more files.
pub fn Store.close_volumes(edit self, numbers: Set<VolumeNumber>) {
  claim every number in numbers { not @is_open(number) }

  @open_volumes.retain((_, number) => not numbers.has(number))
}

// Removes a closed volume, unless it's still the home of a live file. Returns whether it did.
pub fn Store.remove_volume(edit self, number: VolumeNumber, now: Moment) -> Bool {
  claim before Index.remove_volume(volume, time) {
    volume == number and time == now and Store.settle returned _
  }

  claim if succeeds { result == is_emptied(number) }
  claim not is_emptied(number) or @to_remove.has(number) or is_removed(number)
  claim if succeeds and result { is_removed(number) }

  // The newer copies of its files have to be durable, and after a restart they may not be yet.
  @settle()
  if not Index.remove_volume(number, now) { return false }
  @to_remove.add(number)
  @settle()
  true
}

fn fail_all(ids: [Uuid], failure: Failure) -> Failures { Map.of(ids, id => (id, failure)) }

// Logs a disk's error, and returns what to tell the caller.
pub fn log_disk_error(problem: io.Error) -> Failure {
  Log.line("the disk failed: {problem}")
  if problem.reason is :full { :disk_full } else { :disk_failed }
}

spec fn is_emptied(number: VolumeNumber) -> Bool { Index.remove_volume(number) returned true }

spec fn is_half_made(number: VolumeNumber) -> Bool { VolumeFolder.create(number: number) failed _ }

spec fn is_unused(number: VolumeNumber) -> Bool { is_emptied(number) or is_half_made(number) }

spec fn is_removed(number: VolumeNumber) -> Bool { VolumeFolder.remove(number: number) returned _ }

pub spec fn Store.is_open(self, number: VolumeNumber) -> Bool {
  any _, open in @open_volumes { open == number }
}

spec fn Store.may_take_files(self, number: VolumeNumber) -> Bool {
  @is_open(number) or number >= @next_number
}

spec fn Store.is_settled(self) -> Bool {
  @unsettled.is_empty() and @to_remove.is_empty() and @is_folder_synced
}
