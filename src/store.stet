// Keeps the volumes and the index in step. One task owns the Store and makes every change, and a
// record only reaches the index once it's committed. Any task may read.

import file_changes
import io
import tasks
import uuid { Uuid }
import ./catalog { Catalog, Index, Location, Summary, VolumeNumber }
import ./disk { InDoubt, VolumeFolder }
import ./doubts { Doubts }
import ./grouping
import ./health { Health }
import ./layout { ExpiryChange, FileHeader, Group, Record }
import ./room

const max_parallel_writes = 16

pub data File { header: FileHeader, content: List<u8> } where content.size == header.size

// Why a change wasn't acknowledged. The log has the details.
pub type Failure = disk_full | disk_failed | index_full

// The files for which a change failed. It was made for all the others.
pub type Failures = Map<Uuid, Failure>

// What became of a change of expiry. `size` is the file's.
pub type Outcome = expiry_set(size: Size) | no_such_file | failed(Failure)

pub type Store {
  pub readonly folder: VolumeFolder,
  // A volume takes no more files once it has this many bytes.
  pub readonly volume_size: Size,
  lock: io.Lock,
  // The volume that takes each group's files. It's always the group's newest.
  open_volumes: Map<Group, VolumeNumber> = Map(),
  pub readonly next_number: VolumeNumber = 1,
  // Volumes whose files may differ from what the index says. Nothing is written until they don't.
  unsettled: Set<VolumeNumber> = Set(),
  // Volumes that aren't in the index, but may be on the disk, even with old copies that a deletion
  // would miss. Nothing is written until they've gone, either.
  to_remove: Set<VolumeNumber> = Set(),
  is_folder_synced: Bool = false,
}
  // A volume's file only goes once the index has found no live file in it, or making it failed.
  claim every method {
    before VolumeFolder.remove(_, number) { (old @to_remove).has(number) or is_unused(number) }
  }

  claim every method {
    every number in @to_remove { (old @to_remove).has(number) or is_unused(number) }
  }

  // A volume that's been closed stays closed.
  claim every method {
    @next_number >= old @next_number
      and every _, number in @open_volumes { (old self).may_take_files(number) }
  }

  // What's owed to the disk is never forgotten.
  claim every method {
    every number in old @unsettled {
      @unsettled.has(number) or VolumeFolder.settle(number: number) returned _
    }
  }

  claim every method {
    every number in old @to_remove { @to_remove.has(number) or is_removed(number) }
  }

  claim every method {
    every number: VolumeNumber {
      not is_half_made(number) or @to_remove.has(number) or is_removed(number)
    }
  }

// Records on their way to the end of one volume.
type Append { records: List<Record> = [], bytes: List<u8> = [] }
  // The volume's file grows by just as much as the index will say.
  claim @bytes.size == @records.sum(record => record.size())

fn Append.add(edit self, record: Record, content: [u8]) {
  require record.size() == layout.record_header_size + content.size
  claim @records == old @records + [record]
  claim @bytes == old @bytes + record.encode() + content

  @records.push(record)
  @bytes.extend(record.encode())
  @bytes.extend(content)
}

// Locks the folder, and builds the index from the volumes in it.
pub fn open(folder: VolumeFolder, volume_size: Size) -> (Store, Catalog) {
  // Nothing that an earlier run left is taken to be durable.
  claim if succeeds {
    (store, index) = result
    not store.is_folder_synced and store.to_remove.is_empty() and every number: VolumeNumber {
      if index.has_volume(number) { store.unsettled.has(number) and number < store.next_number }
    }
  }

  claim if succeeds {
    every id: Uuid { result.1.matches_rebuild(id) }
  }

  // A disk that can't be written mustn't stop a start that has files to serve. The run that made
  // their volumes has synced the folder's name.
  io.make_folders(folder.path) catch e {
    if not io.exists(folder.path) or folder.list().is_empty() { fail e }
    _ = log_disk_error(e)
  }

  var store = Store { folder, volume_size, lock: io.lock("{folder.path}/", 0s) }
  var index = Catalog.new()
  _ = file_changes.remove_temps(folder.path)

  numbers = folder.list()
  for at, number in numbers {
    invariant every id: Uuid { index.matches_rebuild(id) }
    invariant every known: VolumeNumber {
      if index.has_volume(known) {
        store.unsettled.has(known)
          and known < store.next_number
          and at > 0
          and known <= numbers[at - 1]
      }
    }

    reader = folder.open(number)
    header = reader.header()
    index.add_volume(number, header.group)
    reader.scan(header.committed, record => {
      invariant every known: VolumeNumber {
        if index.has_volume(known) {
          known == number or (store.unsettled.has(known) and known < number)
        }
      }

      index.apply(number, record)
    })

    index.trim(number)
    store.open_volumes[header.group] = number
    store.next_number = number + 1

    // The last run may have been killed with writes that read back, but aren't on the disk.
    store.unsettled.add(number)
  }

  // The last run's tables may have been tighter, and what it could download has to fit again.
  if room.is_memory_half_full() { index.shrink_to_fit() }
  (store, index)
}

// Returns a file's content, or none if it's unknown, deleted or expired.
pub fn read(folder: VolumeFolder, id: Uuid, now: Moment) -> List<u8>? {
  claim if succeeds { (result is none) == Index.locate(id, now) returned none }
  claim if succeeds and result is some(content) {
    any disk.Reader.read_file(_, asked, _) returned checked { asked == id and checked.1 == content }
  }

  // A wait between finding the volume and opening it would let a compaction remove it.
  found = try Index.locate(id, now)
  (_, content) = folder.open(found.volume).read_file(id, found.slot)
  content
}

// Makes the disk durably agree with the index. Every change is refused while this fails.
fn Store.settle(edit self) {
  claim if succeeds { @is_settled() }
  claim old @is_folder_synced or not @is_folder_synced or io.sync(@folder.path) returned _

  // The health check is told how every try ends.
  claim last Health.set_stuck(is_stuck) returned _ and is_stuck == fails

  {
    settle_volumes(@folder, edit @unsettled)
    for number in @to_remove.keys() {
      @folder.remove(number)
      @to_remove.swap_remove(number)
    }

    if not @is_folder_synced {
      io.sync(@folder.path)
      @is_folder_synced = true
    }
  } catch e {
    Health.set_stuck(true)
    fail e
  }

  Health.set_stuck(false)
}

// After a start every volume is unsettled, so they wait for the disk side by side. It stops at the
// first round with a failure, which keeps a try on a bad disk short.
fn settle_volumes(folder: VolumeFolder, edit unsettled: Set<VolumeNumber>) {
  claim if succeeds { unsettled.is_empty() }
  claim every number in old unsettled {
    unsettled.has(number) or VolumeFolder.settle(number: number) returned _
  }

  while not unsettled.is_empty() {
    var round = List<VolumeNumber>()
    for number in unsettled {
      if round.size == max_parallel_writes { break }
      round.push(number)
    }

    problems = tasks.map(round, number => settle_volume(folder, number))
    for at, number in round {
      if problems[at] is some(problem) { fail problem }
      unsettled.swap_remove(number)
    }
  }
}

// The error is returned, since failing would cancel the other volumes' writes partway.
fn settle_volume(folder: VolumeFolder, number: VolumeNumber) -> io.Error? {
  claim before VolumeFolder.settle(_, volume, size) { last Index.size_of(volume) returned size }
  claim if result is none { VolumeFolder.settle(number: number) returned _ }

  folder.settle(number, Index.size_of(number)) catch e { return e }
  Doubts.resolve(number)
  none
}

// If this fails, reads still work, and the next change tries again.
pub fn Store.try_to_settle(edit self) {
  @settle() catch e { _ = log_disk_error(e) }
}

// Returns whether the store takes changes. It logs nothing, since it's repeated until it does.
pub fn Store.recover(edit self) -> Bool {
  @settle() catch _ { return false }
  true
}

// Describes every volume as it is on the disk. What a failed write has left in one, and can't be
// cut off yet, counts as bookkeeping.
pub fn Store.summaries(edit self, now: Moment) -> List<Summary> {
  @try_to_settle()
  var summaries = Index.summaries(now)
  for edit summary in summaries {
    if not @unsettled.has(summary.number) { continue }
    stray_bytes = Size.of(@folder.size_of(summary.number) - summary.size)
      else fail io.error(@folder.path, :changed)
    summary.size += stray_bytes
    summary.usage.bookkeeping_bytes += stray_bytes
  }

  summaries
}

// Stores new files, unless that would use up the room that deletions and compactions need.
pub fn Store.upload(edit self, files: [File], now: Moment) -> Failures {
  claim every file in files { result.has(file.header.id) or is_stored(file) }
  claim before Store.add_files(_, accepted, _, _) {
    Disk.free_space called
      and every Disk.free_space(_) returned answer {
        if answer is :ok(free) { leaves_room(accepted, free, old @volume_size) }
      }
  }

  bytes = files.sum(file => Record.file(file.header).size())
  if not room.has_disk_to_add(@free_space(), @volume_size, bytes, files.size) {
    return fail_all(files, :disk_full)
  }

  _memory = room.reserve_memory_to_add(files.size) else return fail_all(files, :index_full)
  @add_files(files, newer_than: 0, file => grouping.group_for(file.header.expires_at, now))
}

// The bytes that are free on the disk, or none if it can't say.
pub fn Store.free_space(self) -> Int? {
  if Disk.free_space(@lock.file) is :ok(free) { free } else { none }
}

fn fail_all(files: [File], failure: Failure) -> Failures {
  Map.of(files, file => (file.header.id, failure))
}

// Appends each file to the open volume of its group. A rebuild prefers the copy in the highest
// volume, so a file that's being moved has to go to one that's `newer_than` its own.
pub fn Store.add_files(
  edit self,
  files: [File],
  newer_than: Size,
  group_of: fn(File) -> Group,
) -> Failures {
  require newer_than < @next_number
  claim every file in files { result.has(file.header.id) or is_stored(file) }

  // Nothing else is written, and each new volume is counted.
  claim before Store.commit(_, appends) {
    appends.values().sum(new => new.bytes.size)
      == files.sum(file => layout.record_header_size + file.content.size)
  }

  claim before Store.commit(_, appends) {
    every number, _ in appends { number > newer_than and (old self).may_take_files(number) }
  }

  claim Store.commit.calls.size <= 1
  claim @next_number == old @next_number + Index.add_volume.calls.size

  var appends = Map<VolumeNumber, Append>()
  {
    @settle()
    for at, file in files {
      invariant @is_settled() and @next_number == old @next_number + Index.add_volume.calls.size
      invariant every number, _ in appends {
        number > newer_than and (old self).may_take_files(number)
      }

      invariant every _, number in @open_volumes { (old self).may_take_files(number) }
      invariant appends.values().sum(new => new.bytes.size)
        == files[..at].sum(done => layout.record_header_size + done.content.size)
      invariant every i in 0..at {
        any _, new in appends { new.records.has(:file(files[i].header)) }
      }

      number = @volume_for(group_of(file), newer_than, appends)
      appends.get_or_insert(number, Append {}).add(:file(file.header), file.content)
    }
  } catch e {
    return fail_all(files, log_disk_error(e))
  }

  @commit(appends)
}

// Appends a deletion to every volume that has a copy of each file. So no volume relies on another
// to keep a file deleted, and removing one can't revive anything.
pub fn Store.delete_files(edit self, ids: Set<Uuid>) -> Failures {
  // A deletion only succeeds once no volume has a copy, and the disk durably agrees.
  claim every id in ids { result.has(id) or (has_at_most(0, id) and @is_settled()) }

  // Only these files are deleted, and each loses its oldest copy first.
  claim before Store.commit(_, appends) { deletes_oldest_copies(appends, ids, 0) }

  @delete_copies(ids, kept: 0)
}

// Deletes all but the `kept` newest copies of each file.
fn Store.delete_copies(edit self, ids: Set<Uuid>, kept: Size) -> Failures {
  claim every id in ids { result.has(id) or (has_at_most(kept, id) and @is_settled()) }
  claim before Store.commit(_, appends) { deletes_oldest_copies(appends, ids, kept) }

  // Each round deletes each file's oldest copy, so a file is either readable or wholly gone.
  var failures = Failures()
  loop {
    @settle() catch e {
      failure = log_disk_error(e)
      return Map.of(ids.keys(), id => (id, failure))
    }

    var appends = Map<VolumeNumber, Append>()
    for id in ids {
      invariant deletes_oldest_copies(appends, ids, kept)
      invariant every done in ids {
        _rest.has(done) or failures.has(done) or has_at_most(kept, done) or not appends.is_empty()
      }

      if failures.has(id) { continue }
      holders = Index.holders(id)
      if holders.size > kept {
        appends.get_or_insert(holders[0], Append {}).add(:deletion(id), [])
      }
    }

    if appends.is_empty() { return failures }
    for id, failure in @commit(appends) { failures[id] = failure }
  }
}

// Sets the expiries of live files, in order, and returns what became of each change.
pub fn Store.change_expiries(edit self, changes: [ExpiryChange], now: Moment) -> List<Outcome> {
  found = changes.map(change => Index.locate(change.id, now))
  needed = without_repeats(changes, found)
  failures = @add_changes(needed)

  tried = Set.of(needed.map(((_, change)) => change))
  var outcomes = List<Outcome>()
  for at, change in changes {
    outcomes.push(@outcome_of(change, found[at], tried.has(change), failures.get(change.id)))
  }

  outcomes
}

// Returns the changes that have to be written, each with its file's home.
fn without_repeats(
  changes: [ExpiryChange],
  found: [Location?],
) -> List<(VolumeNumber, ExpiryChange)> {
  var needed = List<(VolumeNumber, ExpiryChange)>(), expiries = Map<Uuid, Moment?>()
  for at, change in changes {
    location = found[at] else continue
    edit expiry = expiries.get_or_insert(change.id, location.slot.expires_at)
    if change.expires_at != expiry { needed.push((location.volume, change)) }
    expiry = change.expires_at
  }

  needed
}

// Appends each change to its file's home, once the file has no other copy. An older copy would keep
// the old expiry, and so could bring the file back when its home had expired and been removed.
fn Store.add_changes(edit self, changes: [(VolumeNumber, ExpiryChange)]) -> Failures {
  ids = Set.of(changes.map(((_, change)) => change.id))
  bytes = changes.size * layout.record_header_size
  if not room.has_disk_to_add(@free_space(), @volume_size, bytes, new_files: 0) {
    return Map.of(ids.keys(), id => (id, Failure.disk_full))
  }

  var failures = @delete_copies(ids, kept: 1), appends = Map<VolumeNumber, Append>()
  for (home, change) in changes {
    if failures.has(change.id) { continue }
    appends.get_or_insert(home, Append {}).add(:change(change), [])
  }

  if appends.is_empty() { return failures }
  for id, failure in @commit(appends) { failures[id] = failure }
  failures
}

// `found` is from before the batch, and `failure` is why the batch's changes to that file failed.
fn Store.outcome_of(
  self,
  change: ExpiryChange,
  found: Location?,
  was_tried: Bool,
  failure: Failure?,
) -> Outcome {
  location = found else return :no_such_file
  is_written = was_tried and failure is none

  // What the index says of an unsettled volume may not be what a restart would find.
  had_expiry = change.expires_at == location.slot.expires_at and not @unsettled.has(location.volume)
  if is_written or had_expiry { return :expiry_set(location.slot.size) }
  :failed(failure else :disk_failed)
}

// Stops these volumes from taking any more files.
pub fn Store.close_volumes(edit self, numbers: Set<VolumeNumber>) {
  claim every number in numbers { not @is_open(number) }

  @open_volumes.retain((_, number) => not numbers.has(number))
}

// Removes a closed volume, unless it's still the home of a live file. Returns whether it did.
pub fn Store.remove_volume(edit self, number: VolumeNumber, now: Moment) -> Bool {
  claim before Index.remove_volume(volume, time) {
    volume == number and time == now and Store.settle returned _
  }

  claim if succeeds { result == is_emptied(number) }
  claim not is_emptied(number) or @to_remove.has(number) or is_removed(number)
  claim if succeeds and result { is_removed(number) }

  // The newer copies of its files have to be durable, and after a restart they may not be yet.
  @settle()
  if not Index.remove_volume(number, now) { return false }
  @to_remove.add(number)
  @settle()
  true
}

// Returns the group's open volume, or starts another if that's full, counting `pending`.
fn Store.volume_for(
  edit self,
  group: Group,
  newer_than: Size,
  pending: Map<VolumeNumber, Append>,
) -> VolumeNumber {
  // Otherwise the next number might still be waiting for removal.
  proved require @is_settled()

  // A new volume never replaces one that the store has.
  claim before VolumeFolder.create(_, number, _) { number >= old @next_number }

  if @open_volumes.get(group) is some(open) and open > newer_than {
    size = Index.size_of(open) + (pending.get(open)?.bytes.size else 0)
    file_count = Index.files_in(open) + (pending.get(open)?.records.size else 0)
    if size < @volume_size and file_count < room.max_files_per_volume { return open }
  }

  number = @next_number
  @folder.create(number, group) catch e {
    @to_remove.add(number)  // Its file may be there all the same.
    fail e
  }

  Index.add_volume(number, group)
  @open_volumes[group] = number
  @next_number += 1
  number
}

// Writes to the volumes side by side, so that they wait for the disk together.
fn Store.commit(edit self, take appends: Map<VolumeNumber, Append>) -> Failures {
  proved require @is_settled()
  claim before append(_, number, new) { (old appends).get(number) == new }
  claim every _, new in old appends {
    every record in new.records { result.has(record.id()) or is_committed(record) }
  }

  // After a failure, nothing more is written until that volume has been put right.
  claim after append(_, number, _) returned some(_) {
    @unsettled.has(number) or VolumeFolder.settle(number: number) returned _
  }

  entries = appends.entry_list()
  outcomes = tasks.map(
    entries,
    max_tasks: max_parallel_writes,
    entry => append(@folder, entry.key, entry.value),
  )

  prove every i in 0..entries.size {
    outcomes[i] is not none or every record in entries[i].value.records { is_committed(record) }
  }

  prove every append(_, number, _) returned outcome {
    any i in 0..entries.size { entries[i].key == number and outcomes[i] == outcome }
  }

  var failures = Failures()
  for at, entry in entries {
    invariant every i in 0..at { outcomes[i] is none or @unsettled.has(entries[i].key) }
    invariant every i in 0..at {
      outcomes[i] is none or every record in entries[i].value.records { failures.has(record.id()) }
    }

    failure = outcomes[at] else continue
    @unsettled.add(entry.key)
    spec earlier = failures
    for done, record in entry.value.records {
      invariant every id, _ in earlier { failures.has(id) }
      invariant every i in 0..done { failures.has(entry.value.records[i].id()) }

      failures[record.id()] = failure
    }
  }

  @try_to_settle()
  failures
}

fn append(folder: VolumeFolder, number: VolumeNumber, new: Append) -> Failure? {
  claim before Index.apply(volume, _) { VolumeFolder.append(number: volume) returned _ }
  claim if result is none { VolumeFolder.append(number: number) returned _ }

  // The bytes go where the index says that the volume ends.
  claim before VolumeFolder.append(_, volume, size, bytes) {
    volume == number and bytes == new.bytes and last Index.size_of(number) returned size
  }

  // The index takes in all of the records, in order, or none of them.
  claim Index.apply.calls.map(call => (call.args.number, call.args.record))
    == if result is none { new.records.map(record => (number, record)) } else { [] }

  folder.append(number, Index.size_of(number), new.bytes) catch e {
    match e {
      io.Error(problem) => return log_disk_error(problem)
      InDoubt { cause } => {
        Doubts.add(number, new.records)
        return log_disk_error(cause)
      }
    }
  }

  for record in new.records { Index.apply(number, record) }
  Index.trim(number)
  none
}

spec fn is_committed(record: Record) -> Bool {
  any append(_, _, new) returned none { new.records.has(record) }
}

spec fn is_stored(file: File) -> Bool { is_committed(:file(file.header)) }

// Whether, once the files are stored, there'd be room to delete every file, and besides that to
// copy any one volume. That includes a volume which the largest file has just filled.
spec fn leaves_room(files: [File], free: Int, volume_size: Size) -> Bool {
  left = free - files.sum(file => 37 + file.content.size)
  any Index.copy_count() returned count {
    any Index.largest_size() returned largest {
      left - 37 * (count + files.size) >= max(largest, volume_size + 37 + (4 << 20))
    }
  }
}

spec fn has_at_most(copies: Size, id: Uuid) -> Bool {
  any Index.holders(asked) returned holders { asked == id and holders.size <= copies }
}

spec fn has_oldest_copy(number: VolumeNumber, id: Uuid, kept: Size) -> Bool {
  any Index.holders(asked) returned holders {
    asked == id and holders.first() == number and holders.size > kept
  }
}

spec fn deletes_oldest_copies(
  appends: Map<VolumeNumber, Append>,
  ids: Set<Uuid>,
  kept: Size,
) -> Bool {
  every number, new in appends {
    every record in new.records {
      record is :deletion(id) and ids.has(id) and has_oldest_copy(number, id, kept)
    }
  }
}

spec fn is_emptied(number: VolumeNumber) -> Bool { Index.remove_volume(number) returned true }

spec fn is_half_made(number: VolumeNumber) -> Bool { VolumeFolder.create(number: number) failed _ }

spec fn is_unused(number: VolumeNumber) -> Bool { is_emptied(number) or is_half_made(number) }

spec fn is_removed(number: VolumeNumber) -> Bool { VolumeFolder.remove(number: number) returned _ }

pub spec fn Store.is_open(self, number: VolumeNumber) -> Bool {
  any _, open in @open_volumes { open == number }
}

spec fn Store.may_take_files(self, number: VolumeNumber) -> Bool {
  @is_open(number) or number >= @next_number
}

spec fn Store.is_settled(self) -> Bool {
  @unsettled.is_empty() and @to_remove.is_empty() and @is_folder_synced
}

// Logs a disk's error, and returns what to tell the caller.
pub fn log_disk_error(problem: io.Error) -> Failure {
  Log.line("the disk failed: {problem}")
  if problem.reason is :full { :disk_full } else { :disk_failed }
}
