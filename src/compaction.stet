// Carries out a plan, in steps that are short enough for uploads and deletions to go between.
//
// A volume's survivors are appended to a newer volume, as uploads are, and then it's removed. Until
// then they have two copies, and a rebuild prefers the newer. So a compaction can stop anywhere,
// with nothing to undo or resume: the next one finds that volume cheaper.

import io
import json { Json }
import uuid { Uuid }
import ./catalog { Index, Summary, VolumeNumber }
import ./disk
import ./expiry { has_expired }
import ./grouping
import ./layout { ExpiryChange, FileHeader, Group, Record, volume_header_size }
import ./plan { Candidate }
import ./room
import ./store { Failure, File, Store, log_disk_error }
import ./volume { Slot }

pub data Grant is Json { budget_bytes: Size, skip_expiring_by: Moment? }

pub data Report is Json {
  volumes_removed: List<Int> = [],
  files_moved: Size = 0,
  bytes_moved: Size = 0,
  // How much smaller the volumes are in all, after paying for the copies and any new volume.
  bytes_recovered: Int = 0,
  // These couldn't be copied, so their volumes stay until they're deleted.
  damaged_files: List<Uuid> = [],
  // The disk gave an error in reading these, so they stay too. That may pass, unlike damage.
  unreadable_volumes: List<Int> = [],
}

// A volume that's being emptied.
data Source { number: VolumeNumber, survivors: List<Uuid>, done: Size = 0 }

// What a step did with its source.
type Progress = copied_some | removed | has_to_stay

// Why a compaction won't choose a volume again.
type Hold =
  // Its turn has come, or it was passed over for lack of room or memory.
  | tried
  // The clock has gone back, so its files can't be judged by the compaction's time. This also stops
  // work on a volume that's been chosen or begun.
  | spared

pub type Compaction {
  // Expiry is judged at this one time throughout, so that a clock which goes back can't make a
  // volume cost more than was planned.
  now: Moment,
  pub readonly budget: Size,
  // It copies no file that expires at or before this time.
  skip_expiring_by: Moment?,
  waiting: Deque<Candidate> = Deque(),
  ruled_out: Map<VolumeNumber, Hold> = Map(),
  source: Source? = none,
  // What's left of the cost that was planned for the source.
  allowance: Size = 0,
  pub readonly report: Report = Report {},
}
  claim @report.bytes_moved + @allowance + @waiting.items().sum(pick => pick.cost) <= @budget
  claim every method { @budget == old @budget and @now == old @now }
  claim every method { @skip_expiring_by == old @skip_expiring_by }
  claim every method {
    every number, _ in old @ruled_out { @ruled_out.has(number) }
  }

pub fn Compaction.start(
  edit store: Store,
  budget: Size,
  now: Moment,
  skip_expiring_by: Moment? = none,
) -> Compaction {
  claim result.budget == budget and result.now == now and result.report == Report {}
  claim result.skip_expiring_by == skip_expiring_by
  claim before plan.choose(volumes, granted) {
    granted == budget
      and last Index.summaries(now) returned listed
      and last Index.with_expiring_files(skip_expiring_by, now) returned expiring
      and volumes == listed.filter(volume => not expiring.has(volume.number))
  }

  claim last plan.choose returned picks and result.waiting.items() == picks

  claim every pick in result.waiting.items() { not store.is_open(pick.number) }

  var compaction = Compaction { now, budget, skip_expiring_by }
  compaction.plan_the_rest(edit store)
  compaction
}

// Chooses the volumes that are still to be compacted, in place of any that were waiting.
fn Compaction.plan_the_rest(edit self, edit store: Store) {
  claim before plan.choose(volumes, granted) {
    granted == old @budget - old @report.bytes_moved
      and last Index.summaries(old @now) returned listed
      and last Index.with_expiring_files(old @skip_expiring_by, old @now) returned expiring
      and volumes == listed.filter(volume => {
        not (old @ruled_out).has(volume.number) and not expiring.has(volume.number)
      })
  }

  claim last plan.choose(_, granted) returned picks
    and granted == @budget - @report.bytes_moved
    and @waiting.items() == picks

  claim every pick in @waiting.items() {
    not store.is_open(pick.number) and not @ruled_out.has(pick.number)
  }

  picks = plan.choose(@eligible_volumes(), @budget - @report.bytes_moved)

  // A file that entered a chosen volume from now on would have to be moved outside the budget.
  store.close_volumes(Set.of(picks.map(pick => pick.number)))
  @allowance = 0
  @waiting = Deque.of(picks)
}

// A volume is held back in two ways: for good once it's ruled out, and for as long as it has a live
// file to skip. That file can't be dropped either, so copying the others would recover nothing.
fn Compaction.eligible_volumes(self) -> List<Summary> {
  expiring = Index.with_expiring_files(@skip_expiring_by, @now)
  Index.summaries(@now).filter(volume => {
    not @ruled_out.has(volume.number) and not expiring.has(volume.number)
  })
}

// Whether a volume has come to be held back since it was chosen, by a change between steps.
fn Compaction.is_held_back(self, number: VolumeNumber) -> Bool {
  claim result
    == (@ruled_out.get(number) == :spared
      or Index.has_expiring_file(number, @skip_expiring_by, @now) returned true)

  @ruled_out.get(number) == :spared or Index.has_expiring_file(number, @skip_expiring_by, @now)
}

// A volume that's spared stays so.
fn Compaction.mark_tried(edit self, number: VolumeNumber) {
  if not @ruled_out.has(number) { @ruled_out[number] = :tried }
}

// If the clock has gone back since the start, a new upload may already look expired to this
// compaction. Choosing its volume would then lose it.
pub fn Compaction.spare_uploads(edit self, files: [File]) {
  for file in files {
    if has_expired(file.header.expires_at, @now) {
      for number in Index.holders(file.header.id) { @ruled_out[number] = :spared }
    }
  }
}

// If the clock has gone back since the start, a live file may look expired to this compaction. If
// it will after its change, removing its volume would lose it. If it does until then, its volume
// will cost more than was planned. Call this before the changes are made.
pub fn Compaction.spare_changes(edit self, changes: [ExpiryChange], now: Moment) {
  for change in changes {
    found = Index.locate(change.id, now) else continue
    expiries = [found.slot.expires_at, change.expires_at]
    if expiries.any(at => has_expired(at, @now) and not has_expired(at, now)) {
      @ruled_out[found.volume] = :spared
    }
  }
}

// Rules out the volumes that would come next, up to the first that can be copied. A shortage may
// hold back thousands, and choosing again after each would visit every file each time.
//
// It goes by the ranking, and not by a plan: a volume that's passed over spends nothing, so each
// has all that's left of the budget.
fn Compaction.pass_over_others(edit self, store: Store) {
  volumes = @eligible_volumes()
  live_files = Map.of(volumes, volume => (volume.number, volume.usage.live_files))
  for next in plan.rank(volumes) {
    if next.cost > @budget - @report.bytes_moved { continue }
    if next.cost == 0 or can_copy(store, next.number, next.cost, live_files[next.number]) { break }
    @mark_tried(next.number)
  }
}

// Whether it's safe to copy these files from a volume. If it isn't, the log says why.
fn can_copy(store: Store, number: VolumeNumber, bytes: Size, file_count: Size) -> Bool {
  shortage = room.shortage_to_copy(store.free_space(), number, bytes, file_count) else return true
  match shortage {
    :disk => Log.line("passing over volume {number}: the disk has too little room to compact it")
    :memory => Log.line("passing over volume {number}: there's too little memory to compact it")
  }

  false
}

pub fn Compaction.is_finished(self) -> Bool { @source is none and @waiting.is_empty() }

// Moves some survivors, or removes a volume that has none left. It can't go on after a failure.
pub fn Compaction.step(edit self, edit store: Store) fails Failure {
  // A step that would go over the budget isn't even begun.
  claim before Store.add_files(_, files, _, _) {
    old @report.bytes_moved + bytes_in(files) <= old @budget
  }

  // Nor is one that would leave too little room or memory, should the volume have to stay.
  claim before Store.add_files(_, files, _, _) { leaves_room_to_delete(files) }
  claim before Store.add_files(_, _, _, _) { room.can_spare_memory returned true }

  claim Store.add_files.calls.size <= 1
  claim every Store.add_files(_, files, _, _) returned failures {
    not failures.is_empty() or @report.bytes_moved == old @report.bytes_moved + bytes_in(files)
  }

  claim @report.bytes_moved >= old @report.bytes_moved

  // It copies only live files, and to a newer volume than their own.
  claim before Store.add_files(_, files, newer_than, _) {
    every file in files { is_survivor(file, newer_than) }
  }

  // It copies no file that the operator said to skip, and spends nothing on a volume that has one.
  claim before Store.add_files(_, files, source, _) {
    Index.has_expiring_file(source, old @skip_expiring_by, old @now) returned false
      and every file in files { is_worth_copying(file, old @skip_expiring_by) }
  }

  claim before Store.remove_volume(_, _, now) { now == old @now }

  // Only a failed write ends a compaction early. Trouble in reading one volume is no reason to
  // leave the others.
  claim if fails {
    Store.remove_volume failed _
      or any Store.add_files returned failures { not failures.is_empty() }
  }

  // The volumes are taken in the plan's order, until one has to stay.
  claim volume_has_to_stay()
    or @waiting.items()
      == if old @source is none and not (old @waiting).is_empty() {
        (old @waiting).items()[1..]
      } else {
        (old @waiting).items()
      }

  // That costs only what was copied from it, and all the rest of the budget goes to a new plan.
  claim not volume_has_to_stay()
    or (last plan.choose(_, granted) returned picks
      and granted == @budget - @report.bytes_moved
      and @waiting.items() == picks)

  // A volume that's been taken is in no later plan.
  claim if old @source is none and (old @waiting).items().first() is some(taken) {
    @ruled_out.has(taken.number)
  }

  var source = @source.take() else {
    pick = @waiting.pop_front() else return
    @mark_tried(pick.number)
    @allowance = pick.cost
    Source { number: pick.number, survivors: Index.survivors(pick.number, @now) }
  }

  match @work_on(edit store, edit source) {
    :copied_some => @source = source
    :removed => {}
    :has_to_stay => @plan_the_rest(edit store)
  }
}

fn Compaction.work_on(edit self, edit store: Store, edit source: Source) -> Progress {
  if @is_held_back(source.number) { return :has_to_stay }
  if source.done >= source.survivors.size {
    is_removed = @remove_volume(edit store, source.number) catch problem {
      fail log_disk_error(problem)
    }

    return if is_removed { :removed } else { :has_to_stay }
  }

  if not can_copy(store, source.number, @allowance, source.survivors.size - source.done) {
    @pass_over_others(store)
    return :has_to_stay
  }

  files = @read_next(store, edit source) catch problem {
    Log.line("can't compact volume {source.number}: {problem}")
    @report.unreadable_volumes.push(source.number)
    return :has_to_stay
  }

  prove bytes_in(files) == files.sum(file => Record.file(file.header).size())
  @move_files(edit store, files, source.number)
  :copied_some
}

fn Compaction.read_next(edit self, store: Store, edit source: Source) -> List<File> {
  require source.done < source.survivors.size

  // Only a file that's still live in this volume is copied, and only as it was checked.
  claim if succeeds {
    every file in result {
      is_survivor(file, source.number) and is_worth_copying(file, @skip_expiring_by)
    }
  }

  claim if succeeds { result.size <= old source.survivors.size - old source.done }

  claim source.number == old source.number and @allowance == old @allowance
  claim @report == Report { ..old @report, damaged_files: @report.damaged_files }

  reader = store.folder.open(source.number)
  var files = List<File>(), bytes = 0
  while bytes < min(room.max_step_bytes, store.volume_size / 4) {
    invariant files.size <= source.done - old source.done and source.done <= source.survivors.size
    invariant every file in files { is_survivor(file, source.number) }
    invariant every file in files { is_worth_copying(file, @skip_expiring_by) }

    id = source.survivors.get(source.done) else break
    source.done += 1

    // It may have been deleted since the list was made, and a new copy would revive it.
    found = Index.locate(id, @now) else continue
    if found.volume != source.number { panic("only a compaction moves a file") }

    // `is_held_back` has just found no such file, and no change comes in the middle of a step. But
    // the proof that none is copied can't assume that the index stays the same between two calls.
    if found.slot.expires_by(@skip_expiring_by) { continue }
    bytes += found.slot.record_size()
    (header, content) = reader.read_file(id, found.slot) catch problem {
      Log.line("can't move the file {id}: {problem}")
      if problem is io.Error(unreadable) { fail unreadable }
      @report.damaged_files.push(id)
      continue
    }

    // The copy has the file's present expiry, so the changes stay behind.
    files.push(File { header: FileHeader { ..header, expires_at: found.slot.expires_at }, content })
  }

  files
}

fn Compaction.move_files(edit self, edit store: Store, files: [File], source: VolumeNumber) {
  claim before Store.add_files(_, copies, newer_than, _) {
    copies == files and newer_than == source and bytes_in(files) <= old @allowance
  }

  // The report is charged for every copy, and for the header of each volume that they needed.
  claim if succeeds {
    new_volumes = store.next_number - old store.next_number
    @report.files_moved == old @report.files_moved + files.size
      and @report.bytes_moved == old @report.bytes_moved + bytes_in(files)
      and @report.bytes_recovered
        == old @report.bytes_recovered - bytes_in(files) - 32 * new_volumes
      and any Store.add_files returned failures { failures.is_empty() }
  }

  bytes = files.sum(file => Record.file(file.header).size())
  if bytes > @allowance {
    panic("a closed volume never has more to move than was planned")
  }

  (group, first_new_volume) = (Index.group_of(source), store.next_number)
  failures = store.add_files(files, newer_than: source, file => {
    found = Index.locate(file.header.id, @now) else panic("it was live earlier in this step")
    group_for_survivor(found.slot, group, @now)
  })

  if failures.values().first() is some(failure) { fail failure }

  new_headers = (store.next_number - first_new_volume) * volume_header_size
  @allowance -= bytes
  @report.files_moved += files.size
  @report.bytes_moved += bytes
  @report.bytes_recovered -= bytes + new_headers
}

fn group_for_survivor(slot: Slot, present: Group, now: Moment) -> Group {
  if slot.is_changed { grouping.group_for(slot.expires_at, now) } else { present }
}

// Returns false if the volume has to stay, because it still has a file that couldn't be moved.
fn Compaction.remove_volume(edit self, edit store: Store, number: VolumeNumber) -> Bool {
  claim before Store.remove_volume(_, volume, now) { volume == number and now == old @now }

  // The report is credited with the volume's size, and only once its file has gone.
  claim if Store.remove_volume returned true {
    @report.volumes_removed == old @report.volumes_removed + [number]
      and @report.bytes_moved == old @report.bytes_moved
  } else {
    @report == old @report
  }

  claim not Store.remove_volume returned true
    or any Index.size_of(volume) returned size {
      volume == number and @report.bytes_recovered == old @report.bytes_recovered + size
    }

  size = Index.size_of(number)
  if not store.remove_volume(number, @now) { return false }
  @report.volumes_removed.push(number)
  @report.bytes_recovered += size
  true
}

spec fn bytes_in(files: [File]) -> Int { files.sum(file => 37 + file.content.size) }

spec fn leaves_room_to_delete(files: [File]) -> Bool {
  Disk.free_space called
    and every Disk.free_space(_) returned answer {
      if answer is :ok(free) {
        any Index.copy_count() returned count {
          free - bytes_in(files) >= 37 * (count + files.size)
        }
      }
    }
}

spec fn is_worth_copying(file: File, skip_expiring_by: Moment?) -> Bool {
  not (skip_expiring_by is some(time) and file.header.expires_at is some(expiry) and expiry <= time)
}

spec fn volume_has_to_stay() -> Bool {
  Compaction.read_next failed _
    or Store.remove_volume returned false
    or Compaction.is_held_back returned true
    or can_copy returned false
}

spec fn is_survivor(file: File, source: VolumeNumber) -> Bool {
  is_as_found = any Index.locate(id, _) returned some(found) {
    id == file.header.id
      and found.volume == source
      and found.slot.expires_at == file.header.expires_at
  }

  is_as_found and any disk.Reader.read_file returned checked {
    file.content == checked.1
      and file.header == FileHeader { ..checked.0, expires_at: file.header.expires_at }
  }
}
