// Carries out a plan, in steps that are short enough for uploads and deletions to go between.
//
// A volume's survivors are appended to a newer volume, as uploads are, and then it's removed. Until
// then they have two copies, and a rebuild prefers the newer. So a compaction can stop anywhere,
// with nothing to undo or resume: the next one finds that volume cheaper.

import io
import json { Json }
import uuid { Uuid }
import ./catalog { VolumeNumber }
import ./disk { Damaged }
import ./layout { Group, Record, volume_header_size }
import ./plan
import ./store { File, Index, Store }

const max_step_bytes = 1 << 20

pub data Report is Json {
  volumes_removed: List<Int> = [],
  files_moved: Size = 0,
  bytes_moved: Size = 0,
  // How much smaller the volumes are in all, after paying for the copies and any new volume.
  bytes_recovered: Int = 0,
  // These couldn't be copied, so their volumes stay until they're deleted.
  damaged_files: List<Uuid> = [],
}

// A volume that's being emptied.
data Source { number: VolumeNumber, survivors: List<Uuid>, done: Size = 0 }

pub type Compaction {
  // Expiry is judged at this one time throughout, so that a clock which goes back can't make a
  // volume cost more than was planned.
  now: Moment,
  waiting: Deque<VolumeNumber>,
  source: Source? = none,
  pub readonly report: Report = Report {},
}

pub fn Compaction.start(edit store: Store, budget: Size, now: Moment) -> Compaction {
  numbers = plan.choose(Index.summaries(now), budget).map(pick => pick.number)

  // A file that entered a chosen volume from now on would have to be moved outside the budget.
  store.close_volumes(Set.of(numbers))
  var waiting = Deque<VolumeNumber>()
  for number in numbers { waiting.push_back(number) }
  Compaction { now, waiting }
}

pub fn Compaction.is_finished(self) -> Bool { @source is none and @waiting.is_empty() }

// Moves some survivors, or removes a volume that has none left. It can't go on after a failure.
pub fn Compaction.step(edit self, edit volumes: Store) fails store.Failure {
  var source = @source.take() else {
    number = @waiting.pop_front() else return
    Source { number, survivors: Index.survivors(number, @now) }
  }

  {
    if source.done < source.survivors.size {
      @move_files(edit volumes, @read_next(volumes, edit source), Index.group_of(source.number))
      @source = source
    } else {
      @remove_volume(edit volumes, source.number)
    }
  } catch io.Error(problem) {
    fail store.report(problem)
  }
}

fn Compaction.read_next(edit self, volumes: Store, edit source: Source) -> List<File> {
  reader = volumes.folder.open(source.number)
  var files = List<File>(), bytes = 0
  while bytes < min(max_step_bytes, volumes.volume_size / 4) {
    id = source.survivors.get(source.done) else break
    source.done += 1

    // It may have been deleted since the list was made, and a new copy would revive it.
    found = Index.locate(id, @now) else continue
    bytes += found.slot.record_size()
    (header, content) = reader.read_file(id, found.slot) catch Damaged(damage) {
      Log.line("can't move the file {id}: {damage}")
      @report.damaged_files.push(id)
      continue
    }

    files.push(File { header, content })
  }

  files
}

fn Compaction.move_files(edit self, edit volumes: Store, files: [File], group: Group) {
  first_new_volume = volumes.next_number
  if volumes.add_files(files, _ => group).values().first() is some(failure) { fail failure }

  bytes = files.sum(file => Record.file(file.header).size())
  new_headers = (volumes.next_number - first_new_volume) * volume_header_size
  @report.files_moved += files.size
  @report.bytes_moved += bytes
  @report.bytes_recovered -= bytes + new_headers
}

fn Compaction.remove_volume(edit self, edit volumes: Store, number: VolumeNumber) {
  size = Index.size_of(number)
  if volumes.remove_volume(number, @now) {
    @report.volumes_removed.push(number)
    @report.bytes_recovered += size
  }
}
