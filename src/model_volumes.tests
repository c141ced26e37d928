// A slow, plain model of where files go and what a compaction does. It shares no code with the
// server, and works its gain out from the sizes before and after.
import json { Json }
import ./helpers { Listed }

const volume_size = 400

// A volume keeps a Stored for each file that was ever written to it.
data Stored {
  id: Text,
  size: Int,
  expires_at: Moment?,
  content_at: Int = 32 + 37,
  is_deleted: Bool = false,
  is_damaged: Bool = false,
  has_moved: Bool = false,
}

data ModelVolume {
  number: Int,
  group_end: Moment?,
  files: List<Stored> = [],
  changes: Int = 0,
  is_open: Bool = true,
}

pub type ModelDisk { volumes: List<ModelVolume> = [], last_number: Int = 0 }

pub data ModelReport is Json {
  volumes_removed: List<Int> = [],
  files_moved: Int = 0,
  bytes_moved: Int = 0,
  bytes_recovered: Int = 0,
  damaged_files: List<Text> = [],
  unreadable_volumes: List<Int> = [],
}

pub fn ModelDisk.new() -> ModelDisk { ModelDisk {} }

fn ModelVolume.survivors(self, now: Moment) -> List<Stored> {
  @files.filter(file => {
    not (file.is_deleted or file.has_moved or (file.expires_at is some(end) and end <= now))
  })
}

// A file that's skipped is neither copied nor lost, so its volume can't be given back.
fn ModelVolume.can_go(self, skip_by: Moment?, now: Moment) -> Bool {
  time = skip_by else return true
  @survivors(now).filter_map(file => file.expires_at).all(end => end > time)
}

fn ModelVolume.bookkeeping(self) -> Int {
  32 + 37 * @files.size + 37 * @files.count(file => file.is_deleted) + 37 * @changes
}

fn ModelVolume.size(self) -> Int { @bookkeeping() + @files.sum(file => file.size) }

fn ModelVolume.cost(self, now: Moment) -> Int { @survivors(now).sum(file => 37 + file.size) }

// How much smaller the volume would be if it had only its survivors, or were gone if it has none.
fn ModelVolume.gain(self, now: Moment) -> Int {
  survivors = @survivors(now)
  @size()
    - if survivors.is_empty() {
      0
    } else {
      ModelVolume { ..self, files: survivors, changes: 0 }.size()
    }
}

// The numbers here are small enough for a float to rank them exactly.
fn ModelVolume.cost_per_byte(self, now: Moment) -> F64 { F64(@cost(now)) / F64(@gain(now)) }

fn ModelVolume.expires_by(self, now: Moment) -> Moment? {
  ends = @survivors(now).map(file => file.expires_at) + [@group_end]
  if ends.any(end => end is none) { none } else { ends.filter_map(end => end).max() }
}

pub fn ModelDisk.listing(self, now: Moment) -> List<Listed> {
  @volumes.map(volume => {
    live_bytes = volume.survivors(now).sum(file => file.size)
    Listed {
      number: volume.number,
      expires_by: volume.expires_by(now),
      size: volume.size(),
      live_files: volume.survivors(now).size,
      live_bytes,
      dead_bytes: volume.files.sum(file => file.size) - live_bytes,
      bookkeeping_bytes: volume.bookkeeping(),
    }
  })
}

// A file that lives for under eight hours is grouped by the hour in which it expires. So a
// survivor's group can be worked out afresh, whether or not its expiry was changed.
pub fn ModelDisk.add(edit self, id: Str, size: Int, expires_at: Moment?, newer_than: Int = 0) {
  group_end = expires_at.map(end => Moment.from_ms(end.ms().round_up(3_600_000)))
  file = Stored { id, size, expires_at }
  if edit @volumes.last_where(volume => volume.group_end == group_end) is some(newest)
      and newest.is_open
      and newest.number > newer_than
      and newest.size() < volume_size {
    return newest.files.push(Stored { ..file, content_at: newest.size() + 37 })
  }

  for edit volume in @volumes {
    if volume.group_end == group_end { volume.is_open = false }
  }

  @last_number += 1
  @volumes.push(ModelVolume { number: @last_number, group_end, files: [file] })
}

pub fn ModelDisk.delete(edit self, id: Str) {
  for edit volume in @volumes {
    for edit file in volume.files {
      if file.id == id { file.is_deleted = true }
    }
  }
}

// Gives a live file an expiry that it doesn't have.
pub fn ModelDisk.change(edit self, id: Str, expires_at: Moment?) {
  for edit volume in @volumes {
    edit file = volume.files.first_where(stored => stored.id == id) else continue
    if file.has_moved {
      file.is_deleted = true
    } else {
      file.expires_at = expires_at
      volume.changes += 1
    }
  }
}

// Marks a file as damaged, and returns its volume and where its content starts. Returns none if it
// has no live, sound content.
pub fn ModelDisk.damage(edit self, id: Str, now: Moment) -> (Int, Int)? {
  for edit volume in @volumes {
    if not volume.survivors(now).any(file => file.id == id) { continue }
    edit file = try volume.files.first_where(stored => stored.id == id)
    if file.is_damaged { return none }
    file.is_damaged = true
    return (volume.number, file.content_at)
  }

  none
}

// The volumes that a compaction may have to read, but won't write to.
pub fn ModelDisk.full_volumes_in_use(self, now: Moment) -> List<Int> {
  @volumes
    .filter(volume => volume.size() >= volume_size and not volume.survivors(now).is_empty())
    .map(volume => volume.number)
}

pub fn ModelDisk.restart(edit self) {
  @last_number = @volumes.last()?.number else 0
  newest = Map.of(@volumes, volume => (volume.group_end, volume.number))
  for edit volume in @volumes { volume.is_open = newest[volume.group_end] == volume.number }
}

// Returns the best of the volumes that haven't been tried, as far as the budget goes.
fn ModelDisk.choose(
  edit self,
  budget: Int,
  tried: [Int],
  skip_by: Moment?,
  now: Moment,
) -> List<Int> {
  candidates = @volumes.filter(volume => {
    volume.can_go(skip_by, now) and volume.gain(now) > 0 and not tried.has(volume.number)
  })

  var chosen = List<Int>(), left = budget
  for volume in candidates.sorted_by(volume => (volume.cost_per_byte(now), volume.number)) {
    if volume.cost(now) > left { continue }
    chosen.push(volume.number)
    left -= volume.cost(now)
  }

  for edit volume in @volumes {
    if chosen.has(volume.number) { volume.is_open = false }
  }

  chosen
}

// Moves a volume's sound survivors, and removes it if it has no others.
fn ModelDisk.empty_volume(edit self, number: Int, now: Moment, edit report: ModelReport) {
  at = @volumes.find_where(volume => volume.number == number) else panic("it was chosen")
  for file in @volumes[at].survivors(now) {
    if file.is_damaged {
      report.damaged_files.push(file.id)
      continue
    }

    for edit stored in @volumes[at].files {
      if stored.id == file.id { stored.has_moved = true }
    }

    @add(file.id, file.size, file.expires_at, newer_than: number)
    report.files_moved += 1
    report.bytes_moved += 37 + file.size
  }

  if @volumes[at].survivors(now).is_empty() {
    @volumes.remove(at)
    report.volumes_removed.push(number)
  }
}

pub fn ModelDisk.compact(
  edit self,
  budget: Int,
  now: Moment,
  unreadable: [Int] = [],
  skip_by: Moment? = none,
) -> ModelReport {
  size_before = @volumes.sum(volume => volume.size())
  var report = ModelReport {}, tried = List<Int>()
  var chosen = @choose(budget, tried, skip_by, now)
  while not chosen.is_empty() {
    number = chosen.remove(0)
    tried.push(number)
    if unreadable.has(number) {
      report.unreadable_volumes.push(number)
    } else {
      @empty_volume(number, now, edit report)
    }

    if not report.volumes_removed.has(number) {
      chosen = @choose(budget - report.bytes_moved, tried, skip_by, now)
    }
  }

  report.bytes_recovered = size_before - @volumes.sum(volume => volume.size())
  report
}
