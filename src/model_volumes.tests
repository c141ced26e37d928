// A slow, plain model of where files go and what a compaction does. It shares no code with the
// server, and works its gain out from the sizes before and after.
import json { Json }
import ./helpers { Listed }

const volume_size = 400

// A volume keeps a Stored for each file that was ever written to it.
data Stored { id: Text, size: Int, expires_at: Moment?, is_deleted: Bool = false }

data ModelVolume {
  number: Int,
  expires_by: Moment?,
  files: List<Stored> = [],
  is_open: Bool = true,
}

pub type ModelDisk { volumes: List<ModelVolume> = [], last_number: Int = 0 }

pub data ModelReport is Json {
  volumes_removed: List<Int> = [],
  files_moved: Int = 0,
  bytes_moved: Int = 0,
  bytes_recovered: Int = 0,
  damaged_files: List<Text> = [],
  unreadable_volumes: List<Int> = [],
}

pub fn ModelDisk.new() -> ModelDisk { ModelDisk {} }

fn ModelVolume.survivors(self, now: Moment) -> List<Stored> {
  @files.filter(file => not file.is_deleted and not (file.expires_at is some(end) and end <= now))
}

fn ModelVolume.bookkeeping(self) -> Int {
  32 + 37 * @files.size + 37 * @files.count(file => file.is_deleted)
}

fn ModelVolume.size(self) -> Int { @bookkeeping() + @files.sum(file => file.size) }

fn ModelVolume.cost(self, now: Moment) -> Int { @survivors(now).sum(file => 37 + file.size) }

// How much smaller the volume would be if it had only its survivors, or were gone if it has none.
fn ModelVolume.gain(self, now: Moment) -> Int {
  survivors = @survivors(now)
  @size() - if survivors.is_empty() { 0 } else { ModelVolume { ..self, files: survivors }.size() }
}

// The numbers here are small enough for a float to rank them exactly.
fn ModelVolume.cost_per_byte(self, now: Moment) -> F64 { F64(@cost(now)) / F64(@gain(now)) }

pub fn ModelDisk.listing(self, now: Moment) -> List<Listed> {
  @volumes.map(volume => {
    live_bytes = volume.survivors(now).sum(file => file.size)
    Listed {
      number: volume.number,
      expires_by: volume.expires_by,
      size: volume.size(),
      live_files: volume.survivors(now).size,
      live_bytes,
      dead_bytes: volume.files.sum(file => file.size) - live_bytes,
      bookkeeping_bytes: volume.bookkeeping(),
    }
  })
}

// A file that lives for under eight hours is grouped by the hour in which it expires.
pub fn ModelDisk.add(edit self, id: Str, size: Int, expires_at: Moment?) {
  expires_by = expires_at.map(end => Moment.from_ms(end.ms().round_up(3_600_000)))
  file = Stored { id, size, expires_at }
  if edit @volumes.last_where(volume => volume.expires_by == expires_by) is some(newest)
      and newest.is_open
      and newest.size() < volume_size {
    return newest.files.push(file)
  }

  for edit volume in @volumes {
    if volume.expires_by == expires_by { volume.is_open = false }
  }

  @last_number += 1
  @volumes.push(ModelVolume { number: @last_number, expires_by, files: [file] })
}

pub fn ModelDisk.delete(edit self, id: Str) {
  for edit volume in @volumes {
    for edit file in volume.files {
      if file.id == id { file.is_deleted = true }
    }
  }
}

pub fn ModelDisk.restart(edit self) {
  @last_number = @volumes.last()?.number else 0
  for edit volume in @volumes { volume.is_open = true }
}

pub fn ModelDisk.compact(edit self, budget: Int, now: Moment) -> ModelReport {
  size_before = @volumes.sum(volume => volume.size())
  candidates = @volumes.filter(volume => volume.gain(now) > 0)
  var report = ModelReport {}, survivors = List<Stored>()
  for volume in candidates.sorted_by(volume => (volume.cost_per_byte(now), volume.number)) {
    if report.bytes_moved + volume.cost(now) > budget { continue }
    report.volumes_removed.push(volume.number)
    report.bytes_moved += volume.cost(now)
    survivors.append(volume.survivors(now))
  }

  @volumes.retain(volume => not report.volumes_removed.has(volume.number))
  for file in survivors { @add(file.id, file.size, file.expires_at) }
  report.files_moved = survivors.size
  report.bytes_recovered = size_before - @volumes.sum(volume => volume.size())
  report
}
