// Fills the disk with uploads until they're refused, and then gets the space back.
import system { FakeDisk }
import uuid { Uuid }
import ./compaction { Compaction }
import ./disk { VolumeFolder }
import ./layout { FileHeader }
import ./store { File, Index, Store }

with Fs, Disk, FileInfo, FileControl = FakeDisk.new()

const now = Moment.epoch()

fn id_of(number: Size) -> Uuid { Uuid { high: 0, low: u64(number) } }

// Returns how many files the store has once it refuses a batch. They're numbered from 0.
fn fill_disk(edit volumes: Store, batch_size: Size, file_size: Size) -> Size {
  content = List.filled(file_size, u8(7))
  loop {
    count = Index.file_count()
    files = List.filled_by(batch_size, at => {
      File { header: FileHeader.of(id_of(count + at), none, content), content }
    })

    if volumes.upload(files, now).values().first() is some(failure) {
      expect failure is :disk_full
      return count
    }
  }
}

fn compact_everything(edit volumes: Store) {
  var job = Compaction.start(edit volumes, 1 << 40, now)
  while not job.is_finished() { job.step(edit volumes) }
  expect Index.summaries(now).all(volume => volume.usage.dead_bytes == 0)
}

test "a disk that's full of tiny files has room to delete them, and then to compact" {
  set_time_limit(120s)
  Disk.free_bytes = 22 << 20
  var (volumes, index) = store.open(VolumeFolder { path: "data" }, 500_000)
  with Index = take index {
    count = fill_disk(edit volumes, batch_size: 1000, file_size: 1)
    expect count > 150_000

    // Each volume keeps a few, so none of them can go without copying.
    for first in 0..count by 1000 {
      expect volumes.delete_files(Set.of(List.filled_by(999, at => id_of(first + at)))).is_empty()
    }

    compact_everything(edit volumes)
    expect Index.file_count() == count / 1000
  }
}

test "a full disk has room to compact a volume from when they were larger" {
  set_time_limit(120s)
  folder = VolumeFolder { path: "data" }
  Disk.free_bytes = 70 << 20
  {
    var (volumes, index) = store.open(folder, 20 << 20)
    with Index = take index {
      expect fill_disk(edit volumes, batch_size: 20, file_size: 1 << 20) == 20
    }
  }

  var (volumes, index) = store.open(folder, 1 << 20)
  with Index = take index {
    count = fill_disk(edit volumes, batch_size: 1, file_size: 1 << 20)
    expect volumes.delete_files(Set.of([id_of(0)])).is_empty()
    compact_everything(edit volumes)
    expect Index.file_count() == count - 1
  }
}
