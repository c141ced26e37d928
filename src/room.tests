// Fills the disk with uploads until they're refused, and then gets the space back.
import random
import system { FakeDisk, OpenFile }
import uuid { Uuid }
import ./compaction { Compaction, Report }
import ./store { Store, read }
import ./store_helpers { file_of, finish, id_of, open_store }

with Fs, Disk, FileInfo, FileControl = FakeDisk.new()

const now = Moment.epoch()

// Returns how many files the store has once it refuses a batch. They're numbered from 0.
fn fill_disk(edit store: Store, batch_size: Size, file_size: Size) -> Size {
  loop {
    count = Index.file_count()
    files = List.filled_by(batch_size, at => file_of(count + at, file_size))
    if store.upload(files, now).values().first() is some(failure) {
      expect failure is :disk_full
      return count
    }
  }
}

// No record that ends with this byte can be read by a compaction.
const bad_sector: u8 = 0xbd

type BadSectors {}

BadSectors is Disk {
  forward open, open_like, open_to_change, open_above, save_target, draft, draft_in_turn, draft_like
  forward create_to_replace, publish, copy_range, read_at, write_at, sync, sync_yielding, resize
  forward reserve, truncate_and_reopen, size, stat_file, lock, is_locked, sync_parent, unlink
  forward keep_open, free_space, close, real_path

  fn read_at_yielding(self, file: OpenFile, at: Int, edit into: [u8]) -> Disk.read_at_yielding {
    answer = Disk.read_at(file, at, edit into)
    :ok(size) = answer else return :failed(:other)
    if into[..size].last() == bad_sector { :failed(:other) } else { :ok(size) }
  }
}

fn compact(edit store: Store, budget: Size = 1 << 40) -> Report {
  job = Compaction.start(edit store, budget, now)
  with Disk = BadSectors {} { finish(job, edit store) }
}

fn compact_everything(edit store: Store) {
  _ = compact(edit store)
  expect Index.summaries(now).all(volume => volume.usage.dead_bytes == 0)
}

test "a disk that's full of tiny files has room to delete them, and then to compact" {
  set_time_limit(120s)
  Disk.free_bytes = 22 << 20
  var (store, index) = open_store(500_000)
  with Index = take index {
    count = fill_disk(edit store, batch_size: 1000, file_size: 1)
    expect count > 150_000

    // Each volume keeps a few, so none of them can go without copying.
    for first in 0..count by 1000 {
      expect store.delete_files(Set.of(List.filled_by(999, at => id_of(first + at)))).is_empty()
    }

    compact_everything(edit store)
    expect Index.file_count() == count / 1000
  }
}

test "a full disk has room to compact a volume from when they were larger" {
  set_time_limit(120s)
  Disk.free_bytes = 70 << 20
  {
    var (store, index) = open_store(20 << 20)
    with Index = take index {
      expect fill_disk(edit store, batch_size: 20, file_size: 1 << 20) == 20
    }
  }

  var (store, index) = open_store(1 << 20)
  with Index = take index {
    count = fill_disk(edit store, batch_size: 1, file_size: 1 << 20)
    expect store.delete_files(Set.of([id_of(0)])).is_empty()
    compact_everything(edit store)
    expect Index.file_count() == count - 1
  }
}

type Harm = damage | bad_sector

// Changes the last byte of a file's content.
fn spoil(id: Uuid, harm: Harm) {
  found = Index.locate(id, now) else panic("it's live")
  end = found.slot.at + found.slot.record_size()
  Fs.files["data/{found.volume.zero_pad(8)}.vol"][end - 1] = if harm is :damage {
    0
  } else {
    bad_sector
  }
}

fn delete_all(edit store: Store, ids: [Uuid]) {
  for batch in ids.chunks(500) { expect store.delete_files(Set.of(batch)).is_empty() }
}

// Fills a disk of 200 MB with files of 10,000 bytes, deletes every 20th, and returns the others.
fn fill_with_holes(edit store: Store) -> List<Uuid> {
  Disk.free_bytes = 200_000_000
  ids = List.filled_by(fill_disk(edit store, batch_size: 100, file_size: 10_000), id_of)
  delete_all(edit store, ids.filter(id => id.low % 20 == 0))
  ids.filter(id => id.low % 20 != 0)
}

test "two damaged files on a full disk don't keep the space from being got back" {
  set_time_limit(120s)
  var (store, index) = open_store((256 << 20) / 10)
  with Index = take index {
    ids = fill_with_holes(edit store)
    damaged = [1, 2].map(number => Index.survivors(number, now)[0])
    for id in damaged { spoil(id, :damage) }
    expect compact(edit store).damaged_files.any(id => damaged.has(id))

    var others = ids.filter(id => not damaged.has(id)), rng = random.new(1)
    rng.shuffle(edit others)
    kept = others.split_off(others.size * 9 / 10)
    delete_all(edit store, others + damaged)
    compact_everything(edit store)
    expect store.upload([file_of(1 << 20, 10_000)], now).is_empty()
    for id in kept {
      expect read(store.folder, id, now) == file_of(Size(id.low), 10_000).content
    }
  }
}

test "every file on a full disk can be deleted, even if every volume has had to stay" {
  set_time_limit(120s)
  var (store, index) = open_store(20_000_000)
  with Index = take index {
    (ids, harm) = (fill_with_holes(edit store), each(Harm.all))
    for number in store.folder.list() {
      live = Index.survivors(number, now)
      spoil(live[if harm is :damage { 0 } else { live.size - 1 }], harm)
    }

    for _ in 0..3 { _ = compact(edit store) }
    delete_all(edit store, ids)
    _ = compact(edit store, budget: 0)
    expect store.folder.list().is_empty()
  }
}

// Spoils a live file in about half of the volumes, and deletes another so that they're chosen.
fn spoil_some(edit store: Store, edit rng: random.Rng) {
  for number in store.folder.list() {
    live = Index.survivors(number, now)
    if live.size < 2 { continue }
    if rng.below(2) == 0 { spoil(live[rng.below(live.size)], Harm.all[rng.below(2)]) }
    delete_all(edit store, [live[rng.below(live.size)]])
  }
}

test "if there's room to delete every file, no run of compactions takes it" (seed: u16) {
  set_time_limit(120s)
  var rng = random.new(seed)
  (largest_file, volume_size) = ([1, 100, 5000][rng.below(3)], [2000, 30_000][rng.below(2)])
  var (store, index) = open_store(volume_size)
  with Index = take index {
    files = List.filled_by(200, number => file_of(number, 1 + rng.below(largest_file)))
    expect store.upload(files, now).is_empty()
    Disk.free_bytes = 37 * files.size + rng.below(1 << (10 + rng.below(12)))

    for _ in 0..6 {
      spoil_some(edit store, edit rng)
      var interrupted = Compaction.start(edit store, 1 << 40, now)
      for _ in 0..rng.below(4) { interrupted.step(edit store) }
      _ = compact(edit store, [20_000, 1 << 40][rng.below(2)])
      expect Disk.free_bytes >= 37 * files.sum(file => Index.holders(file.header.id).size)
    }

    delete_all(edit store, files.map(file => file.header.id))
    _ = compact(edit store, budget: 0)
    expect store.folder.list().is_empty()
  }
}

test "uploads leave room to delete all the copies in volumes that have had to stay" {
  set_time_limit(120s)
  var (store, index) = open_store(400_000)
  with Index = take index {
    files = List.filled_by(10_000, number => file_of(number, 1))
    expect store.upload(files, now).is_empty()
    for home in 1..=30 {
      expect store.add_files(files, newer_than: home, _ => none).is_empty()
    }

    Disk.free_bytes = 25 << 20
    count = fill_disk(edit store, batch_size: 1, file_size: 100_000)
    expect count > files.size
    delete_all(edit store, List.filled_by(count, id_of))
  }
}
