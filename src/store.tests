import system { FakeDisk }
import ./compaction { Compaction }
import ./store_helpers { empty_files, file_of, finish, open_store, size_on_disk }

with Fs, Disk, FileInfo, FileControl = FakeDisk.new()

test "a volume of very small files is closed by their number" {
  set_time_limit(120s)
  var (store, index) = open_store(256 << 20)
  with Index = take index {
    now = Moment.epoch()
    expect store.upload(empty_files(250_001), now).is_empty()
    expect store.summaries(now).map(summary => summary.usage.live_files) == [250_000, 1]
  }
}

test "a moved file goes to a newer volume, even if its own is still open" {
  var (store, index) = open_store(256 << 20)
  with Index = take index {
    (file, now) = (file_of(1), Moment.epoch())
    expect store.upload([file], now).is_empty()
    expect store.add_files([file], newer_than: 1, _ => none).is_empty()
    expect Index.holders(file.header.id) == [1, 2]
  }
}

test "a bad sector only keeps its own volume from being compacted, until that file is deleted" {
  var (store, index) = open_store(100)
  with Index = take index {
    (files, now) = (empty_files(4), Moment.epoch())
    expect store.upload(files, now).is_empty()
    expect store.delete_files(Set.of([files[0].header.id, files[2].header.id])).is_empty()

    Disk.read_at_yielding.answer_next(:failed(:other))
    job = Compaction.start(edit store, 1000, now)
    report = finish(job, edit store)
    expect report.volumes_removed == [2] and report.files_moved == 1
    expect report.unreadable_volumes == [1] and report.damaged_files.is_empty()
    expect read(store.folder, files[1].header.id, now) is not none

    expect store.delete_files(Set.of([files[1].header.id])).is_empty()
    expect finish(Compaction.start(edit store, 0, now), edit store).volumes_removed == [1]
  }
}

test "whichever write of an upload fails, the listing has every volume in the folder" {
  var (store, index) = open_store(100)
  with Index = take index {
    store.try_to_settle()
    Disk.failing_changes = [each(0..24)]
    _ = store.upload(empty_files(3), Moment.epoch())

    Disk.failing_changes = []
    expect store.summaries(Moment.epoch()).map(summary => (summary.number, summary.size))
      == store.folder.list().map(number => (number, size_on_disk(number)))
  }
}

fn changes_of(file: File, expiries: [Moment?]) -> List<ExpiryChange> {
  expiries.map(expires_at => ExpiryChange { id: file.header.id, expires_at })
}

test "a compaction passes over a volume with a file to skip, and takes the next" {
  var (store, index) = open_store(100)
  with Index = take index {
    (files, now) = (empty_files(4), Moment.epoch())
    expect store.upload(files, now).is_empty()
    expect store.delete_files(Set.of([files[2].header.id])).is_empty()
    expect store.change_expiries(changes_of(files[0], [now + 1h]), now) == [:expiry_set(0)]

    job = Compaction.start(edit store, 1000, now, skip_expiring_by: now + 1h)
    report = finish(job, edit store)
    expect report.volumes_removed == [2] and report.files_moved == 1
    for file in files[..2] { expect Index.holders(file.header.id) == [1] }
  }
}

test "once a chosen volume has a file to skip, the rest of its budget goes to another" {
  var (store, index) = open_store(32 + 4 * 37)
  with Index = take index {
    // Each volume costs 111, and a step moves two files.
    (files, now) = (empty_files(8), Moment.epoch())
    expect store.upload(files, now).is_empty()
    expect store.delete_files(Set.of([files[0].header.id, files[4].header.id])).is_empty()
    job = Compaction.start(edit store, 111, now, skip_expiring_by: now + 1h)

    // The file is either the first that would be copied, or the last.
    skipped = files[each(1, 3)]
    expect store.change_expiries(changes_of(skipped, [now + 1h]), now) == [:expiry_set(0)]
    report = finish(job, edit store)
    expect report.volumes_removed == [2] and report.bytes_moved == 111
    for file in files[1..4] { expect Index.holders(file.header.id) == [1] }
  }
}

test "a batch's changes to one file are made in order, and its repeats aren't written" {
  var (store, index) = open_store(100)
  with Index = take index {
    (file, now) = (file_of(1), Moment.epoch())
    expect store.upload([file], now).is_empty()
    asked = List.filled_by(3, _ => each(none, some(now + 1h), some(now + 2h)))
    expect store.change_expiries(changes_of(file, asked), now)
      == List.filled(3, Outcome.expiry_set(0))

    is_new = [asked[0] is not none, asked[1] != asked[0], asked[2] != asked[1]]
    expect size_on_disk(1) == 32 + 37 + 37 * is_new.count(new => new)
    expect Index.locate(file.header.id, now) is some(found) and found.slot.expires_at == asked[2]
  }
}

test "if a batch's write fails, the old expiry is only confirmed once its volume is put right" {
  var (store, index) = open_store(100)
  with Index = take index {
    (file, now, is_put_right) = (file_of(1), Moment.epoch(), each(true, false))
    expect store.upload([file], now).is_empty()
    Disk.failing_changes = List.filled(if is_put_right { 1 } else { 20 }, 0)

    failed = Outcome.failed(:disk_failed)
    old_expiry = if is_put_right { Outcome.expiry_set(0) } else { failed }
    expect store.change_expiries(changes_of(file, [none, now + 1h, none]), now)
      == [old_expiry, failed, old_expiry]
    expect store.change_expiries(changes_of(file, [none]), now) == [old_expiry]
  }
}

test "a change needs just its 37 bytes beyond the room that's kept, and a repeat needs none" {
  var (store, index) = open_store(1000)
  with Index = take index {
    (file, now) = (file_of(1), Moment.epoch())
    expect store.upload([file], now).is_empty()
    changes = changes_of(file, [none, now + 1h]) + changes_of(file_of(2), [now + 1h])
    kept = 37 + (8 << 20) + 2 * 1000

    Disk.free_bytes = kept + 36
    expect store.change_expiries(changes, now)
      == [:expiry_set(0), :failed(:disk_full), :no_such_file]
    expect size_on_disk(1) == 69

    Disk.free_bytes = kept + 37
    expect store.change_expiries(changes, now) == [:expiry_set(0), :expiry_set(0), :no_such_file]
  }
}
