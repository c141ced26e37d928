// Compares the running index with one that's rebuilt from the volumes' bytes, after every change.
// Compactions stop partway here, so files come to have two, three and more copies.
import io
import random
import system { FakeDisk }
import ./catalog { Catalog, Index }
import ./compaction { Compaction }
import ./disk { VolumeFolder }
import ./layout { ExpiryChange, FileHeader }
import ./store { File, Store, read }
import ./store_helpers { file_of, open_store, size_on_disk }

with Fs, Disk, FileInfo, FileControl = FakeDisk.new()

const volume_size = 300

data Known { file: File, is_deleted: Bool = false }

type World { known: List<Known> = [], now: Moment = Moment.epoch() }

fn World.upload(edit self, edit store: Store, size: Size, lifetime: Duration?) {
  file = file_of(@known.size, size, lifetime.map(span => @now + span))
  expect store.upload([file], @now).is_empty()
  @known.push(Known { file })
}

fn World.delete(edit self, edit store: Store, at: Size) {
  id = @known[at].file.header.id
  expect store.delete_files(Set.of([id])).is_empty() and Index.holders(id).is_empty()
  @known[at].is_deleted = true
}

fn Known.is_gone(self, now: Moment) -> Bool {
  @is_deleted or (@file.header.expires_at is some(expiry) and expiry <= now)
}

fn World.set_lifetime(edit self, edit store: Store, at: Size, lifetime: Duration?) {
  File { header, content } = @known[at].file
  expires_at = lifetime.map(span => @now + span)
  outcomes = store.change_expiries([ExpiryChange { id: header.id, expires_at }], @now)
  if @known[at].is_gone(@now) {
    expect outcomes == [:no_such_file]
  } else {
    expect outcomes == [:expiry_set(content.size)]
    @known[at].file = File { header: FileHeader { ..header, expires_at }, content }
  }
}

fn World.change(edit self, edit store: Store, edit rng: random.Rng) {
  match rng.below(14) {
    0..=2 => @upload(edit store, rng.below(40), if rng.below(2) == 0 { 50m } else { none })
    3..=4 => @delete(edit store, rng.below(@known.size))
    5 => @now += 20m
    6..=9 => {
      lifetime = [some(10m), some(30m), some(3h), none][rng.below(4)]
      @set_lifetime(edit store, rng.below(@known.size), lifetime)
    }
    else => {
      var job = Compaction.start(edit store, [0, 150, 10_000][rng.below(3)], @now)
      for _ in 0..rng.below(5) { job.step(edit store) }
    }
  }
}

// The running store has its folder locked, so this opens a copy.
fn rebuild(from: VolumeFolder, into: VolumeFolder) -> Catalog {
  io.make_folders(into.path)
  for name in io.list_names(into.path) { io.remove("{into.path}/{name}") }
  for name in io.list_names(from.path) {
    io.save("{into.path}/{name}", io.read("{from.path}/{name}"))
  }

  open_store(volume_size, into.path).1
}

fn World.check(self, folder: VolumeFolder) {
  rebuilt = rebuild(folder, VolumeFolder { path: "copy" })
  summaries = Index.summaries(@now)
  expect rebuilt.summaries(@now) == summaries
  expect summaries.map(volume => (volume.number, volume.size))
    == folder.list().map(number => (number, size_on_disk(number)))

  expect Index.copy_count() == @known.sum(known => Index.holders(known.file.header.id).size)
  for known in @known {
    FileHeader { id, expires_at, .. } = known.file.header
    expect rebuilt.locate(id, @now) == Index.locate(id, @now)
    expect rebuilt.holders(id) == Index.holders(id)

    is_gone = known.is_gone(@now)
    expect is_gone
      or (Index.locate(id, @now) is some(found) and found.slot.expires_at == expires_at)
    expect read(folder, id, @now) == if is_gone { none } else { known.file.content }
  }
}

test "a rebuild gives the running index, wherever compactions stop" (seed: u16) {
  set_time_limit(120s)
  var world = World {}, rng = random.new(seed)
  for _ in 0..3 {
    var (store, index) = open_store(volume_size)
    with Index = take index {
      for _ in 0..4 { world.upload(edit store, 30, none) }
      for _ in 0..21 {
        world.change(edit store, edit rng)
        world.check(store.folder)
      }
    }
  }
}

// Where each file that expires by `time` is found.
fn World.homes_of_expiring(self, time: Moment) -> List<Int?> {
  @known
    .filter(known => known.file.header.expires_at is some(expiry) and expiry <= time)
    .map(known => Index.locate(known.file.header.id, @now).map(found => Int(found.volume)))
}

test "no step moves or loses a file that's to be skipped, whatever happens between steps" (
  seed: u16,
) {
  set_time_limit(120s)
  var world = World {}, rng = random.new(seed), (store, index) = open_store(volume_size)
  with Index = take index {
    for _ in 0..20 {
      world.upload(edit store, 30, if rng.below(3) == 0 { 50m } else { none })
    }

    for _ in 0..7 { world.delete(edit store, rng.below(20)) }

    time = world.now + 30m
    var job = Compaction.start(edit store, [300, 10_000][rng.below(2)], world.now, time)
    while not job.is_finished() {
      (at, lifetime) = (rng.below(world.known.size), [some(30m), some(31m), none][rng.below(3)])
      match rng.below(4) {
        0 => world.upload(edit store, 30, lifetime)
        1 => world.delete(edit store, at)
        else => world.set_lifetime(edit store, at, lifetime)
      }

      homes = world.homes_of_expiring(time)
      job.step(edit store)
      expect world.homes_of_expiring(time) == homes
    }

    world.check(store.folder)
  }
}

// This is the case that `Catalog.remove_volume`'s claim about rebuilds leaves out.
test "an expired file whose newer copy is removed first stays gone, and can still be deleted" {
  var world = World {}, (store, index) = open_store(volume_size)
  with Index = take index {
    world.upload(edit store, 30, 10m)
    world.upload(edit store, 30, 50m)
    file = world.known[0].file
    expect store.add_files([file], newer_than: 1, _ => Index.group_of(1)).is_empty()

    world.now += 10m
    store.close_volumes(Set.of([2]))
    expect store.remove_volume(2, world.now) and Index.holders(file.header.id) == [1]
    world.check(store.folder)

    world.delete(edit store, 0)
    world.now = Moment.epoch()
    world.check(store.folder)
  }
}

test "however many copies a file has, and whichever write of a change fails, none revives it" {
  set_time_limit(120s)
  var world = World {}, (store, index) = open_store(volume_size)
  with Index = take index {
    world.upload(edit store, 30, 1h)
    file = world.known[0].file
    for home in 1..=2 {
      expect store.add_files([file], newer_than: home, _ => none).is_empty()
    }

    change = ExpiryChange { id: file.header.id, expires_at: world.now + each(10m, 2h) }
    Disk.failing_changes = [each(0..14)]
    if store.change_expiries([change], world.now) == [:expiry_set(30)] {
      expect Index.holders(change.id) == [3]
      world.known[0].file.header.expires_at = change.expires_at
    }

    Disk.failing_changes = []
    world.check(store.folder)

    world.now = world.known[0].file.header.expires_at else panic("it expires either way")
    store.close_volumes(Set.of([3]))
    expect store.remove_volume(3, world.now)
    world.check(store.folder)
  }
}
