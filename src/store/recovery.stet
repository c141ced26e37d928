// Puts the disk right after a start or a failed write. A store is settled once the disk durably
// agrees with the index, and it takes no change until then.

part of store

// Makes the disk durably agree with the index. Every change is refused while this fails.
fn Store.settle(edit self) {
  claim if succeeds { @is_settled() }
  claim old @is_folder_synced or not @is_folder_synced or io.sync(@folder.path) returned _

  // The health check is told how every try ends.
  claim last Health.set_stuck(is_stuck) returned _ and is_stuck == fails

  {
    settle_volumes(@folder, edit @unsettled)
    for number in @to_remove.keys() {
      @folder.remove(number)
      @to_remove.swap_remove(number)
    }

    if not @is_folder_synced {
      io.sync(@folder.path)
      @is_folder_synced = true
    }
  } catch e {
    Health.set_stuck(true)
    fail e
  }

  Health.set_stuck(false)
}

// After a start every volume is unsettled, so they wait for the disk side by side. It stops at the
// first round with a failure, which keeps a try on a bad disk short.
fn settle_volumes(folder: VolumeFolder, edit unsettled: Set<VolumeNumber>) {
  claim if succeeds { unsettled.is_empty() }
  claim every number in old unsettled {
    unsettled.has(number) or VolumeFolder.settle(number: number) returned _
  }

  while not unsettled.is_empty() {
    var round = List<VolumeNumber>()
    for number in unsettled {
      if round.size == max_parallel_writes { break }
      round.push(number)
    }

    problems = tasks.map(round, number => settle_volume(folder, number))
    for at, number in round {
      if problems[at] is some(problem) { fail problem }
      unsettled.swap_remove(number)
    }
  }
}

// The error is returned, since failing would cancel the other volumes' writes partway.
fn settle_volume(folder: VolumeFolder, number: VolumeNumber) -> io.Error? {
  claim before VolumeFolder.settle(_, volume, size) { last Index.size_of(volume) returned size }
  claim if result is none { VolumeFolder.settle(number: number) returned _ }

  folder.settle(number, Index.size_of(number)) catch e { return e }
  Doubts.resolve(number)
  none
}

// If this fails, reads still work, and the next change tries again.
pub fn Store.try_to_settle(edit self) {
  @settle() catch e { _ = log_disk_error(e) }
}

// Returns whether the store takes changes. It logs nothing, since it's repeated until it does.
pub fn Store.recover(edit self) -> Bool {
  @settle() catch _ { return false }
  true
}
