// Builds the index from the volumes, at each start.

part of store

// Locks the folder, and builds the index from the volumes in it.
pub fn open(folder: VolumeFolder, volume_size: Size) -> (Store, Catalog) {
  // Nothing that an earlier run left is taken to be durable.
  claim if succeeds {
    (store, index) = result
    not store.is_folder_synced and store.to_remove.is_empty() and every number: VolumeNumber {
      if index.has_volume(number) { store.unsettled.has(number) and number < store.next_number }
    }
  }

  claim if succeeds {
    every id: Uuid { result.1.matches_rebuild(id) }
  }

  // A disk that can't be written mustn't stop a start that has files to serve. The run that made
  // their volumes has synced the folder's name.
  io.make_folders(folder.path) catch e {
    if not io.exists(folder.path) or folder.list().is_empty() { fail e }
    _ = log_disk_error(e)
  }

  var store = Store { folder, volume_size, lock: io.lock("{folder.path}/", 0s) }
  var index = Catalog.new()
  _ = file_changes.remove_temps(folder.path)

  numbers = folder.list()
  for at, number in numbers {
    invariant every id: Uuid { index.matches_rebuild(id) }
    invariant every known: VolumeNumber {
      if index.has_volume(known) {
        store.unsettled.has(known)
          and known < store.next_number
          and at > 0
          and known <= numbers[at - 1]
      }
    }

    reader = folder.open(number)
    header = reader.header()
    index.add_volume(number, header.group)
    reader.scan(header.committed, record => {
      invariant every known: VolumeNumber {
        if index.has_volume(known) {
          known == number or (store.unsettled.has(known) and known < number)
        }
      }

      index.apply(number, record)
    })

    index.trim(number)
    store.open_volumes[header.group] = number
    store.next_number = number + 1

    // The last run may have been killed with writes that read back, but aren't on the disk.
    store.unsettled.add(number)
  }

  // The last run's tables may have been tighter, and what it could download has to fit again.
  if room.is_memory_half_full() { index.shrink_to_fit() }
  (store, index)
}
