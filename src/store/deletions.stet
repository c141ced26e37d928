// Deletes files, or just their older copies.

part of store

// Appends a deletion to every volume that has a copy of each file. So no volume relies on another
// to keep a file deleted, and removing one can't revive anything.
pub fn Store.delete_files(edit self, ids: Set<Uuid>) -> Failures {
  // A deletion only succeeds once no volume has a copy, and the disk durably agrees.
  claim every id in ids { result.has(id) or (has_at_most(0, id) and @is_settled()) }

  // Only these files are deleted, and each loses its oldest copy first.
  claim before Store.commit(_, appends) { deletes_oldest_copies(appends, ids, 0) }

  @delete_copies(ids, kept: 0)
}

// Deletes all but the `kept` newest copies of each file.
fn Store.delete_copies(edit self, ids: Set<Uuid>, kept: Size) -> Failures {
  claim every id in ids { result.has(id) or (has_at_most(kept, id) and @is_settled()) }
  claim before Store.commit(_, appends) { deletes_oldest_copies(appends, ids, kept) }

  // Each round deletes each file's oldest copy, so a file is either readable or wholly gone.
  var failures = Failures()
  loop {
    @settle() catch e { return fail_all(ids.keys(), log_disk_error(e)) }

    var appends = Map<VolumeNumber, Append>()
    for id in ids {
      invariant deletes_oldest_copies(appends, ids, kept)
      invariant every done in ids {
        _rest.has(done) or failures.has(done) or has_at_most(kept, done) or not appends.is_empty()
      }

      if failures.has(id) { continue }
      holders = Index.holders(id)
      if holders.size > kept {
        appends.get_or_insert(holders[0], Append {}).add(:deletion(id), [])
      }
    }

    if appends.is_empty() { return failures }
    for id, failure in @commit(appends) { failures[id] = failure }
  }
}

spec fn has_at_most(copies: Size, id: Uuid) -> Bool {
  any Index.holders(asked) returned holders { asked == id and holders.size <= copies }
}

spec fn has_oldest_copy(number: VolumeNumber, id: Uuid, kept: Size) -> Bool {
  any Index.holders(asked) returned holders {
    asked == id and holders.first() == number and holders.size > kept
  }
}

spec fn deletes_oldest_copies(
  appends: Map<VolumeNumber, Append>,
  ids: Set<Uuid>,
  kept: Size,
) -> Bool {
  every number, new in appends {
    every record in new.records {
      record is :deletion(id) and ids.has(id) and has_oldest_copy(number, id, kept)
    }
  }
}
