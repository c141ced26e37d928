// What a volume's records mean, said slowly and plainly. Only claims use this.

import uuid { Uuid }
import ./layout { FileHeader, Record }

pub spec data Placed { at: Int, header: FileHeader, is_changed: Bool }

// The size of a volume that has these records.
pub spec fn size_with(records: [Record]) -> Int { 32 + records.sum(record => record.size()) }

// The volume's copy of a file is the last that was written, unless a deletion follows it. Its
// expiry is that of the last change to follow it, if any does.
pub spec fn copy_in(records: [Record], id: Uuid) -> Placed? {
  claim if result is not none { was_written(records, id) }

  last = records.last() else return none
  earlier = records[..records.size - 1]
  if last.id() != id { return copy_in(earlier, id) }
  match last {
    :file(header) => Placed { at: size_with(earlier), header, is_changed: false }
    :deletion(_) => none
    :change(change) => {
      placed = copy_in(earlier, id) else return none
      header = FileHeader { ..placed.header, expires_at: change.expires_at }
      Placed { at: placed.at, header, is_changed: true }
    }
  }
}

// Whether the volume has ever had a copy of the file, even one that's been deleted since.
pub spec fn was_written(records: [Record], id: Uuid) -> Bool {
  last = records.last() else return false
  (last is :file(header) and header.id == id) or was_written(records[..records.size - 1], id)
}
