// Writes records to the volumes, and then to the index. Every kind of change ends here.

part of store

// Records on their way to the end of one volume.
type Append { records: List<Record> = [], bytes: List<u8> = [] }
  // The volume's file grows by just as much as the index will say.
  claim @bytes.size == @records.sum(record => record.size())

fn Append.add(edit self, record: Record, content: [u8]) {
  require record.size() == layout.record_header_size + content.size
  claim @records == old @records + [record]
  claim @bytes == old @bytes + record.encode() + content

  @records.push(record)
  @bytes.extend(record.encode())
  @bytes.extend(content)
}

// Writes to the volumes side by side, so that they wait for the disk together.
fn Store.commit(edit self, take appends: Map<VolumeNumber, Append>) -> Failures {
  proved require @is_settled()
  claim before append(_, number, new) { (old appends).get(number) == new }
  claim every _, new in old appends {
    every record in new.records { result.has(record.id()) or is_committed(record) }
  }

  // After a failure, nothing more is written until that volume has been put right.
  claim after append(_, number, _) returned some(_) {
    @unsettled.has(number) or VolumeFolder.settle(number: number) returned _
  }

  entries = appends.entry_list()
  outcomes = tasks.map(
    entries,
    max_tasks: max_parallel_writes,
    entry => append(@folder, entry.key, entry.value),
  )

  prove every i in 0..entries.size {
    outcomes[i] is not none or every record in entries[i].value.records { is_committed(record) }
  }

  prove every append(_, number, _) returned outcome {
    any i in 0..entries.size { entries[i].key == number and outcomes[i] == outcome }
  }

  var failures = Failures()
  for at, entry in entries {
    invariant every i in 0..at { outcomes[i] is none or @unsettled.has(entries[i].key) }
    invariant every i in 0..at {
      outcomes[i] is none or every record in entries[i].value.records { failures.has(record.id()) }
    }

    failure = outcomes[at] else continue
    @unsettled.add(entry.key)
    spec earlier = failures
    for done, record in entry.value.records {
      invariant every id, _ in earlier { failures.has(id) }
      invariant every i in 0..done { failures.has(entry.value.records[i].id()) }

      failures[record.id()] = failure
    }
  }

  @try_to_settle()
  failures
}

fn append(folder: VolumeFolder, number: VolumeNumber, new: Append) -> Failure? {
  claim before Index.apply(volume, _) { VolumeFolder.append(number: volume) returned _ }
  claim if result is none { VolumeFolder.append(number: number) returned _ }

  // The bytes go where the index says that the volume ends.
  claim before VolumeFolder.append(_, volume, size, bytes) {
    volume == number and bytes == new.bytes and last Index.size_of(number) returned size
  }

  // The index takes in all of the records, in order, or none of them.
  claim Index.apply.calls.map(call => (call.args.number, call.args.record))
    == if result is none { new.records.map(record => (number, record)) } else { [] }

  folder.append(number, Index.size_of(number), new.bytes) catch e {
    match e {
      io.Error(problem) => return log_disk_error(problem)
      InDoubt { cause } => {
        Doubts.add(number, new.records)
        return log_disk_error(cause)
      }
    }
  }

  for record in new.records { Index.apply(number, record) }
  Index.trim(number)
  none
}

spec fn is_committed(record: Record) -> Bool {
  any append(_, _, new) returned none { new.records.has(record) }
}
