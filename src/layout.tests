import codec

const id = Uuid { high: 1, low: 2 }

fn sample_record() -> List<u8> {
  concat([Record.file(FileHeader.of(id, Moment.from_seconds(1), "tea")).encode(), "tea"])
}

test "a record's header reads back" (record: Record) {
  expect record.encode().size == record_header_size
  expect decode_record(record.encode()) == record
}

test "a label and a mark read back" (label: Label, committed: Size) {
  expect label.encode().size == label_size and encode_mark(committed).size == mark_size
  expect decode_label(label.encode()) == label
  expect decode_mark(encode_mark(committed)) == committed
}

// A CRC is linear, so what holds for one mark's errors holds for every mark's.
test "a mark with any one wrong byte is mended to what it said" {
  set_time_limit(120s)
  var mark = encode_mark(70_146)
  at = each(0..mark_size)
  intact = mark[at]
  for error in 1..256 {
    mark[at] = intact ^ u8(error)
    expect decode_mark(mark) is none and mend_mark(mark) == 70_146
  }
}

test "a file's record is only accepted whole, and under its own id" {
  record = sample_record()
  expect verify_file(record, id)?.size == 3
  expect verify_file(record, Uuid { high: 1, low: 3 }) is none
  expect verify_file(record[..each(0..record.size)], id) is none
  expect verify_file(concat([record, "x"]), id) is none
  expect verify_file(Record.deletion(id).encode(), id) is none
}

test "any flipped bit in a file's record is noticed" {
  var record = sample_record()
  record[each(0..record.size)] ^= u8(1) << each(0..8)
  expect verify_file(record, id) is none
}

test "zeros, which a power cut can leave, aren't valid anywhere" {
  zeros = List.filled(64, u8(0))
  expect decode_record(zeros) is none and decode_label(zeros) is none and decode_mark(zeros) is none
  expect mend_mark(zeros[..mark_size]) is none
}

// Volumes outlive a build, so a change here needs a new magic.
test "the layout stays as it is" {
  expect codec.hex(Label { group: none }.encode()) == "5346564f4c554d31ffffffffffffffffdf5dbbc3"
  expect codec.hex(encode_mark(32)) == "0000000000000020ac953c54"
  expect codec.hex(sample_record())
    == "460000000000000001000000000000000208000000000f424000000003e620cdeb524af72a746561"
  expect codec.hex(Record.deletion(id).encode())
    == "4400000000000000010000000000000002ffffffffffffffff0000000000000000c25f4bd6"
  expect codec.hex(Record.change(ExpiryChange { id, expires_at: Moment.from_seconds(1) }).encode())
    == "450000000000000001000000000000000208000000000f4240000000000000000041415455"
}
