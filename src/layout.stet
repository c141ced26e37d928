// The bytes of a volume. Numbers are big-endian, and each checksum is a CRC-32C.
//
//     volume:  label, commit mark, record, record, ...
//     label:   "SFVOLUM1" (8), group (8), checksum (4)
//     mark:    how many of the volume's bytes are committed (8), checksum (4)
//     record:  kind (1), id (16), expiry (8), content size (4), content checksum (4), checksum (4),
//              and then the content
//
// A deletion or a change of expiry is a record with no content. The mark is the only part that's
// ever overwritten.

import crc
import uuid { Uuid }

pub const max_content_size = 4 << 20
pub const label_size = 20
pub const mark_size = 12
pub const volume_header_size = label_size + mark_size
pub const record_header_size = 37

const magic = "SFVOLUM1"
const file_kind: u8 = 'F'
const deletion_kind: u8 = 'D'
const change_kind: u8 = 'E'

// Times are saved in microseconds after the earliest Moment, which leaves the top values free.
const time_origin = 1 << 59
const no_time: u64 = 0xffff_ffff_ffff_ffff

pub type ContentSize = Int where 0 <= it <= max_content_size

// The time by which a volume's files were to expire when they were put in it, or none if they never
// were. A change of expiry can make a file outlast that, so `Usage.expires_by` is the one to trust.
pub type Group = Moment?

pub data FileHeader { id: Uuid, expires_at: Moment?, size: ContentSize, checksum: u32 }

pub data ExpiryChange { id: Uuid, expires_at: Moment? }

// A deletion cancels the copy of that file in its own volume, and a change sets that copy's expiry.
// Neither says anything about any other.
pub type Record = file(FileHeader) | deletion(Uuid) | change(ExpiryChange)

pub data Label { group: Group }

pub fn FileHeader.of(id: Uuid, expires_at: Moment?, content: [u8]) -> FileHeader {
  require content.size <= max_content_size

  FileHeader { id, expires_at, size: content.size, checksum: crc.crc32c(0, content) }
}

pub fn Record.id(self) -> Uuid {
  match self {
    :file(header) => header.id
    :deletion(id) => id
    :change(change) => change.id
  }
}

// The bytes that a record takes in its volume, with its content.
pub fn Record.size(self) -> Size {
  match self {
    :file(header) => record_header_size + header.size
    :deletion(_) | :change(_) => record_header_size
  }
}

// Returns the record's header, which a file's content has to follow.
pub fn Record.encode(self) -> List<u8> {
  claim result.size == record_header_size

  (kind, header) = match self {
    :file(file) => (file_kind, file)
    :deletion(id) => (deletion_kind, FileHeader { id, expires_at: none, size: 0, checksum: 0 })
    :change(ExpiryChange { id, expires_at }) =>
      (change_kind, FileHeader { id, expires_at, size: 0, checksum: 0 })
  }

  var out: List<u8> = [kind]
  out.put_be64(header.id.high)
  out.put_be64(header.id.low)
  out.put_be64(encode_time(header.expires_at))
  out.put_be32(u32(header.size))
  out.put_be32(header.checksum)
  with_checksum(out)
}

// Reads the record's header that `bytes` begin with. Returns none if it's damaged or cut short.
pub fn decode_record(bytes: [u8]) -> Record? {
  if not has_checksum(bytes, record_header_size) { return none }
  id = Uuid { high: try bytes.be64(1), low: try bytes.be64(9) }
  if bytes[0] == deletion_kind { return :deletion(id) }
  expires_at = try decode_time(try bytes.be64(17))
  if bytes[0] == change_kind { return :change(ExpiryChange { id, expires_at }) }
  if bytes[0] != file_kind { return none }

  :file(FileHeader {
    id,
    expires_at,
    size: try ContentSize.of(Int(try bytes.be32(25))),
    checksum: try bytes.be32(29),
  })
}

// Returns the header of `record`, if that's the whole and undamaged record of the file `id`.
pub fn verify_file(record: [u8], id: Uuid) -> FileHeader? {
  :file(header) = try decode_record(record) else return none
  content = try record.slice(record_header_size, record.size)
  is_intact = content.size == header.size and crc.crc32c(0, content) == header.checksum
  if header.id == id and is_intact { header } else { none }
}

pub fn Label.encode(self) -> List<u8> {
  var out = copy magic.bytes
  out.put_be64(encode_time(@group))
  with_checksum(out)
}

pub fn decode_label(bytes: [u8]) -> Label? {
  if not (has_checksum(bytes, label_size) and bytes.starts_with(magic)) { return none }
  Label { group: try decode_time(try bytes.be64(magic.size)) }
}

pub fn encode_mark(committed: Size) -> List<u8> {
  var out = List<u8>()
  out.put_be64(u64(committed))
  with_checksum(out)
}

pub fn decode_mark(bytes: [u8]) -> Size? {
  if not has_checksum(bytes, mark_size) { return none }
  Size.of(try Int.of(try bytes.be64(0)))
}

// Reads a mark that has one wrong byte. Any two marks differ in more than two, so there's no doubt.
pub fn mend_mark(bytes: [u8]) -> Size? {
  var guess = copy bytes
  for at, byte in bytes {
    for value in 0..256 {
      guess[at] = u8(value)
      if decode_mark(guess) is some(committed) { return committed }
    }

    guess[at] = byte
  }

  none
}

// Whether an interrupted write could have left `bytes`, as it moved the mark between two places.
pub fn is_torn_mark(bytes: [u8], from: Size, to: Size) -> Bool {
  (old_mark, new_mark) = (encode_mark(from), encode_mark(to))
  every at, byte in bytes { byte == old_mark[at] or byte == new_mark[at] }
}

fn encode_time(time: Moment?) -> u64 {
  if time is some(moment) { u64(moment.micros() + time_origin) } else { no_time }
}

// The outer none means that the number isn't a time at all.
fn decode_time(number: u64) -> Moment?? {
  if number == no_time { return some(none) }
  some(some(try Moment.checked_from_micros((try Int.of(number)) - time_origin)))
}

fn with_checksum(take bytes: List<u8>) -> List<u8> {
  checksum = crc.crc32c(0, bytes)
  bytes.put_be32(checksum)
  bytes
}

// Whether the first `size` bytes end with the checksum of the rest of them.
fn has_checksum(bytes: [u8], size: Size) -> Bool {
  4 <= size <= bytes.size and bytes.be32(size - 4) == crc.crc32c(0, bytes[..size - 4])
}

pub proof fn records_read_back(record: Record) { claim decode_record(record.encode()) == record }

pub proof fn marks_read_back(committed: Size) {
  claim decode_mark(encode_mark(committed)) == committed
}
