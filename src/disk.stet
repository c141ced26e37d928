// The volumes' files. Each is named by its number, as in 00000007.vol.
//
// Records count only once the volume's commit mark covers them, and the mark is only moved after
// they've been synced. So whatever lies past the mark is an unfinished write, and whatever is wrong
// before it is damage. The two are never confused.

import crc
import io
import uuid { Uuid }
import ./catalog { VolumeNumber }
import ./layout { Group, Label, Record, label_size, record_header_size, volume_header_size }
import ./volume { Slot }

const scan_chunk_size = 64 << 10

pub data Damaged { volume: VolumeNumber, at: Size }

pub Damaged is Shown {
  fn text(self) -> LogLine { "volume {@volume} is damaged at byte {@at}" }
}

// An append failed as it moved the mark, so its records may be committed all the same.
pub data InDoubt { cause: io.Error }

pub data VolumeFolder { path: Path }

// A volume that's open for reading. It stays readable even if it's removed meanwhile.
pub type Reader { number: VolumeNumber, file: io.File }

pub data Header { group: Group, committed: Size }

fn file_name(number: VolumeNumber) -> Text { "{number.zero_pad(8)}.vol" }

fn VolumeFolder.path_of(self, number: VolumeNumber) -> Path { "{@path}/{file_name(number)}" }

// Returns the volumes' numbers, lowest first. Other files are ignored.
pub fn VolumeFolder.list(self) -> List<VolumeNumber> {
  claim if succeeds { result.is_sorted() }

  numbers = io.list_names(@path).filter_map(name => {
    number = try VolumeNumber.of(try (try name.strip_suffix(".vol")).to_int())
    if name == file_name(number) { number } else { none }
  })

  numbers.sorted()
}

// Makes an empty volume, which appears whole or not at all.
pub fn VolumeFolder.create(self, number: VolumeNumber, group: Group) {
  claim if succeeds { io.save(@path_of(number), durable: true) returned _ }

  io.save(@path_of(number), Label { group }.encode() + layout.encode_mark(volume_header_size))
}

// Durably adds records to a volume that has `size` committed bytes. After a failure they may or may
// not be committed, so `settle` the volume before anything else is written.
pub fn VolumeFolder.append(self, number: VolumeNumber, size: Size, records: [u8]) {
  claim before io.File.write_at(written, _, _) { is_whole(written, size) }
  claim before io.File.sync(_) { io.File.write_at(_, size, records) returned _ }
  claim before commit(_, _) { io.File.sync returned _ }
  claim if succeeds { commit(committed: size + records.size) returned _ }

  file = io.open_to_write(@path_of(number), create: false)
  _ = check_whole(file, number, size)
  file.write_at(size, records)
  file.sync()
  _ = check_whole(file, number, size + records.size)
  commit(file, size + records.size) catch cause { fail InDoubt { cause } }
}

// Makes it certain that a volume is just its first `size` bytes, whatever a failed write or an
// earlier run has left. The mark is written even if it reads back right, because so does one whose
// sync failed.
pub fn VolumeFolder.settle(self, number: VolumeNumber, size: Size) {
  claim before io.File.write_at(written, _, _) { is_whole(written, size) }

  // The mark never points past the end.
  claim before io.File.resize(_, new_size) {
    new_size == size and commit(committed: size) returned _
  }

  claim if succeeds { io.File.resize returned _ }
  claim after io.File.resize returned _ {
    if succeeds { io.File.sync returned _ }
  }

  file = io.open_to_write(@path_of(number), create: false)
  _ = check_whole(file, number, size)
  commit(file, size)
  _ = check_whole(file, number, size)
  file.resize(size)
  file.sync()
}

// Fails if a volume has fewer than the `size` bytes that the server left in it, and otherwise
// returns how many more it has. A write would fill the gap with zeros, and no start could then read
// past them. A sync takes long enough for a volume to be cut meanwhile, so check again after each.
fn check_whole(file: io.File, number: VolumeNumber, size: Size) -> Size {
  found = file.size()
  if found >= size { return found - size }

  // Callers treat this like any other fault of the disk, so it's an io.Error. That has no field for
  // a message, and std's own errors also put theirs after the path, in parentheses.
  note = "volume {number} has been cut short, from {size} bytes to {found}"
  fail io.Error { path: "{file.name} ({note})", reason: :changed }
}

// Whether the file has been seen to have all the bytes that the server left in it.
spec fn is_whole(file: io.File, size: Size) -> Bool {
  any io.File.size(measured) returned found { measured.name == file.name and found >= size }
}

fn commit(file: io.File, committed: Size) {
  claim before io.File.write_at(_, at, bytes) {
    at == label_size and layout.decode_mark(bytes) == committed
  }

  claim if succeeds { io.File.write_at returned _ }
  claim after io.File.write_at returned _ {
    if succeeds { io.File.sync returned _ }
  }

  file.write_at(label_size, layout.encode_mark(committed))
  file.sync()
}

// How much a volume's file has past the `size` bytes that are committed. It fails if it has fewer.
pub fn VolumeFolder.stray_bytes(self, number: VolumeNumber, size: Size) -> Size {
  check_whole(io.open(@path_of(number)), number, size)
}

pub fn VolumeFolder.remove(self, number: VolumeNumber) {
  claim if succeeds { io.remove(@path_of(number), durable: true) returned _ }

  io.remove(@path_of(number))
}

pub fn VolumeFolder.open(self, number: VolumeNumber) -> Reader {
  Reader { number, file: io.open(@path_of(number)) }
}

pub fn Reader.header(self) -> Header {
  bytes = @file.read_exact(0, volume_header_size) else fail Damaged { volume: @number, at: 0 }
  label = layout.decode_label(bytes) else fail Damaged { volume: @number, at: 0 }
  (mark, size) = (bytes[label_size..], @file.size())
  committed = layout.decode_mark(mark) else @recover_mark(mark, size)
  if not (volume_header_size <= committed <= size) { fail Damaged { volume: @number, at: size } }
  Header { group: label.group, committed }
}

// Works out what a mark with a wrong checksum said. The file's size alone isn't evidence: it may
// have lost a deletion from its end, or have an unfinished copy there that would hide a good one.
fn Reader.recover_mark(self, mark: [u8], size: Size) -> Size {
  Log.line("volume {@number} has a damaged commit mark")
  if layout.mend_mark(mark) is some(committed) { return committed }

  // A mark is torn between the start of a record and the file's end, and all is synced by then.
  var at = volume_header_size, is_torn = false
  @scan(size, record => {
    is_torn = is_torn or layout.is_torn_mark(mark, at, size)
    at += record.size()
  })

  if not is_torn { fail Damaged { volume: @number, at: label_size } }
  size
}

// Calls `visit` with each record in the first `committed` bytes, in order. It skips their content.
pub fn Reader.scan(self, committed: Size, visit: fn(Record)) {
  var at = volume_header_size, chunk = List<u8>(), chunk_at = 0
  while at < committed {
    if at + record_header_size > chunk_at + chunk.size {
      chunk_at = at
      chunk = @file.read_exact(at, min(scan_chunk_size, committed - at))
        else fail Damaged { volume: @number, at }
    }

    record = layout.decode_record(chunk[at - chunk_at..]) else fail Damaged { volume: @number, at }
    if record.size() > committed - at { fail Damaged { volume: @number, at } }
    visit(record)
    at += record.size()
  }
}

// Returns a file's header and content, once they've been checked.
pub fn Reader.read_file(self, id: Uuid, slot: Slot) -> (layout.FileHeader, List<u8>) {
  claim if succeeds {
    result.0.id == id and result.0.checksum == crc.crc32c(0, result.1)
  }

  var record = List.filled(slot.record_size(), u8(0))
  size = @file.read_at(slot.at, edit record)
  header = layout.verify_file(record[..size], id) else fail Damaged { volume: @number, at: slot.at }
  (header, copy record[record_header_size..size])
}
