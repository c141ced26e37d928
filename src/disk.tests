import system { FakeDisk }
import ./layout { FileHeader }

with Fs, Disk, FileInfo, FileControl = FakeDisk.new()

const path = "data/00000001.vol"
const id = Uuid { high: 0, low: 1 }

fn tea() -> Record { :file(FileHeader.of(id, none, "tea")) }

// Volume 1 has a file and its deletion, in 32 + 40 + 37 bytes.
fn sample_folder() -> VolumeFolder {
  io.make_folders("data")
  folder = VolumeFolder { path: "data" }
  folder.create(1, none)
  folder.append(1, 32, concat([tea().encode(), "tea"]))
  folder.append(1, 72, Record.deletion(id).encode())
  folder
}

fn records_in(folder: VolumeFolder) -> List<Record> {
  reader = folder.open(1)
  var records = List<Record>()
  reader.scan(reader.header().committed, record => records.push(record))
  records
}

test "what's appended is read back, even after a power cut" {
  folder = sample_folder()
  Disk.restart(each(0..10))
  expect records_in(folder) == [tea(), :deletion(id)]
  expect folder.open(1).read_file(id, Slot { at: 32, size: 3, expires_at: none }).1 == "tea".bytes
}

test "only volumes are listed, in the order of their numbers" {
  folder = sample_folder()
  for number in [100_000_000, 99_999_999] { folder.create(number, none) }
  for name in ["lock", "2.vol", "00000000.vol", "00000003.vol.old"] { io.save("data/{name}", "") }
  expect folder.list() == [1, 99_999_999, 100_000_000]
}

test "a whole record past the mark doesn't count, and settling cuts it off" {
  folder = sample_folder()
  io.open_to_write(path).add(concat([tea().encode(), "tea"]))
  expect records_in(folder).size == 2

  folder.settle(1, 109)
  expect io.read(path).size == 109
}

test "a damaged mark loses nothing" {
  folder = sample_folder()
  at = each(20..32)
  Fs.files[path][at] ^= 1
  expect records_in(folder) == [tea(), :deletion(id)]
}

test "a damaged mark doesn't hide that the volume has lost its end" {
  folder = sample_folder()
  (at, bit, size) = (each(20..32), each(0..8), each(32, 72))
  Fs.files[path][at] ^= u8(1) << bit
  Fs.files[path].truncate(size)
  expect records_in(folder) fails Damaged { volume: 1, .. }
}

test "a damaged mark doesn't commit an unfinished write" {
  folder = sample_folder()
  io.open_to_write(path).add(concat([tea().encode(), "\0\0\0"]))
  at = each(20..32)
  Fs.files[path][at] ^= 1
  expect records_in(folder) == [tea(), :deletion(id)]
}

test "however a power cut tears the mark, nothing that was acknowledged is lost" {
  folder = sample_folder()
  content = List.filled(70_000, u8(7))
  large = Record.file(FileHeader.of(id, none, content))
  folder.append(1, 109, concat([large.encode(), content]))

  // The two marks differ in their last seven bytes, and any of those may have been written.
  old_mark = layout.encode_mark(109)
  is_written = List.filled_by(7, _ => each(true, false))
  for at in 0..7 {
    if not is_written[at] { Fs.files[path][25 + at] = old_mark[5 + at] }
  }

  // A mark that's within a byte of the old one is taken for that, and the append is dropped.
  var expected: List<Record> = [tea(), :deletion(id)]
  if is_written.count(written => written) > 1 { expected.push(large) }
  expect records_in(folder) == expected
}

test "a mark that's past recognition stops the scan, whether or not the volume has lost its end" {
  folder = sample_folder()
  (filler, size) = (each(u8(0), 0x5a, 0xff), each(32, 72, 109))
  for at in 20..32 { Fs.files[path][at] = filler }
  Fs.files[path].truncate(size)
  expect records_in(folder) fails Damaged { volume: 1, at: 20 }
}

test "a damaged or missing label stops the scan" {
  folder = sample_folder()
  at = each(0..20)
  if each(true, false) { Fs.files[path][at] ^= 1 } else { Fs.files[path].truncate(at) }
  expect records_in(folder) fails Damaged { volume: 1, at: 0 }
}

test "a damaged or missing deletion isn't taken for an unfinished write" {
  folder = sample_folder()
  at = each(72..109)
  if each(true, false) { Fs.files[path][at] ^= 1 } else { Fs.files[path].truncate(at) }
  expect records_in(folder) fails Damaged { volume: 1, .. }
}

test "damaged content fails that file's read, and not the scan" {
  folder = sample_folder()
  Fs.files[path][70] ^= 1
  expect records_in(folder).size == 2
  expect folder.open(1).read_file(id, Slot { at: 32, size: 3, expires_at: none }) fails Damaged {
    volume: 1,
    at: 32,
  }
}

test "a scan finds the headers that straddle its chunks" {
  folder = sample_folder()
  content = List.filled(scan_chunk_size - 77 - 37 - each(0..=38), u8(7))
  large = Record.file(FileHeader.of(id, none, content))
  folder.append(1, 109, concat([large.encode(), content, Record.deletion(id).encode()]))
  expect records_in(folder) == [tea(), :deletion(id), large, :deletion(id)]
}

test "a power cut during an append leaves all of it or none" {
  folder = sample_folder()
  Disk.power_loss_after = each(0..5)
  was_acknowledged = {
    folder.append(1, 109, concat([tea().encode(), "tea"]))
    true
  } catch _ {
    false
  }

  Disk.restart(each(0..10))

  records = records_in(folder)
  expect records == [tea(), :deletion(id), tea()]
    or (not was_acknowledged and records == [tea(), :deletion(id)])
}
