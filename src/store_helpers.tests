// What the tests that call the store directly share. They run on a fake disk, with no server.
import io
import uuid { Uuid }
import ./catalog { Catalog }
import ./compaction { Compaction, Report }
import ./disk { VolumeFolder }
import ./layout { FileHeader }
import ./store { File, Store }

pub fn open_store(volume_size: Size, path: Path = "data") -> (Store, Catalog) {
  store.open(VolumeFolder { path }, volume_size)
}

// The size of a volume's file, including anything that lies past its mark.
pub fn size_on_disk(number: Int) -> Size { io.open("data/{number.zero_pad(8)}.vol").size() }

pub fn id_of(number: Size) -> Uuid { Uuid { high: 0, low: u64(number) } }

// Its bytes are from 1 to 100, by its number, so a test can spoil one by writing any other value.
pub fn file_of(number: Size, size: Size = 0, expires_at: Moment? = none) -> File {
  content = List.filled(size, u8(1 + number % 100))
  File { header: FileHeader.of(id_of(number), expires_at, content), content }
}

pub fn empty_files(count: Size) -> List<File> { List.filled_by(count, number => file_of(number)) }

// Takes a compaction's remaining steps.
pub fn finish(take job: Compaction, edit store: Store) -> Report {
  while not job.is_finished() { job.step(edit store) }
  job.report
}
