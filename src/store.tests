import system { FakeDisk }

with Fs, Disk, FileInfo, FileControl = FakeDisk.new()

fn empty_file(number: Size) -> File {
  File { header: FileHeader.of(Uuid { high: 0, low: u64(number) }, none, []), content: [] }
}

test "a volume of very small files is closed by their number" {
  set_time_limit(120s)
  var (store, index) = open(VolumeFolder { path: "data" }, 256 << 20)
  with Index = take index {
    now = Moment.epoch()
    expect store.upload(List.filled_by(250_001, empty_file), now).is_empty()
    expect store.summaries(now).map(summary => summary.usage.live_files) == [250_000, 1]
  }
}

test "a moved file goes to a newer volume, even if its own is still open" {
  var (store, index) = open(VolumeFolder { path: "data" }, 256 << 20)
  with Index = take index {
    (file, now) = (empty_file(1), Moment.epoch())
    expect store.upload([file], now).is_empty()
    expect store.add_files([file], newer_than: 1, _ => none).is_empty()
    expect Index.holders(file.header.id) == [1, 2]
  }
}
