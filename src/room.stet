// How much room each kind of change needs, on the disk and in memory. All the sums are here.
//
// Deleting and compacting are how a full store gets its room back, but they need some first. So
// deletions never ask for room, a compaction leaves enough to delete every file, and uploads leave
// enough to compact any one volume as well. The lemmas at the end compare those last two.

import runtime
import serving
import ./catalog { Index, VolumeNumber }
import ./layout { max_content_size, record_header_size }

// A volume's survivors are in the index twice while it's compacted, so this bounds that memory.
pub const max_files_per_volume = 250_000

// A step of a compaction ends with the file that takes it to this many bytes, if not sooner.
pub const max_step_bytes = 1 << 20

// A disk gives out its space in blocks. A compaction allows for that, but with no more than uploads
// leave to spare, so that it can always copy a volume on a disk that they've filled.
const block_size = 4096
const max_block_allowance = 2 << 20

// The bytes of memory that the index keeps for a file's older copy, and that a step needs for each
// of its files besides their content. These were measured.
const memory_per_copy = 48
const step_memory_per_file = 192

// Uploads keep both of those for each file that a volume could have, with a little to spare.
const memory_kept_per_survivor = (memory_per_copy + step_memory_per_file).round_up(64)

// The bytes of memory that may be needed for each file when the index's largest table grows.
const index_growth_per_file = 64

// The largest file is in memory twice as it's downloaded, and the request needs some besides.
const memory_to_download = 11 << 20

// The runtime stops a large request if it would take memory past this share of the limit.
const request_limit_percent = 75
const page_size = 4096

pub type Shortage = disk | memory

// Whether an upload or a change of expiry may write `bytes`, with `new_files` in them.
pub fn has_disk_to_add(free: Int?, volume_size: Size, bytes: Size, new_files: Size) -> Bool {
  // VOLUME_BYTES may have been lowered since the largest volume was filled.
  largest = max(volume_size, Index.largest_size())
  fits(bytes + disk_to_keep(Index.copy_count() + new_files, largest), free)
}

// Returns none if the index can't take `new_files`. Hold the result until they're in it.
pub fn reserve_memory_to_add(new_files: Size) -> runtime.Reservation? {
  runtime.reserve(memory_to_keep(Index.file_count() + new_files))
}

// What a compaction lacks to copy `survivors` files, with `bytes` in all, from a volume. Damage
// only shows as it's read, so the volume may have to stay even then, and nothing is counted as
// freed.
pub fn shortage_to_copy(free: Int?, from: VolumeNumber, bytes: Size, survivors: Size) -> Shortage? {
  needed = disk_to_copy(bytes, survivors, Index.copy_count(), Index.volume_count())
  if not fits(needed, free) { return :disk }

  largest_file = Index.largest_file_in(from)
  if can_spare_memory(memory_to_copy(bytes, survivors, largest_file)) { none } else { :memory }
}

// Whether `bytes` more could be kept in memory, and the largest file still be downloaded.
pub fn can_spare_memory(bytes: Size) -> Bool {
  not serving.lasts_past(request_limit_percent, (bytes + memory_to_download).ceil_div(page_size))
}

pub fn is_memory_half_full() -> Bool { serving.lasts_past(50, 0) }

// A disk that can't say how much is free is written until it's full.
fn fits(bytes: Size, free: Int?) -> Bool { not (free is some(left) and left < bytes) }

// A deletion is written beside each copy of each file.
fn disk_to_delete(copies: Size) -> Size { copies * record_header_size }

// Each volume's deletions may start a block, and so may each new copy, in a new volume.
fn disk_to_copy(bytes: Size, survivors: Size, copies: Size, volume_count: Size) -> Size {
  block_allowance = min((volume_count + survivors) * block_size, max_block_allowance)
  bytes + block_allowance + disk_to_delete(copies + survivors)
}

// There's a volume's worth for the copies of its survivors, and another for their deletions.
fn disk_to_keep(copies: Size, volume_size: Size) -> Size {
  disk_to_delete(copies) + 2 * (volume_size + max_content_size)
}

// A step has its bytes in memory three times as it writes.
fn memory_to_copy(bytes: Size, survivors: Size, largest_file: Size) -> Size {
  step_bytes = min(bytes, max_step_bytes + largest_file)
  step_files = min(survivors, max_step_bytes.ceil_div(record_header_size))
  survivors * memory_per_copy + step_files * step_memory_per_file + 3 * step_bytes
}

fn memory_to_keep(file_count: Size) -> Size {
  file_count * index_growth_per_file
    + min(file_count, max_files_per_volume) * memory_kept_per_survivor
}

// A volume takes files until it has `volume_size` bytes, so only its last can go past that.
pub proof fn uploads_keep_the_disk_to_copy(
  volume_size: Size,
  bytes: Size,
  survivors: Size,
  copies: Size,
  volume_count: Size,
) {
  require bytes <= volume_size + 37 + (4 << 20), 37 * survivors <= volume_size + 37

  claim disk_to_copy(bytes, survivors, copies, volume_count) <= disk_to_keep(copies, volume_size)
}

// Uploads keep all that a compaction asks for each file. They keep nothing for a step's content, of
// up to 15 MiB, or for a download, and the runtime lets them go nearer to the limit. That a limit
// of 100 MB or more has the slack for those was measured, and the scripts in test/ try it.
pub proof fn uploads_keep_the_memory_to_copy(
  file_count: Size,
  bytes: Size,
  survivors: Size,
  largest_file: layout.ContentSize,
) {
  require survivors <= min(file_count, max_files_per_volume)

  claim memory_to_copy(bytes, survivors, largest_file) <= memory_to_keep(file_count) + (15 << 20)
}
