// What the index may take of the memory limit, and when its tables give memory back.

import serving

// The runtime stops a large request if it would take memory past this share of the limit.
const request_limit_percent = 75
const page_size = 4096

// The largest file is in memory twice as it's downloaded, and the request needs some besides.
const download_bytes = 11 << 20

// Whether `bytes` more could be kept in memory, and the largest file still be downloaded.
pub fn can_spare(bytes: Size) -> Bool {
  not serving.lasts_past(request_limit_percent, (bytes + download_bytes).ceil_div(page_size))
}

pub fn is_half_full() -> Bool { serving.lasts_past(50, 0) }

// A Map or a Set keeps the memory for the most entries that it's had, until it's shrunk.
pub data Peak { size: Size = 0 }

pub fn Peak.note(edit self, size: Size) { @size = max(@size, size) }

// Says to shrink the table once an eighth of its entries have gone. So little is wasted, and each
// removal pays for moving only a few entries.
pub fn Peak.should_shrink(edit self, size: Size) -> Bool {
  if size * 8 >= @size * 7 { return false }
  @size = size
  true
}
