// When the index's tables give memory back.

// A Map or a Set keeps the memory for the most entries that it's had, until it's shrunk.
pub data Peak { size: Size = 0 }

pub fn Peak.note(edit self, size: Size) { @size = max(@size, size) }

// Says to shrink the table once an eighth of its entries have gone. So little is wasted, and each
// removal pays for moving only a few entries.
pub fn Peak.should_shrink(edit self, size: Size) -> Bool {
  if size * 8 >= @size * 7 { return false }
  @size = size
  true
}
