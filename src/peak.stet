// When the index's tables give memory back. A Map or a Set keeps the memory for the most entries
// that it's had, until it's shrunk.

// The most entries that a table has had since it was last trimmed.
pub data Peak { size: Size = 0 }

pub fn Peak.note(edit self, size: Size) { @size = max(@size, size) }

// A table is shrunk once an eighth of its entries have gone. So little is wasted, and each removal
// pays for moving only a few entries.
fn Peak.should_shrink(self, size: Size) -> Bool { size * 8 < @size * 7 }

// Shrinks the table if that's worth it, and then starts again from its present size.
pub fn Peak.trim_map<K: Key, V>(edit self, edit entries: Map<K, V>) {
  if not @should_shrink(entries.size) { return }
  entries.shrink_to_fit()
  @size = entries.size
}

pub fn Peak.trim_set<K: Key>(edit self, edit entries: Set<K>) {
  if not @should_shrink(entries.size) { return }
  entries.shrink_to_fit()
  @size = entries.size
}
