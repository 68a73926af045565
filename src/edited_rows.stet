// Looping over just the rows that a save has added, edited or removed.
import server/store { Indexes, InMemory, SavedKey, Table }

// Calls `visit` with each such row's key, and the row as it was and as it is, if there was or is
// one.
//
// Comparing whole tables at every save would be too slow, and the store only shows a save's own
// edits through `all_changes`. That's meant for testing a rule, so it stops at a false and calls
// its closure on that row again. Returning true makes it a plain loop, whose result means nothing.
pub inline fn for_each<K: SavedKey, V: Copy + Owned + Equal, By: Indexes<K, V>>(
  before: Table<K, V, InMemory, By>,
  after: Table<K, V, InMemory, By>,
  visit: fn(K, V?, V?),
) {
  _ = after.all_changes(before, (key, old_row, new_row) => {
    visit(key, old_row, new_row)
    true
  })
}
