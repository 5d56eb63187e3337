// Compares names by glibc's strverscmp, so that 9 comes before 10. version_order.c answers the
// port. C's strings end at a zero byte, so a name can't have one.

pub port VersionOrder {
  // Negative if `a` comes first, zero if they're the same, and positive if `b` comes first.
  compare(a: Str, b: Str) readonly -> Int
    require not a.has(0) and not b.has(0)

  // Returns each name's position in the sorted list. Sorting by `compare` would cross into C's
  // process for every comparison.
  ranks(names: [Text]) readonly -> List<Int>
    require names.all(name => not name.has(0))
}

// C only supplies the keys, so it can't lose an item or repeat one.
pub fn sorted_by_name<T: Copy>(items: [T], name: fn(T) -> Text) -> List<T> {
  ranks = VersionOrder.ranks(items.map(name))
  positions = List.filled_by(items.size, at => at).sorted_by(at => ranks[at])
  positions.map(at => items[at])
}
