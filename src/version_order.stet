// Compares names by glibc's strverscmp, so that 9 comes before 10. version_order.c answers the
// port. C's strings end at a zero byte, so a name can't have one.

pub port VersionOrder {
  // Negative if `a` comes first, zero if they're the same, and positive if `b` comes first.
  compare(a: Str, b: Str) readonly -> Int
    require not a.has(0) and not b.has(0)

  // Returns each name's position in the sorted list. Sorting by `compare` would cross into C's
  // process for every comparison.
  ranks(names: [Text]) readonly -> List<Int>
    require names.all(name => not name.has(0))
}

// An order of names, as a number for each. A claim can't call C, so claims are about every order
// that C's answers agree with. strverscmp's is one, as long as the C code is right.
pub type Order = Map<Text, Int>

pub spec fn place(order: Order, name: Str) -> Int { order.get(name) else 0 }

// All of C's answers so far agree with the order.
pub spec fn answers_follow(order: Order) -> Bool {
  (every VersionOrder.compare(a, b) returned sign {
    (sign < 0) == (place(order, a) < place(order, b))
      and (sign > 0) == (place(order, a) > place(order, b))
  }) and every VersionOrder.ranks(names) returned ranks { are_ranks_in(order, names, ranks) }
}

spec fn are_ranks_in(order: Order, names: [Text], ranks: [Int]) -> Bool {
  ranks.size == names.size and every i, a in names {
    every j, b in names {
      if ranks[i] <= ranks[j] { a == b or place(order, a) < place(order, b) }
    }
  }
}

// C only supplies the keys, so it can't lose an item or repeat one.
pub fn sorted_by_name<T: Copy>(items: [T], name: fn(T) -> Text) -> List<T> {
  ranks = VersionOrder.ranks(items.map(name))
  positions = List.filled_by(items.size, at => at).sorted_by(at => ranks[at])
  positions.map(at => items[at])
}
