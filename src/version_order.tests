// These tests call the real C code, in its sandbox.
import ./range_model

fn sorted(names: [Text]) -> List<Text> { sorted_by_name(names, name => name) }

test "names are sorted as strverscmp's manual says" {
  expect sorted(["10", "9", "1", "0", "09", "010", "01", "00", "000"])
    == ["000", "00", "01", "010", "09", "0", "1", "9", "10"]
  expect sorted(["PH", "201", "3B", "10A", "3A", "3"]) == ["3", "3A", "3B", "10A", "201", "PH"]
  expect sorted([]).is_empty()
}

// A binary search by `compare` in a list sorted by `ranks` relies on this.
test "every pair of short names compares as it's sorted" {
  var names: List<Text> = [""]
  for _ in 0..3 {
    names = names.flat_map(name => ["", "0", "1", "9", "A", "-"].map(c => name + c))
  }

  in_order = sorted(Set.of(names).keys())
  expect in_order == Set.of(names).keys().sorted_by(name => range_model.order_key(name))
  for i, a in in_order {
    for j, b in in_order { expect VersionOrder.compare(a, b).sign() == (i - j).sign() }
  }
}
