import ./fixtures { corridor_of, subsets }
import ./range_model { Name, Verdict }

data Outcome { rooms: Text, flaws: List<Flaw> = [] }

// Both `names` and the outcome's rooms are names with spaces between them.
fn expanded(names: Str, written: Str) -> Outcome {
  corridor = corridor_of(names.words().map(name => copy name))
  expansion = expand(corridor, written)
  Outcome {
    rooms: expansion.rooms.rooms().map(id => corridor.rooms[id].name).join(" "),
    flaws: expansion.flags.map(flag => flag.flaw),
  }
}

const hotel = "301 218 214 212 202 201 3F 3B 3A 12 9"

test "a range covers the real rooms between its ends" {
  expect expanded(hotel, each("201-218", " 201 - 218 ", "201–218"))
    == Outcome { rooms: "201 202 212 214 218" }
  expect expanded(hotel, "3A-3F") == Outcome { rooms: "3A 3B 3F" }
  expect expanded(hotel, "9-201") == Outcome { rooms: "9 12 201" }
  expect expanded(hotel, "202-202") == Outcome { rooms: "202" }
  expect expanded("201 218 218A", "201-218") == Outcome { rooms: "201 218" }
  expect expanded("201 218 218A", "201-218A") == Outcome { rooms: "201 218 218A" }
}

test "a tag can list several ranges and rooms" {
  expect expanded(hotel, "301; 3A-3B, 201,3B,") == Outcome { rooms: "3A 3B 201 301" }
}

test "a riser or a shortened end that's written as a range covers all that's between, unflagged" {
  expect expanded("101 102 201 202 301 302", "101-301") == Outcome { rooms: "101 102 201 202 301" }
  expect expanded("2-1 2-2 2-5 3-1 3-2 5 6", "2-1-5") == Outcome { rooms: "2-1 2-2 2-5 3-1 3-2 5" }
}

test "a missing end is flagged, and the rooms between are still found" {
  expect expanded(hotel, "213-219")
    == Outcome { rooms: "214 218", flaws: [:missing_end("213"), :missing_end("219")] }
  expect expanded(hotel, "3B-3G") == Outcome { rooms: "3B 3F", flaws: [:missing_end("3G")] }
}

test "a missing end that's unlike the nearest room looks like a slip" {
  expect expanded(hotel, "214-2018").flaws == [:missing_end("2018"), :unlike_end("2018", "301")]
  expect expanded(hotel, "21-218").flaws == [:missing_end("21"), :unlike_end("21", "201")]
  expect expanded(hotel, "3A-F").flaws == [:missing_end("F"), :unlike_end("F", "301")]
}

test "an end with a small letter, which sorts after every capital, is flagged as a slip" {
  expect expanded("3A 3F 3H", "3A-3f")
    == Outcome { rooms: "3A 3F 3H", flaws: [:missing_end("3f"), :unlike_end("3f", "3H")] }
}

test "an end with a look-alike letter from another alphabet is flagged as a slip" {
  end = "3\u{421}"  // This is the Cyrillic letter that looks like C.
  expect expanded("3A 3C 3H", "3A-{end}").flaws == [:missing_end(end), :unlike_end(end, "3H")]
}

test "a backwards range between real rooms has its forward rooms and flags, and then its own" {
  expect expanded(hotel, "218-201") == Outcome { rooms: "201 202 212 214 218", flaws: [:backwards] }
  expect expanded("01 02 3", "3-01")
    == Outcome { rooms: "01 02 3", flaws: [:uneven_padding("01", "3"), :backwards] }
  expect expanded("1 2 03 4", "4-1")
    == Outcome { rooms: "1 2 4", flaws: [:misplaced("03"), :backwards] }
  expect expanded("B-1 B-2 B-10", "B-10-B-2") == Outcome { rooms: "B-2 B-10", flaws: [:backwards] }
  expect expanded("4 5 4-5", "5-4") == Outcome { rooms: "4 4-5 5", flaws: [:backwards] }
}

test "a range that covers nothing is flagged" {
  expect expanded(hotel, "201-18") == Outcome { rooms: "", flaws: [:missing_end("18"), :backwards] }
  expect expanded(hotel, "401-409").flaws == [:missing_end("401"), :missing_end("409"), :no_rooms]
  expect expanded(hotel, "201, 213")
    == Outcome { rooms: "201", flaws: [:missing_end("213"), :no_rooms] }
  expect expanded(hotel, "201-").flaws == [:missing_end("201-"), :no_rooms]
  expect expanded(hotel, ", ;").flaws == [:no_rooms]
  expect expanded("", "1").flaws == [:missing_end("1"), :no_rooms]
}

test "a room's name can have a dash" {
  expect expanded("7 B-1 B-2 B-10", "B-2") == Outcome { rooms: "B-2" }
  expect expanded("7 B-1 B-2 B-10", "B-2-B-10") == Outcome { rooms: "B-2 B-10" }
  expect expanded("7 B-1 B-2 B-10", "7-B-1") == Outcome { rooms: "7 B-1" }
  expect expanded("B-1 B-2", "B-1-B-3")
    == Outcome { rooms: "B-1 B-2", flaws: [:missing_end("B-3")] }
  expect expanded("1 2 1-2", "1-2") == Outcome { rooms: "", flaws: [:ambiguous] }
}

test "a range of dashed names is still found when both of its ends are missing" {
  expect expanded("", "B-1-B-1").flaws == [:missing_end("B-1"), :no_rooms]
  expect expanded(each("B-2 B-8", "9 B-2 B-8"), "B-1-B-9")
    == Outcome { rooms: "B-2 B-8", flaws: [:missing_end("B-1"), :missing_end("B-9")] }
  expect expanded("B-2 B-8", "B-1-B-10") == Outcome {
    rooms: "B-2 B-8",
    flaws: [:missing_end("B-1"), :missing_end("B-10"), :unlike_end("B-10", "B-8")],
  }
}

test "a missing room with a dash isn't taken for a range" {
  expect expanded(each("B-1 B-9", "5 A B-1"), "B-5")
    == Outcome { rooms: "", flaws: [:missing_end("B-5"), :no_rooms] }
  expect expanded("2-1 2-2 3-1 100", "2-3")
    == Outcome { rooms: "", flaws: [:missing_end("2-3"), :no_rooms] }
  expect expanded("1-01 1-02", "1-2").flaws
    == [:missing_end("1-2"), :no_rooms, :uneven_padding("1-2", "1-02")]
}

test "a suite named like a range doesn't hide a range that has a real end" {
  expect expanded("201-202 214 218", "214-2018")
    == Outcome { rooms: "214 218", flaws: [:missing_end("2018"), :unlike_end("2018", "218")] }
}

test "of readings that make no sense, like ends count for more than one real end" {
  expect expanded("B B-2 B-8", "B-1-B-10").rooms == "B-2 B-8"
  expect expanded("B-2 B-8", "B-2-F")
    == Outcome { rooms: "B-2 B-8", flaws: [:missing_end("F"), :unlike_end("F", "B-8")] }
}

test "a range with a missing end is ambiguous only if two readings make sense" {
  // This may be 1 to 2-3, or 1-2 to 3.
  expect expanded("1 1-3 2-2 3", "1-2-3").flaws == [:missing_end("2-3"), :ambiguous]
  expect expanded("7 9 B-8", "7-B-9") == Outcome { rooms: "7 9 B-8", flaws: [:missing_end("B-9")] }
}

test "padding that's consistent isn't flagged" {
  expect expanded("08 09 10 120", "09-120") == Outcome { rooms: "09 10 120" }
  expect expanded("001 018 20A 101", "001-018") == Outcome { rooms: "001 018" }
  expect expanded("3A 3B B01 B02", "3A-B02") == Outcome { rooms: "3A 3B B01 B02" }
  expect expanded("0 1 10", "0-10") == Outcome { rooms: "0 1 10" }
}

test "uneven padding is flagged even where it changes nothing" {
  expect expanded("01 02 3", "01-3")
    == Outcome { rooms: "01 02 3", flaws: [:uneven_padding("01", "3")] }
  expect expanded("1 2 12", "01-12")
    == Outcome { rooms: "1 2 12", flaws: [:missing_end("01"), :uneven_padding("01", "1")] }
}

test "uneven padding is flagged among the rooms inside a range" {
  expect expanded("01 02 3 04 12", "01-12")
    == Outcome { rooms: "01 02 04 3 12", flaws: [:uneven_padding("01", "3")] }
  expect expanded("B-01 B-3 B-12", "B-01-B-12").flaws == [:uneven_padding("B-01", "B-3")]
  expect expanded("1 B01 B2 PH", "1-PH").flaws == [:uneven_padding("B01", "B2")]
  expect expanded("2 12", "01-12").flaws == [:missing_end("01"), :uneven_padding("01", "2")]
  expect expanded("01 3 10 12", "10-12") == Outcome { rooms: "10 12" }
}

test "uneven padding is flagged when the rooms' letters aren't English" {
  expect expanded("01Б 3Г 05Д 12Ж", "01Б-12Ж").flaws == [:uneven_padding("01Б", "3Г")]
  expect expanded("01Б 3Г 05Д 12Ж", "01Б-05Д").flaws == [:misplaced("3Г")]
  expect expanded("01A 3Ö 05A", "01A-05A").flaws == [:misplaced("3Ö")]
}

test "a room that padding leaves out of a range, or brings into it, is named" {
  expect expanded("1 2 03 4", "1-4") == Outcome { rooms: "1 2 4", flaws: [:misplaced("03")] }
  expect expanded("1 05 12", "05-12") == Outcome { rooms: "05 1 12", flaws: [:misplaced("1")] }
  expect expanded("3A 05 12", "05-12") == Outcome { rooms: "05 3A 12", flaws: [:misplaced("3A")] }
  expect expanded("1 03B 4", "1-4").flaws == [:misplaced("03B")]
  expect expanded("3A 03B 3C", "3A-3C").flaws == [:misplaced("03B")]
  expect expanded("01 02 10 12", "1-12").flaws.has(:misplaced("01"))
  expect expanded("02 2", "02-02").flaws == [:misplaced("2")]
  expect expanded("03", "3").flaws == [:missing_end("3"), :no_rooms, :uneven_padding("3", "03")]
}

test "every room that padding leaves out is named, even if it's unlike the ends" {
  expect expanded("001 018 3A 101", "001-018")
    == Outcome { rooms: "001 018", flaws: [:left_out(["3A"])] }
  expect expanded("01A 3 4 09A", "01A-09A").flaws == [:left_out(["3", "4"])]
  expect expanded("B01 B3A B09", "B01-B09").flaws == [:left_out(["B3A"])]
}

type Number = Int where 0 <= it <= 12
type Width = Int where 1 <= it <= 3
data Padded { number: Number, width: Width }

fn Padded.name(self) -> Text { @number.zero_pad(@width) }

test "however it's padded, a range that makes sense covers the numbers between its ends" (
  rooms: List<Padded>,
  first: Padded,
  last: Padded,
) {
  names = Set.of(rooms.map(room => room.name())).keys().join(" ")
  outcome = expanded(names, "{first.name()}-{last.name()}")
  if has_doubt_besides_missing_ends(outcome.flaws) { return }
  for room in rooms {
    expect outcome.rooms.words().has(room.name()) == (first.number <= room.number <= last.number)
  }
}

// Random hotels are nearly always flagged for some reason, so this tries every small one.
test "padding is flagged unless one width explains a range's ends and the rooms between them" {
  numbers: [Number] = [1, 3, 12]
  widths: [Width] = [1, 2, 3]

  // 12 is written the same way in widths 1 and 2.
  choices = numbers
    .flat_map(number => widths.map(width => Padded { number, width }))
    .filter(choice => choice.name().size == choice.width)
  for rooms in subsets(choices).filter(each => each.size <= 3) {
    for first in choices {
      for last in choices { check_padding(rooms, first, last) }
    }
  }
}

fn check_padding(rooms: [Padded], first: Padded, last: Padded) {
  outcome = expanded(rooms.map(room => room.name()).join(" "), "{first.name()}-{last.name()}")
  is_reversed = rooms.has(first) and rooms.has(last) and first.number > last.number
  (low, high) = if is_reversed { (last, first) } else { (first, last) }
  inside = rooms.filter(room => {
    low.number <= room.number <= high.number or outcome.rooms.words().has(room.name())
  })

  twins =
    rooms.filter(room => [first, last].any(end => end.number == room.number and not rooms.has(end)))
  involved = inside + twins + [first, last]
  is_even = [1, 2, 3].any(width => involved.all(each => each.name() == each.number.zero_pad(width)))
  expect outcome.flaws.any(flaw => flaw is :uneven_padding(_, _) | :misplaced(_)) == not is_even
}

table Fragment | text: Str {
  zero         | "0"
  one          | "1"
  letter       | "A"
  accent       | "é"
  dash         | "-"
  long_dash    | "–"
  comma        | ","
  space        | " "
}

test "any scribble covers a room or makes no sense" (fragments: List<Fragment>) {
  outcome = expanded("0 01 1 10 1A A-1 é1", fragments.map(fragment => fragment.text).join(""))
  expect outcome.rooms != "" or has_doubt_besides_missing_ends(outcome.flaws)
}

fn verdict(corridor: Corridor, written: Str) -> Verdict {
  found = expand(corridor, written)
  Verdict {
    rooms: found.rooms.rooms().map(id => corridor.rooms[id].name),
    missing_ends: found.flags.filter_map(flag => if flag.flaw is :missing_end(end) {
      some(end)
    } else {
      none
    }),
    has_uneven_padding: found.flags.any(flag => flag.flaw is :uneven_padding(_, _) | :misplaced(_)),
    left_out: found.flags.flat_map(flag => if flag.flaw is :left_out(names) { names } else { [] }),
    makes_sense: not has_doubt_besides_missing_ends(found.flags.map(flag => flag.flaw)),
    is_in_doubt: is_in_doubt(found.flags),
  }
}

// Tries every range whose ends are among the rooms and the missing names.
fn check_ranges(listed: [Name], missing: [Name]) {
  rooms = Map.of(listed, room => (room.written(), room)).values()
  corridor = corridor_of(rooms.map(room => room.written()))
  for first in rooms + missing {
    for last in rooms + missing {
      tag = "{first.written()}-{last.written()}"
      (found, expected) = (verdict(corridor, tag), range_model.judge(rooms, first, last))
      if not expected.makes_sense
          and tag.count("-") > 1
          and not first.shares_numbering(last)
          and not expected.missing_ends.is_empty() {
        // No reading makes sense, and nothing shows which dash the writer meant.
        expect (tag, found.makes_sense, found.is_in_doubt, found.missing_ends.is_empty())
          == (tag, false, true, false)
      } else {
        expect (tag, found) == (tag, expected)
      }
    }
  }
}

type Rooms = List<Name> where it.size <= 6
type Missing = List<Name> where it.size <= 2

test "ranges of names with letters, dashes and zeros match the model" (
  rooms: Rooms,
  missing: Missing,
) {
  set_time_limit(120s)
  check_ranges(rooms, missing)
}

// Random names seldom share a numbering, so these try every hotel made from a few that do.
fn check_every_hotel(names: [Name]) {
  for rooms in subsets(names) {
    check_ranges(rooms, names.filter(name => not rooms.has(name)))
  }
}

test "ranges such as 3A-3F match the model in every small hotel" {
  check_every_hotel(
    range_model.Suffix.all.map(suffix => Name { number: 3, suffix })
      + [Name { number: 10, suffix: :a }]
  )
}

test "ranges such as B-1-B-9 match the model in every small hotel" {
  numbers: [range_model.Number] = [1, 5, 9, 10]
  check_every_hotel(
    numbers.map(number => Name { wing: :dashed, number }) + [Name { number: 1 }, Name { number: 9 }]
  )
}

test "ranges such as 05-12 match the model in every small hotel" {
  check_every_hotel([
    Name { number: 1, is_padded: true },
    Name { number: 3, suffix: :a },
    Name { number: 3, is_padded: true, suffix: :c },
    Name { number: 5, is_padded: true },
    Name { number: 5 },
    Name { number: 12 },
  ])
}

// A dot sorts just where a dash does, but can't be taken for a range's.
fn dotted(name: Str) -> Text { name.replace("-", ".") }

// Tries every single room and every range, in every hotel that's made from these names.
fn check_dashes_as_dots(names: [Text]) {
  tags = names.map(name => List.filled(1, name))
    + names.flat_map(first => names.map(last => List.filled(1, first) + [last]))
  for rooms in subsets(names).filter(each => not each.is_empty()) {
    listed = rooms.join(" ")
    for ends in tags {
      tag = ends.join("-")
      found = expanded(listed, tag)
      expected = expanded(dotted(listed), ends.map(end => dotted(end)).join("-"))
      expect (listed, tag, dotted(found.rooms), dotted("{found.flaws}"))
        == (listed, tag, expected.rooms, "{expected.flaws}")
    }
  }
}

test "a dash in the rooms' names means no more than a dot would" {
  set_time_limit(120s)
  check_dashes_as_dots(["1-2", "1-02", "2-1", "2-3", "2-10", "3-2"])
  check_dashes_as_dots(["B-1", "B-05", "B-5", "B-10", "C-2"])
  check_dashes_as_dots(["1-A", "1-C", "2-A", "10-B"])
  check_dashes_as_dots(["1-2-3", "1-3-1", "2-1-2", "2-1-10"])
}
