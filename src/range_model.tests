// A slow model of what a range means. It calls none of the program's code, and no C. It's given the
// ends that the tag's writer had in mind, so it never has to tell one dash from another.

// strverscmp's order, as a key that sorts item by item. A whole number sorts by its length first.
// One with a zero in front is a fraction, which sorts digit by digit, and after any longer one if
// it's all zeros.
pub fn order_key(name: Str) -> List<Int> {
  var key = List<Int>()
  for run in name.bytes.chunks_by(byte => byte.is_digit()) {
    if run[0] is '1'..='9' { key.extend([Int('1'), run.size]) }
    for byte in run { key.push(Int(byte)) }
    if run.all(byte => byte == '0') { key.push(256) }
  }

  key
}

pub table Wing | text: Str {
  main         | ""
  letter       | "B"
  dashed       | "B-"
}

pub table Suffix | text: Str {
  bare           | ""
  a              | "A"
  c              | "C"
  f              | "F"
  small_c        | "c"
}

pub type Number = Int where 1 <= it <= 12

pub data Name {
  wing: Wing = :main,
  number: Number,
  is_padded: Bool = false,
  suffix: Suffix = :bare,
}

pub fn Name.written(self) -> Text {
  "{@wing.text}{@number.zero_pad(if @is_padded { 2 } else { 1 })}{@suffix.text}"
}

pub fn Name.key(self) -> List<Int> { order_key(@written()) }
fn Name.unpadded_key(self) -> List<Int> { Name { ..self, is_padded: false }.key() }
fn Name.has_zero(self) -> Bool { @is_padded and @number < 10 }
fn Name.has_one_digit(self) -> Bool { not @is_padded and @number < 10 }

pub fn Name.shares_numbering(self, other: Name) -> Bool {
  @wing == other.wing and (@suffix == :bare) == (other.suffix == :bare)
}

fn Name.is_written_like(self, other: Name) -> Bool {
  @shares_numbering(other)
    and (@number < 10) == (other.number < 10)
    and (@suffix == :small_c) == (other.suffix == :small_c)
}

pub data Verdict {
  rooms: List<Text>,
  missing_ends: List<Text>,
  has_uneven_padding: Bool,
  left_out: List<Text>,
  makes_sense: Bool,  // Nothing but a missing end casts doubt on it.
  is_in_doubt: Bool,
}

// The rooms' names have to be distinct.
pub fn judge(rooms: [Name], first: Name, last: Name) -> Verdict {
  are_real = [first, last].all(end => rooms.any(room => room.key() == end.key()))
  if are_real and first.key() > last.key() {
    return Verdict { ..judge(rooms, last, first), makes_sense: false, is_in_doubt: true }
  }

  covered =
    rooms.filter(room => first.key() <= room.key() <= last.key()).sorted_by(room => room.key())
  ends: List<Name> = if first.key() == last.key() { [first] } else { [first, last] }
  missing = ends.filter(end => not rooms.any(room => room.key() == end.key()))

  meant = rooms.filter(room => first.unpadded_key() <= room.unpadded_key() <= last.unpadded_key())
  left_out = meant.filter(room => not covered.has(room)).sorted_by(room => room.key())
  padding_decides = covered.any(room => not meant.has(room))
    or left_out.any(room => room.has_zero() or ends.any(end => end.shares_numbering(room)))

  names = ends + covered
  is_mixed =
    names.any(a => a.has_zero() and names.any(b => b.has_one_digit() and a.shares_numbering(b)))
  has_twin = missing.any(end => rooms.any(room => room.unpadded_key() == end.unpadded_key()))
  makes_sense = not padding_decides
    and not covered.is_empty()
    and first.is_written_like(covered[0])
    and last.is_written_like(covered[covered.size - 1])
  Verdict {
    rooms: covered.map(room => room.written()),
    missing_ends: missing.map(end => end.written()),
    has_uneven_padding: padding_decides or is_mixed or has_twin,
    left_out: if padding_decides { [] } else { left_out.map(room => room.written()) },
    makes_sense,
    is_in_doubt: not makes_sense or not missing.is_empty(),
  }
}
