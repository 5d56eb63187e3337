expect ["007", "000", "0", "100", "B-01-020é", ""].map(name => unpadded(name))
  == ["7", "0", "0", "100", "B-1-20é", ""]

expect form("West 012-b") == "Aaaa 00-a"
expect are_alike("9", "012") and are_alike("3A", "12c") and not are_alike("9", "3A")
expect not are_alike("3A", "B1") and not are_alike("PH", "PH2") and are_alike("B-9", "C-010")

test "paddings clash when no one width explains both" {
  for (a, b) in [("01", "9"), ("001", "12"), ("01", "002"), ("2-01", "2-9"), ("é01é", "é2é")] {
    expect paddings_clash(a, b) and paddings_clash(b, a)
  }

  for (a, b) in [("01", "12"), ("01", "120"), ("9", "10"), ("0", "10"), ("001", "3A")] {
    expect not paddings_clash(a, b) and not paddings_clash(b, a)
  }
}

test "a letter of any alphabet stands where an English one could" {
  for code in 0..=0x10FFFF {
    letter = Char.of(u32(code)) else continue
    if not unicode.is_letter(letter) { continue }
    expect are_alike("3{letter}", "12A") and not are_alike("3{letter}", "12")
    expect paddings_clash("3{letter}", "01A") and paddings_clash("{letter}-01", "B-3")
  }
}
