fn texts(source: Str) -> List<Str> { split(source).map(piece => piece.text) }

expect texts("") == []
expect texts("$3.50, ok") == ["$", "3", ".", "50", ",", " ", "ok"]
expect texts("don't 'go'") == ["don't", " ", "'", "go", "'"]
expect texts("cafe\u{301}5") == ["cafe\u{301}", "5"]
expect texts("so...5--6") == ["so", "...", "5", "--", "6"]
expect split("7٣½").map(piece => piece.shape) == [:digits, :other_digits, :mark]

expect split(each(" ", "\u{a0}", " \r\n "))[0].shape == :gap
expect split(each("\t", "\n \n"))[0].shape == :wide_gap

test "the pieces are the whole text, in order" (source: Text) {
  var joined = ""
  for piece in split(source) {
    expect piece.start == joined.size and not piece.text.is_empty()
    joined.add(piece.text)
  }

  expect joined == source
}

test "every separator in Unicode is a gap" {
  for code in 0..0x10000 {
    c = Char.of(u32(code)) else continue
    if unicode.category(c).label[0] == 'Z' { expect split("{c}")[0].shape == :gap }
  }
}
