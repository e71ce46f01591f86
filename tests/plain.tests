import aloud { Reader }
import ./helpers { classes, us }

test "ordinary text is unchanged" {
  text = each(
    "",
    "  It's a well-known café, isn't it?\r\n\r\n\t“Yes”—and/or (maybe)... no!",
    "NASA asked Rocky VIII *twice*.Then it stopped 🙂",
    "Привет, 世界",
  )

  expect us(text) == text and classes(text) == []
}

test "a token that fits no class is read character by character" {
  expect us("Use XJ9-42b.") == "Use X J nine dash four two B."
  expect us("(a_b@c.de)") == "(A underscore B at C dot D E)"
  expect us("v1.2.3") == "V one dot two dot three"
  expect classes("v1.2.3") == [:spelled]
}

test "numerals of every script are named" {
  expect us("٣٤ ７") == "three four seven"
  expect us("H₂O, note²") == "H subscript two O, note superscript two"
  expect us("⑫ Ⅳ ❶") == "one two I V numeral"
}

expect us("R&D + sales") == "R and D plus sales"

test "each phrase has its span in the source and in the speech" {
  source = "Né à B2, &c"
  speech = Reader.new().read(source)
  pairs = speech.phrases.map(p => (source[p.source.start..p.source.end], speech.words(p)))
  expect pairs == [("Né", "Né"), ("à", "à"), ("B2", "B two"), (",", ","), ("&", "and"), ("c", "c")]
}

test "a web address is one token" {
  expect us("(ftp://a.b/c?d=1).")
    == "(F T P colon slash slash A dot B slash C question mark D equals one)."
  expect classes("www.a.b/my-page") == [:spelled]
}
