import ./pieces

fn first_token(source: Str) -> Text {
  require not source.is_empty()

  all = pieces.split(source)
  start = Cursor.new(all)
  start.text_until(start.token_end())
}

test "punctuation around a token isn't part of it" {
  expect first_token("3.4{each("", ".", ", and", ")", "...5", "—5", "'s", "-fold", "/day")}")
    == "3.4"
  expect first_token("(3)") == "("
}

test "marks between digits or letters hold a token together" {
  token = each("1.2.3", "2023-02-30", "1,2", "a_b", "e29b-41d4", "ann@example.com", "http://a.b")
  expect first_token("{token}. Next") == token
}

test "words stay apart when there's no space between them" {
  expect first_token(each("well-known", "well/ill", "well,then", "well.Then", "well&good"))
    == "well"
}

test "eating moves on only when the piece is the one that's asked for" {
  all = pieces.split("12 PM")
  var cursor = Cursor.new(all)
  expect cursor.eat_int(4, 4) is none and not cursor.eat_gap()
  expect cursor.eat_int(1, 2) == 12 and cursor.eat_gap()
  expect not cursor.eat("pm") and cursor.eat_any_case("pm")
  expect cursor.is_at_end() and cursor.eat_digits() is none
}
