import system { FakeStdout }

test "the speech is printed, and then where each changed phrase came from" {
  var stdout = FakeStdout.new()
  with Console = edit stdout { print_with_sources(Reader.new(), "St. Paul paid $2.") }
  expect stdout.out.utf8_lossy() == """
    Saint Paul paid two dollars.
    0..3 abbreviation: St. -> Saint
    14..16 money: $2 -> two dollars

    """
}
