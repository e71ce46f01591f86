import system { FakeStdout }

test "the first example prints what README.md shows" {
  var stdout = FakeStdout.new()
  with Console = edit stdout { expect main() == 0 }
  expect stdout.out.utf8_lossy() == """
    Admiral Lee paid three dollars and fifty cents to sail at twelve knots.
    abbreviation: Adm. -> Admiral
    money: $3.50 -> three dollars and fifty cents
    measurement: 12 kn -> twelve knots

    """
}
