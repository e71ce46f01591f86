import ../region { american, british }
import ../tests/listener

expect cardinal("0", american) == "zero"
expect cardinal("40", american) == "forty"
expect cardinal("105", american) == "one hundred five"
expect cardinal("105", british) == "one hundred and five"
expect cardinal("1005", british) == "one thousand and five"
expect cardinal("2021000", british) == "two million twenty-one thousand"
expect cardinal("1{"000".repeat(11)}", american) == "one decillion"
expect cardinal("1{"000".repeat(12)}", american) == "one{" zero".repeat(36)}"

expect to_ordinal("twenty-one") == "twenty-first"
expect to_ordinal("twelve") == "twelfth"
expect to_ordinal("ninety") == "ninetieth"
expect to_ordinal("one hundred") == "one hundredth"
expect to_plural("nineteen sixty") == "nineteen sixties"

expect year(1066, american) == "ten sixty-six"
expect year(1900, american) == "nineteen hundred"
expect year(1905, american) == "nineteen oh five"
expect year(2000, american) == "two thousand"
expect year(2007, british) == "two thousand and seven"
expect year(2010, american) == "twenty ten"

test "every number up to 2,100 is heard as itself" {
  region = each(american, british)
  for n in 0..=2100 { expect listener.whole(cardinal("{n}", region)) == n }
}

type Group = Int where 0 <= it <= 999

test "a number of any size is heard as itself" (groups: List<Group>, is_british: Bool) {
  var n: i128 = 0
  for group in groups.first_items(12) { n = n * 1000 + group }
  expect listener.whole(cardinal("{n}", if is_british { british } else { american })) == n
}
