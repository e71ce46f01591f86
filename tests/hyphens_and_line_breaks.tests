// Which rules count the rarer hyphens and line breaks, and which know only the usual ones.

import ./helpers { us }

const unicode_hyphens: [Str] = ["\u{2010}", "\u{2011}"]

test "any hyphen counts for a lone I, in, a lone capital and a common fraction" {
  hyphen = each(unicode_hyphens)
  text =
    each("a World War I-era boat", "400 in long-term care", "5 L-shaped desks", "on 3/4-inch ply")
  expect us(text.replace("-", hyphen)) == us(text).replace("-", hyphen)
}

test "only the ASCII hyphen makes a range, or ties a number to its unit" {
  hyphen = each(unicode_hyphens)
  expect us("5-10, 5-kg") == "five to ten, five kilogram"
  expect us("5{hyphen}10, 5{hyphen}kg") == "five{hyphen}ten, five{hyphen}kg"
}

const rare_breaks: [Str] = ["\r", "\u{85}", "\u{2028}", "\u{2029}"]

test "any line break parts a lone I from its label" {
  text = "Part{each(rare_breaks)}I."
  expect us(text) == text
}

test "only a line feed makes a bullet of a hyphen, or a quotation of a greater-than sign" {
  space = each(rare_breaks)
  expect us("Mon\n- Fri") == "Mon\n- Fri"
  expect us("Mon{space}- Fri") == "Monday{space}to Friday"
  expect us("x\n>5") == "x\n>five"
  expect us("x{space}>5") == "x{space}greater than five"
}
