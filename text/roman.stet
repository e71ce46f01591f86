// Roman numerals, from I to MMMCMXCIX.

// Each place's forms for 1 to 9, with the thousands first.
const places: List<List<Text>> = [
  ["M", "MM", "MMM"],
  ["C", "CC", "CCC", "CD", "D", "DC", "DCC", "DCCC", "CM"],
  ["X", "XX", "XXX", "XL", "L", "LX", "LXX", "LXXX", "XC"],
  ["I", "II", "III", "IV", "V", "VI", "VII", "VIII", "IX"],
]

// Returns the ASCII digits of a standard numeral that's all in capitals or all in lower case.
pub fn to_digits(written: Str) -> Text? {
  capitals = written.upper_ascii()
  if written != capitals and written != written.lower_ascii() { return none }

  var rest = capitals[..], digits = ""
  for forms in places {
    // A form comes after any other that it starts with, so the last to match is the longest.
    if forms.find_last_where(form => rest.starts_with(form)) is some(index) {
      rest = rest.trim_prefix(forms[index])
      digits.add("{index + 1}")
    } else if not digits.is_empty() {
      digits.add("0")
    }
  }

  if rest.is_empty() and not digits.is_empty() { digits } else { none }
}
