# Notes

## Open questions about the spec
- **Is 13/4/2024 an impossible date for an American reader?** Here it is. The region alone decides which field is the month, since swapping them would be a silent guess.
- **How should an impossible date with a named month sound?** "February thirtieth" would be heard as a date, so the month stays as it's written and the numbers are read character by character.
- **Is "FBI" an ordinary word?** Here any run of letters is, unless it's a known abbreviation or unit. So acronyms and Roman numerals pass through unchanged.

## Rules that must always hold
1. My synthesizer is never handed a digit, in any script.
2. I never hear a date that isn't on the calendar.
3. My ordinary words come out exactly as I wrote them.
4. Source spans never overlap or go backward, and only white space lies outside them.
5. The number that I hear is the number that was written.
6. A token that fits no class is read character by character, with none left out.
