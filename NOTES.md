# Notes

## Open questions about the spec
- **What is "another label with its numeral" after a lone I and a comma?** Here it's a Roman one, in either case. So "Act I, Scene ii" has "Act one", and "Act I, Scene 2" keeps its I.
- **How far does a caller's unit come before a scale?** The ticket says always before "million", under a rule for amounts with no currency. So with "M" added, "$2M" is still a price. And with "K" added as kelvin, "300K temperatures" still has "thousand".

## Rules that must always hold
1. My synthesizer is never handed a digit, in any script.
2. I never hear a day that isn't on the calendar, whatever number comes before it, wherever it stands in a run, at either end of a range, and on either side of a slash.
3. My ordinary words, "I" and "in" among them, and the words that join a run, come out exactly as I wrote them.
4. Source spans never overlap or go backward, and only white space lies outside them.
5. The number or amount that I hear is the one that was written, however its digits are grouped, and whether its unit is singular or plural.
6. A token that fits no class is read character by character, with none left out.
7. "Sun", "Sat", "Wed" and "Jan" come out as I wrote them where they're ordinary words or names with no weekday, month, date or time beside them.
8. No text makes the reader crash or hang.
9. Each hint is exactly one phrase, with exactly its span.
10. Whatever my hints, there's no digit, crash or hang, spans stay in order, and my ordinary words outside the hints are unchanged.
11. No hint but my own words makes me hear a date that isn't on the calendar. A number that I've said is no year doesn't count as one.
12. The number that I hear is the one that a Roman numeral stands for.
13. A hint decides how its own span is read.

## Other rules that a user would notice
- The longest reading at a position wins. A caller's abbreviation wins a tie.
- The region alone decides which field is the month, so 13/4/2024 is impossible for an American reader.
- An impossible date keeps its month as it's written, and has its numbers read character by character.
- An ordinal that's beside a capitalized month without making a date, as in "June, 31st" or "31st - June", is spelled if that month has no such day. A tab, comma, colon, dash, slash or opening bracket may come between them. So may the words in "the 31st in June", "31st of next June" and "31st of the month of June".
- The month after such an ordinal may be in digits, as in "31st, 6/2024". Only before "of" and such a month is an ordinal above 31 a day, or a bare number up to 31.
- After the month, such an ordinal is left alone before a name, unless that's a weekday or starts a date. If it has a "the" or is above 31, it's also left alone before any word but a small one.
- A day with a month on each side, as in "May 5-31st June", is spelled if either month has no such day, unless the second starts a date of its own.
- A date with no year may be February 29. A two-digit year is a leap year if it divides by four.
- Two digits after a day and a named month aren't its year if they start a time, a price or a measurement, as in "June 5, 10 a.m.", "10 to 11 a.m." or "10%". Four digits always are.
- February 29 is spelled if a year near it has no such day. That year may follow marks, "in", "of", a time or the later dates of a run. Or it may come first, after "in" or at the start of a line or a sentence.
- Four digits just before the month that aren't 1500 to 2199 still rule out February 29 after "in", or where they're said as a year, as in "Since 1203 Feb 29".
- A weekday isn't checked against its date.
- A date with a named month is said in the order that it's written. A numeric one is said in the region's order. A day that's said first gets a "the", unless it follows a word such as "a", "every" or a possessive.
- "3/4" is a date after a word such as "on", "due" or a weekday, or if it has a leading zero. Otherwise it's a fraction, unless a run makes it a date.
- The singular name that keeps a fraction from being a date may be a caller's unit's, and may have either spelling. One of several words has to be whole, with spaces or hyphens between them, so "On 3/4 fluid levels fell" has a date.
- The words that join a run may be in either case. A dash is a hyphen or an en dash, but not a hyphen that starts a line as a bullet does.
- A comma may come before a list's "and". With only two items, that joins them only if no word follows the second, since "On 3/4, and 1/2 the class left" has two clauses. It always joins two ordinals or two weekdays.
- Each short date in a run is a phrase of its own, except that real dates with a dash between them are one.
- A number that starts a date of its own isn't the last day of a short date's range, so "on 5/28-30 June" has two dates. With a year, a last day above 31 has the range spelled, as in "12/30-32/2024".
- A run of days with a named month is one phrase. Before the month, each day has its own "the".
- A day after the month that doesn't rise, or that has a "the", isn't one of the run. It still has the run spelled if it's impossible, as in "April 30th and the 31st". So does an ordinal that's joined to a date of any other form, as in "28 February to the 30th", or by "till", "thru", an em dash or a slash.
- A slash between two days may have spaces around it, and the days may be like "5th". 28/29, 29/30 and 30/31 are days anywhere in a month's run, and where other numbers would be a count, so "June 20 and 30/31" and "In June 30/31 we left" are spelled.
- "31st and 30th of April" (not rising) and "May 30th and 32nd" (above 31) aren't runs of days. The 31st and the 32nd are plain ordinals there.
- An abbreviation such as "24/7" stays one in a run. A British "24-26/7" is still a range of days.
- Each weekday or month in a run is a phrase of its own, and so is a dash between them, which is a symbol. One that's written in full keeps its case, so "MONDAY-FRI" is "MONDAY to Friday".
- After a short weekday's period, a joining word with a capital starts a sentence unless the next weekday is short too. So "Mon. Through Fri." is a run, and "the Sun. And Monday" isn't.
- A comma or a colon may come between a short weekday and its time, as in "Sat: 9am".
- The period of "a.m." also goes before the month of an impossible date, and before a month with only a year.
- A number from 1500 to 2199 with no comma is a year unless a plural noun follows, and even then after "the" or a possessive. Words such as "in" and "BC" make more numbers years.
- A name's possessive may also be like "Jones'" or "U.S.'s". A unit or a currency keeps such a number an amount even if it's written out, as in "the 1500 miles".
- "30s" is a decade after "the", "her", "mid" or the like, and so is each one in a run that starts with a decade. Such a run is one phrase, and needs only commas or slashes. After a name and a hyphen, as in "F-16s", the s makes a plural, as it does in "10s" or "100s" before "of" and a plural. README.md has the other plurals. Anywhere else it's seconds.
- A plural stays one before a period, a slash or a dash. But a decade that has only a word such as "the" or "or" to show it is seconds before a rate, as in "or 30s/lap".
- A bare run of digits is read one by one if it has a leading zero, or has eight or more digits and doesn't end in 000. So is any number of more than 36 digits.
- A number may mix its kinds of space, and then needs "000" at its end if one is ordinary. Its spaces are inside its phrase, and aren't said even if it's spelled. Decimals are never grouped.
- Spaced digits are left apart as a telephone number if they're 10 to 15 after a "+" or a leading 0, or are shaped like "212 555 0142".
- A hyphen or an en dash that touches a number is a minus sign after white space or an opening mark, but not after a word or a closing one. Nor is the en dash in "10 –15". A period after a word or a closing mark is no decimal point.
- A number's phrase ends in a comma if what comes next would be heard as more of it, as in "20 $5 bills" or "20 one-way tickets". An ordinary word gets none, so "5 million 3rd graders" can still be misheard.
- A fraction is read with "over" unless its numerator is below 100 and its denominator is 2 to 100, a thousand, ten thousand or a million. So is an improper one with a term above 9.
- A whole number of hundreds is joined to its fraction by "plus" if the denominator is above 100, so that "100 5/1000" doesn't sound like 105/1000.
- The small words that keep an amount plural after "the" or a possessive include "will", "without", "back" and contractions such as "she'd" and "isn't". A hyphenated word is judged by its first part.
- Only exactly two decimals are cents, so "$3.5" is "three point five dollars".
- A price may have a fraction, as in "$5 1/2 million". Its scale may follow the other end of a range, as in "$1 1/2-2 million". After a space, even "½" isn't the price's if a unit, "of", "off" or the like follows, as in "$5 ½ lb". With a slash and no whole number, only halves, thirds and quarters are prices, since "$5/100" may be a rate.
- A scale's letters touch their price, except that a space may come before "mn", "bn" or "tn". So "£5 m" is "five pounds m".
- "$" is just "dollars" in every region. ₦ is naira and kobo, ₱ is pesos and centavos, and MX$ is Mexican pesos and centavos. ₺ is lira and ₪ is shekels, and neither has a hundredth part.
- A caller can't add a currency. A sign that isn't built in, as in "₴5", passes through before its amount.
- Three digits, a hyphen and four are a telephone number, even in "125-1500 people", unless both end in 0 or a unit follows.
- A unit is expanded only after a number, and its case matters.
- ² or ³ after a unit is a power, even if it was meant as a footnote. After "%" it never is, so "5%²" is "five percent superscript two".
- "in" after a space is inches only before a period, a bracket, "x" or a word such as "long", or after feet. If a noun follows that word, it takes an "a" too, so "a 5 in long nail" has inches and "5 in long nails" doesn't.
- The feet that keep such an "in" inches before a hyphenated word may be "ft", "ft.", "foot", "feet" or a prime.
- The unit of the number after a capital's hyphen may be written out, as in "5 V-12 volts". The s of "W-2s" is none. "90° F-clamp" keeps its degrees and its F.
- Unicode's own two hyphens count as hyphens in the rules for a lone I, "in", a lone capital and a fraction of a measure.
- A letter in an address has a space between it and its number. A hyphenated word, an initial and an abbreviation each count as one word of a street's name.
- A letter with a period isn't a street's name where a sentence seems to start after it, as in "60 W. Drive carefully".
- An abbreviation that starts in lower case is also found with a capital, unless it's a single letter.
- The period of an abbreviation, a unit or a currency stays as punctuation if it may end the sentence.
- Letters that are spelled out are capitals. A web or mail address is spelled out.
- Digits of other scripts are read one by one. A numeral with no plain form, such as ❶, is read as "numeral".
- Marks with a usual name, such as & and +, are spoken, and so are "<=", ">=" and "!=". "<", ">" and "~" are spoken only before an amount. Other marks, arrows and emoji pass through.
- A phrase may run across one line break, but not across a tab or a blank line.

### Roman numerals
- The space before a numeral may be any white space but a tab or a blank line. Before a lone I it has no line break either, though one may fall inside "World War" or after a title.
- A space may come before the mark that shows a lone I to be a numeral, unless that's a hyphen. The first period of ". . ." isn't a single one.
- A ruler, a title or a name in capitals counts as capitalized. A small word or a possessive is no name, so "The King And I" and "Queen Mary's XI" stay.
- The dash or slash between two numerals may have spaces around it, and may be an em dash, unless the second is a lone "I". The second may be too large to be read, or be like "IIa". A lone C, D or M is a letter there, as in "Title IV-D".
- A possessive's apostrophe and s are phrases of their own, after the numeral's.
- A numeral that's a number ends in a comma if what comes next would be heard as more of it, as in "Section XX-5" or "Volume II million-seller".
- A numeral is spelled if the same number in digits would be a day that isn't on the calendar, as in "Louis XXXI of June".

### Hints
- A hint's edge cuts a character if it parts a letter from its accent, or falls inside an emoji or a flag. Letters and digits of every script count in "between two letters or two digits".
- A hinted number may have a minus sign, a "#", groups, decimals and a scale, as in "5 million" or "5k". A range, a ratio or a fraction doesn't fit. Leading zeros don't count toward its 36 digits, and decimals do.
- A hinted ordinal's ending has to be the right one, so "3th" doesn't fit. Only "the" keeps a Roman one from getting its own.
- A hinted date may start with "the", may be a month and a year, and may be several dates joined by a dash, "to", "through" or "until". If any is impossible, all are spelled. The hint's order matters only to a numeric date whose year isn't first.
- A hinted measurement's unit has to be a short form that the reader knows, so "5 miles" doesn't fit.
- A hint may end in the period of a unit or a short month. That period is said if it may end the sentence.
- A phrase that no hint overlaps keeps a comma that it has without hints. A comma also parts two numbers that a hint leaves with only a hyphen between them, so "20-5" is never "twenty-five".
- Beside a hint, only the phrases that hold a missing day are spelled, and not the rest of their run.
- A month still counts as one if it's hinted as characters, or is in the caller's words.
- February 29 is a date if the only year that rules it out is hinted in a way that's never a year. So "February 29, 2023" keeps its twenty-ninth with 2023 as a number.
- What's left of a date that a hint cuts into gets a "the" only where a whole date would.
- A short month loses its period before a hinted day, which is an ordinal from 1 to 31, and is then said in full. It keeps the period if the month or the period is hinted, or if a tab or a blank line follows.
