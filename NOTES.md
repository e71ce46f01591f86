# Notes

## Rules that must always hold
They hold with hints and without.

1. No text makes the reader crash or hang.
2. My synthesizer is never handed a digit, in any script.
3. Source spans never overlap or go backward, and only white space lies outside them.
4. My ordinary words outside the hints come out exactly as I wrote them. Among them are "I", "in" and the words that join a run. So are "Sun", "Sat", "Wed" and "Jan", where they're ordinary words or names with no weekday, month, date or time beside them.
5. The number or amount that I hear is the one that was written, in digits or as a Roman numeral, however its digits are grouped, and whether its unit is singular or plural.
6. I never hear a day that isn't on the calendar, whatever number comes before it, wherever it stands in a run, at either end of a range, and on either side of a slash. No hint but my own words makes me hear one. A number that I've said is no year doesn't count as one.
7. A token that fits no class is read character by character, with none left out.
8. Each hint is exactly one phrase, with exactly its span, and decides how that span is read.

## Other rules that a user would notice
These add to the rules in README.md.

### Any text
- The longest reading at a position wins. A caller's abbreviation wins a tie, and an abbreviation such as "24/7" wins one in a run too. A British "24-26/7" is a range of days.
- A phrase may run across one line break, but not across a tab or a blank line.
- A line break is a line feed, with or without a carriage return. Only the rule for a lone I also counts a lone carriage return and Unicode's other breaks.
- A hyphen is the ASCII one. Only the rules for a lone I, "in", a lone capital and a common fraction before a unit's name also count Unicode's own two.
- The words that join a run may be in either case. A dash is a hyphen or an en dash, but not a hyphen that starts a line as a bullet does.
- A comma and "and" always join two ordinals or two weekdays, even if a word follows the second.
- An abbreviation that starts in lower case is also found with a capital, unless it's a single letter.
- The period of an abbreviation, a unit or a currency stays as punctuation if it may end the sentence.
- Letters that are spelled out are capitals. A web or mail address is spelled out.
- Marks with a usual name, such as & and +, are spoken, and so are "<=", ">=" and "!=". "<", ">" and "~" are spoken only before an amount. Other marks, arrows and emoji pass through.

### Dates
- The region alone decides which field is the month, so 13/4/2024 is impossible for an American reader.
- A date with a named month is said in the order that it's written, unless its year comes first. That one is said in the region's order, as a numeric one is.
- A day that's said first gets a "the", unless it follows a word such as "a", "every" or a possessive.
- "3/4" is a date after a word such as "on", "due" or a weekday, or if it has a leading zero. Otherwise it's a fraction, unless a run makes it a date.
- A month in digits and its year, as in "3/2024", are a date from 1901 to 2099, except for "1/2000". With any other year they're a fraction.
- The singular name that keeps a fraction from being a date may be a caller's unit's, and may have either spelling. One of several words has to be whole, with spaces or hyphens between them, so "On 3/4 fluid levels fell" has a date.
- After a named month, a slash between two days also makes a fraction before a scale, or a unit or a currency that's written out, as in "By June 1/2 million had left".
- Four digits after a day and a named month are always its year.
- A weekday isn't checked against its date.

### Impossible dates
- An impossible date keeps its month as it's written, and has its numbers read character by character.
- A date with no year may be February 29. A two-digit year is a leap year if it divides by four.
- The year that rules out a February 29 may follow marks, "in", "of", a time or the later dates of a run. Or it may come first, after "in" or at the start of a line or a sentence.
- Four digits just before the month that aren't 1500 to 2199 rule out February 29 after "in", or where they're said as a year, as in "Since 1203 Feb 29".
- An ordinal is beside a month only if the month is capitalized or in digits. A tab, comma, colon, dash, slash or opening bracket may come between them. So may the words in "31st of next June" and "31st of the month of June".
- Before a month in digits, an ordinal above 31, or a bare number up to 31, is a day only with "of" between them.
- After the month, such an ordinal is no day before a name, unless that's a weekday or starts a date. If it has a "the" or is above 31, it's also no day before any word but a small one.
- A day with a month on each side, as in "May 5-31st June", is spelled if either month has no such day, unless the second starts a date of its own.
- A day after the month that doesn't rise, or that has a "the", isn't one of its run, but has the run spelled if it's impossible, as in "April 30th and the 31st". So does an ordinal that's joined to a date of any other form, as in "28 February to the 30th", or by "till", "thru", an em dash or a slash. One above 31, as in "May 30th and 32nd", is a plain ordinal.

### Runs of dates, weekdays and months
- Each short date in a run is a phrase of its own, except that real dates with a dash between them are one.
- A number that starts a date of its own isn't the last day of a short date's range, so "on 5/28-30 June" has two dates. With a year, a last day above 31 has the range spelled, as in "12/30-32/2024".
- A run of days with a named month is one phrase. Before the month, each day has its own "the".
- A slash between two days may have spaces around it, and the days may be like "5th". 28/29, 29/30 and 30/31 are days anywhere in a month's run, and where other numbers would be a count, so "June 20 and 30/31" and "In June 30/31 we left" are spelled.
- Each weekday or month in a run is a phrase of its own, and so is a dash between them, which is a symbol. One that's written in full keeps its case, so "MONDAY-FRI" is "MONDAY to Friday".
- After a short weekday's period, a joining word with a capital starts a sentence unless the next weekday is short too. So "Mon. Through Fri." is a run, and "the Sun. And Monday" isn't.
- A comma or a colon may come between a short weekday and its time, as in "Sat: 9am".
- The period of "a.m." also goes before the month of an impossible date, and before a month with only a year.

### Years and decades
- A number from 1500 to 2199 with no comma is a year unless a plural noun follows. Words such as "in" and "BC" make more numbers years.
- A name's possessive may also be like "Jones'" or "U.S.'s".
- "30s" is a decade after "the", "her", "mid" or the like, and so is each one in a run that starts with a decade. Such a run is one phrase, and needs only commas or slashes.
- The s makes a plural after a name and a hyphen, as in "F-16s", and in "10s" or "100s" before "of" and a plural. Where no rule makes it a decade or a plural, it's seconds.
- A plural stays one before a period, a slash or a dash. But a decade that has only a word such as "the" or "or" to show it is seconds before a rate, as in "or 30s/lap".

### Numbers and fractions
- A bare run of digits is read one by one if it has a leading zero, or has eight or more digits and doesn't end in 000. So is any number of more than 36 digits.
- Digits of other scripts are read one by one. A numeral with no plain form, such as ❶, is read as "numeral".
- A number may mix its kinds of space, and then needs "000" at its end if one is ordinary. Its spaces are inside its phrase, and aren't said even if it's spelled. Decimals are never grouped.
- Spaced digits are left apart as a telephone number if they're 10 to 15 after a "+" or a leading 0, or are shaped like "212 555 0142".
- Three digits, a hyphen and four are a telephone number, even in "125-1500 people", unless both end in 0 or a unit follows.
- A hyphen or an en dash that touches a number is a minus sign after white space or an opening mark, but not after a word or a closing one. Nor is the en dash in "10 –15". A period after a word or a closing mark is no decimal point.
- The comma that parts two numbers ends the first one's phrase. A number gets one before a word too, as in "20 one-way tickets", and so does a Roman one, as in "Section XX-5" or "Volume II million-seller". An ordinary word gets none, so "5 million 3rd graders" can be misheard.
- A fraction is read with "over" unless its numerator is below 100 and its denominator is 2 to 100, a thousand, ten thousand or a million. So is an improper one with a term above 9.
- A whole number of hundreds is joined to its fraction by "plus" if the denominator is above 100, so that "100 5/1000" doesn't sound like 105/1000.

### Prices
- Only exactly two decimals are cents, so "$3.5" is "three point five dollars".
- The scale of a price with a fraction may follow the other end of a range, as in "$1 1/2-2 million".
- After a space, even "½" isn't the price's if a unit, "of", "off", "price" or the like follows, as in "$5 ½ lb". With a slash and no whole number, only halves, thirds and quarters are prices, since "$5/100" may be a rate.
- A scale's letters touch their price, except that a space may come before "mn", "bn" or "tn". So "£5 m" is "five pounds m".
- "$" is just "dollars" in every region. ₦ is naira and kobo, ₱ is pesos and centavos, and MX$ is Mexican pesos and centavos. ₺ is lira and ₪ is shekels, and neither has a hundredth part.
- A caller can't add a currency. A sign that isn't built in, as in "₴5", passes through before its amount.
- The small words that keep an amount plural after "the" or a possessive include "will", "without", "back" and contractions such as "she'd" and "isn't". A hyphenated word is judged by its first part.

### Units and addresses
- A unit is expanded only after a number, and its case matters.
- A caller's unit comes before no scale but "million". With "K" added as kelvin, "300K" has kelvins, and "300K users" has "thousand".
- ² or ³ after a unit is a power, even if it was meant as a footnote. After "%" it never is, so "5%²" is "five percent superscript two".
- "in" after a space is inches only before a period, a bracket, "x" or a word such as "long", or after "ft" with no word next. If a noun follows a word such as "long", it takes an "a" or "ft" too, so "a 5 in long nail" has inches and "5 in long nails" doesn't.
- The feet that keep such an "in" inches before a hyphenated word may be "ft", "ft.", "foot", "feet" or a prime.
- The unit of the number after a capital's hyphen may be written out, as in "5 V-12 volts". The s of "W-2s" is none. "90° F-clamp" keeps its degrees and its F.
- A hyphenated word, an initial and an abbreviation each count as one word of a street's name.
- A letter with a period isn't a street's name where a sentence seems to start after it, as in "60 W. Drive carefully".

### Roman numerals
- The space before a numeral may be any white space but a tab or a blank line. Though a lone I has to be on its label's line, a line break may fall inside "World War" or after a title.
- A space may come before the mark that shows a lone I to be a numeral, unless that's a hyphen. The first period of ". . ." isn't a single one.
- A ruler, a title or a name in capitals counts as capitalized. A small word or a possessive is no name, so "The King And I" and "Queen Mary's XI" stay.
- The dash or slash between two numerals may have spaces around it, and may be an em dash, unless the second is a lone "I". The second may be too large to be read, or be like "IIa". A lone C, D or M is a letter there, as in "Title IV-D".
- A possessive's apostrophe and s are phrases of their own, after the numeral's.

### Hints
- A hint's edge cuts a character if it parts a letter from its accent, or falls inside an emoji or a flag. Letters and digits of every script count in "between two letters or two digits".
- A hinted number may have a minus sign, a "#", groups, decimals and a scale, as in "5 million" or "5k". A range, a ratio or a fraction doesn't fit. Leading zeros don't count toward its 36 digits, and decimals do.
- A hinted ordinal's ending has to be the right one, so "3th" doesn't fit.
- A hinted date may start with "the", may be a month and a year, and may be several dates joined by a dash, "to", "through" or "until". If any is impossible, all are spelled. The hint's order matters only to a numeric date whose year isn't first.
- A hinted measurement's unit has to be a short form that the reader knows, so "5 miles" doesn't fit.
- A hint may end in the period of a unit or a short month. That period is said if it may end the sentence.
- A comma also parts two numbers that a hint leaves with only a hyphen between them, so "20-5" is never "twenty-five".
- Beside a hint, only the phrases that hold a missing day are spelled, and not the rest of their run.
- A month counts as one even if it's hinted as characters, or is in the caller's words.
- The hinted day that takes a short month's period away is an ordinal from 1 to 31. The month keeps its period if either of them is hinted, or if a tab or a blank line follows.
