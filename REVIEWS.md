# Reviews
Since these were written, bugs 1, 4 and 5 of the first review have been mended, and so has its bug 8 for a month in digits. So have bugs 1, 3 and 4 of the second, except for "V. S. Naipaul". README.md gives the limits of each rule.

## 2027-01-07, at 3255f12
I read the code, and ran several hundred lines through a caller of my own, with and without hints, in three regions and with extra units. They had Roman numerals, ordinary prose that looks like a date, a price or a unit, impossible days in many forms, odd Unicode, and hints that cut into phrases. I also read a megabyte each of about 140 repeated patterns. Nothing panicked or left a digit, and the slowest took 4 s.

"Rule" means one of those in NOTES.md that must always hold. The reader is American, with no hints.

### Bugs, worst first
1. **Meters become millions before a word that ends in s.** `She won the 400m hurdles.` should have "four hundred meter hurdles", by rule 5. It has "four hundred million hurdles". Likewise `5m cables` is "five million cables", and `A depth of 30m makes it hard.` has "thirty million". A caller's unit is lost too: with `M` added as molar, `Use 2M solutions.` has "two million solutions". Neither README.md nor NOTES.md gives such a rule.
2. **A price's currency moves to the next number.** `It cost 50 € 2 years ago.` should be "It cost fifty euros two years ago.", as it is with `50€`. It's "It cost fifty, two euro years ago." And `I paid 20 EUR 3 times.` is "I paid twenty, three euro times."
3. **An amount after a month becomes a day.** `By March 20 million people had left.` should have "twenty million", by rule 5, as it does after "In March". It has "March twentieth million people". `By May 20 percent had left.` has "May twentieth percent", and `By March 10 kg had gone.` has "March tenth kg". `I gave Jan 20 dollars.` is "I gave January twentieth dollars.", which breaks rule 7 too.
4. **The word "in" becomes "inches".** `There are 400 in long-term care.` should keep its "in", by SPEC.md and rule 3, as `400 in high school` does. It's "There are four hundred inches long-term care." The same happens in `12 in high-income countries` and `12 in deep-sea vents`.
5. **The pronoun "I" becomes a number.** SPEC.md and rule 3 say that it stays. These go beyond the three examples of that limit in README.md.

   | Input | What's said |
   |-|-|
   | `After class I and Tom left.` | After class one and Tom left. |
   | `In class I at least tried.` | In class one at least tried. |
   | `On stage I, too, was nervous.` | On stage one, too, was nervous. |
   | `In the 2nd World War I served in France.` | In the second World War one served in France. |
   | `the book I alas never read` | the book one alas never read |
   | `Mary`, a line break, `I wanted to thank you.` | Mary, a line break, the first wanted to thank you. |
6. **A doctor becomes a street.** `Dear Dr. van Dyke,` should have "Doctor", and is "Dear Drive van Dyke,". `Contact Dr. de Vries today.` has "Drive" too. `In 2020 President Dr. Smith came.` has "President Drive. Smith came.", with a stop that ends no sentence. The other way round, `Turn left at Elm St. Parking is free.` has "Elm Saint Parking is free."
7. **A fraction after "by" or "from" becomes a date.** `Sales fell by 1/6.` should end in "one sixth", as `by 1/5` ends in "one fifth". It's "Sales fell by January sixth." `The risk rose from 1/6 to 1/3.` has "from January sixth to January third".
8. **An impossible date is heard.** SPEC.md and rule 2 say that its day should be spelled. `the 31st of 6/2024` is "the thirty-first of June twenty twenty-four", though the day is spelled if either part has a hint. `the 29th of 2/2023` and `Louis XXXI of 6/2024` are heard as dates too. So are `June **31st**`, as "June \*\*thirty-first\*\*", and the last day of `Sunday April 30th to Monday 31st`.
9. **A sentence loses its end after a unit or an abbreviation.** NOTES.md says that the period stays if it may end the sentence. `It rose to 30°C. 12 people died.` is "It rose to thirty degrees Celsius twelve people died." The period also goes in `It weighs 5 kg. NASA built it.` and `It is at 9 Elm St. 20 people live there.`
10. **A mixed number is split.** `Add 100g/3½oz of flour.` should have three and a half ounces, or else have its whole token spelled. It's "Add one zero zero G slash three one half of an ounce of flour."
11. **Seconds become a decade.** `Wait 10s or 20s.` should have seconds twice, since NOTES.md makes a run decades only if it starts with one. It's "Wait ten seconds or twenties." `between 10s and 20s` goes the same way.
12. **Unicode's own hyphens don't join.** With U+2010 or the no-break U+2011, `Phase II‑III` should stay, as README.md says of numerals that a dash joins. It's "Phase two‑III". And `June 30th‑31st` is "June thirtieth‑thirty-first", which breaks rule 2.
13. **Signs in a formula are misread.** `5-3=2` should have "minus", and is "five to three equals two". `BMI>30` should have "greater than", as `BMI<30` has "less than", and is "BMI>thirty".

### For the owner to decide
Each of these follows a rule or a limit that's written down, but could mislead a listener.
- **A hint on one end of a range makes up a minus.** `1990-1995`, with 1990 as a year, is "nineteen ninety minus one thousand nine hundred ninety-five". `555-1234`, with 555 as characters, has a minus too. And `It is -5 outside.`, with 5 as a number, has "-five", so its sign isn't said. Should what's left of a phrase still be read with no neighbors?
- **A name or a size is taken for a ruler's numeral.** `King Size XL` is "King Size the fortieth", `John LI` is "John the fifty-first", and `Give Mary IV fluids.` has "Mary the fourth fluids".
- **The pronoun is lost in README.md's own example.** `In Class I sat` is "In Class one sat", and so it goes for a heading `Title` above a line that starts `I was born`. Should rule 3 win, at least across a line break?
- **A different number is heard.** `On June 5 200 000 marched` has "five million two hundred thousand", `12 500 people` has "twelve five hundred", `twenty 747s` is "twenty seven hundred forty-sevens", and `$20 3/4 a share` is "twenty dollars three quarters a share".
- **A date and a fraction are confused.** `12/24/2024 to 12/26` ends in "twelve twenty-sixths", and `on 3/4 and 1/2 the class left` has "January second".
- **An impossible day is heard** in `June 30th or possibly 31st` and `April 30th and 31st John came`.
- **A word or a unit is wrong.** `On Monday, Sun Microsystems fell` has "Sunday Microsystems", `100 W. Broadway` has "watts", `the 30s timeout` has "thirties", and `Let 5 in.` has "inches".
- **A hinted date is refused** if it's like `15.03.24` or `3-4-24`, since the reader doesn't know those forms without a hint. Should the hint be enough?

## 2027-01-07, a second review, at da6809d
The code is as it was above, so those bugs stand, and aren't repeated here. I read it, and ran about 450 lines through a caller of my own. They had telephone numbers, signs, prices, mail addresses, two fields side by side, a caller's units and abbreviations, and each way of hinting. I changed each space in about 150 examples, nearly all from README.md, to a line break and to other kinds of space. I also timed about 12,000 repeated patterns of 40 KB, many with hints or an odd ending. Nothing panicked, and I saw no digit.

The reader is American, with no hints, unless it says otherwise.

### Bugs, worst first
1. **Any four digits before a date become its year, so an impossible date is heard.** `Invoice 4416 Feb 29, 2023` should have its day spelled, by SPEC.md and rule 2, as it is after `416`. In each of these the number should stay where it is, and the date should keep its own year.

   | Input | What's said |
   |-|-|
   | `Invoice 4416 Feb 29, 2023` | Invoice February twenty-ninth, forty-four sixteen, twenty twenty-three |
   | `Invoice 4417 Feb 29, 2024` | Invoice four four one seven Feb two nine, twenty twenty-four |
   | `Flight 1549 January 15, 2009` | Flight January fifteenth, fifteen forty-nine, two thousand nine |
   | `Room 1204 June 5, 2024` | Room June fifth, twelve oh four, twenty twenty-four |
2. **Amounts after a plus sign become a telephone number, and lose their decimal points.** `Dow +152.34 1.25%` should have two decimals, by rule 5, as it has with a minus. It's "Dow plus one five two, three four, one, two five percent". `+0.005-0.010 mm` is "plus zero, zero zero five, zero, zero one zero mm". With the comma as decimal mark, `+10.000.000 €` should be "plus ten million euros", and is "plus one zero, zero zero zero, zero zero zero euro sign".
3. **A letter that starts a word or a name becomes a unit.** It should stay, by rule 3, and a year before it should be a year.

   | Input | What's said |
   |-|-|
   | `Send your 2023 W-2` | Send your two thousand twenty-three watts-two |
   | `We sell 5 L-shaped desks.` | We sell five liters-shaped desks. |
   | `Use a 90° F-clamp.` | Use a ninety degrees Fahrenheit-clamp. |
   | `In 2001 V. S. Naipaul won.` | In two thousand one volts. S. Naipaul won. |
4. **A fraction of a measure becomes a date after "on".** `Lay it on 3/4-inch plywood.` should have "three quarters", as it has without the hyphen. It has "on March fourth-inch plywood". `It runs on 1/2 gallon.` has "January second gallon", though `1/2 gal.` is right. `The house sits on 3/4 acre.` has "March fourth acre".
5. **A doctor or a saint after a date or a time becomes a street.** These go with the first review's bug 6, but have no name before the title. `On May 5th Dr. Smith will see you.` should have "Doctor Smith", and is "On May fifth Drive. Smith will see you." `At 5 PM Dr. Smith will see you.` has "Drive." too, and `the 25th St. Patrick's Day parade` has "twenty-fifth Street. Patrick's".
6. **A line break or a thin space splits a mixed number or a telephone number.** NOTES.md lets a phrase run across one line break, so wrapped text should sound the same. With a line break, U+2009 or U+202F after the 5, `$5 1/2 million` is "five dollars one half million", which breaks rule 5. Likewise `2 1/2 €` is "two one half of a euro". With one of those or a no-break space after the 44, `+44 20 7946 0958` is "plus forty-four twenty, seven thousand nine hundred forty-six zero nine five eight".
7. **Minutes and seconds of arc become feet and inches.** `It lies at 51° 30′ 26″ N.` should have "thirty minutes twenty-six seconds", or else no unit, since the degrees show that it's no length. It has "fifty-one degrees thirty feet twenty-six inches", and so it has with `'` and `"`.
8. **A telephone number takes the number after it.** `Call +1 212 555 0142 24 hours a day.` should have "twenty-four hours", by rule 5. It has "zero one four two, two four hours a day". In `Call +44 20 7946 0958 9am to 5pm.` the telephone number is lost instead, and starts "plus forty-four twenty, seven thousand".
9. **A price's currency is said twice, or before its scale.** `He won $5 million dollars.` should have "five million dollars", and has "five million dollars dollars". `$5 bln` and `$5 mil` are "five dollars bln" and "five dollars mil", and `$5mm` is "dollar sign five millimeters", though `$5MM` is right.
10. **A date gets a second article.** `Come to her 4th of July party.` should have no "the", since NOTES.md gives none after a possessive. It has "her the fourth of July party". `the annual 4th of July parade` is "the annual the fourth of July parade", and `the "4th of July" parade` has the "the the" that the owner never wants to hear.
11. **A caller's abbreviation is ignored before a name.** With `U.S.` added as "United States" in the default place, `The U.S. Army left.` should have those words, since README.md puts them before the built-in ones. It's "The U S Army left.", though `The U.S. army left.` is right.
12. **A caller's unit gets its power in the wrong place.** With `m/s` added as "meters per second", `9.8 m/s²` should still end in "meters per second squared". It ends in "square meters per second", which is another quantity.
13. **A stop is put in the middle of a name.** `Mr. He spoke.` should be "Mister He spoke.", and is "Mister. He spoke." So it goes for `Dr. Do`, `Dr. Who` and `Mr. Per Olsen`.
14. **A range is made up, or lost.** `Call 1-800-FLOWERS.` has no range, and is "Call one to eight hundred-FLOWERS." `Add 5~10 kg.` should have "five to ten", and has "five about ten kilograms".
15. **Only part of a mail or web address is spelled.** NOTES.md says that it's spelled out. `john-doe@example.com` starts "john-D O E at", and `John.Smith@example.com` starts "John.S M I T H at", so the dash and the dot aren't said. `example.com/n/a` ends in "not applicable", and `example.com/5/6` in "five sixths".
16. **One pattern takes quadratic time.** README.md says that time grows in step with the text. `'90s/` repeated, and then `x9`, took 1.5 s at 40 KB, 23 s at 160 KB and 141 s at 400 KB. With `'90s` for the `x9`, 400 KB took 0.01 s. No ordinary text is like this, but a stranger's could be.

### For the owner to decide
Each of these follows a written rule, or could fairly be wanted, but could mislead a listener.
- **A caller's month escapes the calendar.** With `Febr.` added as "February", `Febr. 30th` is "February thirtieth". Should rule 2 cover it, as it covers a month in a hint's words?
- **February 29 is heard after a date in a year that has none,** in `Feb 28, 2023 to Feb 29`.
- **A caller's unit can take every ordinal.** With `st` added as stone, `He came 1st in the 21st century.` has "one stone in the twenty-one stone century". But with `p` added as point, `12p` is still "twelve pence".
- **A hinted code has marks with no name.** `7!Q(4` as characters is "seven ! Q ( four", so a voice is likely to skip two of its five characters. `7?Q#4` has all five named.
- **Ordinary fields are refused.** `+5` and `12 500` don't fit as numbers, nor `+5°C` and `5 ft 11 in` as measurements.
- **A bullet that touches its number is a minus.** A line `-2 cups flour` in a list has "minus two cups". But `UTC-5` has no minus, though `UTC+5` has its plus.
- **A phrase joins two lines that have nothing to do with each other.** `Page 3` above `March was cold.` is "Page the third of March was cold.", and `Price: $20` above `Thousand Oaks, CA` has "twenty Thousand dollars Oaks".
- **A period that may end a sentence splits a name,** in "Martin Luther King Junior. Day" and "Warner Brothers. Pictures".
- **A label or a word is misread.** `Seat 12L` has "twelve liters", `Figure 2g` has "two grams", `the 9/11 attacks` has "nine elevenths", and `a 1:10 dilution` has "one ten". `Est. 5 min` has "Established", and `Did he come? No. 5 people did.` has "Number five people".
