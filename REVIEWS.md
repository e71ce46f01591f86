# Reviews

## 2027-01-07, at 3255f12
I read the code, and ran several hundred lines through a caller of my own, with and without hints, in three regions and with extra units. They had Roman numerals, ordinary prose that looks like a date, a price or a unit, impossible days in many forms, odd Unicode, and hints that cut into phrases. I also read a megabyte each of about 140 repeated patterns. Nothing panicked or left a digit, and the slowest took 4 s.

"Rule" means one of those in NOTES.md that must always hold. The reader is American, with no hints.

### Bugs, worst first
1. **Meters become millions before a word that ends in s.** `She won the 400m hurdles.` should have "four hundred meter hurdles", by rule 5. It has "four hundred million hurdles". Likewise `5m cables` is "five million cables", and `A depth of 30m makes it hard.` has "thirty million". A caller's unit is lost too: with `M` added as molar, `Use 2M solutions.` has "two million solutions". Neither README.md nor NOTES.md gives such a rule.
2. **A price's currency moves to the next number.** `It cost 50 € 2 years ago.` should be "It cost fifty euros two years ago.", as it is with `50€`. It's "It cost fifty, two euro years ago." And `I paid 20 EUR 3 times.` is "I paid twenty, three euro times."
3. **An amount after a month becomes a day.** `By March 20 million people had left.` should have "twenty million", by rule 5, as it does after "In March". It has "March twentieth million people". `By May 20 percent had left.` has "May twentieth percent", and `By March 10 kg had gone.` has "March tenth kg". `I gave Jan 20 dollars.` is "I gave January twentieth dollars.", which breaks rule 7 too.
4. **The word "in" becomes "inches".** `There are 400 in long-term care.` should keep its "in", by SPEC.md and rule 3, as `400 in high school` does. It's "There are four hundred inches long-term care." The same happens in `12 in high-income countries` and `12 in deep-sea vents`.
5. **The pronoun "I" becomes a number.** SPEC.md and rule 3 say that it stays. These go beyond the three examples of that limit in README.md.

   | Input | What's said |
   |-|-|
   | `After class I and Tom left.` | After class one and Tom left. |
   | `In class I at least tried.` | In class one at least tried. |
   | `On stage I, too, was nervous.` | On stage one, too, was nervous. |
   | `In the 2nd World War I served in France.` | In the second World War one served in France. |
   | `the book I alas never read` | the book one alas never read |
   | `Mary`, a line break, `I wanted to thank you.` | Mary, a line break, the first wanted to thank you. |
6. **A doctor becomes a street.** `Dear Dr. van Dyke,` should have "Doctor", and is "Dear Drive van Dyke,". `Contact Dr. de Vries today.` has "Drive" too. `In 2020 President Dr. Smith came.` has "President Drive. Smith came.", with a stop that ends no sentence. The other way round, `Turn left at Elm St. Parking is free.` has "Elm Saint Parking is free."
7. **A fraction after "by" or "from" becomes a date.** `Sales fell by 1/6.` should end in "one sixth", as `by 1/5` ends in "one fifth". It's "Sales fell by January sixth." `The risk rose from 1/6 to 1/3.` has "from January sixth to January third".
8. **An impossible date is heard.** SPEC.md and rule 2 say that its day should be spelled. `the 31st of 6/2024` is "the thirty-first of June twenty twenty-four", though the day is spelled if either part has a hint. `the 29th of 2/2023` and `Louis XXXI of 6/2024` are heard as dates too. So are `June **31st**`, as "June \*\*thirty-first\*\*", and the last day of `Sunday April 30th to Monday 31st`.
9. **A sentence loses its end after a unit or an abbreviation.** NOTES.md says that the period stays if it may end the sentence. `It rose to 30°C. 12 people died.` is "It rose to thirty degrees Celsius twelve people died." The period also goes in `It weighs 5 kg. NASA built it.` and `It is at 9 Elm St. 20 people live there.`
10. **A mixed number is split.** `Add 100g/3½oz of flour.` should have three and a half ounces, or else have its whole token spelled. It's "Add one zero zero G slash three one half of an ounce of flour."
11. **Seconds become a decade.** `Wait 10s or 20s.` should have seconds twice, since NOTES.md makes a run decades only if it starts with one. It's "Wait ten seconds or twenties." `between 10s and 20s` goes the same way.
12. **Unicode's own hyphens don't join.** With U+2010 or the no-break U+2011, `Phase II‑III` should stay, as README.md says of numerals that a dash joins. It's "Phase two‑III". And `June 30th‑31st` is "June thirtieth‑thirty-first", which breaks rule 2.
13. **Signs in a formula are misread.** `5-3=2` should have "minus", and is "five to three equals two". `BMI>30` should have "greater than", as `BMI<30` has "less than", and is "BMI>thirty".

### For the owner to decide
Each of these follows a rule or a limit that's written down, but could mislead a listener.
- **A hint on one end of a range makes up a minus.** `1990-1995`, with 1990 as a year, is "nineteen ninety minus one thousand nine hundred ninety-five". `555-1234`, with 555 as characters, has a minus too. And `It is -5 outside.`, with 5 as a number, has "-five", so its sign isn't said. Should what's left of a phrase still be read with no neighbors?
- **A name or a size is taken for a ruler's numeral.** `King Size XL` is "King Size the fortieth", `John LI` is "John the fifty-first", and `Give Mary IV fluids.` has "Mary the fourth fluids".
- **The pronoun is lost in README.md's own example.** `In Class I sat` is "In Class one sat", and so it goes for a heading `Title` above a line that starts `I was born`. Should rule 3 win, at least across a line break?
- **A different number is heard.** `On June 5 200 000 marched` has "five million two hundred thousand", `12 500 people` has "twelve five hundred", `twenty 747s` is "twenty seven hundred forty-sevens", and `$20 3/4 a share` is "twenty dollars three quarters a share".
- **A date and a fraction are confused.** `12/24/2024 to 12/26` ends in "twelve twenty-sixths", and `on 3/4 and 1/2 the class left` has "January second".
- **An impossible day is heard** in `June 30th or possibly 31st` and `April 30th and 31st John came`.
- **A word or a unit is wrong.** `On Monday, Sun Microsystems fell` has "Sunday Microsystems", `100 W. Broadway` has "watts", `the 30s timeout` has "thirties", and `Let 5 in.` has "inches".
- **A hinted date is refused** if it's like `15.03.24` or `3-4-24`, since the reader doesn't know those forms without a hint. Should the hint be enough?
