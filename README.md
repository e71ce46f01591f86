# aloud
This Stet package turns English text into the words that a speaker would say, so that you can hand them to a speech synthesizer. It expands dates, times, money, measurements, fractions, numbers and abbreviations, and uses their neighbors to settle what each one is. It also tells you which part of your text each phrase came from.

## Reading a text
In your own project, run `stet add PATH/TO/THIS/FOLDER text/aloud`. Then put this in src/main.stet, and run it with `stet run src/main.stet`.

```stet
import text/aloud { Abbreviation, Reader, Unit }

fn main() {
  var reader = Reader.new(aloud.american)
  reader.add_unit(Unit { written: "kn", singular: "knot", plural: "knots" })
  reader.add_abbreviation(Abbreviation { written: "Adm.", spoken: "Admiral", place: :before_name })

  source = "Adm. Lee paid $3.50 to sail at 12 kn."
  speech = reader.read(source)
  Console.print(speech.text)

  for phrase in speech.phrases {
    if phrase.kind is :word | :punctuation { continue }
    written = source[phrase.source.start..phrase.source.end]
    Console.print("{phrase.kind.name}: {written} -> {speech.words(phrase)}")
  }
}
```

It prints the speech, and then each phrase that was changed.

```text
Admiral Lee paid three dollars and fifty cents to sail at twelve knots.
abbreviation: Adm. -> Admiral
money: $3.50 -> three dollars and fifty cents
measurement: 12 kn -> twelve knots
```

To try a text of your own, run `stet run demo/main.stet -- 'Meet at 9 Elm St. on 3/4.'` in this folder. With `-` in place of the text, the demo reads standard input.

## What's proved
These hold for any text, with any region, units, abbreviations and hints:
- **Every call comes to an end, and none panics,** short of running out of memory. The one exception is `speech.words`, if it's given a phrase that isn't that speech's own. How long a call takes isn't proved.
- **The speech has no digit** of any script, nor a sign such as ² or ½. A number that's written in letters or as an emoji, such as XC, 三 or 🔟, may pass through.
- **Spans are in order.** Neither source spans nor spoken spans overlap or go backward, and no source span is empty. Each lies within its text and cuts no character in two, so you can always slice by it.
- **Everything but white space is in a phrase.** The white space outside the phrases is copied as it is. All that's ever added outside them is one space between two phrases that touched.
- **A phrase of kind `:word` or `:punctuation` is said exactly as it's written.**
- **Each hint is exactly one phrase, with exactly its span,** if your hints are accepted. No other phrase then shows as hinted.
- **An empty list of hints is always accepted,** and gives what `read` does.
- **The calendar check accepts a date exactly when all of its days exist,** leap years included. That covers both ends of a range, and every day of a run in one month.

The proofs assume the claims of Stet's own `std` and `unicode`. They don't yet carry over to your program: `stet add` lists some loops as ones that may not end, and your own `must not panic` or `must terminate` can't be proved of a call to `read` or `read_with_hints`.

## What's only tested
**That the reading is right isn't proved.** The package judges by a few neighboring words and doesn't parse the sentence. The rules below are only tested, and some texts break them. [Known limits](#known-limits) has texts that break the first three.
- **Ordinary words come out unchanged.** The proof covers only those that the reader takes for words. The tests put over 200 words before and after every class of token, and in generated sentences.
- **The number, price or measurement that you hear is the one that was written.** A listener that shares no code with the package turns the speech back into numbers. It's tried on generated amounts of up to 36 digits, and on fractions, years, times and Roman numerals.
- **You never hear an impossible date.** The proof covers the calendar check, but not finding a date in the text, or across a hint's edge, or wording it. The tests have a calendar of their own, and try every day of four years in nine formats. They also try runs, ranges, and February 29 with a year near it.
- **A token that fits no class is read character by character,** with no letter or digit left out. The tests check that on generated text.
- **A hint is refused only for the reasons that are listed, and is otherwise read in its way.** The text around generated hints is compared with a plain model of the rule. Without hints, no phrase shows as hinted.

Which class a token gets, and how it's worded, are tested by examples and over ranges of input. Run `stet prove` to check the proofs, and `stet test` to run the tests.

## Known limits
Time and memory grow in step with the text, except for the pattern below. Ten megabytes of prose took about two seconds and 300 MB, and the worst other inputs that were tried took 20 seconds or 800 MB. So pass a very long text a chapter at a time. A hundred thousand hints in a megabyte or two took up to about two seconds and 160 MB.

**One pattern takes quadratic time.** `'90s/` repeated, and then `x9`, took 1.5 seconds at 40 KB and 141 seconds at 400 KB. No ordinary text is like this, but a stranger's could be.

These texts are known to be misread by an American reader. If you know what a span is, a [hint](#hints) settles it. Each rule further down lists its own limits too.

| What goes wrong | Written | Heard |
|-|-|-|
| An impossible day is heard. | `June **31st**`, `Sunday April 30th to Monday 31st` | thirty-first |
| Unicode's own hyphens don't join. | `June 30th‑31st` and `Phase II‑III`, with U+2011 | thirty-first; Phase two‑III |
| An amount after a month becomes a day. | `By March 20 million people had left.`, `I gave Jan 20 dollars.` | March twentieth million; January twentieth dollars |
| A fraction after "by" or "from" becomes a date. | `Sales fell by 1/6.` | by January sixth |
| A date gets an article that it doesn't need. | `her 4th of July party` | her the fourth of July party |
| A currency moves to the next number. | `It cost 50 € 2 years ago.` | fifty, two euro years ago |
| A currency is doubled, or comes before its scale. | `$5 million dollars`, `$5 bln` | dollars dollars; five dollars bln |
| A mixed number is split. | `100g/3½oz` | slash three one half of an ounce |
| A line break or a thin space splits a mixed or a telephone number. | `$5 1/2 million`, with a line break after the 5 | five dollars one half million |
| Amounts after a plus sign become a telephone number. | `Dow +152.34 1.25%` | plus one five two, three four, one, two five percent |
| A telephone number takes the number after it. | `+1 212 555 0142 24 hours a day` | two four hours a day |
| A range is made up, or lost. | `1-800-FLOWERS`, `5~10 kg` | one to eight hundred; five about ten |
| Signs in a formula are misread. | `5-3=2`, `BMI>30` | five to three equals two; BMI>thirty |
| Seconds become a decade. | `Wait 10s or 20s.` | ten seconds or twenties |
| Minutes and seconds of arc become lengths. | `51° 30′ 26″ N` | thirty feet twenty-six inches |
| A word, an initial or a label becomes a unit. | `Let 5 in.`, `In 2001 V. S. Naipaul won.`, `Seat 12L` | inches; volts; liters |
| A name or a size becomes a ruler's numeral. | `King Size XL` | King Size the fortieth |
| A title and a street are confused. | `Dear Dr. van Dyke`, `On May 5th Dr. Smith will see you.`, `Turn left at Elm St. Parking is free.` | Drive van Dyke; Drive. Smith; Elm Saint Parking |
| A sentence loses its end. | `It rose to 30°C. 12 people died.` | Celsius twelve people died |
| A stop is put inside a name. | `Mr. He spoke.` | Mister. He spoke. |
| Only part of a mail or web address is spelled. | `john-doe@example.com`, `example.com/5/6` | john-D O E at; five sixths |
| Your abbreviation is ignored before a name. | `The U.S. Army`, with `U.S.` added as "United States" | The U S Army |
| Your unit gets its power in the wrong place. | `9.8 m/s²`, with `m/s` added as a unit | square meters per second |
| Your abbreviation for a month escapes the calendar. | `Febr. 30th`, with `Febr.` added as "February" | February thirtieth |
| A hint on one end of a range makes up a minus. | `1990-1995`, with 1990 hinted as a year | nineteen ninety minus one thousand nine hundred ninety-five |

## Calls
| Call | What it does |
|-|-|
| `Reader.new(region)` | Makes a reader, to use for any number of texts. The region is `aloud.american` unless you give another. |
| `reader.add_unit(unit)` | Adds a unit, or replaces one that's written the same way. |
| `reader.add_abbreviation(abbreviation)` | Adds a meaning that comes before the built-in ones. Its `place` is `:anywhere` (the default), `:before_name`, `:after_name` or `:before_number`. |
| `reader.read(text)` | Returns a `Speech`, which has `text` and `phrases`. It never fails. |
| `reader.read_with_hints(text, hints)` | Returns a `Speech`, or fails with `InvalidHint`. With no hints it's the same as `read`. |
| `speech.words(phrase)` | Returns what's said for one of its phrases. |

The two `add` calls fail with `InvalidEntry` if the written form is empty or has white space at one end, or if its words are blank or hold a digit.

Every word, mark and expansion is a `Phrase`, with a `kind`, a `source` span in your text and a `spoken` span in the speech's. Spans are byte offsets. The white space between phrases is copied as it is.

Start from `aloud.american` or `aloud.british` to make another region, as in `Region { ..aloud.british, decimal_mark: :comma }`.

| Field | `american` | `british` |
|-|-|-|
| `date_order` | `:month_first`, so 3/4/2024 is in March | `:day_first`, so it's in April |
| `says_and` | `false`: one hundred five | `true`: one hundred and five |
| `spelling` | `:american`: meters | `:british`: metres |
| `decimal_mark` | `:point`: 1,000.5 | `:point` |

## What it reads
| Written | Spoken |
|-|-|
| `$3.50` | three dollars and fifty cents |
| `£5-10m` | five to ten million pounds |
| `₦500m` | five hundred million naira |
| `$5 1/2 million` | five and a half million dollars |
| `3/4 of it` | three quarters of it |
| `on 3/4` | on March fourth |
| `on 12/24 and 1/1` | on December twenty-fourth and January first |
| `on 12/24-26` | on December twenty-fourth to twenty-sixth |
| `3 Mar. 2024` | the third of March, twenty twenty-four |
| `June 5 and 6` | June fifth and sixth |
| `June 5/6` | June fifth to sixth |
| `Mon-Fri` | Monday to Friday |
| `Jan.-Mar. 2024` | January to March twenty twenty-four |
| `Feb 30` | Feb three zero |
| `in 1984` | in nineteen eighty-four |
| `the 1968 riots` | the nineteen sixty-eight riots |
| `the 60s, 70s and 80s` | the sixties, seventies and eighties |
| `the upper 80s` | the upper eighties |
| `two 747s` | two seven hundred forty-sevens |
| `1984 people` | one thousand nine hundred eighty-four people |
| `10 000 kg` | ten thousand kilograms |
| `3:05 pm` | three oh five P M |
| `10 a.m. Tuesday` | ten A M Tuesday |
| `9.8 m/s²` | nine point eight meters per second squared |
| `1 1/2 lb` | one and a half pounds |
| `a 5 kg bag` | a five kilogram bag |
| `the $2 billion deal` | the two billion dollar deal |
| `St. Paul is on Elm St.` | Saint Paul is on Elm Street. |
| `100 W. Main St.` | one hundred West Main Street. |
| `Henry VIII` | Henry the eighth |
| `Chapter IV` | Chapter four |
| `555-0142` | five five five, zero one four two |
| `XJ9-42` | X J nine dash four two |

A comma parts two numbers that would be heard as one, so `20 $5 bills` is "twenty, five dollar bills". Acronyms pass through as words, and so do Roman numerals, except [after a label or a ruler](#roman-numerals).

### Runs
Items are a *run* when they're joined by a dash, "to", "through", "until", "and", "or" or "&". Commas join them too, in a list whose last item comes after "and", "or" or "&". A dash between two real dates is said "to", and the joining words are kept. Two items with ", and" between them are taken for two clauses if a word follows, as in `on June 5, and 12 were hurt`.

**Short dates.** If the first of a run such as `12/24 to 12/26` would be a date by itself, so are the rest, and each is checked against the calendar on its own. One that's followed by "of", "cup" or the like, or by a unit such as "lb", stays a fraction and ends the run. The limits:
- `on 3/4 and 1/2 the class left` has two dates.
- `From 3/4 to 3/8` has two fractions, and `from 12/24 to 12/26 of this year` ends in one.
- A date with a year or a named month doesn't start such a run, so `12/24/2024 to 12/26` ends in a fraction too.

**A short date's range of days.** The day of a short date may be two rising numbers, neither above 31, with a dash and no spaces between them, as in `12/24-26` or a British `24-26/12`. That's a range of days wherever the date with only its first day would be a date, in a run too. It may have a slash and a four-digit year after it, and then needs no word such as "on". If either day is impossible, the whole is spelled. `On 3/4-3/8` is two dates. The limits:
- `on 3/4-8 hours of sleep` and a British `on 2-3/4 acres` have ranges of days.
- `Closed 12/24-26`, `on 12/24-26 of this year` and `on 12/30-2` have fractions.
- `12/24-26/24` and `12/30-2/2025` have fractions too, and `1/2-3/1000` has a range of days.

**Days that share a month.** A run of rising numbers, none above 31, just after or just before a named month, is that month's days, and shares any year. Days written like "30th" need only commas between them. After the month, a bare number is a day only before punctuation, the end or a small word such as "in" or "were", and one like "30th" is a day unless its own month or a name other than a weekday follows. If any day is impossible, the whole run is spelled. The limits:
- `On June 5 and 6 were hurt` and `Gate 3 and 5 June` have two days each.
- `the June 5 and 6 meetings` and `June 5, 6, 7` have one, and so does `June 5, 6 and July 7` in June.
- `April 30th and 31st John came` and `31st and 30th of April` have "thirty-first" as a plain ordinal.

**A slash between two days.** Just before or after a named month, a slash between two numbers is read as a dash would be, if the second is one more than the first and not above 31. It stays a fraction before "of", "cup", a unit or the like. The limits:
- `By June 1/2 the class had left` and `1/2 March sales` have ranges of days.
- `5/6 of June`, `June 30/31 of that year`, `June 5/7`, `June, 5/6`, `June the 5/6` and `June 5 and 7/8` have fractions.
- So has `In June 2/3 voted`, where a dash would make no date either.

**Weekdays and months.** In a run of two or more capitalized weekdays, each is said in full, and a dash is said "to". Weekdays need only commas between them. A short weekday just before a date or a time is said in full too. Two capitalized months are treated the same way, but only with a dash between them, since Jan and April are also names. So are two weekdays in capitals, as in `MON-FRI`, and any other weekday in capitals stays. A short form's period goes, unless it may end the sentence. The limits:
- `On Monday, Sun Microsystems fell` has a Sunday, and `the Jan-April feud` has a range of months.
- `Jan to Mar`, `Mon/Wed`, `Mon Wed Fri`, `Mon thru Fri`, `MON TO FRI` and `MON-Fri` come out as they went in.
- So does the weekday in `Sat 9-5`, `Sat 9 to 5pm` and `9am Sat`.

### What's beside a date
Two digits after a date aren't its year if they start a time, a price or a measurement, as in `Feb 29, 10 a.m.` An ordinal that's only beside a month, as in `June, 31st`, `the 31st in June` or `the 31st of 6/2024`, is spelled if the month has no such day. So is February 29 near a year that has none, as in `In 2023, February 29th`. The limits:
- `Feb 29, 10 were hurt` and `Feb 29, 1500 people came` have years, so they're spelled. `June 5, 2000 kg` has a year too, and `by June 5 pm` has a day.
- `In June, 31st place went to Ann`, `page 31 of 6/2024` and `Founded in 1985, Feb 29 Club` are spelled.
- `June, 31`, `31. June`, `6/2024, the 31st`, `June 30th or possibly 31st` and `June, 31st Street` are read part by part, and nothing in them is spelled.

### A year before its date
Four digits before a named month and its day are the year only if they're 1500 to 2199 and the date has no year after it, as in `2024 June 5` or `2024-Jun-05`. Otherwise the number stays in its place, and the date is read as it is alone. The year after it may follow "in", "of" or a bracket. One that starts the next date doesn't count, as in `2024 June 5, 2024 June 6`. The limits:
- `Room 1604 June 5` and `Flight 1549 January 15 at 3 pm, 2009` have their number as the year.
- `1066 October 14` starts with a count. Write `1066-10-14`, or give it a hint.
- In `2024 June 5 1430` and `2023 Feb 29, 2000 attended`, the last number is the date's year.
- Only four dates of a list are searched for a year at its end.

### A time before its day
The last period of "a.m." or "p.m." goes when the next word is a capitalized weekday, the month of a date, or Eastern, Central, Mountain or Pacific. Before any other capitalized word but an acronym, it ends the sentence. The limits:
- `We left at 5 p.m. Tuesday was wet` and `We left at 5 p.m. Central Park was dark` lose the end of their first sentence.
- `10 a.m. Tuesdays`, `10 a.m. Christmas Day` and `9 p.m. London time` still stop after the time.

### Years before a plural
A number from 1500 to 2199 with no comma is a year, even before a plural noun, after "the", "my", "your", "his", "her", "its", "our", "their" or a name's possessive such as "Ford's". With a unit or a currency that the reader knows, short or written out, it's still an amount. The limits:
- `the 1750 soldiers` and `the 1750 acres` are read as years. Write `1,750` for a count.
- `Ford's 1750 miles` is an amount, and so is `the 1968 minutes`.
- `the firm's 1969 sales` is a count, as is the second number in `the 1968 and 1969 riots`.

### Thousands set off by spaces
One to three digits, the first not 0, and then groups of exactly three, are one number if each group follows a single no-break, narrow no-break or thin space. With ordinary spaces they're one number only if the last group is "000". It then sounds as it does with commas. A telephone number's groups are never joined. The limits:
- With ordinary spaces, `12 500 people` and `1 000 500` fall apart, as `2 400 g cans` should.
- `On June 5 200 000 marched` has one number, and so has `2 400 g cans` with a no-break space.
- `+1 250 000 000` is taken for a telephone number.
- The last digits of a token such as `Q1`, `3/15` or `10:30` stay with it unless the next group starts with 0. So `1/2 500 000` starts with "one half".

### Plurals and seconds
`70s`, `80s` and `90s` are always decades. `10s` to `60s` are decades after "upper", "lower", "low", "high", "lows" or "highs", as they are after "the", "late" and the like. The s makes a plural after "under-" or "over-" and a number. So it does after three digits that don't end in 0, if they follow a capitalized word, "the" or a number in words. The limits:
- `wait 90s`, `a high 30s delay`, `an under-10s lap` and `Wait 125s` have plurals. `30s-90s` is "thirty seconds to nineties". Write `90 s` for seconds.
- `60s music`, `the low 100s`, `some 747s`, `2 747s`, `Airbus 320s` and `the 80-90s` have seconds.
- `twenty 747s` is "twenty seven hundred forty-sevens", with no pause.

### A fraction after a price
After a space, a fraction with a slash belongs to the price only if a scale such as "million" follows, or the price's own currency, as in `2 1/2 €`. The limit:
- `$20 3/4 a share` is "twenty dollars three quarters a share". Write `$20¾` or `$20-3/4` for one price.

### A fraction of a measure
A proper fraction in halves, thirds, quarters, eighths or sixteenths, with no leading zero, is never a date before "acre" or a known unit's singular name, in lower case, after a space or a hyphen. So `on 3/4 acre` and `on 3/4-inch plywood` have "three quarters", and `On 12/25 yard waste stays` has a date. The limits:
- `On 3/4 yard waste stays` and `On 1/2 year-end sales began` have fractions.
- `on 1/5 acre`, `on 3/4 acres`, `on 3/4 Acre`, `on 1/2 square mile` and `on 1/2 ton` have dates.
- So does the first item of `on 1/2 to 3/4 acre`, and `on 1/2-3 acre lots` has a range of days.

### Amounts before a noun
A price or a measurement has a singular unit between "a" and a noun. So it has straight after "the", "my", "your", "his", "its", "our", "their" or a name's possessive, if a lower-case word follows. It stays plural if that word is a small one such as "in" or "she", ends in "ed", or is "spent", "paid", "lost", "left" or "due". More than one penny is always "pence", as in `a £3.50 fee`. The limits:
- `the $5 given to me` and `Ann's 5 kg heavier` are singular.
- `the 60 mph speed limit`, `the 12 oz can`, `the $500 down payment` and `the $5 Netflix plan` are plural.
- So are `her $5 fee`, `the firm's $5 fee` and `the new $5 fee`.
- `the 20 sec delay` is "the twenty second delay", which a voice may say much like "twenty-second".

### Words that look like units
After a space, "in" stays a word before a hyphenated word, as in `400 in long-term care`, unless its number follows "a", "an" or feet. After a space, a lone capital letter is no unit if a hyphen joins it to a word, or to a number with no unit of its own. So `5 L-shaped desks` and `your 2023 W-2` keep their letters, and `5 V-12 V` has volts. The limits:
- `two 5 in long-handled brushes` keeps its "in". Write `5-in`.
- `a 400 in long-term care figure` and `400 in long- and short-term care` have inches.
- `12 V-powered` and `5 V-12` lose their volts. Write `12V`.
- `5 m-commerce firms` has meters, and `your 2023 W-2 hours` has watts.
- Only eight letters of a chain such as `2 W-2 W-2 W-2` are searched for its end.

### Millions and meters
With no currency, an "m" that touches its number is meters unless a lower-case word follows that looks like a plural. Then:
- It's "million" before people, men, women, children, users, viewers, customers, visitors, voters, workers, jobs, homes, shares, copies, tonnes or barrels. So it is before a unit or a currency that the reader knows, written out, as in `5m miles`.
- It's meters before hurdles, heats, finals, races, relays or cables.
- Before any other such word it's the letter, so `30m makes it hard` has "thirty M".

A capital M is "million" before any such word. If you've added "m" or "M" as a unit, it's that unit instead, except in a price. The limits:
- `5m tons`, `5m lbs` and `3m walls` have the letter.
- `At 30m workers need ropes` has "million", and `They sold 5m cables` has meters.
- `5m new users`, `5m yen` and `5m-10m users` have meters.

### Addresses
A street is up to three capitalized words or an ordinal, and then Street, Avenue, Road, Boulevard or Drive, written out or from an abbreviation that's read that way. A lone capital letter between a number and a street is never a unit. N, S, E and W are North, South, East and West there. Any other letter stays, and so does one that's the street's name, as in `100 E St.` The limits:
- `It draws 60 W. Then Main Street went dark` is taken for an address.
- `100 W. Oak Lane`, `100 W. Broadway`, `100W Main St.` and `100 W. Martin Luther King Jr. Blvd.` still have watts.
- So does `100 W. Oak St. Chicago`, since "St." before a name is read as "Saint" there.

### Roman numerals
A standard numeral below XC, in capitals and not a lone L, is read where it comes straight after one of these and a space. It's a phrase of its own, and a possessive or a hyphen and a word after it is kept. One that's joined to another by a dash or a slash stays, as in `Phase II/III`.
- **A label** makes it a number. The labels are act, article, book, chapter, class, part, phase, scene, section, stage, title, type, volume, "world war" and "super bowl", in any case.
- **A ruler** makes it an ordinal, with "the". A ruler is Alexander, Benedict, Catherine, Charles, Edward, Elizabeth, George, Henry, James, John, Leo, Louis, Mary, Napoleon, Paul, Philip, Pius, Richard or William, capitalized, or any one capitalized name after King, Queen, Pope or Emperor. A label comes first if a word is both.

A numeral that would be heard as an impossible day is spelled, as in `Louis XXXI of June`. The limits:
- `type X` and `a class IV line` have numbers, though `type X-ray` and `type V-8` don't.
- Only the first numeral is read in `Act II and III`, and none in `King Juan Carlos II` or `Act III.ii`.
- After a ruler with no title, a lone letter before a period and a name is an initial. That keeps `George V. Higgins`, but also `Henry V. Shakespeare wrote it`.

**A lone I is usually left as the pronoun.** It's a numeral only if it's on the same line as its label or ruler, and one of these holds:
- The two are all of their line.
- It's in "World War I", with no ordinal such as "Second" or "2nd" before that.
- Next comes the end, a blank line, a single period, a colon, a semicolon, "?", "!", a closing bracket, a possessive, or a hyphen and a word.
- Next comes "is", "has", "cancer", "clinical", "diabetes", "error", "trial" or "trials", or a comma and another label with its Roman numeral.

Even then it stays if its neighbors suggest a clause, as in `It is the part I: no more`, `I told Mary I; she left` or `the world war I fought in`. The limits:
- `Charles I was tried`, `Elizabeth I of England`, `"Chapter I"`, `Act I, Scene 2` and `a phase I study` keep their I. Give it a [hint](#hints).
- A heading may keep it too, if the next line starts with a word that could be its verb. That's so in `Henry I` above `Born in Selby`, and in `Chapter I` between `the end` and `Night fell`.
- `After class I error-checked it`, `After class I-well-left` and `In World War I served as a nurse` have numerals. So has `Mary I` alone on a line above `and Tom left`.

## Hints
A program that fills in a message knows what each field is. It can say so with a `Hint`, which is a span in byte offsets and a way to read it.

```stet
import text/aloud { Hint, Reader, Span, Way }

// Adds a field to a message, with a hint that covers it.
fn fill(edit message: Text, edit hints: List<Hint>, field: Str, way: Way) {
  start = message.size
  message.add(field)
  hints.push(Hint { span: Span { start, end: message.size }, way })
}

fn main() {
  var message = "Your visit is ", hints = List<Hint>()
  fill(edit message, edit hints, "3/15", :date(:month_first))
  message.add(", and costs $40. In an emergency, call ")
  fill(edit message, edit hints, "911", :characters)
  message.add(".")

  // Your visit is March fifteenth, and costs forty dollars. In an emergency, call nine one one.
  Console.print(Reader.new().read_with_hints(message, hints).text)
}
```

| Way | What fits | Written | Spoken |
|-|-|-|-|
| `:characters` | anything | `4417 0032` | four four one seven, zero zero three two |
| `:number` | a number of up to 36 digits, or a Roman numeral | `007` | seven |
| `:ordinal` | a whole number with or without its ending, or a Roman numeral, which gets a "the" unless it follows one | `VIII` | the eighth |
| `:year` | 1000 to 2999, in digits or Roman | `MCMLXXXIV` | nineteen eighty-four |
| `:date(order)` | a date or a range of days. The order is `:month_first`, `:day_first`, or `none` for the region's | `12/25` | December twenty-fifth |
| `:fraction` | a fraction or a mixed number | `1 1/2` | one and a half |
| `:measurement` | an amount and a unit, your own included | `90s` | ninety seconds |
| `:duration` | minutes and seconds, or hours, minutes and seconds. Each later field is two digits, below 60 | `2:00:39` | two hours and thirty-nine seconds |
| `:words(text)` | anything | `1:10` | your words, as given |

Roman numerals are the standard ones from I to MMMCMXCIX, all in capitals or all in lower case. The region applies throughout, so a numeric date is said in the region's order whichever it's written in. An impossible date is spelled. A date's "the" and a unit's singular follow their neighbors.

Hints may touch, and come in any order. Each becomes one phrase, whose `is_hinted` is true. Its kind is its way's, except that anything spelled is `:spelled`, a duration is a `:measurement`, and words are an `:abbreviation`.

**The rest of the text.** A phrase that no hint overlaps is as it is without hints. Each part that's left of a phrase that a hint cuts into is read as a text by itself. These reach across a hint's edge:
- What's left of a date gets a "the" only where a whole date would, so `the 4th of July 2024` with its year hinted starts "the fourth".
- A short month loses its period before a day that's hinted as an ordinal, and is said in full, so `Feb. 28` is "February twenty-eighth".
- A comma parts two numbers that would be heard as one, so `Row 20 iv` is "Row twenty, four".
- The calendar is checked. A hinted date, ordinal or year counts with the month, day or year beside it, and a day that doesn't exist is spelled, so `February XXX` is "February X X X". A span that's hinted in any other way is never a day or a year, so `February 30` with 30 as a number is "February thirty", and `February 29, 2023` keeps its twenty-ninth with 2023 as a number.

The limits:
- It's best to hint all of a date. With only its year hinted, `Feb. 2024` has "February. twenty twenty-four", and `Feb. 28` has such a stop with 28 as a number.
- What counts as beside a date, and what doesn't, is as in [What's beside a date](#whats-beside-a-date). So `June, XXXI Street` has "thirty-first", and `2/29, 10 are left` has its hinted date spelled unless the 10 is hinted as a number.

**Refusals.** The call fails with an `InvalidHint`, which has one faulty hint's `index` in your list, counting from 0, and the `reason`.

| Reason | The hint's fault |
|-|-|
| `:empty`, `:backward`, `:outside_text` | Its span is no part of the text. |
| `:white_space` | Its span has white space at one end. |
| `:cuts_character`, `:between_letters`, `:between_digits` | An edge falls there. |
| `:overlap` | It overlaps another. |
| `:does_not_fit` | Its span as a whole doesn't fit its way. |
| `:no_words`, `:digit_in_words` | Its words are blank, or hold a digit. |
