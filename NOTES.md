# Notes

## Open questions
SPEC.md doesn't settle these. Each has the answer that the library gives today.

1. **Does a night run on into the next day?** No. A block picks hours from each delivery day, and
   never reaches outside the period. With midnight days and a night of 22:00-06:00, "next weekend
   nights" is 00:00-06:00 and 22:00-24:00 on both Saturday and Sunday. Where days begin at 06:00,
   it's two unbroken nights.
2. **Which Q1 is "Q1" during Q1?** The one that's under way, whole. A trading screen would show next
   year's, but analysts also forecast periods that are in delivery. "next Q1" is next year's.
3. **Which is "next weekend" on a Wednesday?** The one three days later, the same as "this weekend".
4. **Is "Feb 28" a month or a day?** February 2028, as traders write it. The day is "28 Feb".
5. **Do seasons and weekends differ by market?** No. Summer is April to September, winter is October
   to March, and a weekend is Saturday and Sunday.

## Rules that must always hold
1. Written products cover exactly the hours that I gave: none is missing, added or in two products.
2. A product's name, read back on any date, gives that product's hours.
3. A repeated hour at a clock change is two distinct hours, and a skipped hour is never counted.
4. Peak hours and holidays come only from the calendar that I supplied. Where it doesn't reach, I
   get an error and not a guess.
5. A request gives every hour that it names, once and in order, and none that it excludes.
6. Large named periods are written first, so a whole quarter isn't written as three months.
