# Notes

## Open questions about the spec
SPEC.md is a brief, so these are decisions. README.md gives each rule in full.
- **Should an estimate decide double shift?** It does. The meter can't tell which days its hours fell
  on, so when two readings span the end of a period, a heavy week can lift the light one beside it, or
  hide in it. A reading at the end of each period prevents that.
- **How should the day of a swap share its hours?** The record doesn't give a swap's time. Hours that
  fit in the included hours are kept within them, in the builder's favor. Hours that don't are shared
  evenly, so that day can show a whole day's share from each machine.
- **Should a free day keep its included hours?** It doesn't, so an allowance can raise a bill. Forty
  hours in a five-day week are single shift, but the same hours in a week with a rain day are ten a
  day, which is double shift. At 100 and 150 a day, that's 600 and not 500.
- **Is there a margin before double shift?** There's none, and no hourly overtime. A tenth of an
  hour over lifts the whole period.
- **Does a little meter movement count as work?** It does, even a tenth of an hour. So a mechanic's
  test run, or driving onto the truck, can cost a free day. Read the meter before loading.
- **Does working part of a weekend cost all of it?** No, only the fewest days that explain the meter.
  That can cost more, though. After a 40-hour week, eight hours on each of Saturday and Sunday count as
  one day of 16, which lifts the week: 900 and not 700.
- **Is the day of a breakdown or a repair charged?** The day of a breakdown is free unless the meter
  proves work on it. The day of the repair or the swap is an ordinary day.
- **Should a breakdown report outweigh the meter?** A machine that leaves while broken is taken to
  have done its last work by the day it last broke, unless the hours wouldn't fit, or it was read
  between that day's work and the morning it left. So if it really ran after it broke, if only onto
  the truck, the builder can be charged for a free day that they didn't work, and the invoice says
  that it ran then. That's the one exception to rule 3, and it can lift a period too. An evening
  reading on the day of the breakdown prevents it, but a morning one doesn't.
- **Should one repair end every open breakdown?** It ends only its own. So if a breakdown is entered
  twice and only one entry gets the repair, the machine stays down, and its days are free unless the
  meter proves work. So does one that breaks, leaves and comes back within a day with no repair entered.
- **Should a machine that comes back keep its meter?** The meter in the swap isn't compared with the
  one it left with, since it may have been replaced. If it's mistyped too low, the difference is
  billed as hours, as for any other opening meter.
- **What if an entry is back-dated?** That's one dated before the day of the last bill, or on a day
  that an evening reading or the collection had already closed. A collection after the evening
  reading isn't one, but a swap is. The library keeps no state, so it can change a final invoice: the
  one with that date, or any that shares the hours between two readings with it. That invoice keeps
  its number, and the yard has to reissue it. There are no credit notes.

## Rules that must always hold
1. Every chargeable day appears on exactly one invoice.
2. A swap never bills two machines for one day.
3. A rain day or free weekend is charged if the meter proves that the machine worked, and is free
   if it doesn't.
4. No engine hour is lost, made up or counted twice.
5. Nobody pays the double-shift rate while they stay within the hours that they've paid for, and
   everybody who goes over does. Between readings, that's judged by each day's share of the hours.
   But a builder who keeps to each day's included hours, and rests on free days, never pays it.
6. An invoice's total is the sum of the days that it shows.
7. Once an invoice is final, nothing that happens later changes it.

## Other rules
- The weekend is Saturday and Sunday. Dates and times are the site's own, with no time zone.
- A day with several reasons to be free shows the first of: called off, broken down, weekend, rain.
- Entries may be in any order, and readings and rain days may repeat. Swaps on the same day are taken
  in the order given.
- On the day of a swap, each machine may have run for up to 24 hours.
- If a machine leaves and comes back within a day, its morning reading is from before it left, and
  its evening reading and any breakdown are from after it came back.
- If only the replacement's meter proves work on a free swap day, the old machine's hours stay on its
  other days.
- When hours don't divide evenly, the earlier days get the odd tenths.
- A cycle with no chargeable day still has an invoice, for 0.00.
- Amounts have no currency and no tax.
