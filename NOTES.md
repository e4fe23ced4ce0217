# Notes

## Rules that must always hold
1. Every chargeable day appears on exactly one invoice. An invoice's corrections count as part of it.
2. A swap never bills two machines for one day.
3. A rain day or free weekend is charged if the meter proves that the machine worked, and is free
   if it doesn't. The charged days can always hold a machine's hours on site at 24 a day, however often
   it leaves and returns. The one exception to a day staying free is under "Breakdown reports" below.
4. No engine hour is lost, made up or billed twice, even when a machine comes back.
5. Nobody pays the double-shift rate while they stay within the hours that they've paid for or
   borrowed, and everybody who goes over does. Between readings, that's judged by each day's share of
   the hours. But a builder who keeps to each day's included hours, and rests on free days, never pays it.
6. An invoice's total is the sum of the days that it shows, and so is a correction's.
7. Once an invoice is final, nothing that happens later changes it. Until then, it has borrowed nothing
   from a later one.
8. No invoice or correction passes off a guess from a breakdown report as something the meter showed,
   on a day's line or in a subtotal.
9. Once what's due is sent, the documents for each ended cycle add up, day by day, to what the record
   now says it costs, however late the entries came. A second run then finds nothing due.
10. Borrowing happens only with `borrow_hours`, and lends no spare hour twice. It never makes a day cost
    more, or changes which days are charged or the hours on them.

## Other rules
The owner has decided these:
- **Estimates decide double shift, with no margin.** A tenth of an hour over lifts the whole period,
  unless it's borrowed. When two readings span the end of a period, a heavy week can lift the light one
  beside it, or hide in it. A reading at the end of each period prevents that.
- **A free day has no included hours,** so an allowance can raise a bill. Forty hours in a week with a
  rain day are double shift.
- **Any meter movement is work,** even a tenth of an hour for a test run or loading.
- **The fewest free days that explain the meter are charged.** So eight hours on each of Saturday and
  Sunday can count as one day of 16, and lift the week.
- **The day of a breakdown is free** unless the meter proves work on it. The day of a repair or a swap
  is an ordinary day.
- **Swaps have no time.** Hours that fit in the included hours are kept within them. Hours that don't
  are shared evenly, so the day of a swap can show a whole day's share from each machine.
- **Breakdown reports.** A machine that leaves while broken is taken to have done its last work by the
  day it last broke, unless that's half an hour or less, the hours wouldn't fit, or it was read between
  that day's work and the morning it left. So if it really ran after it broke, the builder can be
  charged for a free day that they didn't work, or have a period lifted. An evening reading on the day
  of the breakdown prevents that, but a morning one doesn't.
- **A machine that breaks, leaves and returns within a day needs its repair entered.**
- **A swap after an evening reading is back-dated,** and invoices aren't delayed for it.
- **The Hours column needn't mark a guess.** Hours that are put down to the day of a breakdown alone
  show no `~`, and `is_estimated` is false. Only the explanations name the breakdown report.
- **Loading counts toward double shift,** like any other hours, so half an hour can lift a period.
- **No document cancels an invoice.** If a sent one has the wrong delivery date or cycle length, the
  yard cancels it by hand, and bills afresh under a new reference.
- **Borrowing may keep an invoice provisional for one more period.** It's sent on account at double
  shift, and credited if the next period, once it's over and read, can cover it.

These follow from the program:
- An entry is back-dated if it's dated before the day of the last bill, or on a day that an evening
  reading or the collection had already closed. A collection after the evening reading isn't. The
  library keeps no state, so such an entry can change a final invoice: the one with that date, or any
  that shares the hours between two readings with it, or whose borrowing that upsets. If it was sent,
  the next billing run corrects it.
- An invoice that waits for the next period does so even if it's over by more than that could ever
  lend, and its heading gives that period's last day even before its own days are read. If that would be
  after the year 9999, it says "provisional until the machine is collected".
- Hours that a period can't yet lend to an earlier invoice are still spare, so the period after it may
  borrow them until then.
- If a sent invoice's cycle is running again, because its collection was taken out or the cycle was
  lengthened, its correction waits until the cycle ends.
- A line of the sent file isn't an invoice or a correction if it's blank, has an unknown field, lists
  no day, or charges a day less than nothing or more than any rate can be.
- A sent line's amounts add up if its days come to their subtotals and those to its total, and each
  `change` is `charge` less `billed`. Its customer, hours, rates and wording aren't compared with anything.
- A sent line's days are those that it lists, in any order. Its `first`, `last` and `as_of` only have
  to be dates, so a run may be dated before an earlier correction.
- An unreadable file is reported before a bad record, and a bad record before a bad sent line.
- A repair ends only its own breakdown. For a machine that's still out, one that's dated after
  `--as-of` still shows that another breakdown's repair is missing.
- A repair of a breakdown that a swap ended doesn't count toward the record's latest date, even if the
  machine has since come back.
- A period that only borrows from one whose hours are guessed doesn't name the breakdown report.
- The half hour is all that the meter gained since it was last read, including any work before the
  breakdown.
- The weekend is Saturday and Sunday. Dates and times are the site's own, with no time zone.
- A day with several reasons to be free shows the first of: called off, broken down, weekend, rain.
- Entries may be in any order, and readings and rain days may repeat. Swaps on the same day are taken
  in the order given.
- On the day of a swap, each machine may have run for up to 24 hours on site in all. Hours that it ran
  elsewhere that day don't count against those.
- If a machine leaves and comes back within a day, its morning reading is from before it left, and
  its evening reading and any breakdown are from after it came back.
- If only the replacement's meter proves work on a free swap day, the old machine's hours stay on its
  other days. So if they don't fit there, its own meter proves that day too, and they're shared with it.
- Where a machine's return costs a free day, all its hours from the reading before the swaps to the one
  after are cited together. If any of those go by a breakdown report, all their periods say so.
- An invoice waits for a machine that's back within a day even if no reading could change it.
- When hours don't divide evenly, the earlier days get the odd tenths.
- A cycle with no chargeable day still has an invoice, for 0.00.
- Amounts have no currency and no tax.
