# Notes

## Rules that must always hold
1. Every chargeable day appears on exactly one invoice. An invoice's corrections count as part of it.
2. A swap never bills two machines for one day.
3. A rain day or free weekend is charged if the meter proves that the machine worked, and is free
   if it doesn't. The charged days can always hold a machine's hours on site at 24 a day, however often
   it leaves and returns. The one exception to a day staying free is under "Breakdown reports" below.
4. No engine hour is lost, made up or billed twice, even when a machine comes back.
5. Nobody pays the double-shift rate while they stay within the hours that they've paid for or
   borrowed, and everybody who goes over does. Between readings, that's judged by each day's share of
   the hours. But a builder who keeps to each day's included hours, and rests on free days, never pays it.
6. An invoice's total is the sum of the days that it shows, and so is a correction's.
7. Once an invoice is final, nothing that happens later changes it. Until then, it has borrowed nothing
   from a later one.
8. No invoice or correction passes off a guess from a breakdown report as something the meter showed,
   on a day's line or in a subtotal.
9. Once what's due is sent, the documents for each ended cycle add up, day by day, to what the record
   now says it costs, however late the entries came. A second run then finds nothing due.
10. Borrowing happens only with `borrow_hours`, and lends no spare hour twice. It never makes a day cost
    more, or changes which days are charged or the hours on them.

## Other rules
README.md has the everyday rules and the main limits. These are the rest.

### The record
- The weekend is Saturday and Sunday. Dates and times are the site's own, with no time zone. Amounts
  have no currency and no tax.
- Entries may be in any order, and readings and rain days may repeat. Swaps have no time, and those on
  the same day are taken in the order given.
- The record's latest date leaves out the repair of a breakdown that a swap ended, even if the machine
  has since come back.
- A repair ends only its own breakdown. It shows that another's is missing if it was made by the day
  that the machine left, or at any time if it's still out, even after `--as-of`. A fresh breakdown is one
  dated after the repaired one, and no earlier than its repair. So a machine that breaks, is repaired
  and breaks again within a day gets one entry.
- If a machine leaves and comes back within a day, its morning reading is from before it left, and its
  evening reading and any breakdown are from after it came back. So if it broke before it left, it needs
  its repair entered. Being swapped for itself counts as leaving and coming back.

### Days and hours
- A day with several reasons to be free shows the first of: called off, broken down, weekend, rain. The
  day of a repair or a swap is an ordinary day.
- Any meter movement is work, even a tenth of an hour for a test run or loading.
- When hours don't divide evenly, the earlier days get the odd tenths.
- On the day of a swap, each machine may have run for up to 24 hours on site. Hours that it ran
  elsewhere that day don't count against those.
- Where the hours between two readings fit in the included hours, no day is taken over those, and the day
  that a machine left gets only what its other days can't hold. So a Monday swap can push hours into the
  week before, and lift it. Hours that don't fit are shared evenly, so the day of a swap can show a whole
  day's share from each machine.
- If only the replacement's meter proves work on a free swap day, the old machine's hours stay on its
  other days. So if they don't fit there, its own meter proves that day too, and they're shared with it.
- Where a machine's return costs a free day, all its hours from the reading before the swaps to the one
  after are cited together. If any of those go by a breakdown report, all their periods say so.

### Breakdown reports
- A machine that leaves broken is taken to have done its last work by the day it last broke, unless the
  hours wouldn't fit, it was read between that day's work and the morning it left, or its meter gained
  half an hour or less since it was last read, counting any work before the breakdown. So if it really
  ran after it broke, the builder can be charged for a free day that they didn't work, or have a period
  lifted. An evening reading on the day of the breakdown prevents that, but a morning one doesn't.
- The report is named by a day that cites the guessed hours, and by every period with a day between the
  real readings around them, in its subtotal and on a correction's charged days. It isn't named if the
  machine left on the day it broke, or by a period that only borrows from a guessed one.
- Hours that are put down to the day of a breakdown alone show no `~`, and `is_estimated` is false.

### Prices
- Estimates decide double shift, with no margin. When two readings span the end of a period, a heavy week
  can lift the light one beside it, or hide in it. A reading at the end of each period prevents that.
- A free day has no included hours, so 40 hours in a week with a rain day are double shift. Eight hours
  on each of Saturday and Sunday can count as one day of 16, and lift the week.
- A period that borrows gives the borrowed hours in its subtotal and on a correction. In JSON, it has the
  `shift` "single", and `borrowed_hours` after its own `included_hours`. A lender is shown like any other.
- Hours that a period can't yet lend to an earlier invoice are still spare, so the period after it may
  borrow them until then.
- A cycle with no chargeable day still has an invoice, for 0.00.

### Final invoices
- The meters read at a swap count from the next day, or from that evening's reading of the replacement.
  An evening reading of a machine that's been down since an earlier day also counts from the next day.
- If a machine leaves and is back that day, the meters at those swaps don't count until it's next read
  or another takes its place, even if no reading could change the invoice.
- An invoice that waits for the next period has the status `awaiting_reading`. It waits even if it's over
  by more than that period could ever lend, and its heading gives that period's last day even before its
  own days are read. After the year 9999, it says "provisional until the machine is collected".
- An entry is back-dated if it's dated before the day of the last bill, or on a day that an evening
  reading or the collection had already closed. A collection after the evening reading isn't. Such an
  entry can change the final invoice with that date, or any that shares the hours between two readings
  with it, or whose borrowing that upsets.

### Billing runs
- Only a change in a day's charge needs a correction, and one of hours, wording or status doesn't. A
  charged day on a correction gives its period's hours and rate.
- If a collection is moved later, the new days of a sent invoice's cycle go on its correction. If that
  cycle is running again, because the collection was taken out or the cycle was lengthened, the
  correction waits until it ends.
- A sent line is refused if it's blank, has an unknown field or another reference, is `in_progress`, lists
  no day or a day twice, or charges a day less than nothing or more than any rate can be.
- Sent invoices have to run from 1, as do each one's corrections, which come after it.
- A sent line adds up if its days come to their subtotals and those to its total, each `change` is
  `charge` less `billed`, and each `billed` is what the earlier lines left. Its days may be in any order.
  Its customer, hours, rates, wording, `first`, `last` and `as_of` aren't compared with anything, so a run
  may be dated before an earlier correction.
- An unreadable file is reported before a bad record, and a bad record before a bad sent line.
