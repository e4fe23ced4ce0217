# Equipment hire charges

A library, and a small command, that bill rented machinery by days on hire and engine hours. They
allow for rain days, free weekends, breakdowns and replacement machines, and produce an invoice for
each billing cycle that explains every day. A billing run corrects the invoices that were sent when
entries come late.

## Running it

    stet build
    tmp/main examples/excavator.json
    tmp/main examples/excavator.json --json

The first invoice of that example is:

    Invoice H-1042/1 for Okafor Groundworks
    2026-06-01 to 2026-06-14, final
    Day             Machine  Hours    Charge  Why
    Mon 2026-06-01  EX-14     ~7.0    180.00  on hire
    Tue 2026-06-02  EX-14     ~0.0      0.00  rain day
    Wed 2026-06-03  EX-14     ~7.0    180.00  on hire
    Thu 2026-06-04  EX-14      3.5    180.00  rain day, but EX-14 ran 3.5 h that day
    Fri 2026-06-05  EX-14      7.5    180.00  on hire
    Sat 2026-06-06  EX-14     ~0.0      0.00  free weekend
    Sun 2026-06-07  EX-14     ~6.0    180.00  free weekend, but EX-14 ran 6.0 h from 2026-06-06 to 2026-06-07
      Subtotal                31.0    900.00  5 days at 180.00, within the 40.0 h included
    Mon 2026-06-08  EX-14    ~10.0    270.00  on hire
    Tue 2026-06-09  EX-14     ~0.0      0.00  broken down
    Wed 2026-06-10  EX-22    ~10.7    270.00  on hire; replaces EX-14
    Thu 2026-06-11  EX-22    ~10.7    270.00  on hire
    Fri 2026-06-12  EX-22    ~10.6    270.00  on hire
    Sat 2026-06-13  EX-22     ~0.0      0.00  free weekend
    Sun 2026-06-14  EX-22     ~0.0      0.00  free weekend
      Subtotal                42.0  1,080.00  4 days at 270.00 for double shift, over the 32.0 h included (hours going by the breakdown report)
    Total                           1,980.00

`~` marks a share of hours that were metered over several days, and `?` a day that hasn't been read
yet. `--json` prints each invoice as one line of JSON. With no file, the record is read from standard
input. A machine that's still out is billed up to `--as-of DATE`, or else the record's latest date.
A repair doesn't count toward that if a swap had already taken its machine away.

The exit code is 1 if the record is invalid or contradicts itself or a sent line is refused, 2 for a
bad command line or an unreadable file, and 3 if the output couldn't be written.

## Billing runs
`--sent FILE` names the documents already sent for this hire, and prints only what's due. It needs
`--as-of`. The program only reads the file, so start with an empty one and append each run's JSON:

    cp examples/excavator.json hire.json
    touch sent.jsonl
    tmp/main hire.json --sent sent.jsonl --as-of 2026-06-18
    tmp/main hire.json --sent sent.jsonl --as-of 2026-06-18 --json >> sent.jsonl

That prints both invoices, and then records them as sent. Run it again, and it prints nothing. If rain
is then reported for June 11, a run with `--as-of 2026-06-22` prints:

    Correction 1 to invoice H-1042/1 for Okafor Groundworks
    As of 2026-06-22
    Day             Billed   Now   Change  Why
    Thu 2026-06-11  270.00  0.00  -270.00  rain day
    Total                         -270.00

In JSON, that's one line with `reference`, `customer`, `corrects`, `number`, `as_of`, `total` and
`days`, each with `date`, `billed`, `charge`, `change` and `why`.

- **Invoices.** An unsent invoice is due once its cycle ends, or the machine is collected. If it awaits
  a reading, its text is headed "on account". Nothing is due for a cycle that's still running.
- **Corrections.** A sent invoice is never printed again. If any day of its cycle no longer costs what
  was billed, counting earlier corrections, one correction lists just those days, even if they cancel
  out. A charged day gives its period's hours and rate. A change of hours, wording or status alone
  needs no correction, but changed rates correct every sent invoice, and so does turning `borrow_hours`
  on or off, wherever that changes a charge.
- **Collections.** Days that were billed beyond a late collection are credited. If it's moved later,
  the new days of a sent invoice's cycle go on its correction.

The run is refused, naming the first bad line, if a line:
- isn't an invoice or a correction, has another reference, or is an invoice that's `in_progress`;
- is out of turn: invoices run from 1, as do each one's corrections, which come after it;
- lists a day twice, or has amounts that don't add up, or a `billed` that isn't what the earlier lines
  left;
- has a day after `--as-of`, or outside its invoice's cycle under the present delivery date and terms.

That last rule is a limit: **a correction can't move a day to another invoice.** If the delivery date
or `cycle_days` changes so that a sent day leaves its invoice's cycle, every run is refused until the
change is undone.

## The record of a hire
[examples/excavator.json](examples/excavator.json) shows every kind of entry. Only the first four
fields are required. Money has up to two decimal places, and hours one.

| Field | What it holds |
|-|-|
| `reference`, `customer` | Text for the invoice's title |
| `terms` | `day_rate` and `double_shift_rate` (up to a billion), and `included_hours` a day. Optionally `free_weekends` (false), `borrow_hours` (false), `cycle_days` (28), `period_days` (the whole cycle) and `return_cutoff` ("09:00") |
| `delivery` | `date`, `machine` and `meter` |
| `readings` | A list of `date`, `machine`, `meter` and `taken`, which is "morning" (before all of the day's work) or "evening" (after it, the default) |
| `rain_days` | A list of dates |
| `breakdowns` | A list of `date`, `machine` and, optionally, the date it was `repaired` |
| `swaps` | A list of `date`, `old_machine`, `old_meter`, `new_machine` and `new_meter` |
| `return_call` | The `date` and `time` at which the builder called the machine off hire |
| `collection` | `date` and `meter` |

A record is refused if an entry is dated outside the hire or names a machine that wasn't there, or if
a meter runs backward, gains over 24 hours a day, or moves between an evening and the next morning
while its machine is on site. A machine gets no more hours by leaving and returning within a day. A
record is also refused in these cases:
- **A repair is missing.** One stint, or unbroken stay, of a machine has a breakdown with no repair, and another that was
  repaired by the day the machine left, or at any time if it's still out. A fresh breakdown is fine:
  one dated after the other, and no earlier than its repair. So if a machine breaks, is repaired and
  breaks again within a day, enter one breakdown.
- **A machine comes back with a lower meter** than it last left with, even if it's swapped for itself.
  An equal or higher meter is fine, and hours run elsewhere aren't billed. If a meter is replaced, swap
  the machine in under a new name.

**Enter every repair.** One that's never entered keeps the machine down until it leaves. Those days are
free unless the meter proves work, and the hours that it ran on them may be put down to before it broke.

Swaps have no time, which sets two limits:
- A machine that breaks, leaves and returns within a day needs its repair entered, or it stays down.
- A swap after that day's evening reading is back-dated, so it can change a final invoice.

## How a hire is charged
- **Days.** Each day from delivery to collection is charged, except for rain days, free weekends, days
  that end with the machine broken down, and days after the return call. The day of the call is free
  too, if it came by the cutoff.
- **The meter.** A free day is charged if the meter proves work: the hours between two readings are
  more than the charged days between them could hold, at 24 a day. The fewest free days that explain
  the hours are charged, latest first. So six hours from Friday evening to Monday morning cost one
  day, but by Monday evening they prove nothing. The hours are shared evenly among the charged days.
- **A machine that's back within a day** still has only 24 hours in that day. The fewest free days
  that let all its hours on site fit are charged, latest first. So 6 hours before it leaves on Friday,
  and 20 more by Monday morning, cost Sunday, whose line cites all 26. If the shares give it over 24
  hours of a day, the excess goes to its nearest charged days. Where its hours fit without another free
  day, they only move within a period, so that no price changes. If that period has no room, the day
  still shows an estimate of over 24.
- **A machine that leaves broken.** If its meter gained more than half an hour since it was last read
  before it broke, those hours are put down to the days up to and including the breakdown, unless the
  meter shows that they ran later. A day that cites them adds "(going by the breakdown report)", unless
  the machine left on the day it broke. So does every period with a day between the two real readings
  around them: its subtotal, and its charged days on a correction, end "(hours going by the breakdown
  report)". Half an hour or less may be only loading, so it stays between the real readings like any
  other hours. If all the days there are free, the latest is charged.
- **Double shift.** Cycles are counted from delivery, and each is cut into periods. If a period's
  hours are more than the included hours of its charged days, all those days are at the double-shift
  rate, unless it can borrow the difference (see "Borrowing hours" below).
- **Swaps.** The day of a swap is one day, under the replacement's name, at the same terms. Both
  machines' hours count, so the even shares are adjusted where the hours between two readings fit in
  the included hours. Then no day is taken over those, and the day that a machine left gets only what
  its other days can't hold. Sparing that day doesn't always favor the builder: a Monday swap can push
  hours into the week before, and lift it.
- **Final invoices.** An invoice is final once the machine is collected, or its cycle is over and the
  meter has been read since. The meters read at a swap count from the next day, or from that
  evening's reading of the replacement. An evening reading of a machine that's been down since an
  earlier day also counts from the next day. If a machine leaves and is back that day, the meters at
  those swaps don't count until it's next read, or another takes its place, since its later hours may
  prove work on an earlier day. Until then the invoice is provisional, and a billing run sends it on
  account if its cycle is over. One that may borrow from the next cycle waits longer, as below.

### Borrowing hours
With `"borrow_hours": true` in the terms, a light period can cover a heavy one beside it, on the same
invoice or another. So a builder who works 41 hours one week and 35 the next pays the day rate for both:

      Subtotal                41.0    500.00  5 days at 100.00, within the 40.0 h included and 1.0 h borrowed

- A period's spare hours are its included hours less its hours, if that's more than nothing.
- A period that's over borrows just what it's over by: first from the period just before it, and then
  from the one just after. Borrowed hours count as paid for, so it's charged at the day rate.
- If those two can't cover all of it, it borrows nothing, and is double shift.
- Periods borrow in date order, and hours that have been lent are no longer spare.

Borrowing doesn't change which days are charged, or the hours on them. In JSON, a period that borrows
has the `shift` "single", and `borrowed_hours` after its own `included_hours`. A correction names the
borrowed hours too. A period that lends is shown like any other.

**An invoice may have to wait for the next period.** If its last period is over by more than the one
before can lend, its price depends on the first period of the next cycle. So it isn't final until that
period is over and the meter has been read since, or the machine is collected. Meanwhile its status is
`awaiting_reading`, its last period borrows nothing and is double shift, and its heading gives the next
period's last day, as in "provisional until the hours to 2026-06-14 are read". A billing run still sends
it on account when its own cycle ends, and credits it if the next period turns out to cover it.

NOTES.md has the decisions on what the spec left open.

## The library
Everything in src/ but main.stet is the library, and does no input or output. Build a `record.Hire`,
or read one from JSON, and pass it to `billing.bill`. `explain`, `report` and `export` put the result
into words, text and JSON.

```stet
import ./billing
import ./record { Money }

fn amount_to_invoice(source: [u8]) -> Money {
  hire = record.read(source)
  invoices = billing.bill(hire, hire.latest_date())
  invoices.filter(invoice => invoice.status is :final).sum(invoice => invoice.total)
}
```

For a billing run, pass the sent lines to `due.documents`. Each document that it returns is an invoice
or a correction, and has a `text` and a JSON `line`.

```stet
import time { Date }
import ./due
import ./record { Hire }

fn lines_to_append(hire: Hire, as_of: Date, sent: [u8]) -> Text {
  due.documents(hire, as_of, sent).map(document => document.line(hire)).join("")
}
```

## What's proved, and what's tested
Proved of `billing.bill`, whenever it returns invoices:
- **Days.** Each date of the hire is on exactly one line of one invoice, under the machine that ended
  the day, and costs one rate or nothing. So a swap can't bill two machines for a day.
- **Free days.** A day counts as free just when the return call, a breakdown, a free weekend or a
  reported rain day makes it so, and its reason is the first of those. Every other day is charged.
- **Work is charged.** Between any two readings from one stint of a machine, the charged days could
  hold what its meter gained, at 24 hours each. So could those in any range of days hold all that a
  machine is read to have run within it, however often it left and returned. A day that shows any hours
  is charged.
- **Otherwise free days stay free.** One is charged only if it lies between two readings in a row
  whose hours the ordinary days couldn't hold. No more are charged in all than those pairs of readings
  need, counting each pair by itself. If a machine is back within a day, each of its pairs over that day
  is counted here with the hours of the others, which allows more days than are needed. That it's
  charged the fewest is only tested.
- **Guesses.** The only reading that's ever guessed is for a machine that left broken: the meter that
  it left with, dated the evening it broke. That has to be over half an hour more than the reading
  before. Hours that rest on a guess are marked as such before they're shared among the days.
- **Repairs.** A record with a missing repair, as described above, is never billed.
- **Hours.** The hours on all the invoices together are what the meters gained, from when each machine
  came until it left or was last read. A machine never comes in below a meter that it left with
  earlier, so no hour is billed twice.
- **Periods.** A period's hours, charged days, included hours and amount are what its days come to.
  It's marked and priced as double shift exactly when the hours that it shows, estimates included, are
  over those included and borrowed.
- **Borrowing.** With `borrow_hours`, each period borrows just what the four rules above give it, except
  that a period lends to an earlier invoice only once it's over and read, or the machine is collected.
  An invoice that isn't final has borrowed nothing from a later one. No period lends more in all than it
  has spare, so no hour is lent twice. Without `borrow_hours`, none borrows. No period's rate is above
  what its own hours and included hours would make it.
- **Invoices.** They're numbered from 1, their first and last dates are those of their lines, and
  their totals are the sums of their periods. Cycles and periods have the agreed lengths, except that
  the last may be short.
- **Status.** An invoice is final just when "Final invoices" and "Borrowing hours" above say so.

It's also proved that the figures given to the JSON writer list each day of an invoice once, and that
their days add up to the subtotals and the total. The checks for a missing repair and for a returning
machine's meter are proved to report those faults only in a record that has them.

Proved of `due.documents`, whenever it returns:
- **The books balance.** Every ended cycle's invoice was sent or is due. For each of its days, what the
  sent lines charged and changed, plus what's due, is what `billing.bill` now charges. That's nothing
  for a day after the collection.
- **Nothing is repeated.** An invoice that's due is an unsent one, just as `billing.bill` gives it. A
  correction is to a sent invoice, and lists at least one day. Each day that it lists has changed, and
  shows what was billed, what it costs and the difference, and those differences make its total.
- **Order.** There's at most one document for each invoice, in order, and none for a running cycle.

Those three start from what's read from the sent file. Adding up each day's amounts there is proved.
Reading each line, and counting which invoices and corrections were sent, are only tested.

Only tested, by examples and against a slow model on generated site diaries:
- That a final invoice isn't changed by later entries, with or without borrowing. This is tried after
  every day of a diary, and after every entry of a generated record. It doesn't hold for a back-dated
  entry (see NOTES.md).
- That once a cycle's own days are read, borrowing changes its price at most once, and only lowers it.
- That turning `borrow_hours` on leaves the same days charged, with the same hours.
- Which days get the hours between two readings: that they stay between those readings, that they're
  shared evenly among the charged days there, that the day of a swap is spared, and that the latest
  free days are taken first. The proofs about double shift and borrowing start from those shares.
- For a machine that's back within a day: that the fewest and latest free days are charged, and that
  the record is refused just if none will do, both against a search of every choice. Also that its
  shares over 24 hours are moved as described, and that no charge changes where its hours fit anyway.
  They don't count as fitting in a free day that only another machine's meter proves (see NOTES.md).
- That the record's latest date leaves out just the repairs of machines that a swap took away.
- That a builder who keeps to each day's included hours, and rests on free days, never pays double
  shift. It may not hold if a machine ran after it broke (see NOTES.md).
- That over half an hour on a broken machine is put down to before it broke whenever it should be.
- That each day's line cites the right readings, says "going by the breakdown report" just for a
  guess, and has `~` or `?` when it should.
- That a subtotal, or a charged day on a correction, names the breakdown report just when its period
  has a day between the real readings around a guess.
- That a provisional invoice's heading asks for the reading that will make it final.
- That one day's swaps are taken in the order given.
- That a consistent record is accepted. The proofs say nothing of a call that fails or panics.
- The other figures in the JSON, and all of those in the text.
- That a billing run's JSON is accepted and read back as it was meant, so that nothing is due once it's
  appended, and that corrections are numbered in turn. This is tried while a diary grows, its past is
  rewritten, its collection moves, its rates change and borrowing is turned on and off.

Reading the record, its defaults, the other refusals, including those of sent lines, and the wording
of refusals, invoices and corrections are tested by examples. Ranges of numbers are checked at run
time, as the record is read.
