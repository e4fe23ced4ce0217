# Equipment hire charges

This library, and the small command that drives it, bill a builder for a rented machine by days on
hire and engine hours. The rental yard keeps a record of the hire, with its terms, meter readings,
rain days, breakdowns and swaps. From that, the program makes an invoice for each billing cycle, which
explains every day. When entries come late, it corrects the invoices that were already sent.

## Billing a hire

    stet build
    tmp/main examples/excavator.json

That prints two invoices. The first is:

    Invoice H-1042/1 for Okafor Groundworks
    2026-06-01 to 2026-06-14, final
    Day             Machine  Hours    Charge  Why
    Mon 2026-06-01  EX-14     ~7.0    180.00  on hire
    Tue 2026-06-02  EX-14     ~0.0      0.00  rain day
    Wed 2026-06-03  EX-14     ~7.0    180.00  on hire
    Thu 2026-06-04  EX-14      3.5    180.00  rain day, but EX-14 ran 3.5 h that day
    Fri 2026-06-05  EX-14      7.5    180.00  on hire
    Sat 2026-06-06  EX-14     ~0.0      0.00  free weekend
    Sun 2026-06-07  EX-14     ~6.0    180.00  free weekend, but EX-14 ran 6.0 h from 2026-06-06 to 2026-06-07
      Subtotal                31.0    900.00  5 days at 180.00, within the 40.0 h included
    Mon 2026-06-08  EX-14    ~10.0    270.00  on hire
    Tue 2026-06-09  EX-14     ~0.0      0.00  broken down
    Wed 2026-06-10  EX-22    ~10.7    270.00  on hire; replaces EX-14
    Thu 2026-06-11  EX-22    ~10.7    270.00  on hire
    Fri 2026-06-12  EX-22    ~10.6    270.00  on hire
    Sat 2026-06-13  EX-22     ~0.0      0.00  free weekend
    Sun 2026-06-14  EX-22     ~0.0      0.00  free weekend
      Subtotal                42.0  1,080.00  4 days at 270.00 for double shift, over the 32.0 h included (hours going by the breakdown report)
    Total                           1,980.00

A `~` marks a share of hours that were metered over several days, and a `?` marks a day that hasn't
been read yet. `--json` prints each invoice as one line of JSON. With no file, the record is read from
standard input. A machine that's still out is billed up to `--as-of DATE`, or else the record's latest
date.

The exit code is 1 if the record or a sent line is refused, 2 for a bad command line or an unreadable
file, and 3 if the output couldn't be written.

### The record
[examples/excavator.json](examples/excavator.json) shows every kind of entry. Only the first four
fields are required. Money has up to two decimal places, and hours have one.

| Field | What it holds |
|-|-|
| `reference`, `customer` | Text for the invoice's title |
| `terms` | `day_rate` and `double_shift_rate` (up to a billion), and `included_hours` a day. Optionally `free_weekends` (false), `borrow_hours` (false), `cycle_days` (28), `period_days` (the whole cycle) and `return_cutoff` ("09:00") |
| `delivery` | `date`, `machine` and `meter` |
| `readings` | A list of `date`, `machine`, `meter` and `taken`, which is "morning" (before the day's work) or "evening" (after it, the default) |
| `rain_days` | A list of dates |
| `breakdowns` | A list of `date`, `machine` and, optionally, the date it was `repaired` |
| `swaps` | A list of `date`, `old_machine`, `old_meter`, `new_machine` and `new_meter` |
| `return_call` | The `date` and `time` at which the builder called the machine off hire |
| `collection` | `date` and `meter` |

## Making a billing run
A billing run prints only what's due. `--sent FILE` names the documents already sent for this hire, and
needs `--as-of`. The program only reads that file, so start with an empty one and append each run's JSON:

    : > tmp/sent.jsonl
    tmp/main examples/excavator.json --sent tmp/sent.jsonl --as-of 2026-06-18
    tmp/main examples/excavator.json --sent tmp/sent.jsonl --as-of 2026-06-18 --json >> tmp/sent.jsonl

That prints both invoices, and then records them as sent, so another run would print nothing. Now
suppose that rain is reported late, for June 11:

    sed 's/"rain_days": \[/&"2026-06-11", /' examples/excavator.json > tmp/hire.json
    tmp/main tmp/hire.json --sent tmp/sent.jsonl --as-of 2026-06-22

That prints:

    Correction 1 to invoice H-1042/1 for Okafor Groundworks
    As of 2026-06-22
    Day             Billed   Now   Change  Why
    Thu 2026-06-11  270.00  0.00  -270.00  rain day
    Total                         -270.00

An invoice is due once its cycle ends or the machine is collected. If it isn't final yet, it's headed
"on account". A sent invoice is never printed again. If any of its cycle's days no longer cost what was
billed, counting earlier corrections, one correction lists just those days, even if they cancel out. So
new rates correct every sent invoice, and a collection that's entered late credits the days after it.

In JSON, a correction has `reference`, `customer`, `corrects`, `number`, `as_of`, `total` and `days`,
each with `date`, `billed`, `charge`, `change` and `why`.

## How a hire is charged
- **Days.** Each day from delivery to collection is charged, except for rain days, free weekends, days
  that end with the machine broken down, and days after the return call. The day of the call is free
  too, if it came by the cutoff.
- **The meter.** A free day is charged if the meter proves work, which means that the charged days
  between two readings couldn't hold its hours at 24 a day. The fewest free days that explain the hours
  are charged, latest first. So six hours from Friday evening to Monday morning cost one day, but by
  Monday evening they prove nothing. The hours are shared evenly among the charged days.
- **Double shift.** Cycles are counted from delivery, and each is cut into periods. If a period's hours
  are more than the included hours of its charged days, all those days are at the double-shift rate.
- **Swaps.** The day of a swap is one day, under the replacement's name, at the same terms. Both
  machines' hours count.
- **Final invoices.** An invoice is final once the machine is collected, or its cycle is over and the
  meter has been read since. Until then, it's provisional.

### Borrowing hours
With `"borrow_hours": true`, a light period can cover a heavy one beside it, on the same invoice or
another. So a builder who works 41 hours one week and 35 the next pays the day rate for both.

A period that's over its included hours borrows just what it's over by, from the unused hours of the
period before and then of the one after. If those two can't cover it all, it borrows nothing and is
double shift. Periods borrow in date order, and an hour is lent only once.

If an invoice's last period needs more than the one before can lend, the invoice isn't final until the
next period is over and read, or the machine is collected. Meanwhile that last period is double shift,
and the heading says, for example, "provisional until the hours to 2026-06-14 are read". A billing run
sends it on account, and credits it if the next period turns out to cover it.

## Rare cases and limits
[NOTES.md](NOTES.md) has the finer points that this section leaves out.

### What a yard could trip on
- **Enter every repair.** Without one, a machine is down until it leaves. Those days are free unless
  the meter proves work, and its hours may be put down to before it broke.
- A second fault report, or a workshop repair on the day of the swap, can hide a broken machine's
  weekend work.
- Hours run after a return call can pass as earlier days' work, unless the meter is read at the call.
- A mistyped date extends a bill that has no `--as-of`.
- A back-dated entry can change a final invoice. A swap after that day's evening reading counts as one.
- The sent file needs its last newline, and only one run may use it at a time. Only the last `--sent`
  counts, and it can't share standard input with the record.
- The text and the JSON of a billing run have to come from the same record, so enter nothing between
  them. A changed `customer` resends nothing.
- A correction can't move a day to another invoice. If a new delivery date or `cycle_days` would move a
  sent day, every run is refused. Undo the change, or cancel the invoices by hand and bill afresh under
  a new reference.

### What's refused
A record is refused if:
- an entry is dated outside the hire, or names a machine that wasn't there;
- a meter runs backward, gains over 24 hours a day, or moves between an evening and the next morning
  while its machine is on site;
- a machine comes back with a lower meter than it left with. Swap it in under a new name if its meter
  was replaced. A higher meter is fine, and hours run elsewhere aren't billed;
- a repair is missing. That means that in one stint, or unbroken stay, a machine has a breakdown with no
  repair, and another that was repaired by the day it left. A fresh breakdown after that is fine.

A billing run is refused at the first sent line that isn't one of this hire's documents, is out of
turn, doesn't add up, or has a day that's outside its cycle or after `--as-of`.

### A machine that leaves broken
If its meter gained over half an hour since it was last read before it broke, those hours are put down
to the days up to and including the breakdown, unless the meter shows that they ran later. That's a
guess, so the lines and subtotals that rest on it say "going by the breakdown report". Half an hour or
less may be only loading, and is treated like any other hours.

### A machine that's back within a day
It still has only 24 hours in that day. So 6 hours before it leaves on Friday, and 20 more by Monday
morning, cost Sunday, whose line cites all 26. If the shares give it over 24 hours of a day, the excess
moves to its nearest charged days.

Where its hours fit without another free day, they don't move to another period, so that no price
changes. If their own period has no room, the day still shows an estimate of over 24 hours.

## What's proved, and what's only tested
These are proved of every bill that's made:
- **Days.** Each date of the hire is on exactly one line of one invoice, under the machine that ended
  the day, and costs one rate or nothing. So a swap can't bill two machines for a day. A day counts as
  free just when the record gives it a reason, and every other day is charged.
- **Work is charged.** The charged days could always hold what a machine's meter gained on site, at 24
  hours each, however often it left and returned. A day that shows any hours is charged.
- **Other free days stay free.** One is charged only between two readings in a row whose hours the
  ordinary days couldn't hold, and no more are charged in all than those hours need. That limit is
  looser for a machine that's back within a day.
- **Hours.** The invoices show just the hours that the meters gained on site, and none of them twice.
  The only reading that's guessed is the one for a machine that left broken, with over half an hour
  unread. A record with a missing repair is never billed.
- **Prices.** Cycles and periods have the agreed lengths, and each subtotal and total is what its days
  come to. A period is double shift just when the hours that it shows are over those included and
  borrowed.
- **Borrowing.** Each period borrows just what the rules above give it, no hour is lent twice, and no
  rate rises for it. An invoice that isn't final has borrowed nothing from a later one.
- **Status.** An invoice is final just when the rules here and in NOTES.md say so.
- **JSON.** The figures given to the JSON writer list each day once, and add up.

These are proved of every billing run that's made:
- **The books balance.** Every ended cycle's invoice was sent or is due. For each of its days, what was
  sent plus what's due is what the day now costs.
- **Nothing is repeated.** No sent invoice is due again, and a correction lists only days that changed,
  with the right amounts. Each invoice has at most one document, in order, and a running cycle has none.

The rest is only tested, by examples and against a slow model on generated site diaries:
- Only a back-dated entry changes a final invoice.
- Borrowing doesn't change which days are charged or their hours, and once a cycle is read, it can only
  lower its price.
- The hours between two readings go on the right days. The proofs about prices start from those shares.
- The latest free days are taken first, and the fewest for a machine that's back within a day. Both are
  compared with a search of every choice.
- A builder who keeps to each day's included hours, and rests on free days, never pays double shift,
  unless a machine ran after it broke.
- A guess is made whenever it should be, and is named wherever it's used.
- The record is read correctly, and its latest date is right.
- The sent lines are read and counted correctly, so that nothing is due once a run's JSON is appended.
  The proofs about billing runs start from what was read.
- A consistent record is accepted, since the proofs say nothing of a call that fails or panics.
- The other refusals, all the wording, the figures in the text and the rest of the JSON are right.

`stet prove` checks the proofs, and `stet test --scripts` runs the tests.

## The library
Everything in src/ but main.stet is the library, and does no input or output. Pass a `record.Hire` to
`billing.bill` for its invoices, or to `due.documents` for a billing run.

```stet
import time { Date }
import ./billing
import ./due
import ./record { Hire, Money }

fn amount_to_invoice(source: [u8]) -> Money {
  hire = record.read(source)
  invoices = billing.bill(hire, hire.latest_date())
  invoices.filter(invoice => invoice.status is :final).sum(invoice => invoice.total)
}

fn lines_to_append(hire: Hire, as_of: Date, sent: [u8]) -> Text {
  due.documents(hire, as_of, sent).map(document => document.line(hire)).join("")
}
```

To follow the code, start at `billing.bill`. It finds the stints (`machines`), the free days
(`calendar`) and the hours between readings (`meter`), and puts those hours on the days (`usage`). Then
it makes the invoices (`cycles`, `borrowing`, `pricing` and `finality`), which `explain`, `report` and
`export` put into words, text and JSON. The terms that the claims use are in the `_rules` files, and
their lemmas are in src/proofs/.
