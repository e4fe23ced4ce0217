# Reviews

## 2027-01-07, at 6353eda

### What was tried
All of it was on the built program.
- 4,000 generated site diaries with rain, breakdowns, swaps, return calls and borrowing, billed after
  every entry. No consistent record was refused, no final invoice changed, every loan matched a separate
  calculation, and nobody within each day's included hours paid double shift. Billing runs on them, with
  entries dropped and borrowing toggled, always balanced and repeated nothing.
- Odd numbers, dates, times and text, repeated and misspelled fields, calls around the cutoff, the
  longest cycles and periods, and the calendar's last day.
- Sent files that were cut short, doubled, reordered, linked, or had CR LF or a byte order mark. The
  program's output as its record, and a full disk.
- A hire with 100,000 each of swaps, breakdowns, readings and invoices. A billing run took a second.

### Bug: a machine that leaves and returns within a day can run over 24 hours in it
So a weekend that the meter proves was worked goes free, on a final invoice. It's a narrow case. Here A
goes to the workshop on Friday, and is back that day with the same meter:

    {"reference": "H", "customer": "Ann",
     "terms": {"day_rate": 100, "double_shift_rate": 150, "included_hours": 8,
               "free_weekends": true, "cycle_days": 7},
     "delivery": {"date": "2026-06-01", "machine": "A", "meter": 0},
     "readings": [
       {"date": "2026-06-05", "machine": "A", "meter": 32, "taken": "morning"},
       {"date": "2026-06-08", "machine": "A", "meter": 58, "taken": "morning"}],
     "swaps": [
       {"date": "2026-06-05", "old_machine": "A", "old_meter": 38, "new_machine": "B", "new_meter": 500},
       {"date": "2026-06-05", "old_machine": "B", "old_meter": 500, "new_machine": "A", "new_meter": 38}]}

- **The right answer** charges Sunday, so invoice 1 comes to 900.00, as it does with the swaps left out.
  A's meter gained 26 hours on site from Friday morning to Monday morning, and Friday can't hold them.
  SPEC.md charges a free weekend if the meter proves work, and NOTES.md allows each machine 24 hours on
  the day of a swap.
- **The program** shows `~26.0` hours on Friday, leaves the weekend free, and comes to 750.00, final. It
  does the same if A is swapped for itself at 38.
- **An impossible record gets through too.** Deliver A at 0, swap it for itself at 24 that day, and read
  48 that evening. README.md says that a meter that gains over 24 hours a day is refused. The program
  bills a day of 48.0 hours.

### For the owner to decide
None of these is counted as a bug. They use the terms and the delivery above.
1. **Borrowing can send a string of corrections that cancel out.** Turn on `borrow_hours`, and read 41
   on June 7, 57 on June 9 and 81 on June 14. Billing runs on June 7, 8, 9, 10 and 14 send invoice 1 for
   750.00, and then corrections of -250.00, +250.00, -250.00 and +250.00. The builder worked just 8
   hours each weekday of the second week. This is the second open question in NOTES.md.
2. **An invoice can wait for a loan that can't come.** With borrowing, read 140 on June 7 and 160 on
   June 10. Invoice 1 is still "provisional until the meter is next read", though it has been read
   since, and no week could lend 100 hours.
3. **Reporting a fault again can hide a weekend's work.** Read 40 on Friday, June 5. A breaks on
   Saturday, and is swapped on Monday at 46. Saturday is charged. Add a second report on Monday, also
   with no repair, and Saturday is free, with no warning.
4. **A sent file with no newline at its end is accepted, and the next append spoils it.** Two documents
   land on one line, and every later run is refused until that's mended by hand.
5. **Two slips on the command line resend invoices, with no warning.** If `--sent` is given twice, only
   the last file counts. If the record is piped in, `--sent /dev/stdin` is read as empty.
6. **A stray date extends a bill that has no `--as-of`.** A rain day mistyped as 2062-06-02 gives 1,879
   invoices. The workshop's repair of a machine that was swapped out on June 3, dated July 31, bills the
   replacement up to July 31.
7. **The line for a swap day can mislead.** Swap A on Sunday, June 7, at 40, for B at 0. If B reads 2
   that evening, the line says "free weekend, but A ran 40.0 h from 2026-06-01 to 2026-06-07 and B ran
   2.0 h that day", though A's hours prove nothing. If A read 40 on Saturday and B is unread, it shows
   `0.0` hours, and not `?`.

## 2027-01-07, a second look, at 3cad742

No new bug was found. The code is as it was, so the bug above still stands.

### What was tried
- 8,000 generated untidy records, with repeated fault reports, repairs that were booked ahead or made
  after the machine left, machines swapped for themselves, and 0 to 24 included hours. The charged days
  matched a brute-force search for the fewest that explain the meters. No final invoice changed, and
  doubling or shuffling readings, rain days and breakdowns changed nothing. In 1,792 of them a missing
  repair was refused, and the record was checked up to that entry.
- The same records without `borrow_hours`, against a build from before borrowing (433d17c). Invoices
  and corrections were the same byte for byte, as text and as JSON.
- Credits from a cent to a billion, read back. Nulls, wrong encodings, two records in one file, and
  names with control characters or wide letters. Other time zones, leap days and the largest meter.
- README.md's billing run and its two library examples, a sent file from a pipe, two runs at once, and
  30 years of daily invoices that were each corrected five times, in under a second a run.

### For the owner to decide
None of these is counted as a bug. They use the terms and the delivery of the first review.
1. **A guess can set the whole bill, and no invoice says so.** A breaks on June 8 and is mended on June
   9, but the repair is never entered. It's collected on June 19 at 112. All 112 hours go into the
   first week, at `~22.4` a day, and June 9 to 19 show a plain `0.0`. The final invoices come to 750.00,
   or 1,400.00 with the repair. No line says "going by the breakdown report", since only a charged free
   day does. It can go against the builder too: break A on June 5 and swap it on June 8 at 33, and the
   week is double shift, again with no word of the guess. You decided that the Hours column needn't
   mark a guess, but is this within rule 8 of NOTES.md?
2. **Calling a machine off and then using it is cheap.** The builder works 8 hours each weekday, and A
   is collected on June 19 at 120, for 1,500.00. With a return call at 17:00 on June 5, it's 750.00, as
   the first five days could hold 120 hours. A reading of 40 that evening only makes it 1,100.00.
3. **A workshop repair on the day of the swap hides a weekend's work.** Read 40 on June 5. A breaks on
   Saturday, and is swapped on Monday, June 8, at 46. Invoice 1 is 600.00 with no repair or one on June
   9, but 500.00 with one on June 8. The six hours then move to Monday, and can lift that week.
4. **What's recorded as sent may not be what was sent.** README.md prints the text in one run, and
   appends the JSON in another. Read 30 on June 7, and enter rain for June 3 between the two runs. The
   builder has an invoice for 500.00, the sent file says 400.00, and no credit is ever due.
5. **An invoice to the wrong customer is never sent to the right one.** Send invoice 1 to Ann, and then
   change `customer` to Bob. Nothing is due. A late rain day credits Bob 100.00 of what Ann was billed.
6. **Repeating an old run can take back a credit.** With borrowing, read 41 on June 7. Runs as of June
   7 and 8 send 750.00 and -250.00. Repeat the June 7 run, and it sends correction 2, for +250.00.
7. **Two runs at once can both send the same invoices,** as they did in 13 of 50 tries. Both append
   them, and later runs are refused as "out of turn" until the file is mended by hand.
