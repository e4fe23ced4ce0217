# Reviews

## 2027-01-07, at 6353eda

### What was tried
All of it was on the built program.
- 4,000 generated site diaries with rain, breakdowns, swaps, return calls and borrowing, billed after
  every entry. No consistent record was refused, no final invoice changed, every loan matched a separate
  calculation, and nobody within each day's included hours paid double shift. Billing runs on them, with
  entries dropped and borrowing toggled, always balanced and repeated nothing.
- Odd numbers, dates, times and text, repeated and misspelled fields, calls around the cutoff, the
  longest cycles and periods, and the calendar's last day.
- Sent files that were cut short, doubled, reordered, linked, or had CR LF or a byte order mark. The
  program's output as its record, and a full disk.
- A hire with 100,000 each of swaps, breakdowns, readings and invoices. A billing run took a second.

### Bug: a machine that leaves and returns within a day can run over 24 hours in it
So a weekend that the meter proves was worked goes free, on a final invoice. It's a narrow case. Here A
goes to the workshop on Friday, and is back that day with the same meter:

    {"reference": "H", "customer": "Ann",
     "terms": {"day_rate": 100, "double_shift_rate": 150, "included_hours": 8,
               "free_weekends": true, "cycle_days": 7},
     "delivery": {"date": "2026-06-01", "machine": "A", "meter": 0},
     "readings": [
       {"date": "2026-06-05", "machine": "A", "meter": 32, "taken": "morning"},
       {"date": "2026-06-08", "machine": "A", "meter": 58, "taken": "morning"}],
     "swaps": [
       {"date": "2026-06-05", "old_machine": "A", "old_meter": 38, "new_machine": "B", "new_meter": 500},
       {"date": "2026-06-05", "old_machine": "B", "old_meter": 500, "new_machine": "A", "new_meter": 38}]}

- **The right answer** charges Sunday, so invoice 1 comes to 900.00, as it does with the swaps left out.
  A's meter gained 26 hours on site from Friday morning to Monday morning, and Friday can't hold them.
  SPEC.md charges a free weekend if the meter proves work, and NOTES.md allows each machine 24 hours on
  the day of a swap.
- **The program** shows `~26.0` hours on Friday, leaves the weekend free, and comes to 750.00, final. It
  does the same if A is swapped for itself at 38.
- **An impossible record gets through too.** Deliver A at 0, swap it for itself at 24 that day, and read
  48 that evening. README.md says that a meter that gains over 24 hours a day is refused. The program
  bills a day of 48.0 hours.

### For the owner to decide
None of these is counted as a bug. They use the terms and the delivery above.
1. **Borrowing can send a string of corrections that cancel out.** Turn on `borrow_hours`, and read 41
   on June 7, 57 on June 9 and 81 on June 14. Billing runs on June 7, 8, 9, 10 and 14 send invoice 1 for
   750.00, and then corrections of -250.00, +250.00, -250.00 and +250.00. The builder worked just 8
   hours each weekday of the second week. This is the second open question in NOTES.md.
2. **An invoice can wait for a loan that can't come.** With borrowing, read 140 on June 7 and 160 on
   June 10. Invoice 1 is still "provisional until the meter is next read", though it has been read
   since, and no week could lend 100 hours.
3. **Reporting a fault again can hide a weekend's work.** Read 40 on Friday, June 5. A breaks on
   Saturday, and is swapped on Monday at 46. Saturday is charged. Add a second report on Monday, also
   with no repair, and Saturday is free, with no warning.
4. **A sent file with no newline at its end is accepted, and the next append spoils it.** Two documents
   land on one line, and every later run is refused until that's mended by hand.
5. **Two slips on the command line resend invoices, with no warning.** If `--sent` is given twice, only
   the last file counts. If the record is piped in, `--sent /dev/stdin` is read as empty.
6. **A stray date extends a bill that has no `--as-of`.** A rain day mistyped as 2062-06-02 gives 1,879
   invoices. The workshop's repair of a machine that was swapped out on June 3, dated July 31, bills the
   replacement up to July 31.
7. **The line for a swap day can mislead.** Swap A on Sunday, June 7, at 40, for B at 0. If B reads 2
   that evening, the line says "free weekend, but A ran 40.0 h from 2026-06-01 to 2026-06-07 and B ran
   2.0 h that day", though A's hours prove nothing. If A read 40 on Saturday and B is unread, it shows
   `0.0` hours, and not `?`.
