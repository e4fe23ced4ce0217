// Makes billing runs while a diary grows and its past is rewritten, and keeps the builder's books
// from the JSON alone. What a day should cost comes from the slow model.
import json
import time { Date }
import ./diary { Diary, Page, Work, daily_diary, play }
import ./due
import ./model { Line, modeled_lines }
import ./record { Money, Rate }
import ./samples { june }

type DaysAgo = Int where 0 <= it <= 9

type Change =
  | next_day(Page)
  | rewrite(DaysAgo, Page)
  | collect(DaysAgo)
  | take_out_collection
  | agree_rates(Rate, Rate)
  | agree_allowances(free_weekends: Bool, included: Work)
  | switch_borrowing

// The diary goes on after the collection, which may yet be moved or taken out.
data Office { diary: Diary, collected_on: Int? = none, sent: Text = "" }

fn Office.enter(edit self, change: Change) {
  today = @diary.pages.size
  match change {
    :next_day(page) => @diary.pages.push(page)
    :rewrite(days_ago, page) => @diary.pages[max(today - days_ago, 1) - 1] = page
    :collect(days_ago) => @collected_on = max(today - days_ago, 1)
    :take_out_collection => @collected_on = none
    :agree_rates(one, other) => @diary.rates = (one, other)
    :agree_allowances(free_weekends, work) => @diary = Diary {
      ..@diary,
      free_weekends,
      included: work,
    }
    :switch_borrowing => @diary.borrow_hours = not @diary.borrow_hours
  }
}

fn Office.on_record(self) -> Diary {
  pages = copy @diary.pages[..(@collected_on else @diary.pages.size)]
  Diary { ..@diary, pages, is_collected: @collected_on is not none }
}

// An invoice is its own correction 0. `amounts` has what the document adds to each day, in cents.
data Paper { invoice: Int, correction: Int, amounts: List<(Date, Int)> }

fn cents_in(node: json.Node) -> Int { node.decode<Money>().units }

fn paper_from(line: Str) -> Paper {
  document = json.parse(line)
  number = document.at("number").int()
  var amounts = List<(Date, Int)>()
  corrects = document.at("corrects").opt_int()
  if corrects is none {
    for period in document.at("periods").items() {
      for day in period.at("days").items() {
        amounts.push((day.at("date").decode<Date>(), cents_in(day.at("charge"))))
      }
    }
  } else {
    for day in document.at("days").items() {
      amounts.push((day.at("date").decode<Date>(), cents_in(day.at("change"))))
    }
  }

  expect cents_in(document.at("total")) == amounts.sum(((_, cents)) => cents)
  Paper {
    invoice: corrects else number,
    correction: if corrects is none { 0 } else { number },
    amounts,
  }
}

fn paid_on(papers: [Paper], date: Date) -> Int {
  papers.sum(paper => paper.amounts.sum(((day, cents)) => if day == date { cents } else { 0 }))
}

fn cost_on(lines: [Line], date: Date) -> Int {
  lines.sum(line => if line.date == date { line.cents } else { 0 })
}

// Returns the dates of each cycle that has ended, which all have once the machine is collected.
fn Office.ended_cycles(self) -> List<List<Date>> {
  june(1)
    .through(june(@diary.pages.size))
    .chunks(@diary.cycle_days)
    .map(dates => copy dates)
    .filter(dates => dates.size == @diary.cycle_days or @collected_on is not none)
}

fn modeled_papers(cycles: [List<Date>], lines: [Line], books: [Paper]) -> List<Paper> {
  var papers = List<Paper>()
  for at, dates in cycles {
    invoice = at + 1
    correction = books.count(paper => paper.invoice == invoice)
    amounts = if correction == 0 {
      lines.filter(line => line.invoice == invoice).map(line => (line.date, line.cents))
    } else {
      dates
        .map(date => (date, cost_on(lines, date) - paid_on(books, date)))
        .filter(((_, cents)) => cents != 0)
    }

    if not amounts.is_empty() { papers.push(Paper { invoice, correction, amounts }) }
  }

  papers
}

fn Office.run_billing(edit self, edit books: List<Paper>) {
  site = play(@on_record())
  lines = modeled_lines(@on_record(), site)
  today = june(@diary.pages.size)
  printed = due.documents(site.hire, today, @sent).map(document => document.line(site.hire))
  papers = printed.map(line => paper_from(line))
  expect papers == modeled_papers(@ended_cycles(), lines, books)
  books.append(papers)
  @sent.add(printed.join(""))

  // The documents add up to what each day costs, and nothing is sent twice.
  for at, dates in @ended_cycles() {
    own = books.filter(paper => paper.invoice == at + 1)
    for date in dates {
      expect paid_on(own, date) == cost_on(lines, date)
        and paid_on(books, date) == cost_on(lines, date)
    }
  }

  expect due.documents(site.hire, today, @sent) == []
}

// Each batch of changes is followed by a billing run.
fn expect_books_balance(diary: Diary, batches: [List<Change>]) {
  var office = Office { diary }, books = List<Paper>()
  if diary.is_collected { office.enter(:collect(0)) }
  office.run_billing(edit books)
  for changes in batches {
    for change in changes { office.enter(change) }
    office.run_billing(edit books)
  }
}

test "the builder's books balance, however late the entries come" (
  diary: Diary,
  batches: List<List<Change>>,
) {
  set_time_limit(120s)
  expect_books_balance(diary, batches)
}

// Generated changes seldom move one collection back and forth across the end of a cycle.
test "the books balance after any three changes around the end of a cycle" {
  set_time_limit(120s)
  page = Page { work: :light, limps: false, rain: false, events: [], reads: :unread }
  diary = Diary { ..daily_diary([page, page, page]), cycle_days: 2, is_collected: false }
  choices: List<Change> = [
    :next_day(page),
    :next_day(Page { ..page, work: :heavy, reads: :in_evening }),
    :rewrite(1, Page { ..page, work: :idle, rain: true }),
    :collect(0),
    :collect(1),
    :collect(2),
    :take_out_collection,
    :agree_rates(0, 160),
  ]
  expect_books_balance(diary, [[each(choices)], [each(choices)], [each(choices)]])
}

test "the books balance when a sent invoice needs hours from a cycle that's still running" {
  set_time_limit(120s)
  heavy = Page { work: :heavy, limps: false, rain: false, events: [], reads: :in_evening }
  diary = Diary {
    ..daily_diary([Page { ..heavy, work: :included }, heavy]),
    borrow_hours: true,
    cycle_days: 2,
    included: :included,
    is_collected: false,
  }

  choices: List<Change> = [
    :next_day(heavy),
    :next_day(Page { ..heavy, reads: :unread }),
    :next_day(Page { ..heavy, work: :light }),
    :collect(1),
    :switch_borrowing,
  ]
  expect_books_balance(diary, [[each(choices)], [each(choices)], [each(choices)]])
}
