// Bills a hire after each entry that the yard makes, and checks that a final invoice never changes.
// A diary is only billed between days, so it can't show what a later entry on the same day does.
import ./billing { Invoice }
import ./diary { Plate, ShortCount, Work }
import ./record { Hire, Hours, Machine }
import ./samples { broke, called_off, collected, enter_swap, evening, june, morning, open_hire }

// An evening reading ends its day's work, though the machine may still be collected afterward.
type Step =
  | next_day
  | work(Work)
  | read_morning
  | read_evening
  | rain
  | breaks
  | repair(Plate)  // The machine may have gone back to the yard.
  | swap(Plate)
  | call
  | collect
  | collect_after_reading

data OpenRecord {
  hire: Hire,
  today: Int = 1,
  machine: Machine = "a",
  meter: Hours = 0,
  was_just_read: Bool = false,  // The last entry, and the last bill, were yesterday evening's.
}

fn OpenRecord.enter(edit self, step: Step) {
  match step {
    :next_day => {}
    :work(work) => @meter += Hours.units(work.tenths)
    :read_morning => @hire.readings.push(morning(@today, @meter, @machine))
    :read_evening => @hire.readings.push(evening(@today, @meter, @machine))
    :rain => @hire.rain_days.push(june(@today))
    :breaks => @hire.breakdowns.push(broke(@today, machine: @machine))
    :repair(plate) => for edit report in @hire.breakdowns {
      if report.machine == plate.name and report.repaired is none { report.repaired = june(@today) }
    }
    :swap(plate) => {
      @meter = enter_swap(edit @hire, @today, @machine, @meter, plate.name)
      @machine = plate.name
    }
    :call => if @hire.return_call is none { @hire.return_call = called_off(@today, "08:00") }
    :collect => if @hire.collection is none { @hire.collection = collected(@today, @meter) }
    :collect_after_reading => if @was_just_read and @hire.collection is none {
      @hire.collection = collected(@today - 1, @meter)
    }
  }

  @was_just_read = step is :read_evening
}

fn expect_finals_survive_entries(steps: [Step], cycle_days: Int, borrow_hours: Bool) {
  var so_far = OpenRecord { hire: open_hire() }, finals = List<Invoice>()
  so_far.hire.delivery.machine = so_far.machine
  so_far.hire.terms.cycle_days = cycle_days
  so_far.hire.terms.borrow_hours = borrow_hours
  for step in steps {
    // An entry that's refused is dropped, so that the record can keep growing.
    var tried = copy so_far
    tried.enter(step)
    invoices = billing.bill(tried.hire, june(tried.today)) catch _ { continue }
    expect invoices.first_items(finals.size) == finals
    finals = invoices.filter(invoice => invoice.status is :final)
    so_far = tried
    if step is :next_day | :read_evening | :collect { so_far.today += 1 }
  }
}

test "no later entry changes a final invoice" (steps: List<Step>, cycle_days: ShortCount) {
  for borrow_hours in [false, true] {
    expect_finals_survive_entries(steps, cycle_days, borrow_hours)
  }
}

test "no three entries on the day after a cycle change a final invoice" {
  set_time_limit(120s)
  borrow_hours = each(false, true)
  choices: List<Step> = [
    :read_morning,
    :read_evening,
    :rain,
    :breaks,
    :repair(:a),
    :swap(:a),
    :swap(:b),
    :call,
    :collect,
    :collect_after_reading,
  ]
  openings: List<List<Step>> = [
    [:work(:heavy), :next_day],
    [:work(:heavy), :breaks, :next_day],
    [:read_evening, :work(:light)],
    [:work(:heavy), :read_evening, :work(:light)],
  ]
  for opening in openings {
    for first in choices {
      for second in choices {
        for third in choices {
          expect_finals_survive_entries(
            opening + [first, second, third],
            cycle_days: 1,
            borrow_hours,
          )
        }
      }
    }
  }
}

test "no four steps after a same-day return that follows a free day change a final invoice" {
  set_time_limit(120s)
  choices: List<Step> = [
    :next_day,
    :work(:nonstop),
    :read_morning,
    :read_evening,
    :rain,
    :breaks,
    :swap(:a),
    :swap(:b),
    :collect,
  ]
  opening: List<Step> = [:rain, :next_day, :work(:heavy), :swap(each(Plate.a, :b)), :swap(:a)]
  for first in choices {
    for second in choices {
      for third in choices {
        for fourth in choices {
          steps = opening + [first, second, third, fourth, :read_evening]
          expect_finals_survive_entries(steps, cycle_days: 1, borrow_hours: false)
        }
      }
    }
  }
}
