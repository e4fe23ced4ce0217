// Lays a hire out as a list of days.
import time { Date }
import ./record { Hire, Machine }

pub data Day { date: Date, machine: Machine }

// Lists each day from the delivery to `last`.
pub fn days_of(hire: Hire, last: Date) -> List<Day> {
  hire.delivery.date.through(last).map(date => Day { date, machine: hire.delivery.machine })
}
