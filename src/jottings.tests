// Bills records of generated entries. Unlike a diary's, these may contradict each other.
import ./diary { AOrB }
import ./record { Hire, Meter }
import ./samples {
  billed_days, broke, called_off, collected, evening, june, morning, open_hire, swapped,
}

type NearDay = Int where 0 <= it <= 9

type Jotting =
  | read_morning(NearDay, AOrB, Meter)
  | read_evening(NearDay, AOrB, Meter)
  | rain(NearDay)
  | breakdown(NearDay, AOrB, NearDay?)
  | swap(NearDay, AOrB, Meter, AOrB, Meter)
  | call(NearDay)
  | collect(NearDay, Meter)

fn Hire.jot(edit self, jotting: Jotting) {
  match jotting {
    :read_morning(day, plate, meter) => @readings.push(morning(day, meter, plate.name))
    :read_evening(day, plate, meter) => @readings.push(evening(day, meter, plate.name))
    :rain(day) => @rain_days.push(june(day))
    :breakdown(day, plate, wait) =>
      @breakdowns.push(broke(day, wait.map(days => day + days), plate.name))
    :swap(day, from, out, to, back) => @swaps.push(swapped(day, from.name, out, to.name, back))
    :call(day) => @return_call = called_off(day, "08:00")
    :collect(day, meter) => @collection = collected(day, meter)
  }
}

test "any record is either refused or billed with each day once" (jottings: List<Jotting>) {
  var hire = open_hire()
  hire.delivery.machine = "a"
  for jotting in jottings {
    // An entry that's refused is dropped, so that the record can keep growing.
    var tried = copy hire
    tried.jot(jotting)
    days = billed_days(tried, as_of: 8) catch _ { continue }
    expect days.map(day => day.date) == june(1).through(tried.collection?.date else june(8))
    hire = tried
  }
}
