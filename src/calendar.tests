import ./samples { billed_days, called_off, charges, collected, june, open_hire }

test "weekends are free only if the terms say so" {
  var hire = open_hire()
  expect charges(hire, as_of: 8) == "$$$$$..$"
  hire.terms.free_weekends = false
  expect charges(hire, as_of: 8) == "$$$$$$$$"
}

test "rain days are free, in whatever order and however often they're reported" {
  hire = Hire { ..open_hire(), rain_days: [june(4), june(2), june(4), june(6)] }
  expect charges(hire, as_of: 8) == "$.$.$..$"
  expect billed_days(hire, as_of: 8)[5].waiver == :weekend
}

test "charges stop at the return call, and not at the collection" {
  hire = Hire { ..open_hire(), collection: collected(5) }
  expect charges(Hire { ..hire, return_call: called_off(3, "09:00") }, as_of: 9) == "$$..."
  expect charges(Hire { ..hire, return_call: called_off(3, "09:01") }, as_of: 9) == "$$$.."
}
