// Returns what each period borrows from the one before it, and from the one after.
fn borrowed(balances: [Hours], waiting: Int? = none) -> List<(Hours, Hours)> {
  waits = List.filled_by(balances.size, at => waiting == at)
  loans(balances, waits).map(loan => (loan.from_before, loan.from_after))
}

test "a period borrows just what it's over by, from the one before and then the one after" {
  expect borrowed([5, -3, 5]) == [(0, 0), (3, 0), (0, 0)]
  expect borrowed([1, -3, 5]) == [(0, 0), (1, 2), (0, 0)]
  expect borrowed([-1, 5]) == [(0, 1), (0, 0)]
}

test "a period borrows nothing if its neighbors can't cover it all, and their hours stay spare" {
  expect borrowed([1, -3.1, 2]) == [(0, 0), (0, 0), (0, 0)]
  expect borrowed([-5, 4, -4]) == [(0, 0), (0, 0), (4, 0)]
}

test "periods borrow in date order, and an hour is lent once" {
  expect borrowed([-2, 4, -2]) == [(0, 2), (0, 0), (2, 0)]
  expect borrowed([-2, 4, -2.1]) == [(0, 2), (0, 0), (0, 0)]
  expect borrowed([-2, 4, -2.1, 1]) == [(0, 2), (0, 0), (2, 0.1), (0, 0)]
}

test "only a neighbor lends, and one that's over takes nothing from the other's hours" {
  expect borrowed([9, 0, -1, 0, 9]) == [(0, 0), (0, 0), (0, 0), (0, 0), (0, 0)]
  expect borrowed([-9, -1, 1]) == [(0, 0), (0, 1), (0, 0)]
  expect borrowed([-1]) == [(0, 0)]
  expect borrowed([]) == []
}

test "a period that waits for the next borrows only if the one before covers it all" {
  expect borrowed([3, -3, 5], waiting: 1) == [(0, 0), (3, 0), (0, 0)]
  expect borrowed([1, -3, 5, -5], waiting: 1) == [(0, 0), (0, 0), (0, 0), (5, 0)]
}
