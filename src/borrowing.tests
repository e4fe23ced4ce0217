// Returns what each period borrows from the one before it, and from the one after.
fn borrowed(balances: [Hours]) -> List<(Hours, Hours)> {
  loans(balances).map(loan => (loan.from_before, loan.from_after))
}

test "a period borrows just what it's over by, from the one before and then the one after" {
  expect borrowed([5, -3, 5]) == [(0, 0), (3, 0), (0, 0)]
  expect borrowed([1, -3, 5]) == [(0, 0), (1, 2), (0, 0)]
  expect borrowed([-1, 5]) == [(0, 1), (0, 0)]
}

test "it borrows nothing if its neighbors can't cover it all, and their hours stay spare" {
  expect borrowed([1, -3.1, 2]) == [(0, 0), (0, 0), (0, 0)]
  expect borrowed([-5, 4, -4]) == [(0, 0), (0, 0), (4, 0)]
}

test "periods borrow in date order, and an hour is lent once" {
  expect borrowed([-2, 4, -2]) == [(0, 2), (0, 0), (2, 0)]
  expect borrowed([-2, 4, -2.1]) == [(0, 2), (0, 0), (0, 0)]
  expect borrowed([-2, 4, -2.1, 1]) == [(0, 2), (0, 0), (2, 0.1), (0, 0)]
}

test "only a neighbor lends, and one that's over takes nothing from the other's hours" {
  expect borrowed([9, 0, -1, 0, 9]) == [(0, 0), (0, 0), (0, 0), (0, 0), (0, 0)]
  expect borrowed([-9, -1, 1]) == [(0, 0), (0, 1), (0, 0)]
  expect borrowed([-1]) == [(0, 0)]
  expect borrowed([]) == []
}
