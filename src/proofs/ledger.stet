// Lemmas for the claims in ledger.stet.
part of ledger

proof fn only_charge(charges: [(Date, Rate)], date: Date) {
  require charges.count(pair => pair.0 == date) <= 1

  spec total = charges.sum(pair => if pair.0 == date { pair.1.units } else { 0 })
  claim every pair in charges {
    if pair.0 == date { total == pair.1.units }
  }

  claim if every pair in charges { pair.0 != date } { total == 0 }

  if charges.size > 0 { only_charge(charges[..charges.size - 1], date) }
}
