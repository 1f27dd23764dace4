test "each duty is found by its symbol" {
  duty = each(Duty.all)
  expect Duty.from_symbol(duty.symbol) == duty
  expect Duty.from_symbol('x') is none
}

test "a set has just the duties that it was made of" (duties: List<Duty>) {
  set = DutySet.of(duties)
  expect Duty.all.all(duty => set.has(duty) == duties.has(duty))
}
