import ./calendar { date, days, roster_of }

test "a skill is held on just the days that it was given for and not withdrawn" {
  var roster = roster_of([("Ann", ".".repeat(200)), ("Bo", "??."), ("Cy", ".")])
  expect not roster.has_skill("Bo", "medic", date(0))
  roster.give_skill("Bo", "medic", days(-400, 130))
  roster.give_skill("Bo", "medic", days(199, 900))
  roster.withdraw_skill("Bo", "medic", days(63, 128))
  roster.withdraw_skill("Bo", "rigger", roster.span)
  roster.give_skill("Ann", "medic", each(days(-9, -1), days(200, 209)))
  for day in 0..200 {
    expect roster.has_skill("Bo", "medic", date(day)) == (day is 0..=62 | 129 | 130 | 199)
    expect not roster.has_skill("Bo", "rigger", date(day))
    expect not ["Ann", "Cy"].any(name => roster.has_skill(name, "medic", date(day)))
  }
}

test "skills are only for people on the roster, and can only be asked about on its days" {
  var roster = roster_of([("Ann", "...")])
  expect roster.give_skill("Zed", "medic", roster.span) fails :unknown_person("Zed")
  expect roster.withdraw_skill("Zed", "medic", days(7, 9)) fails :unknown_person("Zed")
  expect roster.has_skill("Zed", "medic", date(0)) fails :unknown_person("Zed")
  expect roster.has_skill("Ann", "medic", date(each(-1, 3))) fails :outside_roster(_)
}
