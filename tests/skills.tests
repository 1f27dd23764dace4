import crewrest { Roster, Span, UnknownSkill, nights }
import time { Date }
import ./helpers { date, days, expect_swap, roster_of, swap_of }

test "a skill is held on just the days that it was given for and not withdrawn" {
  var roster = roster_of([("Ann", ".".repeat(200)), ("Bo", "??."), ("Cy", ".")])
  expect not roster.has_skill("Bo", "medic", date(0))
  roster.give_skill("Bo", "medic", days(-400, 130))
  roster.give_skill("Bo", "medic", days(199, 900))
  roster.withdraw_skill("Bo", "medic", days(63, 128))
  expect roster.withdraw_skill("Bo", "rigger", roster.span) fails UnknownSkill { .. }
  roster.give_skill("Ann", "medic", each(days(-9, -1), days(200, 209)))
  for day in 0..200 {
    expect roster.has_skill("Bo", "medic", date(day)) == (day is 0..=62 | 129 | 130 | 199)
    expect not roster.has_skill("Bo", "rigger", date(day))
    expect not ["Ann", "Cy"].any(name => roster.has_skill(name, "medic", date(day)))
  }
}

test "skills are only for people on the roster, and can only be asked about on its days" {
  var roster = roster_of([("Ann", "...")])
  expect roster.give_skill("Zed", "medic", roster.span) fails :unknown_person("Zed")
  expect roster.withdraw_skill("Zed", "medic", days(7, 9)) fails :unknown_person("Zed")
  expect roster.has_skill("Zed", "medic", date(0)) fails :unknown_person("Zed")
  expect roster.has_skill("Ann", "medic", date(each(-1, 3))) fails :outside_roster(_)
}

fn two_medics() -> Roster {
  var roster = roster_of([("Ann", "NN"), ("Bo", "..")])
  for name in roster.names() { roster.give_skill(name, "medic", roster.span) }
  roster.add_need("night medic", "medic", nights, minimum: 1)
  roster
}

test "withdrawing a skill that nobody was ever given is refused, and changes nothing" {
  var roster = two_medics()
  for _ in 0..2 {
    expect roster.withdraw_skill("Bo", "Medic", roster.span) fails UnknownSkill { skill: "Medic" }
  }

  expect roster.has_skill("Bo", "medic", date(each(0, 1)))
  expect roster.withdraw_skill("Zed", "Medic", roster.span) fails :unknown_person("Zed")
}

expect "{UnknownSkill { skill: "Medic" }}"
  == `nobody on the roster was ever given the skill "Medic"`

test "a skill can be withdrawn again, or if it was only given outside the roster" {
  var roster = two_medics()
  for _ in 0..2 { roster.withdraw_skill("Bo", "medic", roster.span) }
  expect_swap(roster, swap_of("Ann", "Bo", 0, 1), :breaks_a_rule, [
    `"night medic" is short on 2027-03-01 to 2027-03-02, with 0`,
  ])

  for _ in 0..2 { roster.withdraw_skill("Ann", "medic", roster.span) }
  last_march = Span { first: Date { ..date(0), year: 2026 }, last: Date { ..date(30), year: 2026 } }

  roster.give_skill("Ann", "crane", last_march)
  roster.withdraw_skill("Bo", "crane", roster.span)
}
