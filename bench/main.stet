// Times a check and two searches on a made-up crew, and compares some of the verdicts with those
// that the swaps get alone. Its arguments are the numbers of people and days.
import crewrest { Span, Swap }
import random { Rng }
import ./made_up {
  CrewSize, date, made_up_roster, rest_rules, size_from_args, time_it, time_swaps, time_trades,
  verdicts_agree,
}

// Returns a swap of one to three days in the roster's last quarter.
fn random_swap(edit rng: Rng, people: Int, days: Int) -> Swap {
  person = rng.below(people)
  first = rng.between(days - 90, days - 3)
  Swap {
    person: "person {person}",
    partner: "person {(person + rng.between(1, people - 1)) % people}",
    days: Span { first: date(first), last: date(first + rng.below(3)) },
  }
}

fn main() -> u8 {
  CrewSize { people, days } = size_from_args("bench") else return 2
  var rng = random.new(1)
  roster = made_up_roster(edit rng, people, days)
  rules = rest_rules()
  time_it("check", () => "{roster.check(rules).violations.size} violations")
  time_trades(roster, rules)

  swaps = List.filled_by(10_000, _ => random_swap(edit rng, people, days))
  time_swaps("swaps", roster, rules, swaps)
  if verdicts_agree(roster, rules, swaps) { 0 } else { 1 }
}
