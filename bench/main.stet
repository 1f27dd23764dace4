// Times a check and two searches on a made-up crew, and compares some of the verdicts with those
// that the swaps get alone. Its arguments are the numbers of people and days.
import crewrest { Span, Swap }
import random { Rng }
import ./made_up { date, first_shift, made_up_roster, rest_rules, time_it }

// Returns a swap of one to three days in the roster's last quarter.
fn random_swap(edit rng: Rng, people: Int, days: Int) -> Swap {
  person = rng.below(people)
  first = rng.between(days - 90, days - 3)
  Swap {
    person: "person {person}",
    partner: "person {(person + rng.between(1, people - 1)) % people}",
    days: Span { first: date(first), last: date(first + rng.below(3)) },
  }
}

fn main() -> u8 {
  numbers = Env.args().map(arg => arg.to_int() else 0)
  [people, days] = numbers else return usage()
  if people < 2 or days < 120 { return usage() }

  var rng = random.new(1)
  roster = made_up_roster(edit rng, people, days)
  rules = rest_rules()
  time_it("check", () => "{roster.check(rules).violations.size} violations")

  quarter = Span { first: date(days - 90), last: date(days - 1) }
  time_it("trades", () => {
    found =
      roster.find_trades(rules, "person 1", first_shift(roster, "person 1", days - 60), quarter)
    "{found.legal.size} legal of {found.legal.size + found.unchecked.size + found.refused}"
  })

  swaps = List.filled_by(10_000, _ => random_swap(edit rng, people, days))
  time_it("swaps", () => {
    "{roster.judge_swaps(rules, swaps).count(verdict => verdict is :legal)} legal of {swaps.size}"
  })

  for at, verdict in roster.judge_swaps(rules, swaps)[..500] {
    if (verdict is :legal) != roster.check_swap(rules, swaps[at]).is_clean() {
      Log.line("the verdicts differ when {swaps[at]}")
      return 1
    }
  }

  0
}

fn usage() -> u8 {
  Log.line("usage: bench PEOPLE DAYS, with at least 2 people and 120 days")
  2
}
