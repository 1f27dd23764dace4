// Checks a small crew's roster, explains a refusal, finds legal swaps, and approves some requests.
import crewrest { Roster, Rule, Span, Swap, day_shifts, nights, offshore, onshore, work }
import time { Date }

fn march(day: Int) -> Date { Date.of(2027, 3, day) else panic("March has that day") }

// These numbers are only examples. Take yours from your own agreement.
fn rest_rules() -> List<Rule> {
  hours = [
    (offshore, 12h),
    (day_shifts.intersection(onshore), 8h),
    (nights.intersection(onshore), 10h),
  ]
  [
    Rule.max_run("14 days offshore at most", offshore, limit: 14),
    Rule.max_days("7 nights in 14 days", nights, limit: 7, window: 14),
    Rule.max_time("200 hours in 28 days", hours, limit: 200h, window: 28),
    Rule.min_break("2 days off in 21", work, length: 2, window: 21),
    Rule.rest_after("leave after a trip", offshore, run: 7, free_of: work, days: 5),
    Rule.min_gap("no day shift after a night", nights, free_of: day_shifts, days: 1),
  ]
}

// A d is a day shift, an n is a night and a dot is rest. Capitals are offshore.
fn crew_roster() -> Roster {
  february = Date { year: 2027, month: 2, day: 1 }
  var roster = Roster.new(Span { first: february, last: march(28) })
  for (name, worked, planned) in [
    ("Astrid", "DDDDDDDNNNNNNN..............", "DDDDDDDDNNNNNNN............."),
    ("Callum", "ddddd..ddddd..ddddd..ddddd..", "ddddd..nnnn...ddddd..ddddd.."),
    ("Ingrid", "nnnn...ddddd..nnnn...ddddd..", "nnnn...dddd...nnnn....dddd.."),
    ("Morag", "..ddddd..ddddd..ddddd..ddddd", "..ddddd..d......ddddd..ddddd"),
  ] {
    roster.add(name)
    roster.write(name, february, worked + planned)
  }

  // Nobody knows what Piet worked before he joined.
  roster.add("Piet", known_from: march(8))
  roster.write("Piet", march(8), "ddd....ddddd..ddddd..")
  roster
}

fn main() {
  rules = rest_rules()
  var roster = crew_roster()

  Console.print("March's roster:")
  for line in roster.check(rules, since: march(1)).lines() { Console.print("  {line}") }

  Console.print("Can Callum and Ingrid swap shifts on the 9th?")
  asked = Swap { person: "Callum", partner: "Ingrid", days: Span.day(march(9)) }
  for violation in roster.check_swap(rules, asked).violations { Console.print("  No: {violation}") }

  Console.print("Who can take Callum's night on the 11th?")
  found = roster.find_swaps(rules, "Callum", Span.day(march(11)))
  for swap in found.legal { Console.print("  {swap}") }
  for swap in found.unchecked { Console.print("  {swap} (unchecked)") }

  Console.print("Who can take his shift on the 15th, for one of theirs that week?")
  week = Span { first: march(15), last: march(21) }
  trades = roster.find_trades(rules, "Callum", Span.day(march(15)), within: week)
  for trade in trades.legal { Console.print("  {trade}") }

  if trades.legal.first() is some(trade) { roster.apply(trade) }
  Console.print("Callum's week is now {roster.pattern("Callum", week)}")

  Console.print("Can Morag still take the 11th, if that night needs a medic and she has leave?")
  roster.give_skill("Callum", "medic", roster.span)
  roster.add_need("night medic", "medic", nights, minimum: 1, days: Span.day(march(11)))
  roster.fix("Morag", Span { first: march(11), last: march(14) })
  cover = Swap { person: "Callum", partner: "Morag", days: Span.day(march(11)) }
  for line in roster.check_swap(rules, cover).lines() { Console.print("  No: {line}") }

  Console.print("This morning's requests:")
  weekend = Swap { person: "Morag", partner: "Ingrid", days: Span.day(march(28)) }
  requests = [cover, weekend, Swap { ..weekend, person: "Ingrid", partner: "Morag" }]
  for answer in roster.approve_swaps(rules, requests) { Console.print("  {answer}") }
}
