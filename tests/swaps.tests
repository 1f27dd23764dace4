import crewrest { Swap }
import ./calendar { days, roster_of }

fn ann_and_bo(first: Int, last: Int) -> Swap {
  Swap { person: "Ann", partner: "Bo", days: days(first, last) }
}

test "a trade exchanges both of its spans" {
  var roster = roster_of([("Ann", "NN..d"), ("Bo", "..dnd")])
  trade = Swap { ..ann_and_bo(0, 1), in_return: days(3, 3) }
  roster.apply(trade)
  expect ["Ann", "Bo"].map(name => roster.pattern(name, roster.span)) == ["...nd", "NNd.d"]
  expect "{trade}" == "Ann and Bo swap 2027-01-01 to 2027-01-02 and 2027-01-04"
}

test "a swap needs two people whose days are known" {
  var roster = roster_of([("Ann", "ddd"), ("Bo", "?nn")])
  expect roster.apply(ann_and_bo(0, 1)) fails :before_history("Bo", _)
  expect roster.apply(Swap { ..ann_and_bo(1, 1), in_return: days(0, 0) }) fails :before_history(
    "Bo",
    _,
  )
  expect roster.apply(ann_and_bo(2, 3)) fails :outside_roster(_)
  expect roster.apply(Swap { ..ann_and_bo(1, 1), partner: "Ann" }) fails :swap_with_self("Ann")
  expect roster.apply(Swap { ..ann_and_bo(1, 1), partner: "Cy" }) fails :unknown_person("Cy")
  expect roster.pattern("Ann", roster.span) == "ddd"
}
