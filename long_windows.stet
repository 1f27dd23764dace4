// Works out what each person has to spare under the rules with long windows, so that only the swaps
// that might use it up are scanned for those rules.
part of judging

// What people can take without a closer look at the long windows. For each rule in order, `weights`
// has what each person could gain on the days that may change, and be sure to keep it, or none if
// the rule is short. No swap of up to a person's `days` can gain more than that.
data Headroom { weights: List<List<Int>?>, days: List<Int> }

// Roughly what scanning one candidate costs, in windows of one person's days. It has two sides, and
// each reads about three windows, which are slower to gather than a group's. Only speed depends on
// this.
const windows_per_candidate = 8

// Whether scanning the whole crew once costs less than scanning that many candidates.
fn is_headroom_worthwhile(crew: Crew, rules: [Rule], changed: Stretch, candidates: Int) -> Bool {
  var per_person = 0, per_candidate = 0
  for rule in rules {
    if rule.is_short() { continue }
    per_person += rule.ends_around(changed, crew.days).size() + rule.window
    per_candidate += windows_per_candidate * rule.window
  }

  i128(crew.size) * per_person < i128(candidates) * per_candidate
}

// Whether each person could gain that much in every window that has a changed day.
spec fn is_room(room: [Int], crew: Crew, rule: Rule, changed: Stretch) -> Bool {
  every person in 0..crew.size {
    rule.can_take(
      crew.history(person),
      room.get(person) else 0,
      changed.from,
      rule.end_around(changed, crew.days),
    )
  }
}

spec fn Headroom.is_safe(self, crew: Crew, rules: [Rule], changed: Stretch) -> Bool {
  @weights.size == rules.size and every at, rule in rules {
    if @weights[at] is some(room) {
      is_room(room, crew, rule, changed) and every person in 0..crew.size {
        (@days.get(person) else 0) * rule.heaviest() <= (room.get(person) else 0)
      }
    } else {
      rule.is_short()
    }
  }
}

simd fn Headroom.of(crew: Crew, rules: [Rule], changed: Stretch) -> Headroom {
  claim result.is_safe(crew, rules, changed)

  var weights = List<List<Int>?>(), days = List.filled(crew.size, Int.max_value())
  var scan = Scan.new()
  for done, rule in rules {
    invariant days.size == crew.size
      and Headroom { weights, days }.is_safe(crew, rules[..done], changed)

    if rule.is_short() {
      weights.push(none)
      continue
    }

    ends = rule.ends_around(changed, crew.days)
    var room = List<Int>()
    room.reserve(crew.group_count() * lanes)
    for group in 0..crew.group_count() {
      invariant room.size == group * lanes and every person, spare in room {
        rule.can_take(crew.history(person), spare, ends.from, ends.to)
      }

      room.extend(
        scan.headroom(
          rule,
          ends,
          day => crew.duties_from(group, day),
          proof_only(crew.readings(group)),
        )
      )
    }

    heaviest = rule.heaviest()
    spec before = days
    for person, edit safe in days {
      invariant every other, each in days {
        each <= before[other] and (other >= person or each * heaviest <= room[other])
      }

      safe = min(safe, if heaviest == 1 { room[person] } else { room[person] / heaviest })
    }

    weights.push(room)
  }

  Headroom { weights, days }
}

// Refuses those of the candidates at some positions that break or worsen a long window.
fn Judge.refuse_by_long_windows(
  self,
  candidates: [Candidate],
  positions: [Size],
  edit scan: Scan,
  edit verdicts: [Verdict],
) {
  spec is_ready = @is_ready_for(candidates) and verdicts.size == candidates.size
  claim if is_ready { @only_refuses(old verdicts, verdicts, candidates) }
  claim if is_ready {
    every at in positions {
      every rule in @rules {
        rule.is_short() or is_settled(verdicts, @crew, rule, candidates, at)
      }
    }
  }

  if @rules.all(rule => rule.is_short()) { return }
  to_scan = pick(positions, at => not @fits_headroom(candidates[at]))
  prove every at in positions {
    every rule in @rules {
      if is_ready and not to_scan.has(at) and not rule.is_short() {
        candidates.get(at) is some(each) and each.keeps(@crew, rule)
      }
    }
  }

  for number, rule in @rules {
    invariant if is_ready {
      every at in to_scan {
        every each in @rules[..number] {
          each.is_short() or is_settled(verdicts, @crew, each, candidates, at)
        }
      }
    }

    if rule.is_short() { continue }
    @refuse_by_scan(rule, @room_under(number), candidates, to_scan, edit scan, edit verdicts)
  }
}

// Whether the swap has too few days to break a long window of either person's.
inline fn Judge.fits_headroom(self, swap: Candidate) -> Bool {
  spec is_ready =
    @crew.can_swap(swap.person, swap.partner, swap.days) and swap.days.is_within(@changed)
  claim every number, rule in @rules {
    if is_ready and result and not rule.is_short() { swap.keeps(@crew, rule) }
  } by {
    side_within_headroom_keeps(self, number, swap.sides()[0])
    side_within_headroom_keeps(self, number, swap.sides()[1])
  }

  headroom = @headroom else return false
  safe = min(headroom.days[swap.person], headroom.days[swap.partner])
  swap.days.first.size() + swap.days.second.size() <= safe
}

// Returns what each person could gain under the rule with that number, if that was worked out.
inline fn Judge.room_under(self, number: Size) -> [Int]? {
  proved require number < @rules.size
  claim if result is some(room) { is_room(room, @crew, @rules[number], @changed) }

  headroom = try @headroom
  room = try headroom.weights[number]
  room[..]
}
