// Cuts out the days around many swaps, and tests the rules with short windows on them.
part of judging

// Of the windows that a swap breaks or makes worse, the last day of the earliest and the first day
// of the latest. Another span has a day in all of them if it begins by the one and ends no sooner
// than the other.
internal data WorsenedBounds { earliest_end: Day, latest_start: Day }

const none_worsened: WorsenedBounds = WorsenedBounds { earliest_end: 1 << 30, latest_start: 0 }

internal inline fn WorsenedBounds.is_any(self) -> Bool {
  @earliest_end < none_worsened.earliest_end
}

// Whether the window that ends on that day could be one of them.
internal spec fn WorsenedBounds.has(self, rule: Rule, last: Int) -> Bool {
  @earliest_end <= last and @latest_start >= last - rule.window + 1
}

// Whether it has each short window that the swap worsens by its own days, of those that have any of
// these days.
internal spec fn WorsenedBounds.has_all(
  self,
  crew: Crew,
  rules: [Rule],
  candidate: Candidate,
  days: Stretch,
) -> Bool {
  every rule in rules {
    every last in days.from..rule.end_around(days, crew.days) {
      if rule.is_short() and not days.is_empty() and candidate.worsens_window(crew, rule, last) {
        @has(rule, last)
      }
    }
  }
}

spec fn are_real(
  worsened: [WorsenedBounds],
  crew: Crew,
  rules: [Rule],
  candidates: [Candidate],
) -> Bool {
  worsened.size == candidates.size and every at, each in worsened {
    each.latest_start >= 0 and (not each.is_any() or candidates[at].is_harmful(crew, rules))
  }
}

// Refuses the candidates that break or worsen a short window, and calls the others legal for now.
inline fn Judge.short_window_verdicts(
  self,
  candidates: [Candidate],
  untested: Untested,
  edit scratch: Scratch,
) -> List<Verdict> {
  spec is_ready = are_allowed(@crew, candidates)
    and (untested is :both_spans
      or every each in candidates { each.needs_only_second(@crew, @rules) })
  claim result.size == candidates.size
  claim if is_ready {
    every at, each in candidates {
      (result[at] is :breaks_a_rule and each.is_harmful(@crew, @rules))
        or (result[at] is :legal and each.keeps_short_windows(@crew, @rules))
    }
  }

  worsened = @worsened_short_windows(candidates, untested, edit scratch)
  prove every at, each in candidates {
    every rule in @rules {
      if is_ready and rule.is_short() and not worsened[at].is_any() {
        each.keeps_windows(@crew, rule)
      }
    }
  } by {
    keeps_short_rule(@crew, @rules, rule, each, worsened[at])
  }

  worsened.map(each => if each.is_any() { Verdict.breaks_a_rule } else { :legal })
}

// Returns the short windows that each candidate breaks or makes worse, going by each window's own
// days. A window that's worse only because a run grew before it is left to `refuse_longer_runs`.
internal simd fn Judge.worsened_short_windows(
  self,
  candidates: [Candidate],
  untested: Untested,
  edit scratch: Scratch,
) -> List<WorsenedBounds> {
  spec is_allowed = are_allowed(@crew, candidates)
  claim terminates
  claim result.size == candidates.size
  claim if is_allowed { are_real(result, @crew, @rules, candidates) }
  claim if is_allowed {
    every at, each in candidates {
      result[at].has_all(@crew, @rules, each, each.days.second)
        and (untested is :second_span or result[at].has_all(@crew, @rules, each, each.days.first))
    }
  }

  var worsened = List.filled(candidates.size, none_worsened), lead = -1, end = 0
  for rule in @rules {
    invariant -1 <= lead < 31 and 0 <= end <= @crew.days + 31

    if not rule.is_short() { continue }
    lead = max(lead, rule.window - 1)
    end = max(end, @crew.days + rule.overhang())
  }

  if lead < 0 { return worsened }

  var batch = Batch.new(), cutter = Cutter.new(untested, lead, end)
  while cutter.next < candidates.size {
    invariant if is_allowed {
      every at, each in candidates {
        every rule in @rules {
          every last: Day {
            if rule.is_short()
                and cutter.has_cut(at, each.days, last)
                and each.worsens_window(@crew, rule, last) {
              worsened[at].has(rule, last)
            }
          }
        }
      }
    }

    decreases cutter.left(candidates.size)

    spec before = cutter
    batch.count = 0
    for lane in 0..lanes {
      invariant cutter.is_for(untested, lead, end)
        and batch.is_ready(@crew, candidates)
        and batch.count == lane
      invariant if batch.count == 0 {
        cutter == before
      } else {
        cutter.left(candidates.size) < before.left(candidates.size)
      }

      invariant if is_allowed {
        every at, each in candidates {
          every last: Day {
            if cutter.has_cut(at, each.days, last) {
              before.has_cut(at, each.days, last) or batch.has_window(at, last, lead)
            }
          }
        }
      }

      owner = cutter.next
      if owner >= candidates.size { break }
      batch.add(lane, @crew, candidates, owner, cutter.cut(candidates[owner].days))
    }

    @test_batch(batch, candidates, proof_only(lead), edit scratch, edit worsened)
  }

  prove every at, each in candidates {
    if is_allowed {
      worsened[at].has_all(@crew, @rules, each, each.days.second)
        and (untested is :second_span or worsened[at].has_all(@crew, @rules, each, each.days.first))
    }
  } by {
    cuts_have_all(@crew, @rules, cutter, at, each, worsened[at])
  }

  worsened
}

// Where the next excerpt is. An excerpt begins `lead` days before its span, so that the windows
// that end in the span are whole. If they run past its end, more excerpts follow, each overlapping
// the last by as much.
type Cutter {
  untested: Untested,
  lead: Int,
  end: Int,
  next: Size,
  is_second: Bool,
  is_continued: Bool = false,
  start: Day = 0,
}

inline fn Cutter.new(untested: Untested, lead: Int, end: Int) -> Cutter {
  Cutter { untested, lead, end, next: 0, is_second: untested is :second_span }
}

spec fn Cutter.is_for(self, untested: Untested, lead: Int, end: Int) -> Bool {
  @untested == untested
    and @lead == lead
    and @end == end
    and 0 <= lead < 31
    and @start >= 0
    and (@is_second or untested is :both_spans)
}

// A number that every cut makes smaller.
spec fn Cutter.left(self, candidates: Int) -> Int {
  (2 * (candidates - @next) - Int(@is_second)) * (1 << 31)
    - if @is_continued { @start + 1 } else { 0 }
}

// Whether a window that ends on that day could have a day of the span, and needs judging.
spec fn Cutter.is_near(self, days: Stretch, last: Int) -> Bool {
  not days.is_empty() and max(days.from, 0) <= last < min(days.to + @lead, @end)
}

// Whether an excerpt has been cut for a candidate's windows that end on that day.
spec fn Cutter.has_cut(self, at: Int, days: SwapDays, last: Int) -> Bool {
  is_passed = @is_continued and last < @start + @lead
  (@untested is :both_spans
      and @is_near(days.first, last)
      and (at < @next or (at == @next and (@is_second or is_passed))))
    or (@is_near(days.second, last) and (at < @next or (at == @next and @is_second and is_passed)))
}

spec fn is_in_excerpt(start: Int, last: Int, lead: Int) -> Bool {
  start <= last < start + word_days and (start == 0 or last - start >= lead)
}

// Returns the first day of the next excerpt, given the days of its candidate, and moves past it.
inline fn Cutter.cut(edit self, swapped: SwapDays) -> Day {
  proved require @is_for(@untested, @lead, @end)
  spec before = old self
  claim @is_for(before.untested, before.lead, before.end)
    and result >= 0
    and @left(0) < before.left(0)
  claim every at: Size {
    every days: SwapDays {
      every last: Day {
        if (at != before.next or days == swapped) and @has_cut(at, days, last) {
          before.has_cut(at, days, last)
            or (at == before.next and is_in_excerpt(result, last, @lead))
        }
      }
    }
  }

  days = if @is_second { swapped.second } else { swapped.first }
  start = if @is_continued { @start } else { max(days.from - @lead, 0) }
  @is_continued = start + word_days < min(days.to + @lead, @end)
  if @is_continued {
    @start = start + word_days - @lead
  } else if @is_second or swapped.second.is_empty() {
    (@next, @is_second) = (@next + 1, @untested is :second_span)
  } else {
    @is_second = true
  }

  start
}

// Up to sixteen excerpts, each with its first day and its candidate's position.
type Batch {
  people: Gathered,
  partners: Gathered,
  swapped: SwapLanes,
  owners: Counts = [0; lanes],
  starts: LaneDays = [0; lanes],
  count: Size = 0,
}

inline fn Batch.new() -> Batch {
  Batch { people: Gathered.new(), partners: Gathered.new(), swapped: SwapLanes.new() }
}

spec fn Batch.is_ready(self, crew: Crew, candidates: [Candidate]) -> Bool {
  @count <= lanes and every lane in 0..@count {
    candidates.get(@owners[lane]) is some(each)
      and @starts[lane] >= 0
      and @swapped.days(lane) == each.days
      and @people.holds(lane, crew, each.person, @starts[lane])
      and @partners.holds(lane, crew, each.partner, @starts[lane])
  }
}

// Whether an excerpt has the whole of a candidate's windows that end on that day.
spec fn Batch.has_window(self, at: Int, last: Int, lead: Int) -> Bool {
  any lane in 0..min(@count, lanes) {
    @owners[lane] == at and is_in_excerpt(@starts[lane], last, lead)
  }
}

inline fn Batch.add(
  edit self,
  lane: Lane,
  crew: Crew,
  candidates: [Candidate],
  owner: Size,
  start: Day,
) {
  proved require @is_ready(crew, candidates) and lane == @count and start >= 0
  claim @is_ready(crew, candidates) and @count == old @count + 1
  claim @owners[lane] == owner and @starts[lane] == start
  claim every done in 0..lane {
    @owners[done] == (old @owners)[done] and @starts[done] == (old @starts)[done]
  }

  each = candidates[owner]
  @people.set(lane, crew, each.person, start)
  @partners.set(lane, crew, each.partner, start)
  @swapped.set(lane, each.days)
  @owners[lane] = owner
  @starts[lane] = start
  @count = lane + 1
}

spec fn pair_of(crew: Crew, candidate: Candidate, start: Int) -> Pair {
  Pair {
    person: switch_of(crew, candidate.sides()[0], start),
    partner: switch_of(crew, candidate.sides()[1], start),
  }
}

spec fn Batch.pairs(self, crew: Crew, candidates: [Candidate]) -> List<Pair> {
  opaque

  require @is_ready(crew, candidates)
  claim result.size == @count
  claim every lane, pair in result {
    pair == pair_of(crew, candidates[@owners[lane]], @starts[lane])
  }

  range_list(0, @count).map(lane => pair_of(crew, candidates[@owners[lane]], @starts[lane]))
}

// Adds the windows that are worsened in each excerpt to those of its candidate.
inline fn Judge.test_batch(
  self,
  batch: Batch,
  candidates: [Candidate],
  lead: ProofOnly<Int>,
  edit scratch: Scratch,
  edit worsened: [WorsenedBounds],
) {
  spec is_allowed = are_allowed(@crew, candidates)
  proved require batch.is_ready(@crew, candidates)
    and every rule in @rules { not rule.is_short() or rule.window - 1 <= lead }
  proved require not is_allowed or are_real(worsened, @crew, @rules, candidates)
  claim if is_allowed { are_real(worsened, @crew, @rules, candidates) }
  claim every at, each in worsened {
    each.earliest_end <= (old worsened)[at].earliest_end
      and each.latest_start >= (old worsened)[at].latest_start
  }

  claim if is_allowed {
    every at, each in candidates {
      every rule in @rules {
        every last: Day {
          if rule.is_short()
              and batch.has_window(at, last, lead)
              and each.worsens_window(@crew, rule, last) {
            worsened[at].has(rule, last)
          }
        }
      }
    }
  }

  excerpts = Excerpts {
    ours: batch.people.duties(@crew, batch.starts),
    theirs: batch.partners.duties(@crew, batch.starts),
    swapped: batch.swapped.masks_from(batch.starts),
  }

  spec pairs = if is_allowed { batch.pairs(@crew, candidates) } else { [] }
  prove every lane, pair in pairs { excerpts.shows(lane, pair) } by {
    excerpt_shows_pair(@crew, candidates[batch.owners[lane]], excerpts, lane, batch.starts[lane])
  }

  prove every lane, pair in pairs {
    every rule in @rules {
      every last: Int {
        pair.worsens_window(rule, last)
          == candidates[batch.owners[lane]].worsens_window(@crew, rule, last)
      }
    }
  }

  marks = excerpts.worsened(@rules, edit scratch.sums, proof_only(pairs))
  var left = marked_lanes(marks.last_days) & bits_between(0, batch.count)
  while left != 0 {
    invariant every lane in 0..64 {
      if has_bit(left, lane) { lane < batch.count and marks.last_days.words[lane] != 0 }
    }

    invariant if is_allowed { are_real(worsened, @crew, @rules, candidates) }

    invariant if is_allowed {
      every lane in 0..batch.count {
        has_bit(left, lane)
          or marks.last_days.words[lane] == 0
          or worsened[batch.owners[lane]].has_marks(marks, lane, batch.starts[lane])
      }
    }

    decreases left

    lane = Lane(left.trailing_zeros())
    prove marks.last_days.has(lane, marks.last_days.words[lane].trailing_zeros())

    worsened[batch.owners[lane]].add(marks, lane, batch.starts[lane])
    left &= left - 1
  }

  prove every lane, pair in pairs {
    every rule in @rules {
      every last: Day {
        if rule.is_short()
            and is_in_excerpt(batch.starts[lane], last, lead)
            and pair.worsens_window(rule, last) {
          worsened[batch.owners[lane]].has(rule, last)
        }
      }
    }
  } by {
    prove marks.are_complete(lane, pair, rule)
    prove marks.last_days.has(lane, last - batch.starts[lane])
  }
}

spec fn WorsenedBounds.has_marks(self, marks: WorsenedMarks, lane: Int, start: Int) -> Bool {
  every bit in 0..64 {
    (not marks.last_days.has(lane, bit) or @earliest_end <= start + bit)
      and (not marks.first_days.has(lane, bit) or @latest_start >= start + bit)
  }
}

// Adds the windows that are marked in a lane.
inline fn WorsenedBounds.add(edit self, marks: WorsenedMarks, lane: Lane, start: Day) {
  claim @has_marks(marks, lane, start)
    and @earliest_end <= old @earliest_end
    and @latest_start >= old @latest_start

  // A window that begins before its excerpt has no first day marked.
  firsts = marks.first_days.words[lane]
  @earliest_end = min(@earliest_end, start + marks.last_days.words[lane].trailing_zeros())
  @latest_start = max(@latest_start, if firsts == 0 { 0 } else { start + firsts.bit_width() - 1 })
}

proof fn excerpt_shows_pair(
  crew: Crew,
  candidate: Candidate,
  excerpts: Excerpts,
  lane: Int,
  start: Int,
) {
  require crew.can_swap(candidate.person, candidate.partner, candidate.days),
    -(1 << 30) <= start <= 1 << 30
  require excerpts.ours.shows(lane, crew.history(candidate.person), start),
    excerpts.theirs.shows(lane, crew.history(candidate.partner), start)
  require every bit in 0..64 {
    excerpts.swapped.has(lane, bit) == candidate.days.has(start + bit)
  }

  claim excerpts.shows(lane, pair_of(crew, candidate, start))
}

proof fn cuts_have_all(
  crew: Crew,
  rules: [Rule],
  cutter: Cutter,
  at: Int,
  candidate: Candidate,
  worsened: WorsenedBounds,
) {
  require at < cutter.next,
    crew.can_swap(candidate.person, candidate.partner, candidate.days),
    cutter.end <= 1 << 30
  require every rule in rules {
    not rule.is_short()
      or (rule.window - 1 <= cutter.lead and crew.days + rule.overhang() <= cutter.end)
  }

  require every rule in rules {
    every last: Day {
      if rule.is_short()
          and cutter.has_cut(at, candidate.days, last)
          and candidate.worsens_window(crew, rule, last) {
        worsened.has(rule, last)
      }
    }
  }

  claim worsened.has_all(crew, rules, candidate, candidate.days.second)
  claim cutter.untested is :second_span
    or worsened.has_all(crew, rules, candidate, candidate.days.first)
}
