// Keeps a need's counts while swaps are made, so that the crew isn't counted again for each one.
part of needs

// A need's tallies in the words from `first` on.
internal type Tallies { first: Size, words: List<Tally> }

internal spec fn Tallies.are_right(self, need: Need, crew: Crew, holders: CrewDays) -> Bool {
  opaque
  every at, tally in @words {
    tally.is_of(need, crew, holders, crew.size, (@first + at) * word_days)
  }
}

internal fn Tallies.of(need: Need, crew: Crew, holders: CrewDays, days: Stretch) -> Tallies {
  proved require days.to <= crew.days
  claim result.are_right(need, crew, holders)

  first = days.first_word()
  var words = List<Tally>()
  for at in first..days.end_word() { words.push(need.tally(crew, holders, at)) }

  Tallies { first, words }
}

inline fn Tallies.word(self, at: Size) -> read Tally { @words[at - @first] }

// Brings the counts up to date with a swap that has just been made.
internal fn Tallies.follow(
  edit self,
  need: Need,
  crew: Crew,
  holders: CrewDays,
  swap: Candidate,
  before: ProofOnly<Crew>,
) {
  proved require @are_right(need, before, holders) and swap.turns(before, crew)
  claim @are_right(need, crew, holders)

  prove every day: Int {
    need.is_recounted(before, crew, holders, swap, crew.size, day)
  } by {
    swap_recounts(need, before, crew, holders, swap, crew.size, day)
  }

  days = swap.days.hull()
  for at in days.first_word()..days.end_word() {
    invariant every place, tally in @words {
      tally.is_of(
        need,
        if @first + place < at { crew } else { before },
        holders,
        crew.size,
        (@first + place) * word_days,
      )
    }

    @words[at - @first].follow(need, crew, holders, swap, at)
  }
}

fn Tally.follow(edit self, need: Need, crew: Crew, holders: CrewDays, swap: Candidate, at: Size) {
  proved require crew.can_swap(swap.person, swap.partner, swap.days) and at * word_days < crew.days
  claim @unknown == old @unknown
  claim every bit in 0..64 {
    [ours, theirs] = swap.sides()
    day = at * word_days + bit
    @counted[bit]
      == (old @counted)[bit]
        - need.gain(crew, holders, ours, day)
        - need.gain(crew, holders, theirs, day)
  }

  // Each of them now has the duties that the other had.
  swapped = swap.days.mask_from(at * word_days)
  ours = swapped & crew.word(swap.person, at).select(need.duties)
  theirs = swapped & crew.word(swap.partner, at).select(need.duties)
  (we_hold, they_hold) = (holders.word(swap.person, at), holders.word(swap.partner, at))
  add_on(edit @counted, we_hold & ours, 1)
  add_on(edit @counted, we_hold & theirs, -1)
  add_on(edit @counted, they_hold & theirs, 1)
  add_on(edit @counted, they_hold & ours, -1)
}
