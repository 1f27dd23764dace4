// Keeps a need's counts while swaps are made, so that the crew isn't counted again for each one.
part of needs

// A need's tallies in the words from `first` on.
internal type Tallies { first: Size, words: List<Tally> }

internal const no_tallies: Tallies = Tallies { first: 0, words: [] }

internal fn Tallies.of(need: Need, crew: Crew, holders: CrewDays, days: Stretch) -> Tallies {
  first = days.from / word_days
  var words = List<Tally>()
  for at in first..days.to.ceil_div(word_days) { words.push(need.tally(crew, holders, at)) }
  Tallies { first, words }
}

// Brings the counts up to date with a swap that has just been made.
internal fn Tallies.follow(edit self, need: Need, crew: Crew, holders: CrewDays, swap: Candidate) {
  days = swap.days.hull()
  for at in days.from / word_days..days.to.ceil_div(word_days) {
    @words[at - @first].follow(need, crew, holders, swap, at)
  }
}

fn Tally.follow(edit self, need: Need, crew: Crew, holders: CrewDays, swap: Candidate, at: Size) {
  for side in swap.sides() {
    // The giver now has the duties that the taker had.
    held = holders.word(side.taker, at) & swap.days.mask_from(at * word_days)
    add_on(edit @counted, held & crew.word(side.taker, at).select(need.duties), 1)
    add_on(edit @counted, held & crew.word(side.giver, at).select(need.duties), -1)
  }
}
