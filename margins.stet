// Finds the days on which a need has nobody to spare, so that many swaps can be judged quickly.
part of needs

// The days of a word that would be short, or unchecked, with one person fewer.
internal data Margin { short: u64, unchecked: u64 }

internal spec fn Margin.shows(self, bit: Int, cover: Cover) -> Bool {
  has_bit(@short, bit) == (cover is :short(_)) and has_bit(@unchecked, bit) == (cover is :unchecked)
}

// A need's margins in the words from `first` on. The crew is counted once, and a swap is then
// judged by reading just its two people.
internal type Margins {
  internal readonly need: read Need,
  internal readonly holders: read CrewDays,
  first: Size,
  words: List<Margin>,
}

internal spec fn Margins.are_right(self, crew: Crew) -> Bool {
  opaque
  every at, margin in @words {
    every bit in 0..64 {
      margin.shows(bit, @need.cover_less_one(crew, @holders, (@first + at) * word_days + bit))
    }
  }
}

internal fn Margins.of(need: Need, crew: Crew, holders: CrewDays, days: Stretch) -> Margins {
  proved require need.fits(crew)
  claim identical(result.need, need)
    and identical(result.holders, holders)
    and result.are_right(crew)

  first = days.first_word()
  var words = List<Margin>()
  for at in first..days.end_word() {
    invariant words.size == at - first
    invariant every done, margin in words {
      every bit in 0..64 {
        margin.shows(bit, need.cover_less_one(crew, holders, (first + done) * word_days + bit))
      }
    }

    words.push(Margin.of(need.covers_in(crew, holders, at, lost: 1)))
  }

  Margins { need, holders, first, words }
}

fn Margin.of(covers: [Cover]) -> Margin {
  proved require covers.size == word_days
  claim every bit, cover in covers { result.shows(bit, cover) }

  var short: u64 = 0, unchecked: u64 = 0
  for bit in 0..word_days {
    if covers[bit] is :short(_) { short |= u64(1) << bit }
    if covers[bit] is :unchecked { unchecked |= u64(1) << bit }
  }

  Margin { short, unchecked }
}

// Returns the days in one word that a swap lowers, and leaves short or unchecked.
internal inline fn Margins.crossed_in(self, crew: Crew, swap: Candidate, at: Size) -> Margin {
  proved require crew.can_swap(swap.person, swap.partner, swap.days) and at * word_days < crew.days
  claim if @are_right(crew) {
    every bit in 0..64 {
      result.shows(bit, @need.cover_after(crew, @holders, swap, at * word_days + bit))
    }
  }

  margin = @words[at - @first]
  if (margin.short | margin.unchecked) & swap.days.mask_from(at * word_days) == 0 {
    return Margin { short: 0, unchecked: 0 }
  }

  lowered = @need.lowered_in(crew, @holders, swap, at)
  Margin { short: margin.short & lowered, unchecked: margin.unchecked & lowered }
}
