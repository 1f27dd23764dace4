// Everyone's bit rows, from the roster's first day to its last. People are kept in groups that fill
// the lanes, so a group's days are read as whole vectors.
import ./duty { Duty, DutySet }
import ./history { History, Reading }
import ./marks { Duties, Lane, Marks, lanes }
import ./span { Day, Stretch, are_runs, covers, no_days, push_runs }
import ./word { Selector, Word, bits_between, bits_from, word_days }

// No roster is as long as this, since the calendar isn't.
const most_days = 1 << 22

// A day for each lane. Their range spares vector code its overflow guards.
internal type LaneDays = [Day; lanes]

// Sixty-four days of a group. A day that isn't known is stored as one of rest.
data Rows { day: Marks = Marks {}, night: Marks = Marks {}, offshore: Marks = Marks {} }

// Person number n is in lane n % lanes of group n / lanes. Each group's words have a clear one
// before and after them, which stands for all the days outside the roster. A lane that has nobody
// in it has no known days.
internal type Crew {
  internal readonly days: Day,
  internal readonly size: Size,
  row_words: Day,
  words: List<Rows>,
  known_from: List<LaneDays>,
} where days >= 1, row_words == days.ceil_div(word_days)
  claim @days <= most_days
  claim @known_from.size == @size.ceil_div(lanes)
  claim @words.size == place_of(@row_words, @known_from.size, 0)
  claim every group in 0..@known_from.size {
    every lane in 0..lanes {
      if group * lanes + lane < @size {
        0 <= @known_from[group][lane] < @days
      } else {
        @known_from[group][lane] == @days
      }
    }
  }
  claim every group in 0..=@known_from.size {
    @words.get(place_of(@row_words, group, -1)) == Rows {}
  }
  // Only known days have duties.
  claim every person in 0..@known_from.size * lanes {
    every day in 0..@row_words * word_days {
      @is_known(person, day) or @stored_duty(person, day) is :rest
    }
  }

// Where a word of a group's rows is.
spec fn place_of(row_words: Int, group: Int, at: Int) -> Int { 1 + group * (row_words + 1) + at }

// The first of someone's known days. It's the roster's end for a lane that has nobody in it.
internal spec fn Crew.first_known(self, person: Int) -> Int {
  if 0 <= person < @known_from.size * lanes {
    @known_from[person / lanes][person % lanes]
  } else {
    @days
  }
}

internal spec fn Crew.is_known(self, person: Int, day: Int) -> Bool {
  @first_known(person) <= day < @days
}

internal proof fn known_person_is_in_crew(crew: Crew, person: Int, day: Int) {
  claim if crew.is_known(person, day) { 0 <= person < crew.size and day >= 0 }
}

spec fn Crew.stored_word(self, person: Int, at: Int) -> Word {
  if person < 0 or not 0 <= at < @row_words { return Word {} }
  rows = @words.get(place_of(@row_words, person / lanes, at)) else return Word {}
  rows.word(person % lanes)
}

internal spec fn Crew.stored_duty(self, person: Int, day: Int) -> Duty {
  @stored_word(person, day.floor_div(word_days)).duty(day.floor_mod(word_days))
}

internal spec fn Crew.known_duty(self, person: Int, day: Int) -> Duty? {
  if @is_known(person, day) { @stored_duty(person, day) } else { none }
}

internal spec fn Crew.history(self, person: Int) -> History {
  opaque

  claim result.first == @first_known(person) and result.first + result.duties.size == @days
  claim every day: Int { result.duty(day) == @known_duty(person, day) }

  first = @first_known(person)
  History { first, duties: range_list(first, @days).map(day => @stored_duty(person, day)) }
}

// Whose days are in each of a group's lanes.
internal spec fn Crew.readings(self, group: Int) -> List<Reading> {
  opaque

  claim result.size == lanes
  claim every lane, each in result {
    each.history == @history(group * lanes + lane) and each.origin == 0
  }

  range_list(0, lanes).map(lane => Reading { history: @history(group * lanes + lane), origin: 0 })
}

// Whether the two have the same people, with the same known days.
internal spec fn Crew.has_people_of(self, other: Crew) -> Bool {
  @days == other.days and @size == other.size and @known_from == other.known_from
}

internal fn Crew.new(days: Day) -> Crew {
  require days >= 1
  proved require days <= most_days
  claim result.size == 0 and result.days == days

  Crew { days, size: 0, row_words: days.ceil_div(word_days), words: [Rows {}], known_from: [] }
}

internal inline fn Crew.group_count(self) -> Size { @known_from.size }

// Adds someone who rests on all their known days, which run to the roster's end.
internal fn Crew.add(edit self, known_from: Day) {
  proved require 0 <= known_from < @days
  claim @size == old @size + 1 and @days == old @days
  claim every person: Int {
    @first_known(person)
      == if person == old @size { known_from } else { (old self).first_known(person) }
  }

  claim every person: Int {
    every day: Int {
      @stored_duty(person, day) == (old self).stored_duty(person, day)
    }
  }

  if @size % lanes == 0 {
    @words.grow_by(@row_words + 1, Rows {})
    @known_from.push([@days; lanes])
  }

  @known_from[@size / lanes][@size % lanes] = known_from
  @size += 1
}

internal inline fn Crew.known(self, person: Size) -> Stretch {
  Stretch { from: @known_from[person / lanes][person % lanes], to: @days }
}

// Returns where a group's first word is.
inline fn Crew.origin(self, group: Size) -> Size { 1 + group * (@row_words + 1) }

// Returns the number of a row's word, or of the clear one that stands for it.
inline fn Crew.stored(self, at: Int) -> Int { min(max(at, -1), @row_words) }

// A word outside the roster is read as a clear one.
proof fn reads_stored_word(crew: Crew, person: Int, at: Int) {
  claim if 0 <= person < crew.known_from.size * lanes {
    crew.words.get(place_of(crew.row_words, person / lanes, min(max(at, -1), crew.row_words)))
        is some(rows)
      and rows.word(person % lanes) == crew.stored_word(person, at)
  }

  prove place_of(crew.row_words, person / lanes, crew.row_words)
    == place_of(crew.row_words, person / lanes + 1, -1)
}

// Returns the bits of a row's word that are in the stretch.
internal inline fn mask_of(days: Stretch, at: Int) -> u64 {
  bits_between(days.from - at * word_days, days.to - at * word_days)
}

inline fn Rows.word(self, lane: Lane) -> Word {
  Word { day: @day.words[lane], night: @night.words[lane], offshore: @offshore.words[lane] }
}

inline fn Rows.set_word(edit self, lane: Lane, word: Word) {
  @day.words[lane] = word.day
  @night.words[lane] = word.night
  @offshore.words[lane] = word.offshore
}

// Returns a word of someone's rows.
internal inline fn Crew.word(self, person: Size, at: Size) -> Word {
  claim if at < @row_words { result == @stored_word(person, at) }

  @words[@origin(person / lanes) + at].word(person % lanes)
}

internal inline fn Crew.set_word(edit self, person: Size, at: Size, word: Word) {
  proved require person < @size and at < @row_words
  proved require every bit in 0..64 {
    @is_known(person, at * word_days + bit) or word.duty(bit) is :rest
  }

  claim @has_people_of(old self)
  claim every other: Int {
    every place: Int {
      @stored_word(other, place)
        == if other == person and place == at { word } else { (old self).stored_word(other, place) }
    }
  }

  @words[@origin(person / lanes) + at].set_word(person % lanes, word)
}

internal inline fn Crew.duty(self, person: Size, day: Size) -> Duty {
  claim if day < @days { result == @stored_duty(person, day) }

  @word(person, day / word_days).duty(day % word_days)
}

// Returns someone's 64 days from any day on, even one outside the roster.
internal inline fn Crew.word_from(self, person: Size, day: Int) -> Word {
  claim if person < @size {
    every bit in 0..64 { result.duty(bit) == @stored_duty(person, day + bit) }
  }

  (origin, at, lane) = (@origin(person / lanes), day.floor_div(word_days), person % lanes)
  (rows, next) = (@words[origin + @stored(at)], @words[origin + @stored(at + 1)])
  proof { reads_stored_word(self, person, at) }

  rows.word(lane).followed_by(next.word(lane), day.floor_mod(word_days))
}

// Returns a group's 64 days from any day on, even one outside the roster.
internal inline fn Crew.duties_from(self, group: Size, day: Day) -> Duties {
  claim every lane in 0..lanes { result.shows(lane, @history(group * lanes + lane), day) }

  (origin, at, bit) = (@origin(group), day.floor_div(word_days), day.floor_mod(word_days))
  (rows, next) = (@words[origin + @stored(at)], @words[origin + @stored(at + 1)])
  known_from = @known_from[group]
  prove every lane in 0..lanes {
    rows.word(lane) == @stored_word(group * lanes + lane, at)
      and next.word(lane) == @stored_word(group * lanes + lane, at + 1)
  } by {
    reads_stored_word(self, group * lanes + lane, at)
    reads_stored_word(self, group * lanes + lane, at + 1)
  }

  Duties {
    day: Marks.of(k => bits_from(rows.day.words[k], next.day.words[k], bit)),
    night: Marks.of(k => bits_from(rows.night.words[k], next.night.words[k], bit)),
    offshore: Marks.of(k => bits_from(rows.offshore.words[k], next.offshore.words[k], bit)),
    known: Marks.of(k => bits_between(known_from[k] - day, @days - day)),
  }
}

// Gathers 64 days for each of any sixteen people, from a day of their own. It copies the two words
// that those days fall in, so that all the lanes can then be shifted at once.
internal type Gathered { rows: Rows, next: Rows, known_from: LaneDays }

internal fn Gathered.new() -> Gathered {
  Gathered { rows: Rows {}, next: Rows {}, known_from: [0; lanes] }
}

// Whether a lane has the two words that someone's 64 days from that day fall in.
internal spec fn Gathered.holds(self, lane: Lane, crew: Crew, person: Int, day: Int) -> Bool {
  at = day.floor_div(word_days)
  @rows.word(lane) == crew.stored_word(person, at)
    and @next.word(lane) == crew.stored_word(person, at + 1)
    and @known_from[lane] == crew.first_known(person)
}

spec fn Gathered.agrees_with(self, other: Gathered, lane: Lane) -> Bool {
  @rows.word(lane) == other.rows.word(lane)
    and @next.word(lane) == other.next.word(lane)
    and @known_from[lane] == other.known_from[lane]
}

internal inline fn Gathered.set(edit self, lane: Lane, crew: Crew, person: Size, day: Day) {
  claim @holds(lane, crew, person, day)
  claim every other in 0..lanes { other == lane or @agrees_with(old self, other) }

  (origin, at) = (crew.origin(person / lanes), day.floor_div(word_days))
  proof { reads_stored_word(crew, person, at) }

  @rows.set_word(lane, crew.words[origin + crew.stored(at)].word(person % lanes))
  @next.set_word(lane, crew.words[origin + crew.stored(at + 1)].word(person % lanes))
  @known_from[lane] = crew.known(person).from
}

// `days` has the day that each lane was set from.
internal inline fn Gathered.duties(self, crew: Crew, days: LaneDays) -> Duties {
  claim every lane in 0..lanes {
    every person in 0..crew.size {
      if @holds(lane, crew, person, days[lane]) {
        result.shows(lane, crew.history(person), days[lane])
      }
    }
  }

  Duties {
    day: Marks.of(k => bits_from(@rows.day.words[k], @next.day.words[k], days[k] & 63)),
    night: Marks.of(k => bits_from(@rows.night.words[k], @next.night.words[k], days[k] & 63)),
    offshore: Marks.of(
      k => bits_from(@rows.offshore.words[k], @next.offshore.words[k], days[k] & 63)
    ),
    known: Marks.of(k => bits_between(@known_from[k] - days[k], crew.days - days[k])),
  }
}

// Whether the person is on the roster, and all of the days are known for them.
internal spec fn Crew.knows(self, person: Int, days: Stretch) -> Bool {
  0 <= person < @size and @first_known(person) <= days.from < days.to <= @days
}

internal spec fn Crew.can_swap(self, person: Int, partner: Int, days: SwapDays) -> Bool {
  person != partner
    and @knows(person, days.first)
    and @knows(partner, days.first)
    and (days.second == no_days or (@knows(person, days.second) and @knows(partner, days.second)))
}

// Gives someone the duties that `word` returns for each word that has some of the days.
internal inline fn Crew.write(edit self, person: Size, days: Stretch, word: fn(Size) -> Word) {
  proved require @knows(person, days)
  claim @has_people_of(old self)
  claim every other: Int {
    every day: Int {
      @stored_duty(other, day)
        == if other == person and days.has(day) {
          word(day / word_days).duty(day % word_days)
        } else {
          (old self).stored_duty(other, day)
        }
    }
  }

  for at in days.first_word()..days.end_word() {
    invariant every other: Int {
      every day: Int {
        @stored_duty(other, day)
          == if other == person and days.has(day) and day < at * word_days {
            word(day / word_days).duty(day % word_days)
          } else {
            (old self).stored_duty(other, day)
          }
      }
    }

    @set_word(person, at, @word(person, at).taking(word(at), mask_of(days, at)))
  }
}

// Whose duty someone has on a day that two people have exchanged.
internal spec fn giver_to(taker: Int, person: Int, partner: Int) -> Int {
  if taker == person { partner } else if taker == partner { person } else { taker }
}

internal fn Crew.exchange(edit self, person: Size, partner: Size, days: SwapDays) {
  proved require @can_swap(person, partner, days)
  claim @has_people_of(old self)
  claim every other: Int {
    every day: Int {
      @stored_duty(other, day) == (old self).stored_duty(
        if days.has(day) { giver_to(other, person, partner) } else { other },
        day,
      )
    }
  }

  claim every day: Int {
    every duties: DutySet {
      @heads(@size, day, duties) == (old self).heads(@size, day, duties)
    }
  }

  changed = days.hull()
  for at in changed.first_word()..changed.end_word() {
    invariant every other: Int {
      every day: Int {
        @stored_duty(other, day) == (old self).stored_duty(
          if days.has(day) and day < at * word_days {
            giver_to(other, person, partner)
          } else {
            other
          },
          day,
        )
      }
    }

    (ours, theirs) = (@word(person, at), @word(partner, at))
    swapped = days.mask_from(at * word_days)
    @set_word(person, at, ours.taking(theirs, swapped))
    @set_word(partner, at, theirs.taking(ours, swapped))
  }

  prove every day: Int {
    every duties: DutySet {
      @heads(@size, day, duties) == (old self).heads(@size, day, duties)
    }
  } by {
    heads_after_exchange(old self, self, person, partner, days.has(day), @size, day, duties)
  }
}

// One person's side of a swap. With no days, it's just that person as they are.
internal data Side { taker: Size, giver: Size, swapped: SwapDays }

internal fn Side.alone(person: Size) -> Side {
  Side { taker: person, giver: person, swapped: SwapDays { first: no_days, second: no_days } }
}

// Whether both people are on the roster, and the swapped days are known for both.
internal spec fn Crew.allows(self, side: Side) -> Bool {
  side.taker < @size
    and side.giver < @size
    and (side.swapped.first == no_days
      or (@knows(side.taker, side.swapped.first) and @knows(side.giver, side.swapped.first)))
    and (side.swapped.second == no_days
      or (@knows(side.taker, side.swapped.second) and @knows(side.giver, side.swapped.second)))
}

// The taker's history as it would be after the swap.
internal spec fn Crew.history_after(self, side: Side) -> History {
  opaque

  claim result.first == @first_known(side.taker) and result.first + result.duties.size == @days
  claim every day: Int {
    result.duty(day)
      == if @is_known(side.taker, day) {
        some(@stored_duty(if side.swapped.has(day) { side.giver } else { side.taker }, day))
      } else {
        none
      }
  }

  claim if side.swapped.first == no_days and side.swapped.second == no_days {
    result == @history(side.taker)
  }

  first = @first_known(side.taker)
  History {
    first,
    duties: range_list(first, @days)
      .map(day => @stored_duty(if side.swapped.has(day) { side.giver } else { side.taker }, day)),
  }
}

// Returns the runs of days, within a known stretch, on which the taker would have one of the
// duties.
internal fn Crew.runs(self, side: Side, set: Selector, days: Stretch) -> List<Stretch> {
  spec after = @history_after(side)
  claim if @knows(side.taker, days) {
    are_runs(result, days.to) and every day: Int {
      covers(result, day) == (days.has(day) and after.has(set.set, day))
    }
  }

  var runs = List<Stretch>()
  for at in days.first_word()..days.end_word() {
    invariant are_runs(runs, at * word_days)
    invariant if @knows(side.taker, days) {
      every day: Int {
        covers(runs, day) == (day < at * word_days and days.has(day) and after.has(set.set, day))
      }
    }

    swapped = side.swapped.mask_from(at * word_days)
    word = @word(side.taker, at).taking(@word(side.giver, at), swapped)
    push_runs(edit runs, word.select(set) & mask_of(days, at), at * word_days)
  }

  prove every run in runs { covers(runs, run.to - 1) }
  runs
}

// Returns the first day from `from` on that the taker wouldn't have one of the duties.
internal fn Crew.run_end(self, side: Side, set: Selector, from: Day) -> Day {
  claim result >= from and not @history_after(side).has(set.set, result)

  for day in from..@days by word_days {
    swapped = side.swapped.mask_from(day)
    word = @word_from(side.taker, day).taking(@word_from(side.giver, day), swapped)
    others = ~word.select(set)
    if others != 0 { return day + others.trailing_zeros() }
  }

  max(from, @days)
}

// The days on which two people exchange duties. The stretches may overlap, and the second may be
// empty.
internal data SwapDays { first: Stretch, second: Stretch }

internal spec fn SwapDays.has(self, day: Int) -> Bool {
  @first.from <= day < @first.to or @second.from <= day < @second.to
}

internal spec fn SwapDays.is_within(self, days: Stretch) -> Bool {
  (@first.is_empty() or (days.from <= @first.from and @first.to <= days.to))
    and (@second.is_empty() or (days.from <= @second.from and @second.to <= days.to))
}

// Returns the shortest stretch that has all of the days.
internal fn SwapDays.hull(self) -> Stretch {
  if @second.is_empty() { @first } else { @first.hull(@second) }
}

internal fn SwapDays.overlaps(self, other: SwapDays) -> Bool {
  [@first, @second].any(days => {
    not (days.overlap(other.first).is_empty() and days.overlap(other.second).is_empty())
  })
}

// Returns which of the 64 days from `start` are exchanged.
internal inline fn SwapDays.mask_from(self, start: Int) -> u64 {
  claim every bit in 0..64 { has_bit(result, bit) == @has(start + bit) }

  bits_between(@first.from - start, @first.to - start)
    | bits_between(@second.from - start, @second.to - start)
}

// The days of sixteen swaps.
internal type SwapLanes {
  first_from: LaneDays = [0; lanes],
  first_to: LaneDays = [0; lanes],
  second_from: LaneDays = [0; lanes],
  second_to: LaneDays = [0; lanes],
}

internal fn SwapLanes.new() -> SwapLanes { SwapLanes {} }

internal spec fn SwapLanes.days(self, lane: Lane) -> SwapDays {
  SwapDays {
    first: Stretch { from: @first_from[lane], to: @first_to[lane] },
    second: Stretch { from: @second_from[lane], to: @second_to[lane] },
  }
}

internal inline fn SwapLanes.set(edit self, lane: Lane, days: SwapDays) {
  claim every each in 0..lanes {
    @days(each) == if each == lane { days } else { (old self).days(each) }
  }

  @first_from[lane] = days.first.from
  @first_to[lane] = days.first.to
  @second_from[lane] = days.second.from
  @second_to[lane] = days.second.to
}

// Returns which of the 64 days from each lane's start are exchanged.
internal inline fn SwapLanes.masks_from(self, starts: LaneDays) -> Marks {
  claim every lane in 0..lanes {
    every bit in 0..64 { result.has(lane, bit) == @days(lane).has(starts[lane] + bit) }
  }

  Marks.of(k => {
    bits_between(@first_from[k] - starts[k], @first_to[k] - starts[k])
      | bits_between(@second_from[k] - starts[k], @second_to[k] - starts[k])
  })
}

// Whether the person is known to have one of the duties on that day.
internal spec fn Crew.is_on(self, person: Int, day: Int, duties: DutySet) -> Bool {
  @is_known(person, day) and duties.has(@stored_duty(person, day))
}

// Counts those of the first `people` who are on.
internal spec fn Crew.heads(self, people: Int, day: Int, duties: DutySet) -> Int {
  if people <= 0 { return 0 }
  @heads(people - 1, day, duties) + Int(@is_on(people - 1, day, duties))
}

// Counting through the crew, what's gained at one of the two is lost at the other.
proof fn heads_after_exchange(
  before: Crew,
  after: Crew,
  person: Int,
  partner: Int,
  is_swapped: Bool,
  people: Int,
  day: Int,
  duties: DutySet,
) {
  require person >= 0, partner >= 0, person != partner
  require every other in 0..people {
    after.is_on(other, day, duties) == before.is_on(
      if is_swapped { giver_to(other, person, partner) } else { other },
      day,
      duties,
    )
  }

  spec gain = Int(is_swapped)
    * (Int(before.is_on(partner, day, duties)) - Int(before.is_on(person, day, duties)))
  claim after.heads(people, day, duties)
    == before.heads(people, day, duties)
      + (if person < people { gain } else { 0 })
      - (if partner < people { gain } else { 0 })

  if people > 0 {
    heads_after_exchange(before, after, person, partner, is_swapped, people - 1, day, duties)
  }
}
