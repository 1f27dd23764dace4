// What a person does on one day, and the sets of duties that rules are about.

// A night belongs to the day on which it starts, and a double is a day shift and then a night.
// A duty's position is also its bits: 1 for a day shift, 2 for a night and 4 for being offshore.
pub table Duty      | symbol: Char {
  rest              | '.'
  day               | 'd'
  night             | 'n'
  double            | 'b'
  offshore_no_shift | 'O'
  offshore_day      | 'D'
  offshore_night    | 'N'
  offshore_double   | 'B'
}

pub fn Duty.from_symbol(symbol: Char) -> Duty? {
  Duty.all.first_where(duty => duty.symbol == symbol)
}

internal fn Duty.has_day_shift(self) -> Bool { Int(self) & 1 != 0 }
internal fn Duty.has_night(self) -> Bool { Int(self) & 2 != 0 }
internal fn Duty.is_offshore(self) -> Bool { Int(self) & 4 != 0 }

// Returns what a double would be without its night. No other duty is a double.
internal table day_shift_of(duty: Duty) -> Duty? {
  :double          => Duty.day
  :offshore_double => Duty.offshore_day
  else             => none
}

// Any set of duties. Its bits are a truth table over a person's three rows.
pub type DutySet { bits: u8 }

pub DutySet is Equal

pub fn DutySet.of(duties: [Duty]) -> DutySet {
  claim every duty: Duty { result.has(duty) == duties.has(duty) }

  DutySet.matching(duty => duties.has(duty))
}

pub fn DutySet.matching(is_member: fn(Duty) -> Bool) -> DutySet {
  claim every duty: Duty { result.has(duty) == is_member(duty) }

  var bits: u8 = 0
  for duty in Duty.all {
    if is_member(duty) { bits |= u8(1) << Int(duty) }
  }

  DutySet { bits }
}

pub fn DutySet.has(self, duty: Duty) -> Bool { (@bits >> Int(duty)) & 1 == 1 }

pub fn DutySet.union(self, other: DutySet) -> DutySet {
  claim every duty: Duty { result.has(duty) == (@has(duty) or other.has(duty)) }

  DutySet { bits: @bits | other.bits }
}

pub fn DutySet.intersection(self, other: DutySet) -> DutySet {
  claim every duty: Duty { result.has(duty) == (@has(duty) and other.has(duty)) }

  DutySet { bits: @bits & other.bits }
}

pub fn DutySet.complement(self) -> DutySet {
  claim every duty: Duty { result.has(duty) != @has(duty) }

  DutySet { bits: ~@bits }
}

internal const day_shifts: DutySet = DutySet.matching(each => each.has_day_shift())
internal const nights: DutySet = DutySet.matching(each => each.has_night())
internal const offshore: DutySet = DutySet.matching(each => each.is_offshore())
internal const work: DutySet = DutySet.of([:rest]).complement()

// A set of changes from one duty to another, with a bit for each of the 64.
internal type DutyChangeSet { bits: u64 }

const no_changes: DutyChangeSet = DutyChangeSet { bits: 0 }

internal fn DutyChangeSet.matching(is_member: fn(Duty, Duty) -> Bool) -> DutyChangeSet {
  claim every from: Duty {
    every to: Duty { result.has(from, to) == is_member(from, to) }
  }

  var changes = no_changes
  for row, from in Duty.all {
    for column, to in Duty.all {
      invariant every was: Duty {
        every now: Duty {
          changes.has(was, now)
            == (8 * Int(was) + Int(now) < 8 * row + column and is_member(was, now))
        }
      }

      if is_member(from, to) { changes.add(from, to) }
    }
  }

  changes
}

fn DutyChangeSet.add(edit self, from: Duty, to: Duty) {
  claim every was: Duty {
    every now: Duty {
      @has(was, now) == ((old self).has(was, now) or (was == from and now == to))
    }
  }

  @bits |= change_bit(from, to)
}

internal fn DutyChangeSet.has(self, from: Duty, to: Duty) -> Bool {
  @bits & change_bit(from, to) != 0
}

fn change_bit(from: Duty, to: Duty) -> u64 { u64(1) << (8 * Int(from) + Int(to)) }
