// Who holds each skill on each day.
import ./day_set { CrewDays }
import ./span { Stretch }

// A skill that isn't in the map has never been given to anyone.
internal type Skills { by_name: Map<Text, CrewDays> }

const nobody: CrewDays = CrewDays.new()

internal fn Skills.new() -> Skills { Skills { by_name: Map() } }

// Whether anyone was ever given the skill, whether or not they hold it on any day.
internal fn Skills.was_given(self, skill: Str) -> Bool { @by_name.has(skill) }

internal fn Skills.holders(self, skill: Str) -> read CrewDays { @by_name.get(skill) else nobody }

internal fn Skills.set(edit self, person: Size, skill: Str, days: Stretch, is_held: Bool) {
  proved require days.from >= 0 and (is_held or @was_given(skill))
  claim every each: Text {
    @was_given(each) == ((old self).was_given(each) or (is_held and each == skill))
  }

  claim every each: Text {
    every other: Int {
      every day: Int {
        @holders(each).has(other, day)
          == if each == skill and other == person and days.has(day) {
            is_held
          } else {
            (old self).holders(each).has(other, day)
          }
      }
    }
  }

  @by_name.get_or_insert(skill, CrewDays.new()).set(person, days, is_held)
}
