test "the months turn each date into its day and back, to the end of the calendar" {
  origin = Date { year: each(0, 1903), month: 3, day: 17 }
  months = Months.of(Span { first: origin, last: Date { year: 9999, month: 12, day: 31 } })
  for year in origin.year..=9999 {
    for month in 1..=12 {
      first = Date { year, month, day: 1 }
      for date in [first, first.with_day(31)] {
        day = date.day_number() - origin.day_number()
        expect months.day(date) == day and months.date(day) == date
      }
    }
  }
}
