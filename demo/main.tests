import system { FakeLog, FakeStdout }

test "the demo finds Astrid's long trip, and cover for Callum" {
  var stdout = FakeStdout.new()
  code = with Console = edit stdout, Log = FakeLog.new() { main() }
  expect code == 0
  expect stdout.out.utf8_lossy() == """
    March's roster:
      Astrid breaks "14 days offshore at most" on 2027-03-01 to 2027-03-15
      Piet is unchecked for "14 days offshore at most" in windows that end on 2027-03-01 to 2027-03-21
      Piet is unchecked for "7 nights in 14 days" in windows that end on 2027-03-01 to 2027-03-20
      Piet is unchecked for "200 hours in 28 days" in windows that end on 2027-03-01 to 2027-03-28
      Piet is unchecked for "2 days off in 21" in windows that end on 2027-03-01 to 2027-03-27
      Piet is unchecked for "leave after a trip" in windows that end on 2027-03-01 to 2027-03-18
      Piet is unchecked for "no day shift after a night" in windows that end on 2027-03-01 to 2027-03-08
    Can Callum and Ingrid swap shifts on the 9th?
      No: Callum breaks "no day shift after a night" on 2027-03-09
      No: Ingrid breaks "no day shift after a night" on 2027-03-10
    Who can take Callum's night on the 11th?
      Callum and Morag swap 2027-03-11
      Callum and Piet swap 2027-03-11 (unchecked)
    Who can take his shift on the 15th, for one of theirs that week?
      Callum and Morag swap 2027-03-15 and 2027-03-20
      Callum and Morag swap 2027-03-15 and 2027-03-21
    Callum's week is now .ddddd.
    Can Morag still take the 11th, if that night needs a medic and she has leave?
      No: "night medic" is short on 2027-03-11, with 0
      No: Morag's duty is fixed on 2027-03-11
    This morning's requests:
      Callum and Morag swap 2027-03-11: refused, as "night medic" is short on 2027-03-11, with 0; Morag's duty is fixed on 2027-03-11
      Morag and Ingrid swap 2027-03-28: made
      Ingrid and Morag swap 2027-03-28: taken by request 2

    """
}
