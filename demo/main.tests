import system { FakeLog, FakeStdout }

test "the timeline fills in as the spacing narrows, and a screen shows part of it" {
  var stdout = FakeStdout.new()
  code = with Console = edit stdout, Log = FakeLog.new() { main() }
  expect code == 0
  expect stdout.out.utf8_lossy() == """
    At least 8 years apart:
      1961 Vostok 1 (with Sputnik 1, Luna 2)
      1969 Apollo 11 (with Mariner 4, Apollo 8, Salyut 1)
      1977 Voyager 1 (with Viking 1, Columbia)
    At least 4 years apart:
      1957 Sputnik 1
      1961 Vostok 1 (with Luna 2)
      1965 Mariner 4
      1969 Apollo 11 (with Apollo 8, Salyut 1)
      1977 Voyager 1 (with Viking 1)
      1981 Columbia
    At least 2 years apart:
      1957 Sputnik 1
      1959 Luna 2
      1961 Vostok 1
      1965 Mariner 4
      1969 Apollo 11 (with Apollo 8)
      1971 Salyut 1
      1977 Voyager 1 (with Viking 1)
      1981 Columbia
    Apollo 8 never has room.
    Viking 1 never has room.
    From 1959 to 1976, at least 8 years apart:
      1961 Vostok 1
        +1 from 1959 to 1959, led by Luna 2; opens at 2 years apart
      1969 Apollo 11
        +3 from 1965 to 1971, led by Apollo 8, Salyut 1; opens at 4 years apart
    > 1977 Voyager 1
        +1 from 1976 to 1976, led by Viking 1; never opens

    """
}
