import ./fixtures { before, month }

test "every cutoff reads back as it's written" (cutoff: Cutoff) {
  expect read(write(cutoff)) == cutoff
}

test "a date can be typed in several ways" {
  for text in ["05MAR22", "5mar22", " 5 Mar 2022 ", "05-Mar-22", "2022-03-05"] {
    expect read(text) == before("2022-03-05")
  }

  expect read("01JAN98") == before("1998-01-01")
  expect read("c") == :current and read("Unavailable") == :unavailable
}

test "text that isn't plainly one date is refused" {
  for text in ["3/4/22", "30FEB22", "MAR22", "05MAR", "05MAR202", "2022MAR05", "5MARCH22", "CU"] {
    expect read(text) is none
  }
}

test "an entry has to make sense for its month" {
  march = month("2027-03")
  expect entry(" ", march) == :blank
  expect entry("31MAR27", march) == :cutoff(before("2027-03-31"))
  expect entry("01APR27", march) == :too_late
  expect entry("1022-03-05", march) == :too_early
}
