expect RunTime.read("2027-03-01T00:00:01Z")?.moment == Moment.from_seconds(1_803_859_201)
expect RunTime.read("2028-02-29T23:59:59Z") is not none

test "a time in any other form is refused, and so is one that doesn't exist" {
  expect RunTime.read(
    each(
      "",
      "2027-03-01",
      "2027-03-01T00:00Z",
      "2027-03-01T00:00:00",
      "2027-03-01 00:00:00Z",
      "2027-03-01t00:00:00Z",
      "2027-03-01T00:00:00z",
      "2027-03-01T00:00:00.000Z",
      "2027-03-01T00:00:00+00:00",
      "2027-03-01T00:00:00Z ",
      "2027-3-1T00:00:00Z",
      "2027-02-29T00:00:00Z",
      "2027-03-01T24:00:00Z",
      "2016-12-31T23:59:60Z",
    )
  ) is none
}

fn moment_at(text: Str) -> Moment { time.parse(text) else panic("it's a time") }

expect date_after(moment_at("2027-03-03T23:59:59Z"), 0) == "2027-03-03"
expect date_after(moment_at("2027-03-01T12:00:00Z"), 365) == "2028-02-29"
expect date_after(moment_at("9999-12-31T00:00:00Z"), 60) == "10000-02-29"
