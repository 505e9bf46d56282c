expect RunTime.read("2027-03-01T00:00:01Z")?.moment == Moment.from_seconds(1_803_859_201)
expect RunTime.read("2028-02-29T23:59:59Z") is not none

test "a time in any other form is refused, and so is one that doesn't exist" {
  expect RunTime.read(
    each(
      "",
      "2027-03-01",
      "2027-03-01T00:00Z",
      "2027-03-01T00:00:00",
      "2027-03-01 00:00:00Z",
      "2027-03-01t00:00:00Z",
      "2027-03-01T00:00:00z",
      "2027-03-01T00:00:00.000Z",
      "2027-03-01T00:00:00+00:00",
      "2027-03-01T00:00:00Z ",
      "2027-3-1T00:00:00Z",
      "2027-02-29T00:00:00Z",
      "2027-03-01T24:00:00Z",
      "2016-12-31T23:59:60Z",
    )
  ) is none
}
