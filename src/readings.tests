fn at(time: Duration) -> Reading {
  Reading { taken: Moment.epoch() + time, data: 0, length: 0, is_estimate: false }
}

// Returns the base of the last of these runs.
fn base_after(runs: [Duration]) -> Reading {
  var base = at(runs[0]), readings = Readings(base)
  for time in runs[1..] { base = readings.note(at(time)) }
  base
}

// The base is the earliest reading until a later one is 7 days old.
expect base_after([5h, 6h]) == at(5h)
expect base_after([0h, 24h, 24h * 8 - 1us]) == at(0h)
expect base_after([0h, 24h, 24h * 8]) == at(24h)

// Only the first run of a UTC day takes a reading, however soon the next day comes.
expect base_after([0h, 24h - 1us, 24h * 9]) == at(0h)
expect base_after([24h - 1us, 24h, 24h * 9]) == at(24h)
expect base_after([-1us, 0h, 24h * 9]) == at(0h)

// A reading that's dated after a run is gone for good, and that run takes its day's place.
expect base_after([0h, 48h, 24h, 24h * 10]) == at(24h)
expect base_after([10h, 9h]) == at(9h)

test "a year of hourly runs keeps no more than a week needs" {
  var readings = Readings(at(0h))
  for hour in 0..24 * 365 {
    _ = readings.note(at(1h * hour + 1m * (hour % 50)))
    expect readings.all.size <= 9
  }
}
