import ./measure { Measure }
import ./pictures { measure_of }

// The base is a file of 4 bytes, with 1 of data.
fn growth_to(picture: Str, elapsed: Duration) -> Growth? {
  base = Reading { taken: Moment.epoch(), data: 1, length: 4, is_estimate: false }
  file = File { names: ["a"], measure: measure_of(picture), promised: picture.count(".") }

  Growth.since(base, file, base.taken + elapsed)
}

expect growth_to("##..", 1h - 1us) is none
expect growth_to("##..", 1h) == Growth { per_day: 24, limit: 2 }

// A rate is rounded up, and is never below 0.
expect growth_to("###.", 24h)?.per_day == 2
expect growth_to("###.", 24h - 1us)?.per_day == 3
expect growth_to("###.", 24h * 1000)?.per_day == 1
expect growth_to("....", 24h)?.per_day == 0

// Only a file that has grown longer has no limit.
expect growth_to("##...", 24h) == Growth { per_day: 1, limit: none }
expect growth_to("##.", 24h) == Growth { per_day: 1, limit: 1 }

expect [0, 2, 3].map(days => Growth { per_day: 4, limit: 10 }.taken_in(days)) == [0, 8, 10]
expect Growth { per_day: 4, limit: none }.taken_in(3) == 12

test "the longest file that Linux allows can fill in an hour" {
  base = Reading { taken: Moment.epoch(), data: 0, length: 0, is_estimate: false }
  most = Int.max_value()
  measure = Measure { layout: :counted(most, most, :unmapped) }
  file = File { names: ["a"], measure, promised: 0 }
  expect Growth.since(base, file, base.taken + 1h)?.taken_in(3651) == i128(most) * 24 * 3651
}
