// Compares the forecast with a plain model, which keeps every reading and counts the days one at a
// time.
import random
import time
import server/scenarios
import ../fake_kernel { FakeKernel, Quirk }
import ../kernel { Kernel }
import ./machine { filled, forecasts, growing, on_empty_machine, put, run_at, says }
import ./modeling { Marks, Member }

with Kernel = FakeKernel {}

data ModelReading { second: Int, data: Int, length: Int, is_estimate: Bool }

data ModelDisk {
  names: List<Member>,
  data: Int = 0,
  length: Int = 0,
  quirk: Quirk = :no_quirk,
  readings: List<ModelReading> = [],
}

const day_seconds = 86_400

fn ModelDisk.is_found(self) -> Bool { @quirk is not :unreachable }

fn ModelDisk.is_estimate(self) -> Bool { @quirk is not :no_quirk }

fn ModelDisk.read_at(edit self, second: Int) {
  if @is_found()
      and not @readings.any(reading => reading.second / day_seconds == second / day_seconds) {
    @readings.push(ModelReading {
      second,
      data: @data,
      length: @length,
      is_estimate: @is_estimate(),
    })
  }
}

// Returns none if the file has no rate.
fn ModelDisk.base(self, now: Int) -> ModelReading? {
  if not @is_found() { return none }
  base = @readings.last_where(reading => now - reading.second >= 7 * day_seconds) else @readings[0]
  if now - base.second >= 3600 { base } else { none }
}

fn ModelDisk.takes(self, now: Int, days: Int) -> Int {
  base = @base(now) else return 0
  rate = max(((@data - base.data) * day_seconds).ceil_div(now - base.second), 0)
  if @length > base.length { days * rate } else { min(days * rate, @length - @data) }
}

fn ModelDisk.has_estimated_base(self, now: Int) -> Bool { @base(now)?.is_estimate else false }

fn model_lasts(disks: [ModelDisk], now: Int, free: Int, least: Int) -> Text {
  marks = Marks(disks.any(disk => disk.is_estimate() or disk.has_estimated_base(now)))
  for days in 0..=3651 {
    if free - disks.sum(disk => disk.takes(now, days)) >= least { continue }
    if days == 0 { return "already gone{marks.note}" }

    date = time.date(Moment.from_seconds(now + (days - 1) * day_seconds))
    return "{marks.tilde}{days - 1} day{if days == 2 { "" } else { "s" }}, to {date}{marks.note}"
  }

  "over 10 years{marks.note}"
}

fn model_rows(disks: [ModelDisk], now: Int) -> List<Text> {
  var rows = List<(Int, Text)>()
  for member in Member.all {
    theirs = disks.filter(disk => disk.names.has(member))
    promised = theirs.filter(disk => disk.is_found()).sum(disk => disk.length - disk.data)
    promise = Marks(theirs.any(disk => disk.is_estimate()))
    rate = Marks(theirs.any(disk => disk.is_estimate() or disk.has_estimated_base(now)))
    (day, month) = (theirs.sum(disk => disk.takes(now, 1)), theirs.sum(disk => disk.takes(now, 30)))
    if month > 0 {
      rows.push(
        (month, "{rate.in_table(day)} {rate.in_table(month)} {promise.in_table(promised)} {member}")
      )
    }
  }

  rows.sorted_by(row => -row.0).map(row => row.1)
}

// Fills, empties or resizes a file, and sometimes hides it or its holes.
fn ModelDisk.churn(edit self, edit rng: random.Rng) {
  if @length == 0 or rng.below(8) == 0 { @length = 10 * (1 + rng.below(200)) }
  @data = (@data + 10 * (rng.below(12) - 3)).clamp(0, @length)
  @quirk = match rng.below(30) {
    0 => :hides_holes
    1 => :unreachable
    else => :no_quirk
  }
}

test "the forecast agrees with a plain model, run after run" (seed: u32) with scenarios {
  var rng = random.new(seed), now = 1_800_000_000
  var disks = List.filled_by(1 + rng.below(4), _ => {
    ModelDisk { names: List.filled_by(1 + rng.below(3), _ => Member.all[rng.below(4)]) }
  })

  gaps = [0, 1, 3599, 3600, 40_000, day_seconds, day_seconds, 3 * day_seconds, 7 * day_seconds]
  on_empty_machine(() => {
    for _ in 0..12 {
      now += gaps[rng.below(gaps.size)]
      for number, edit disk in disks {
        disk.churn(edit rng)
        disk.read_at(now)
        picture = filled(disk.data / 10, disk.length / 10)
        for at, name in disk.names {
          put("{name}/{number}-{at}", u64(number + 1), picture, disk.quirk)
        }
      }

      (free, kept_free) = (rng.below(3000), rng.below(300))
      Kernel.available = free
      date = time.Timestamp.of(Moment.from_seconds(now))
      result = run_at("{date}", "--bytes --margin {kept_free}B")
      expect growing(result) == model_rows(disks, now)
      if disks.all(disk => disk.base(now) is none) {
        expect says(result, "No forecast yet.")
        continue
      }

      expect forecasts(
        result,
        model_lasts(disks, now, free, least: kept_free),
        model_lasts(disks, now, free, least: 1),
        without_rate: disks.count(disk => disk.is_found() and disk.base(now) is none),
      )
    }
  })
}
