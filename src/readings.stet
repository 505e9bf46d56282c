// How much data a file had on recent days, and which of those its rate is measured from.
import bytes { Bytes }
import ./hole_map { Length }
import ./inventory { File }

// A base is at least this old, if any reading is.
const week = 24h * 7

pub data Reading { taken: Moment, data: Length, length: Length, is_estimate: Bool }

pub fn Reading.new(file: File, taken: Moment) -> Reading {
  Reading {
    taken,
    data: file.measure.data_bytes(),
    length: file.measure.length(),
    is_estimate: file.is_estimate(),
  }
}

pub type Readings { pub readonly all: List<Reading> }
  // They're in order, and no two are from the same UTC day.
  claim every at in 1..@all.size { day_of(@all[at - 1].taken) < day_of(@all[at].taken) }

pub Readings is Bytes

pub fn Readings.new(first: Reading) -> Readings { Readings { all: [first] } }

// Takes in what a run has found, and returns the file's base for that run.
pub fn Readings.note(edit self, latest: Reading) -> Reading {
  // The base is the latest reading that's 7 days old, or else the earliest.
  claim result == latest or (old @all).has(result)
  claim result.taken <= latest.taken
  claim every reading in old @all {
    if is_week_old(reading, latest.taken) { reading.taken <= result.taken }
      and if not is_week_old(result, latest.taken) { result.taken <= reading.taken }
  }

  // What's kept is every reading from the base until now, with this one if it's the day's first.
  claim every reading in old @all {
    @all.has(reading) == (result.taken <= reading.taken <= latest.taken)
  }

  claim every reading in @all { reading == latest or (old @all).has(reading) }
  claim any reading in @all { day_of(reading.taken) == day_of(latest.taken) }

  // However many runs there are, the history doesn't keep growing.
  claim @all.size <= 9

  now = latest.taken
  @drop_after(now)
  if not (@all.last() is some(last) and day_of(last.taken) == day_of(now)) { @all.push(latest) }

  // While time goes forward, no run will have an earlier base than this one.
  base = @all.find_last_where(reading => now - reading.taken >= week) else 0
  proof days_apart(@all)
  @all.remove_range(0, base)
  @all[0]
}

// There are only such readings if the clock was set back, or an earlier run was dated ahead of it.
pub fn Readings.drop_after(edit self, now: Moment) {
  claim every reading: Reading {
    @all.has(reading) == ((old @all).has(reading) and reading.taken <= now)
  }

  while @all.last() is some(last) and last.taken > now { _ = @all.pop() }
}

fn day_of(moment: Moment) -> Int {
  claim result * 86_400_000_000 <= moment.micros() < (result + 1) * 86_400_000_000

  moment.micros().floor_div((24h).micros())
}

spec fn is_week_old(reading: Reading, now: Moment) -> Bool {
  now.micros() - reading.taken.micros() >= 7 * 86_400_000_000
}

proof fn days_apart(all: [Reading]) {
  require every at in 1..all.size { day_of(all[at - 1].taken) < day_of(all[at].taken) }
  claim every later in 0..all.size {
    every earlier in 0..later {
      day_of(all[later].taken) - day_of(all[earlier].taken) >= later - earlier
        and all[earlier].taken < all[later].taken
    }
  }

  if all.size > 0 { days_apart(all[..all.size - 1]) }
}
