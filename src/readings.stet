// How much data a file had on recent days, and which of those its rate is measured from.
import bytes { Bytes }
import ./hole_map { Length }
import ./inventory { File }

// A base is at least this old, if any reading is.
const week = 24h * 7

pub data Reading { taken: Moment, data: Length, length: Length, is_estimate: Bool }

pub fn Reading.new(file: File, taken: Moment) -> Reading {
  Reading {
    taken,
    data: file.measure.data_bytes(),
    length: file.measure.length(),
    is_estimate: file.is_estimate(),
  }
}

pub type Readings { pub readonly all: List<Reading> }
  // They're in order, and no two are from the same UTC day.
  claim every at in 1..@all.size { day_of(@all[at - 1].taken) < day_of(@all[at].taken) }

pub Readings is Bytes

pub fn Readings.new(first: Reading) -> Readings { Readings { all: [first] } }

// Takes in what a run has found, and returns the file's base for that run.
pub fn Readings.note(edit self, latest: Reading) -> Reading {
  now = latest.taken
  @drop_after(now)
  if not (@all.last() is some(last) and day_of(last.taken) == day_of(now)) { @all.push(latest) }

  // No later run will have an earlier base, so what comes before this one isn't kept.
  base = @all.find_last_where(reading => now - reading.taken >= week) else 0
  @all.remove_range(0, base)
  @all[0]
}

// There are only such readings if the clock was set back, or an earlier run was dated ahead of it.
pub fn Readings.drop_after(edit self, now: Moment) {
  while @all.last() is some(last) and last.taken > now { _ = @all.pop() }
}

fn day_of(moment: Moment) -> Int { moment.micros().floor_div((24h).micros()) }
