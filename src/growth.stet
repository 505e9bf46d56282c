// How fast one file is taking up the disk, and how much it will have taken in some days.
import ./inventory { File }
import ./readings { Reading }
import ./stakes { Amount }

pub type DayCount = Int where it >= 0

pub data Growth {
  per_day: Amount,
  limit: Amount?,  // what the file is promised, unless it has grown longer
}

// Returns none if the base is too recent to give a rate.
pub fn Growth.since(base: Reading, file: File, now: Moment) -> Growth? {
  elapsed = now - base.taken
  if elapsed < 1h { return none }

  gained = i128(max(file.measure.data_bytes() - base.data, 0))
  Growth {
    per_day: (gained * (24h).micros() + elapsed.micros() - 1) / elapsed.micros(),
    limit: if file.measure.length() > base.length { none } else { file.promised },
  }
}

pub fn Growth.taken_in(self, days: DayCount) -> Amount {
  if @limit is some(limit) { min(@per_day * days, limit) } else { @per_day * days }
}
