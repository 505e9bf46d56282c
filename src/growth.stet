// How fast one file is taking up the disk, and how much it will have taken in some days.
import ./inventory { File }
import ./readings { Reading }
import ./stakes { Amount }

pub type DayCount = Int where it >= 0

pub data Growth {
  per_day: Amount,
  limit: Amount?,  // what the file is promised, unless it has grown longer
}

pub spec fn has_rate(base: Reading, now: Moment) -> Bool {
  now.micros() - base.taken.micros() >= 3_600_000_000
}

pub spec fn is_used_estimate(base: Reading, now: Moment) -> Bool {
  has_rate(base, now) and base.is_estimate
}

spec fn rate(base: Reading, file: File, now: Moment) -> Int {
  claim result >= 0

  if not has_rate(base, now) or file.measure.data_bytes() <= base.data { return 0 }
  ((file.measure.data_bytes() - base.data) * 86_400_000_000).ceil_div(
    now.micros() - base.taken.micros()
  )
}

// What a file takes in this many days, as the owner has defined it.
pub spec fn takes(base: Reading, file: File, now: Moment, days: Int) -> Int {
  if file.measure.length() > base.length { return days * rate(base, file, now) }
  min(days * rate(base, file, now), file.promised)
}

// Returns none if the base is too recent to give a rate.
pub fn Growth.since(base: Reading, file: File, now: Moment) -> Growth? {
  claim (result is not none) == has_rate(base, now)
  claim if result is some(found) {
    found.per_day == rate(base, file, now)
      and every days: Int { found.after(days) == takes(base, file, now, days) }
  }

  // No file is counted on to hand space back, or to take more than it can without growing longer.
  claim if result is some(found) {
    every days: DayCount {
      found.after(days) >= 0
        and (found.after(days) <= file.promised or file.measure.length() > base.length)
    }
  }

  elapsed = now - base.taken
  if elapsed < 1h { return none }

  gained = i128(max(file.measure.data_bytes() - base.data, 0))
  Growth {
    per_day: (gained * (24h).micros() + elapsed.micros() - 1) / elapsed.micros(),
    limit: if file.measure.length() > base.length { none } else { file.promised },
  }
}

pub spec fn Growth.after(self, days: Int) -> Int {
  limit = @limit else return days * @per_day
  min(days * @per_day, limit)
}

pub fn Growth.taken_in(self, days: DayCount) -> Amount {
  claim result == @after(days)

  if @limit is some(limit) { min(@per_day * days, limit) } else { @per_day * days }
}
