// How long the margin and the disk last, if each file goes on at its rate.
import ./growth { DayCount, Growth, has_rate, is_used_estimate, takes }
import ./inventory { File }
import ./margin { Margin, is_kept }
import ./readings { Reading }
import ./stakes { Amount }
import ./survey { Survey }
import ./uptake { Uptake }

// Ten years is as far as a forecast looks.
pub const max_days = 3650

pub type ForecastDays = Int where 0 <= it <= max_days
pub type Lasting = already_gone | days(ForecastDays) | over_ten_years

// Whether it's said to last this many days or more.
pub spec fn Lasting.reaches(self, days: Int) -> Bool {
  match self {
    :already_gone => false
    :days(last) => days <= last
    :over_ten_years => true
  }
}

pub type WarningDays = Int where 1 <= it <= max_days

pub fn Lasting.is_under(self, wanted: WarningDays) -> Bool {
  match self {
    :already_gone => true
    :days(days) => days < wanted
    :over_ten_years => false
  }
}

pub data Forecast {
  made: Moment,
  margin: Lasting,
  disk: Lasting,
  without_rate: Int,
  is_estimate: Bool,
  uptakes: Map<Text, Uptake>,
}

// What the files take in this many days, counting each once.
spec fn taken(files: [File], bases: [Reading], now: Moment, days: Int) -> Int {
  range_list(0, min(files.size, bases.size)).sum(at => takes(bases[at], files[at], now, days))
}

spec fn is_none_longer(files: [File], bases: [Reading]) -> Bool {
  every at in 0..min(files.size, bases.size) { files[at].measure.length() <= bases[at].length }
}

// `bases` has one for each of the survey's files. Returns none if no file has a rate.
pub fn Forecast.of(survey: Survey, bases: [Reading], kept_free: Margin, now: Moment) -> Forecast? {
  require bases.size == survey.inventory.files.size
  spec files = survey.inventory.files.values()
  claim (result is not none) == any base in bases { has_rate(base, now) }

  // The margin and the disk last through each day that's forecast, and through no other.
  claim if result is some(found) {
    every days in 0..=3651 {
      found.margin.reaches(days) == is_kept(kept_free, survey.disk, taken(files, bases, now, days))
        and found.disk.reaches(days) == (survey.disk.available > taken(files, bases, now, days))
    }
  }

  // There's no false alarm on a disk that isn't oversold, while no file grows longer.
  claim if result is some(found)
      and is_kept(kept_free, survey.disk, survey.inventory.promised)
      and is_none_longer(files, bases) {
    found.margin is :over_ten_years
  }

  claim if result is some(found) {
    found.made == now
      and found.without_rate == bases.count(base => not has_rate(base, now))
      and found.is_estimate
        == (survey.is_estimate() or any base in bases { is_used_estimate(base, now) })
  }

  var growths = List<Growth>(), is_estimate = survey.is_estimate()
  for at, base in bases {
    invariant growths.size == bases[..at].count(done => has_rate(done, now))
    invariant is_estimate
      == (survey.is_estimate() or any done in bases[..at] { is_used_estimate(done, now) })
    invariant every days: Int {
      if days >= 0 {
        total_after(growths, days) == taken(files, bases[..at], now, days)
      }
    }

    rated = Growth.since(base, survey.inventory.files.value_at(at), now) else continue
    growths.push(rated)
    if base.is_estimate { is_estimate = true }
  }

  if growths.is_empty() { return none }

  prove if is_none_longer(files, bases) {
    total_after(growths, 3651) <= survey.inventory.promised
  } by {
    within_promises(files, bases, now, 3651)
  }

  free = i128(survey.disk.available)
  Forecast {
    made: now,
    margin: lasting(growths, room: free - kept_free.bytes_on(survey.disk)),
    disk: lasting(growths, room: free - 1),
    without_rate: bases.size - growths.size,
    is_estimate,
    uptakes: uptake.by_customer(survey.inventory, bases, now),
  }
}

// Finds the most days in which the files take no more than this room.
fn lasting(growths: [Growth], room: i128) -> Lasting {
  claim every days in 0..=3651 { result.reaches(days) == (total_after(growths, days) <= room) }

  prove every fewer: Int, more: Int {
    if fewer <= more { total_after(growths, fewer) <= total_after(growths, more) }
  } by {
    sum_le(growths, rated => rated.after(min(fewer, more)), rated => rated.after(more))
  }

  if room < 0 { return :already_gone }
  if total_taken(growths, max_days + 1) <= room { return :over_ten_years }

  var fits = 0, too_many = max_days + 1
  while too_many - fits > 1 {
    invariant 0 <= fits < too_many <= max_days + 1
    invariant total_after(growths, fits) <= room < total_after(growths, too_many)

    middle = (fits + too_many) / 2
    if total_taken(growths, middle) <= room { fits = middle } else { too_many = middle }
  }

  :days(fits)
}

spec fn total_after(growths: [Growth], days: Int) -> Int { growths.sum(rated => rated.after(days)) }

fn total_taken(growths: [Growth], days: DayCount) -> Amount {
  claim result == total_after(growths, days)

  growths.sum(rated => rated.taken_in(days))
}

proof fn within_promises(files: [File], bases: [Reading], now: Moment, days: Int) {
  require files.size == bases.size and is_none_longer(files, bases)
  claim taken(files, bases, now, days) <= files.sum(file => file.promised)

  last = files.size - 1
  if last >= 0 { within_promises(files[..last], bases[..last], now, days) }
}
