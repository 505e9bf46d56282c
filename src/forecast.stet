// How long the margin and the disk last, if each file goes on at its rate.
import ./customers { holds }
import ./growth { DayCount, Growth, has_rate, takes }
import ./inventory { File }
import ./margin { Margin, is_kept }
import ./readings { Reading }
import ./stakes { Amount }
import ./survey { Survey }

// Ten years is as far as a forecast looks.
pub const max_days = 3650

pub type ForecastDays = Int where 0 <= it <= max_days
pub type Lasting = already_gone | days(ForecastDays) | over_ten_years

// Whether it's said to last this many days or more.
pub spec fn Lasting.reaches(self, days: Int) -> Bool {
  match self {
    :already_gone => false
    :days(last) => days <= last
    :over_ten_years => true
  }
}

pub type WarningDays = Int where 1 <= it <= max_days

pub fn Lasting.is_under(self, wanted: WarningDays) -> Bool {
  match self {
    :already_gone => true
    :days(days) => days < wanted
    :over_ten_years => false
  }
}

// What the files that one customer has names for will take.
pub data Uptake { in_a_day: Amount = 0, in_30_days: Amount = 0, has_estimated_base: Bool = false }

pub data Forecast {
  made: Moment,
  margin: Lasting,
  disk: Lasting,
  without_rate: Int,
  is_estimate: Bool,
  uptakes: Map<Text, Uptake>,  // by customer, and may leave out those who take nothing
}

// What the files take in this many days, counting each once.
spec fn taken(files: [File], bases: [Reading], now: Moment, days: Int) -> Int {
  range_list(0, min(files.size, bases.size)).sum(at => takes(bases[at], files[at], now, days))
}

// The same, for the files that this customer has a name for.
spec fn taken_by(name: Text, files: [File], bases: [Reading], now: Moment, days: Int) -> Int {
  range_list(0, min(files.size, bases.size))
    .sum(at => if holds(name, files[at]) { takes(bases[at], files[at], now, days) } else { 0 })
}

// `bases` has one for each of the survey's files. Returns none if no file has a rate.
pub fn Forecast.of(survey: Survey, bases: [Reading], kept_free: Margin, now: Moment) -> Forecast? {
  require bases.size == survey.inventory.files.size
  spec files = survey.inventory.files.values()
  claim (result is not none) == any base in bases { has_rate(base, now) }

  // The margin and the disk last through each day that's forecast, and through no other.
  claim if result is some(found) {
    every days in 0..=3651 {
      found.margin.reaches(days) == is_kept(kept_free, survey.disk, taken(files, bases, now, days))
        and found.disk.reaches(days) == (survey.disk.available > taken(files, bases, now, days))
    }
  }

  claim if result is some(found) {
    found.made == now
      and found.without_rate == bases.count(base => not has_rate(base, now))
      and found.is_estimate
        == (survey.is_estimate() or any base in bases { has_rate(base, now) and base.is_estimate })
  }

  claim if result is some(found) {
    every name: Text {
      uptake_of(name, found.uptakes).in_a_day == taken_by(name, files, bases, now, 1)
        and uptake_of(name, found.uptakes).in_30_days == taken_by(name, files, bases, now, 30)
    }
  }

  var growths = List<Growth>(), uptakes = Map<Text, Uptake>()
  var is_estimate = survey.is_estimate()
  for at, base in bases {
    invariant growths.size == bases[..at].count(done => has_rate(done, now))
    invariant is_estimate
      == (survey.is_estimate()
        or any done in bases[..at] { has_rate(done, now) and done.is_estimate })
    invariant every days: Int {
      if days >= 0 {
        total_after(growths, days) == taken(files, bases[..at], now, days)
      }
    }

    invariant every name: Text {
      uptake_of(name, uptakes).in_a_day == taken_by(name, files, bases[..at], now, 1)
        and uptake_of(name, uptakes).in_30_days == taken_by(name, files, bases[..at], now, 30)
    }

    file = survey.inventory.files.value_at(at)
    rated = Growth.since(base, file, now) else continue
    growths.push(rated)
    charge_holders(edit uptakes, file, rated, base)
    if base.is_estimate { is_estimate = true }
  }

  if growths.is_empty() { return none }

  free = i128(survey.disk.available)
  Forecast {
    made: now,
    margin: lasting(growths, room: free - kept_free.bytes_on(survey.disk)),
    disk: lasting(growths, room: free - 1),
    without_rate: bases.size - growths.size,
    is_estimate,
    uptakes,
  }
}

spec fn uptake_of(name: Text, uptakes: Map<Text, Uptake>) -> Uptake {
  uptakes.get(name) else Uptake {}
}

spec fn is_charged(before: Uptake, after: Uptake, rated: Growth, base: Reading) -> Bool {
  after.in_a_day == before.in_a_day + rated.after(1)
    and after.in_30_days == before.in_30_days + rated.after(30)
    and after.has_estimated_base == (before.has_estimated_base or base.is_estimate)
}

fn charge_holders(edit uptakes: Map<Text, Uptake>, file: File, rated: Growth, base: Reading) {
  claim every name: Text {
    if holds(name, file) {
      is_charged(uptake_of(name, old uptakes), uptake_of(name, uptakes), rated, base)
    } else {
      uptake_of(name, uptakes) == uptake_of(name, old uptakes)
    }
  }

  // Most files are idle, and finding their holders would take longer than the rest of the forecast.
  if rated.per_day == 0 and not base.is_estimate { return }

  holders = customers.holders_of(file)
  for at, name in holders {
    invariant every other: Text {
      if holders[..at].has(other) {
        is_charged(uptake_of(other, old uptakes), uptake_of(other, uptakes), rated, base)
      } else {
        uptake_of(other, uptakes) == uptake_of(other, old uptakes)
      }
    }

    edit uptake = uptakes.get_or_insert(name, Uptake {})
    uptake.in_a_day += rated.taken_in(1)
    uptake.in_30_days += rated.taken_in(30)
    if base.is_estimate { uptake.has_estimated_base = true }
  }
}

// Finds the most days in which the files take no more than this room.
fn lasting(growths: [Growth], room: i128) -> Lasting {
  claim every days in 0..=3651 { result.reaches(days) == (total_after(growths, days) <= room) }

  prove every fewer: Int, more: Int {
    if fewer <= more { total_after(growths, fewer) <= total_after(growths, more) }
  } by {
    sum_le(growths, rated => rated.after(min(fewer, more)), rated => rated.after(more))
  }

  if room < 0 { return :already_gone }
  if total_taken(growths, max_days + 1) <= room { return :over_ten_years }

  var fits = 0, too_many = max_days + 1
  while too_many - fits > 1 {
    invariant 0 <= fits < too_many <= max_days + 1
    invariant total_after(growths, fits) <= room < total_after(growths, too_many)

    middle = (fits + too_many) / 2
    if total_taken(growths, middle) <= room { fits = middle } else { too_many = middle }
  }

  :days(fits)
}

spec fn total_after(growths: [Growth], days: Int) -> Int { growths.sum(rated => rated.after(days)) }

fn total_taken(growths: [Growth], days: DayCount) -> Amount {
  claim result == total_after(growths, days)

  growths.sum(rated => rated.taken_in(days))
}
