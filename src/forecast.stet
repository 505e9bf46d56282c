// How long the margin and the disk last, if each file goes on at its rate.
import ./customers
import ./growth { DayCount, Growth }
import ./inventory { File }
import ./margin { Margin }
import ./readings { Reading }
import ./stakes { Amount }
import ./survey { Survey }

// Ten years is as far as a forecast looks.
pub const max_days = 3650

pub type Lasting = already_gone | days(Int) | over_ten_years

pub type WarningDays = Int where 1 <= it <= max_days

pub fn Lasting.is_under(self, wanted: WarningDays) -> Bool {
  match self {
    :already_gone => true
    :days(days) => days < wanted
    :over_ten_years => false
  }
}

// What the files that one customer has names for will take.
pub data Uptake { in_a_day: Amount = 0, in_30_days: Amount = 0, has_estimated_base: Bool = false }

pub data Forecast {
  made: Moment,
  margin: Lasting,
  disk: Lasting,
  without_rate: Int,
  is_estimate: Bool,
  uptakes: Map<Text, Uptake>,  // by customer, and may leave out those who take nothing
}

// `bases` has one for each of the survey's files. Returns none if no file has a rate.
pub fn Forecast.of(survey: Survey, bases: [Reading], kept_free: Margin, now: Moment) -> Forecast? {
  require bases.size == survey.inventory.files.size

  var growths = List<Growth>(), uptakes = Map<Text, Uptake>()
  var is_estimate = survey.is_estimate()
  for at, base in bases {
    file = survey.inventory.files.value_at(at)
    rated = Growth.since(base, file, now) else continue
    growths.push(rated)
    charge_holders(edit uptakes, file, rated, base)
    if base.is_estimate { is_estimate = true }
  }

  if growths.is_empty() { return none }

  free = i128(survey.disk.available)
  Forecast {
    made: now,
    margin: lasting(growths, room: free - kept_free.bytes_on(survey.disk)),
    disk: lasting(growths, room: free - 1),
    without_rate: bases.size - growths.size,
    is_estimate,
    uptakes,
  }
}

fn charge_holders(edit uptakes: Map<Text, Uptake>, file: File, rated: Growth, base: Reading) {
  // Most files are idle, and finding their holders would take longer than the rest of the forecast.
  if rated.per_day == 0 and not base.is_estimate { return }

  for name in customers.holders_of(file) {
    edit uptake = uptakes.get_or_insert(name, Uptake {})
    uptake.in_a_day += rated.taken_in(1)
    uptake.in_30_days += rated.taken_in(30)
    if base.is_estimate { uptake.has_estimated_base = true }
  }
}

// Finds the most days in which the files take no more than this room.
fn lasting(growths: [Growth], room: i128) -> Lasting {
  if room < 0 { return :already_gone }
  if total_taken(growths, max_days + 1) <= room { return :over_ten_years }

  var fits = 0, too_many = max_days + 1
  while too_many - fits > 1 {
    middle = (fits + too_many) / 2
    if total_taken(growths, middle) <= room { fits = middle } else { too_many = middle }
  }

  :days(fits)
}

fn total_taken(growths: [Growth], days: DayCount) -> Amount {
  growths.sum(rated => rated.taken_in(days))
}
