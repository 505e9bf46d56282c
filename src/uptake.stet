// How much of the disk each customer will take, if their files go on at their rates.
import ./customers { holds }
import ./growth { Growth, is_used_estimate, takes }
import ./inventory { File, Inventory }
import ./readings { Reading }
import ./stakes { Amount }

// What the files that one customer has names for will take.
pub data Uptake { in_a_day: Amount = 0, in_30_days: Amount = 0, has_estimated_base: Bool = false }

// What the files that this customer has names for take in this many days, counting each once.
spec fn taken_by(name: Text, files: [File], bases: [Reading], now: Moment, days: Int) -> Int {
  range_list(0, min(files.size, bases.size))
    .sum(at => if holds(name, files[at]) { takes(bases[at], files[at], now, days) } else { 0 })
}

// `bases` has one for each file. Those who take nothing may be left out.
pub fn by_customer(inventory: Inventory, bases: [Reading], now: Moment) -> Map<Text, Uptake> {
  require bases.size == inventory.files.size
  spec files = inventory.files.values()
  claim every name: Text {
    uptake_of(name, result).in_a_day == taken_by(name, files, bases, now, 1)
      and uptake_of(name, result).in_30_days == taken_by(name, files, bases, now, 30)
      and uptake_of(name, result).has_estimated_base
        == any at, base in bases { is_used_estimate(base, now) and holds(name, files[at]) }
  }

  var uptakes = Map<Text, Uptake>()
  for at, base in bases {
    invariant every name: Text {
      uptake_of(name, uptakes).in_a_day == taken_by(name, files, bases[..at], now, 1)
        and uptake_of(name, uptakes).in_30_days == taken_by(name, files, bases[..at], now, 30)
    }

    invariant every name: Text {
      uptake_of(name, uptakes).has_estimated_base == any done in 0..at {
        is_used_estimate(bases[done], now) and holds(name, files[done])
      }
    }

    prove every name: Text, days: Int {
      taken_by(name, files, bases[..at + 1], now, days)
        == taken_by(name, files, bases[..at], now, days)
          + if holds(name, files[at]) { takes(base, files[at], now, days) } else { 0 }
    }

    file = inventory.files.value_at(at)
    if Growth.since(base, file, now) is some(rated) {
      charge_holders(edit uptakes, file, rated, base)
    }
  }

  uptakes
}

spec fn uptake_of(name: Text, uptakes: Map<Text, Uptake>) -> Uptake {
  uptakes.get(name) else Uptake {}
}

spec fn is_charged(before: Uptake, after: Uptake, rated: Growth, base: Reading) -> Bool {
  after.in_a_day == before.in_a_day + rated.after(1)
    and after.in_30_days == before.in_30_days + rated.after(30)
    and after.has_estimated_base == (before.has_estimated_base or base.is_estimate)
}

fn charge_holders(edit uptakes: Map<Text, Uptake>, file: File, rated: Growth, base: Reading) {
  claim every name: Text {
    if holds(name, file) {
      is_charged(uptake_of(name, old uptakes), uptake_of(name, uptakes), rated, base)
    } else {
      uptake_of(name, uptakes) == uptake_of(name, old uptakes)
    }
  }

  // Most files are idle, and finding their holders would take longer than the rest of the forecast.
  if rated.per_day == 0 and not base.is_estimate { return }

  holders = customers.holders_of(file)
  for at, name in holders {
    invariant every other: Text {
      if holders[..at].has(other) {
        is_charged(uptake_of(other, old uptakes), uptake_of(other, uptakes), rated, base)
      } else {
        uptake_of(other, uptakes) == uptake_of(other, old uptakes)
      }
    }

    edit uptake = uptakes.get_or_insert(name, Uptake {})
    uptake.in_a_day += rated.taken_in(1)
    uptake.in_30_days += rated.taken_in(30)
    if base.is_estimate { uptake.has_estimated_base = true }
  }
}
