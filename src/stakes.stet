// Picks the fewest customers whose separate amounts reach a target.

pub type Amount = i128 where it >= 0

pub data Stake { customer: Int, bytes: Amount }

// Returns the stakes largest first, or none if all of them together fall short.
pub fn fewest_reaching(stakes: [Stake], target: i128) -> List<Stake>? {
  claim (result is none) == (total(stakes) < target)
  claim if result is some(picked) {
    total(picked) >= target and every stake in picked { stakes.has(stake) }
  }

  // No stake is picked twice to get there.
  claim if result is some(picked) {
    held_by(stakes, owners(picked)) >= target
      and if stakes.all_distinct(stake => stake.customer) {
        picked.all_distinct(stake => stake.customer)
      }
  }

  // No smaller group reaches the target.
  claim if result is some(picked) {
    every group: List<Int> {
      if members(stakes, group) < picked.size { held_by(stakes, group) < target }
    }
  }

  ranked = stakes.sorted_by(stake => -stake.bytes)

  var count = 0, reached: i128 = 0
  while reached < target {
    invariant 0 <= count <= ranked.size and reached == total(ranked[..count])
    invariant count == 0 or total(ranked[..count - 1]) < target

    next = try ranked.get(count)
    reached += next.bytes
    count += 1
  }

  prove every group: List<Int> {
    if members(stakes, group) < count { held_by(stakes, group) < target }
  } by {
    if count > 0 { largest_hold_most(stakes, ranked, count - 1, group) }
  }

  spec winners = owners(ranked[..count])
  prove every stake in ranked[..count] { winners.has(stake.customer) }
  prove held_by(ranked[..count], winners) == total(ranked[..count])
  prove held_by(ranked, winners) >= held_by(ranked[..count], winners)
  proof permutation_distinct(stakes, ranked, stake => stake.customer)
  copy ranked[..count]
}

pub spec fn owners(stakes: [Stake]) -> [Int] { stakes.map(stake => stake.customer) }

pub spec fn total(stakes: [Stake]) -> Int { stakes.sum(stake => stake.bytes) }

pub spec fn members(stakes: [Stake], group: [Int]) -> Int {
  stakes.count(stake => group.has(stake.customer))
}

pub spec fn held_by(stakes: [Stake], group: [Int]) -> Int {
  stakes.sum(stake => if group.has(stake.customer) { stake.bytes } else { 0 })
}

spec fn above(stakes: [Stake], level: Int) -> Int {
  stakes.sum(stake => max(stake.bytes - level, 0))
}

// No group of `count` holds more than the largest `count` do. Draw a level at the next stake: each
// member holds at most the level and what's above it, and the largest hold all that's above it.
proof fn largest_hold_most(stakes: [Stake], ranked: [Stake], count: Int, group: [Int]) {
  require is_permutation(ranked, stakes), 0 <= count < ranked.size
  require every i in 0..count { ranked[i].bytes >= ranked[count].bytes }
  require every i in count..ranked.size { ranked[i].bytes <= ranked[count].bytes }
  claim if members(stakes, group) <= count { held_by(stakes, group) <= total(ranked[..count]) }

  level = ranked[count].bytes
  group_is_bounded(stakes, group, level)
  largest_are_above(ranked, count, level)
}

proof fn group_is_bounded(stakes: [Stake], group: [Int], level: Int) {
  claim held_by(stakes, group) <= above(stakes, level) + level * members(stakes, group)

  if stakes.size > 0 { group_is_bounded(stakes[..stakes.size - 1], group, level) }
}

proof fn largest_are_above(ranked: [Stake], count: Int, level: Int) {
  require 0 <= count <= ranked.size
  require every i in 0..count { ranked[i].bytes >= level }
  require every i in count..ranked.size { ranked[i].bytes <= level }
  claim above(ranked, level) + level * count == total(ranked[..count])

  if ranked.size > 0 {
    largest_are_above(ranked[..ranked.size - 1], min(count, ranked.size - 1), level)
  }
}
