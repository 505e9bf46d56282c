// Finds the fewest customers who could fill the disk.
//
// If no file is shared, they're just the largest, and the first step settles it. Shared files make
// it a set cover problem, so this is a branch and bound search, which says so if it has to give up.
part proofs/fewest

import ./customers { Customers }
import ./stakes { Amount, Stake, fewest_reaching, held_by, members, owners, total }

// The group can fill the disk. It's known to be a smallest one if `at_least` is its size.
pub data Fewest { group: List<Int>, at_least: Int }

// How many customers and shares the search may weigh, which takes a few seconds.
pub const default_effort = 20_000_000

// The groups that have all of `included` and none of `excluded`. None of them that fills the disk
// is smaller than `at_least`.
data Branch { included: List<Int> = [], excluded: List<Int> = [], at_least: Int = 0 }

pub spec fn fills(customers: Customers, group: [Int], free: Int) -> Bool {
  customers.is_group(group) and customers.joint(group) >= free
}

// Returns none if all the customers together couldn't.
pub fn to_fill(customers: Customers, free: i128, effort: Int = default_effort) -> Fewest? {
  // The group that's named could fill the disk.
  claim if result is some(found) {
    fills(customers, found.group, free) and found.at_least <= found.group.size
  }

  // If any group could, there's an answer, and that group isn't smaller than `at_least`.
  claim every rival: List<Int> {
    if fills(customers, rival, free) { result is some(found) and found.at_least <= rival.size }
  }

  step_cost = customers.all.sum(customer => 1 + customer.pools.size)
  var pending = List<Branch>(), effort_left = effort
  var best = try explore(customers, free, Branch {}, edit pending)
  while effort_left > 0 {
    // The best group so far fills the disk, and any smaller one that does is still to be searched.
    invariant fills(customers, best, free)
    invariant every branch in pending { customers.is_group(branch.included) }
    invariant every rival: List<Int> {
      if fills(customers, rival, free) { best.size <= rival.size or is_pending(rival, pending) }
    }

    branch = pending.pop() else break
    if branch.at_least >= best.size { continue }

    effort_left -= step_cost
    group = explore(customers, free, branch, edit pending) else continue
    if group.size < best.size { best = group }
  }

  var at_least = best.size
  for at, branch in pending {
    invariant at_least <= best.size and every seen in pending[..at] { at_least <= seen.at_least }

    at_least = min(at_least, branch.at_least)
  }

  Fewest { group: best, at_least }
}

// Returns one of the branch's groups that fills the disk, or none if there isn't one. If it may
// have a smaller one, this splits it in two and adds the halves to `pending`.
fn explore(
  customers: Customers,
  free: i128,
  branch: Branch,
  edit pending: List<Branch>,
) -> List<Int>? {
  proved require customers.is_group(branch.included)
  claim if result is some(group) { fills(customers, group, free) }

  // No group of the branch that fills the disk is lost, unless this answer is as small.
  claim every rival: List<Int> {
    if fills(customers, rival, free) and branch.allows(rival) {
      result is some(group) and (group.size <= rival.size or is_pending(rival, pending))
    }
  }

  claim (old pending).is_prefix_of(pending)
  claim every at in (old pending).size..pending.size { customers.is_group(pending[at].included) }

  needed = free - customers.could_claim(branch.included)
  spent = pools_of(customers, branch.included)
  candidates = candidates_for(customers, branch, spent)
  separate = without_overlap(customers, proof_only(branch.included), candidates, copy spent)
  prove every rival: List<Int> {
    if fills(customers, rival, free) and branch.allows(rival) { total(separate) >= needed }
  } by {
    chain_adds_up(customers, branch.included, separate)
    customers.more_claim_more(rival, branch.included + owners(separate))
  }

  enough = try fewest_reaching(separate, needed)
  hopeful = fewest_reaching(candidates, needed) else panic("smaller stakes were enough")
  var at_least = hopeful.size
  if at_least < enough.size {
    caps = caps_at(customers, candidates, spent, level: enough[enough.size - 1].bytes)
    at_least = max(at_least, fewest_given_excess(customers, free, branch, spent, caps))
  }

  prove every rival: List<Int> {
    if fills(customers, rival, free) and branch.allows(rival) {
      branch.included.size + at_least <= rival.size
    }
  } by {
    rival_is_bounded(customers, branch, candidates, spent, rival)
  }

  if at_least < enough.size {
    sharer = hopeful.first_where(stake => stake.bytes > customers.all[stake.customer].own)
      else panic("only a pool can overstate a group")
    bounded = Branch { ..branch, at_least: branch.included.size + at_least }
    pending.push(Branch { ..bounded, excluded: branch.excluded + [sharer.customer] })
    pending.push(Branch { ..bounded, included: branch.included + [sharer.customer] })
  }

  proof picked_are_enough(customers, branch.included, separate, enough, free)
  branch.included + enough.map(stake => stake.customer)
}

fn pools_of(customers: Customers, group: [Int]) -> Set<Int> {
  claim customers.is_spent_by(result, group)

  Set.of(group.flat_map(customer => customers.all[customer].pools))
}

// These credit a pool to every one of its holders, so they may overstate a group.
fn candidates_for(customers: Customers, branch: Branch, spent: Set<Int>) -> List<Stake> {
  claim are_candidates(customers, branch, result, spent)

  decided = Set.of(branch.included + branch.excluded)
  var candidates = List<Stake>()
  for customer in 0..customers.all.size {
    invariant every stake in candidates {
      0 <= stake.customer < customer
        and not decided.has(stake.customer)
        and stake.bytes == customers.gain(stake.customer, spent)
    }

    if decided.has(customer) { continue }
    candidates.push(Stake { customer, bytes: customers.could_add(customer, spent) })
  }

  candidates
}

// Credits each pool to its largest holder alone, so that no group is overstated.
fn without_overlap(
  customers: Customers,
  included: ProofOnly<List<Int>>,
  candidates: [Stake],
  take spent: Set<Int>,
) -> List<Stake> {
  proved require customers.is_spent_by(spent, included), are_others(customers, included, candidates)
  claim is_chain(customers, included, result) and are_others(customers, included, result)
  claim every stake in candidates { owners(result).has(stake.customer) }

  var separate = candidates.sorted_by(stake => -stake.bytes)
  spec ranked = separate
  proof permutation_distinct(candidates, ranked, stake => stake.customer)
  prove are_others(customers, included, ranked)
  spec order = owners(ranked)
  for at, edit stake in separate {
    invariant separate.size == order.size
      and every i, each in separate { each.customer == order[i] }
    invariant customers.is_spent_by(spent, included + order[..at])
    invariant every i in 0..at {
      separate[i].bytes == added(customers, included + order[..i], order[i])
    }

    proof customers.adds_one(included + order[..at], stake.customer, spent)
    prove included + order[..at + 1] == included + order[..at] + [stake.customer]
    stake.bytes = customers.could_add(stake.customer, spent)
    spent.extend(customers.all[stake.customer].pools)
  }

  prove owners(separate) == order
  separate
}

// How many candidates would be needed even if what each pool has above its cap came for nothing.
// Any caps give a true bound, and good ones stop a pool from being counted for each of its holders.
fn fewest_given_excess(
  customers: Customers,
  free: i128,
  branch: Branch,
  spent: Set<Int>,
  caps: [Amount],
) -> Int {
  proved require customers.is_group(branch.included), customers.is_spent_by(spent, branch.included)
  claim every rival: List<Int> {
    if fills(customers, rival, free) and branch.allows(rival) {
      branch.included.size + result <= rival.size
    }
  }

  (capped, excess) = customers.with_caps(caps)
  candidates = candidates_for(capped, branch, spent)
  needed = free - excess - capped.could_claim(branch.included)
  hopeful = fewest_reaching(candidates, needed) else panic("they were enough with no excess given")
  prove every rival: List<Int> {
    if fills(customers, rival, free) and branch.allows(rival) {
      branch.included.size + hopeful.size <= rival.size
    }
  } by {
    rival_is_bounded(capped, branch, candidates, spent, rival)
  }

  hopeful.size
}

// Gives each pool as high a cap as lifts none of its holders' stakes above `level`, starting with
// those that the fewest hold. If that's the last stake that was needed, and the sets of holders are
// nested or apart, as with templates, the bound is exact.
fn caps_at(
  customers: Customers,
  candidates: [Stake],
  spent: Set<Int>,
  level: Amount,
) -> List<Amount> {
  var holders = List.filled(customers.pools.size, List<Int>())
  for stake in candidates {
    for pool in customers.all[stake.customer].pools {
      if not spent.has(pool) { holders[pool].push(stake.customer) }
    }
  }

  var room = customers.all.map(customer => max(level - customer.own, 0))
  var caps = copy customers.pools
  for pool in List.filled_by(caps.size, at => at).sorted_by(at => holders[at].size) {
    for holder in holders[pool] { caps[pool] = min(caps[pool], room[holder]) }
    for holder in holders[pool] { room[holder] -= caps[pool] }
  }

  caps
}
