// Why the search finds a group that fills the disk, and never rules out a smaller one.
//
// It all follows from one fact: a customer adds no more to a group than to a part of it. So stakes
// that are each measured against the included customers alone can only overstate a group, and
// stakes that are each measured against all the earlier ones can only understate it.
part of fewest

spec fn Branch.allows(self, group: [Int]) -> Bool {
  (every at in @included { group.has(at) }) and every at in @excluded { not group.has(at) }
}

// A branch that's still to be searched has this group, and a lower bound that's true of it.
spec fn is_pending(group: [Int], pending: [Branch]) -> Bool {
  any branch in pending { branch.allows(group) and branch.at_least <= group.size }
}

spec fn added(customers: Customers, group: [Int], customer: Int) -> Int {
  customers.joint(group + [customer]) - customers.joint(group)
}

// Each stake is a different customer's, who isn't included already.
spec fn are_others(customers: Customers, included: [Int], stakes: [Stake]) -> Bool {
  stakes.all_distinct(stake => stake.customer) and every stake in stakes {
    0 <= stake.customer < customers.all.size and not included.has(stake.customer)
  }
}

// Everyone who's undecided has a stake, of what they'd add to the included customers.
spec fn are_candidates(
  customers: Customers,
  branch: Branch,
  stakes: [Stake],
  spent: Set<Int>,
) -> Bool {
  are_others(customers, branch.included, stakes)
    and (every stake in stakes { stake.bytes == customers.gain(stake.customer, spent) })
    and every at in 0..customers.all.size {
      branch.included.has(at)
        or branch.excluded.has(at)
        or any stake in stakes { stake.customer == at }
    }
}

// Each stake is what its customer adds to the included ones and those before it.
spec fn is_chain(customers: Customers, included: [Int], stakes: [Stake]) -> Bool {
  every at, stake in stakes {
    stake.bytes == added(customers, included + owners(stakes)[..at], stake.customer)
  }
}

// The owners of these stakes who are in the group.
spec fn chosen(stakes: [Stake], group: [Int]) -> [Int] {
  claim result.size == members(stakes, group)
  claim every at in result {
    group.has(at) and any stake in stakes { stake.customer == at }
  }

  claim every stake in stakes {
    if group.has(stake.customer) { result.has(stake.customer) }
  }

  claim if stakes.all_distinct(stake => stake.customer) { result.all_distinct(at => at) }

  last = stakes.last() else return []
  earlier = chosen(stakes[..stakes.size - 1], group)
  if group.has(last.customer) { earlier + [last.customer] } else { earlier }
}

proof fn chain_prefix(customers: Customers, included: [Int], stakes: [Stake]) {
  require is_chain(customers, included, stakes), stakes.size > 0

  spec earlier = stakes[..stakes.size - 1]
  spec last = stakes[stakes.size - 1]
  claim is_chain(customers, included, earlier)
  claim last.bytes == added(customers, included + owners(earlier), last.customer)
  claim included + owners(stakes) == included + owners(earlier) + [last.customer]
}

proof fn chain_adds_up(customers: Customers, included: [Int], stakes: [Stake]) {
  require is_chain(customers, included, stakes)
  claim customers.joint(included + owners(stakes)) == customers.joint(included) + total(stakes)

  if stakes.size > 0 {
    chain_prefix(customers, included, stakes)
    chain_adds_up(customers, included, stakes[..stakes.size - 1])
  }
}

proof fn chain_understates(customers: Customers, included: [Int], stakes: [Stake], group: [Int]) {
  require is_chain(customers, included, stakes)
  claim customers.joint(included + chosen(stakes, group))
    >= customers.joint(included) + held_by(stakes, group)

  if stakes.last() is some(last) {
    earlier = stakes[..stakes.size - 1]
    chain_prefix(customers, included, stakes)
    chain_understates(customers, included, earlier, group)
    customers.adds_less_to_more(
      included + chosen(earlier, group),
      included + owners(earlier),
      last.customer,
    )
  }
}

proof fn picked_are_enough(
  customers: Customers,
  included: [Int],
  stakes: [Stake],
  picked: [Stake],
  free: Int,
) {
  require customers.is_group(included),
    is_chain(customers, included, stakes),
    are_others(customers, included, stakes)
  require picked.all_distinct(stake => stake.customer), every stake in picked { stakes.has(stake) }
  require customers.joint(included) + held_by(stakes, owners(picked)) >= free
  claim fills(customers, included + owners(picked), free)

  chain_understates(customers, included, stakes, owners(picked))
  customers.more_claim_more(included + chosen(stakes, owners(picked)), included + owners(picked))
  prove are_others(customers, included, picked)
}

proof fn candidates_overstate(
  customers: Customers,
  included: [Int],
  stakes: [Stake],
  spent: Set<Int>,
  group: [Int],
) {
  require customers.is_spent_by(spent, included), are_others(customers, included, stakes)
  require every stake in stakes { stake.bytes == customers.gain(stake.customer, spent) }
  claim customers.joint(included + chosen(stakes, group))
    <= customers.joint(included) + held_by(stakes, group)

  if stakes.last() is some(last) {
    earlier = stakes[..stakes.size - 1]
    candidates_overstate(customers, included, earlier, spent, group)
    customers.adds_one(included, last.customer, spent)
    customers.adds_less_to_more(included, included + chosen(earlier, group), last.customer)
  }
}

// A group of the branch is the included customers and some candidates, so their stakes bound it.
proof fn rival_is_bounded(
  customers: Customers,
  branch: Branch,
  candidates: [Stake],
  spent: Set<Int>,
  rival: [Int],
) {
  require customers.is_group(branch.included), customers.is_spent_by(spent, branch.included)
  require are_candidates(customers, branch, candidates, spent)
  require customers.is_group(rival), branch.allows(rival)
  claim branch.included.size + members(candidates, rival) <= rival.size
  claim customers.joint(rival) <= customers.joint(branch.included) + held_by(candidates, rival)

  same = branch.included + chosen(candidates, rival)
  pigeonhole(same, at => at, rival)
  customers.more_claim_more(rival, same)
  candidates_overstate(customers, branch.included, candidates, spent, rival)
}
