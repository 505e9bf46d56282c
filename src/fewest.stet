// Finds the fewest customers who could fill the disk.
//
// If no file is shared, they're just the largest, and the first step settles it. Shared files make
// it a set cover problem, so this is a branch and bound search, which says so if it has to give up.
import ./customers { Customers }
import ./stakes { Stake, fewest_reaching }

// The group can fill the disk. It's known to be a smallest one if `at_least` is its size.
pub data Fewest { group: List<Int>, at_least: Int }

// How many customers and shares the search may weigh, which takes a few seconds.
pub const default_effort = 20_000_000

// The groups that have all of `included` and none of `excluded`. None of them that fills the disk
// is smaller than `at_least`.
data Branch { included: List<Int> = [], excluded: List<Int> = [], at_least: Int = 0 }

// Returns none if all the customers together couldn't.
pub fn to_fill(customers: Customers, free: i128, effort: Int = default_effort) -> Fewest? {
  step_cost = customers.all.sum(customer => 1 + customer.pools.size)
  var pending = List<Branch>(), effort_left = effort
  var best = try explore(customers, free, Branch {}, edit pending)
  while effort_left > 0 {
    branch = pending.pop() else break
    if branch.at_least >= best.size { continue }

    effort_left -= step_cost
    group = explore(customers, free, branch, edit pending) else continue
    if group.size < best.size { best = group }
  }

  var at_least = best.size
  for branch in pending { at_least = min(at_least, branch.at_least) }
  Fewest { group: best, at_least }
}

// Returns one of the branch's groups that fills the disk, or none if there isn't one. If it may
// have a smaller one, this splits it in two and adds the halves to `pending`.
fn explore(
  customers: Customers,
  free: i128,
  branch: Branch,
  edit pending: List<Branch>,
) -> List<Int>? {
  needed = free - customers.could_claim(branch.included)
  spent = Set.of(branch.included.flat_map(customer => customers.all[customer].pools))
  decided = Set.of(branch.included + branch.excluded)

  // These credit a pool to every one of its holders, so they may overstate a group.
  var candidates = List<Stake>()
  for customer in 0..customers.all.size {
    if decided.has(customer) { continue }
    candidates.push(Stake { customer, bytes: customers.could_add(customer, spent) })
  }

  enough = try fewest_reaching(without_overlap(customers, candidates, copy spent), needed)
  hopeful = fewest_reaching(candidates, needed) else panic("smaller stakes were enough")
  at_least = max(hopeful.size, fewest_given_all_pools(customers, candidates, spent, needed))

  if at_least < enough.size {
    sharer = hopeful.first_where(stake => stake.bytes > customers.all[stake.customer].own)
      else panic("only a pool can overstate a group")
    bounded = Branch { ..branch, at_least: branch.included.size + at_least }
    pending.push(Branch { ..bounded, excluded: branch.excluded + [sharer.customer] })
    pending.push(Branch { ..bounded, included: branch.included + [sharer.customer] })
  }

  branch.included + enough.map(stake => stake.customer)
}

// Credits each pool to its largest holder alone, so that no group is overstated.
fn without_overlap(customers: Customers, candidates: [Stake], take spent: Set<Int>) -> List<Stake> {
  var separate = candidates.sorted_by(stake => -stake.bytes)
  for edit stake in separate {
    stake.bytes = customers.could_add(stake.customer, spent)
    spent.extend(customers.all[stake.customer].pools)
  }

  separate
}

// How many would be needed even if every pool came for nothing. This is the bound that settles the
// common case, where many customers have a name for the same template.
fn fewest_given_all_pools(
  customers: Customers,
  candidates: [Stake],
  spent: Set<Int>,
  needed: i128,
) -> Int {
  var rest = needed
  for pool, bytes in customers.pools {
    if not spent.has(pool) { rest -= bytes }
  }

  own = candidates.map(stake => Stake { ..stake, bytes: customers.all[stake.customer].own })
  (fewest_reaching(own, rest) else panic("fewer pools were enough")).size
}
