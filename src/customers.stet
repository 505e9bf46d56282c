// What each customer could claim, and what several could claim together.
import ./inventory { Inventory }
import ./stakes { Amount }

pub data Customer {
  name: Text,
  own: Amount = 0,        // promised to the files that nobody else has a name for
  pools: List<Int> = [],  // positions in Customers.pools
  is_estimate: Bool = false,
}

// A pool is what's promised to the files that the same several customers all have names for.
pub data Customers { all: List<Customer> = [], pools: List<Amount> = [] }

fn customer_of(path: Str) -> Text { path.cut('/').0 }

// `unsurveyed` has the paths that couldn't be looked at.
pub fn Customers.new(inventory: Inventory, unsurveyed: [Text] = []) -> Customers {
  var by_name = Map<Text, Customer>(), by_holders = Map<List<Text>, Amount>()
  for _, file in inventory.files {
    var holders = file.names.map(path => customer_of(path))
    holders.sort()
    holders.dedup()

    for name in holders {
      edit customer = by_name.get_or_insert(name, Customer { name })
      if file.is_estimate() { customer.is_estimate = true }
      if holders.size == 1 { customer.own += file.promised }
    }

    if holders.size > 1 and file.promised > 0 {
      by_holders.get_or_insert(holders, 0) += file.promised
    }
  }

  for path in unsurveyed {
    if edit by_name.get(customer_of(path)) is some(customer) { customer.is_estimate = true }
  }

  var pools = List<Amount>()
  for holders, bytes in by_holders {
    for name in holders {
      edit customer = by_name.get(name) else panic("each holder was added with its file")
      customer.pools.push(pools.size)
    }

    pools.push(bytes)
  }

  Customers { all: by_name.values(), pools }
}

pub fn Customers.could_claim(self, group: [Int]) -> Amount {
  var spent = Set<Int>(), total: Amount = 0
  for customer in group {
    total += @could_add(customer, spent)
    spent.extend(@all[customer].pools)
  }

  total
}

// What a customer could claim once others have spent these pools.
pub fn Customers.could_add(self, customer: Int, spent: Set<Int>) -> Amount {
  var total = @all[customer].own
  for pool in @all[customer].pools {
    if not spent.has(pool) { total += @pools[pool] }
  }

  total
}
