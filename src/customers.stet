// What each customer could claim, and what several could claim together.
part tally, proofs/customers

import ./inventory { File, Inventory }
import ./stakes { Amount }

pub data Customer {
  name: Text,
  own: Amount = 0,        // promised to the files that nobody else has a name for
  pools: List<Int> = [],  // positions in Customers.pools
  is_estimate: Bool = false,
}

// A pool is what's promised to the files that the same several customers all have names for.
pub type Customers { pub readonly all: List<Customer>, pub readonly pools: List<Amount> }
  claim every customer in @all {
    customer.pools.all_distinct(pool => pool)
      and every pool in customer.pools { 0 <= pool < @pools.size }
  }

// What these customers could claim together. A group is a list of positions in `all`.
pub spec fn Customers.joint(self, group: [Int]) -> Int { @own_part(group) + @shared_part(group) }

pub spec fn Customers.own_part(self, group: [Int]) -> Int {
  range_list(0, @all.size).sum(at => if group.has(at) { @all[at].own } else { 0 })
}

pub spec fn Customers.shared_part(self, group: [Int]) -> Int {
  range_list(0, @pools.size).sum(pool => if @draws_on(group, pool) { @pools[pool] } else { 0 })
}

pub spec fn Customers.draws_on(self, group: [Int], pool: Int) -> Bool {
  any at in group { 0 <= at < @all.size and @all[at].pools.has(pool) }
}

// Nobody is in it twice.
pub spec fn Customers.is_group(self, group: [Int]) -> Bool {
  group.all_distinct(at => at) and every at in group { 0 <= at < @all.size }
}

pub spec fn Customers.is_spent_by(self, spent: Set<Int>, group: [Int]) -> Bool {
  every pool: Int { spent.has(pool) == @draws_on(group, pool) }
}

// Whether this customer has a name for the file: the path is theirs, or is below their folder.
pub spec fn holds(customer: Text, file: File) -> Bool {
  any path in file.names { owns(customer, path) }
}

pub spec fn owns(customer: Text, path: Text) -> Bool {
  customer.bytes == path.bytes[..path.bytes.find_or_end('/')]
}

// What's promised to the files that any of these customers has a name for, counting each file once.
pub spec fn promised_to(names: [Text], files: [File]) -> Int {
  files.sum(file => if any name in names { holds(name, file) } { file.promised } else { 0 })
}

pub spec fn Customers.names_of(self, group: [Int]) -> [Text] {
  group.map(at => @all.get(at)?.name else "")
}

// `unsurveyed` has the paths where a file may have been missed.
pub fn Customers.new(inventory: Inventory, unsurveyed: [Text] = []) -> Customers {
  // Whoever has a name for a file is listed, and only once.
  claim result.all.all_distinct(customer => customer.name)
  claim every name: Text {
    (any customer in result.all { customer.name == name })
      == any _, file in inventory.files { holds(name, file) }
  }

  // Any group's amount adds up from its files, and a file that its members share counts once.
  claim every group: List<Int> {
    if result.is_group(group) {
      result.joint(group) == promised_to(result.names_of(group), inventory.files.values())
    }
  }

  claim every customer in result.all {
    customer.is_estimate
      == ((any _, file in inventory.files { holds(customer.name, file) and file.is_estimate() })
        or any path in unsurveyed { owns(customer.name, path) })
  }

  var tally = Tally {}
  spec files = inventory.files.values()
  for at in 0..inventory.files.size {
    invariant every name: Text {
      tally.by_name.has(name) == any file in files[..at] { holds(name, file) }
    }

    invariant every name: Text {
      is_doubted(name, tally.by_name)
        == any file in files[..at] { holds(name, file) and file.is_estimate() }
    }

    invariant every names: List<Text> { tally.amount(names) == promised_to(names, files[..at]) }

    tally.add(inventory.files.value_at(at))
  }

  spec counted = tally
  for at, path in unsurveyed {
    invariant every name: Text { tally.by_name.has(name) == counted.by_name.has(name) }
    invariant every name: Text {
      is_doubted(name, tally.by_name)
        == (is_doubted(name, counted.by_name)
          or (counted.by_name.has(name) and any done in unsurveyed[..at] { owns(name, done) }))
    }

    invariant every names: List<Text> { tally.amount(names) == promised_to(names, files) }

    tally.doubt(path)
  }

  customers = tally.numbered()
  prove every customer in customers.all {
    tally.by_name.has(customer.name)
      and customer.is_estimate == is_doubted(customer.name, tally.by_name)
  }

  customers
}

// Cuts each pool down to its cap, and also returns how much was cut off in all.
pub fn Customers.with_caps(self, caps: [Amount]) -> (Customers, Amount) {
  require caps.size == @pools.size
  claim result.0.all == @all
  claim every group: List<Int> { @joint(group) <= result.0.joint(group) + result.1 }

  capped = Customers {
    all: @all,
    pools: List.filled_by(@pools.size, at => min(@pools[at], caps[at])),
  }

  var excess: Amount = 0
  for at in 0..@pools.size { excess += @pools[at] - capped.pools[at] }
  (capped, excess)
}

pub fn Customers.could_claim(self, group: [Int]) -> Amount {
  claim if @is_group(group) { result == @joint(group) }

  var spent = Set<Int>(), total: Amount = 0
  for at, customer in group {
    invariant @is_spent_by(spent, group[..at])
    invariant if @is_group(group) { total == @joint(group[..at]) }

    proof if @is_group(group) { @adds_one(group[..at], customer, spent) }
    total += @could_add(customer, spent)
    spent.extend(@all[customer].pools)
  }

  total
}

// What a customer could claim once others have spent these pools.
pub fn Customers.could_add(self, customer: Int, spent: Set<Int>) -> Amount {
  claim result == @gain(customer, spent)

  var total = @all[customer].own
  for pool in @all[customer].pools {
    if not spent.has(pool) { total += @pools[pool] }
  }

  total
}

pub spec fn Customers.gain(self, customer: Int, spent: Set<Int>) -> Int {
  found = @all.get(customer) else return 0
  found.own + found.pools.sum(pool => if spent.has(pool) { 0 } else { @pools.get(pool) else 0 })
}
