// Adds up the files by who has names for them.
part of customers

// The amounts so far, kept by name.
type Tally { by_name: Map<Text, Customer> = Map(), by_holders: Map<List<Text>, Amount> = Map() }
  claim every name, customer in @by_name { customer.name == name and customer.pools.size == 0 }
  claim every holders, _ in @by_holders {
    holders.all_distinct(name => name) and every name in holders { @by_name.has(name) }
  }

spec fn owned_by(names: [Text], by_name: Map<Text, Customer>) -> Int {
  by_name.entry_list().sum(entry => if names.has(entry.key) { entry.value.own } else { 0 })
}

spec fn shared_by(names: [Text], by_holders: Map<List<Text>, Amount>) -> Int {
  by_holders.entry_list().sum(entry => if meets(names, entry.key) { entry.value } else { 0 })
}

spec fn meets(names: [Text], holders: [Text]) -> Bool {
  any name in names { holders.has(name) }
}

spec fn Tally.amount(self, names: [Text]) -> Int {
  owned_by(names, @by_name) + shared_by(names, @by_holders)
}

spec fn is_doubted(name: Text, by_name: Map<Text, Customer>) -> Bool {
  by_name.get(name) is some(customer) and customer.is_estimate
}

fn Tally.add(edit self, file: File) {
  require file.promised >= 0
  claim every name: Text {
    @by_name.has(name) == (old @by_name.has(name) or holds(name, file))
  }

  claim every name: Text {
    is_doubted(name, @by_name)
      == (is_doubted(name, old @by_name) or (holds(name, file) and file.is_estimate()))
  }

  claim every names: List<Text> {
    @amount(names)
      == (old self).amount(names)
        + if any name in names { holds(name, file) } { file.promised } else { 0 }
  }

  holders = holders_of(file)
  for at, name in holders {
    invariant every key, customer in @by_name { customer.name == key and customer.pools.size == 0 }
    invariant every other: Text {
      @by_name.has(other) == (old @by_name.has(other) or holders[..at].has(other))
    }

    invariant every other: Text {
      is_doubted(other, @by_name)
        == (is_doubted(other, old @by_name) or (holders[..at].has(other) and file.is_estimate()))
    }

    invariant every names: List<Text> {
      owned_by(names, @by_name)
        == owned_by(names, old @by_name)
          + if holders.size == 1 and at == 1 and names.has(holders[0]) { file.promised } else { 0 }
    }

    edit customer = @by_name.get_or_insert(name, Customer { name })
    if file.is_estimate() { customer.is_estimate = true }
    if holders.size == 1 { customer.own += file.promised }
  }

  if holders.size > 1 and file.promised > 0 {
    @by_holders.get_or_insert(holders, 0) += file.promised
  }

  prove file.promised >= 0
  prove every names: List<Text> {
    meets(names, holders) == any name in names { holds(name, file) }
  }

  prove every names: List<Text> {
    if holders.size == 1 { meets(names, holders) == names.has(holders[0]) }
  }

  prove every names: List<Text> {
    shared_by(names, @by_holders)
      == shared_by(names, old @by_holders)
        + if holders.size > 1 and meets(names, holders) { file.promised } else { 0 }
  }
}

// Notes that a file may have been missed at this path.
fn Tally.doubt(edit self, path: Text) {
  claim every name: Text { @by_name.has(name) == old @by_name.has(name) }
  claim every name: Text {
    is_doubted(name, @by_name)
      == (is_doubted(name, old @by_name) or (@by_name.has(name) and owns(name, path)))
  }

  claim every names: List<Text> { @amount(names) == (old self).amount(names) }

  if edit @by_name.get(customer_of(path)) is some(customer) { customer.is_estimate = true }
}

// Puts the customers and the pools in lists, so that the search can refer to them by position.
fn Tally.numbered(self) -> Customers {
  claim result.all.size == @by_name.size
  claim every at, entry in @by_name.entry_list() {
    result.all[at].name == entry.key and result.all[at].is_estimate == entry.value.is_estimate
  }

  claim every group: List<Int> {
    if result.is_group(group) { result.joint(group) == @amount(result.names_of(group)) }
  }

  spec shares = @by_holders.entry_list()
  spec named = @by_name.entry_list()
  var all = @by_name.values()
  for pool in 0..@by_holders.size {
    invariant all.size == named.size
    invariant every at, customer in all { is_numbered(customer, named[at].value, shares, pool) }

    holders = @by_holders.key_at(pool)
    for done, name in holders {
      invariant every at, customer in all {
        is_numbered(
          customer,
          named[at].value,
          shares,
          if holders[..done].has(named[at].key) { pool + 1 } else { pool },
        )
      }

      position = @by_name.position(name) else panic("each holder was added with its file")
      all[position].pools.push(pool)
    }
  }

  customers = Customers { all, pools: @by_holders.values() }
  prove every group: List<Int> {
    if customers.is_group(group) { customers.joint(group) == @amount(customers.names_of(group)) }
  } by {
    numbering_keeps_amounts(self, customers, group)
  }

  customers
}

// The customer is as tallied, and has those of the first `count` pools that they hold.
spec fn is_numbered(
  customer: Customer,
  tallied: Customer,
  shares: [MapEntry<List<Text>, Amount>],
  count: Int,
) -> Bool {
  customer.name == tallied.name
    and customer.own == tallied.own
    and customer.is_estimate == tallied.is_estimate
    and customer.pools.all_distinct(pool => pool)
    and every pool: Int {
      customer.pools.has(pool)
        == (0 <= pool < min(count, shares.size) and shares[pool].key.has(customer.name))
    }
}

pub fn customer_of(path: Text) -> Text {
  claim every name: Text { owns(name, path) == (name == result) }

  path.cut('/').0
}

pub fn holders_of(file: File) -> List<Text> {
  claim result.size > 0 and result.all_distinct(name => name)
  claim every name: Text { result.has(name) == holds(name, file) }

  var holders = file.names.map(path => customer_of(path))
  holders.sort()
  holders.dedup()
  holders
}
