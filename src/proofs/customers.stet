part of customers

// One more customer adds their own files, and the pools that the group hasn't spent.
pub proof fn Customers.adds_one(self, group: [Int], customer: Int, spent: Set<Int>) {
  require 0 <= customer < @all.size, not group.has(customer), @is_spent_by(spent, group)
  claim @joint(group + [customer]) == @joint(group) + @gain(customer, spent)

  mine = @all[customer].pools
  sum_differs_at(
    range_list(0, @all.size),
    customer,
    at => if (group + [customer]).has(at) { @all[at].own } else { 0 },
    at => if group.has(at) { @all[at].own } else { 0 },
  )
  prove @own_part(group + [customer]) == @own_part(group) + @all[customer].own
  sum_of_positions(mine, @pools.size, pool => if spent.has(pool) {
    0
  } else {
    @pools.get(pool) else 0
  })
}

// A sum over some different positions is a sum over all of them that skips the rest.
proof fn sum_of_positions(positions: [Int], size: Int, f: fn(Int) -> Int) {
  require positions.all_distinct(at => at), every at in positions { 0 <= at < size }
  claim positions.sum(f) == range_list(0, size).sum(at => if positions.has(at) { f(at) } else { 0 })

  if positions.size > 0 {
    rest = positions[..positions.size - 1]
    sum_of_positions(rest, size, f)
    sum_differs_at(
      range_list(0, size),
      positions[positions.size - 1],
      at => if positions.has(at) { f(at) } else { 0 },
      at => if rest.has(at) { f(at) } else { 0 },
    )
  }
}

proof fn numbering_keeps_amounts(tally: Tally, customers: Customers, group: [Int]) {
  spec named = tally.by_name.entry_list()
  spec shares = tally.by_holders.entry_list()

  require customers.is_group(group)
  require customers.all.size == named.size, customers.pools.size == shares.size
  require every at, customer in customers.all {
    is_numbered(customer, named[at].value, shares, shares.size)
  }

  require every pool, bytes in customers.pools { bytes == shares[pool].value }

  claim customers.joint(group) == tally.amount(customers.names_of(group))

  names = customers.names_of(group)
  prove every i, at in group { names[i] == named[at].key }
  sum_by_position(
    named,
    entry => if names.has(entry.key) { entry.value.own } else { 0 },
    at => if group.has(at) { customers.all.get(at)?.own else 0 } else { 0 },
  )
  prove every pool in 0..shares.size {
    customers.draws_on(group, pool) == meets(names, shares[pool].key)
  }
}

proof fn sum_by_position<T: Exact>(items: [T], of_item: fn(T) -> Int, of_position: fn(Int) -> Int) {
  require every at, item in items { of_item(item) == of_position(at) }
  claim items.sum(of_item) == range_list(0, items.size).sum(of_position)

  if items.size > 0 {
    sum_by_position(items[..items.size - 1], of_item, of_position)
  }
}

// A group can claim no less than a part of it.
pub proof fn Customers.more_claim_more(self, part: [Int], whole: [Int]) {
  require every at in part { whole.has(at) }
  claim @joint(part) <= @joint(whole)

  prove every pool: Int {
    if @draws_on(part, pool) { @draws_on(whole, pool) }
  }
}

// A customer adds no more to a group than to a part of it.
pub proof fn Customers.adds_less_to_more(self, part: [Int], whole: [Int], customer: Int) {
  require every at in part { whole.has(at) }
  claim @joint(whole + [customer]) - @joint(whole) <= @joint(part + [customer]) - @joint(part)

  prove @own_part(whole + [customer]) + @own_part(part)
    <= @own_part(part + [customer]) + @own_part(whole)
  prove every pool: Int {
    if @draws_on(part, pool) { @draws_on(whole, pool) }
  }

  prove every pool: Int {
    @draws_on(whole + [customer], pool) == (@draws_on(whole, pool) or @draws_on([customer], pool))
  }
}
