import ./sharing { holdings, inventory_of }

test "a shared file counts for each of its holders, and once for a group" {
  everyone = Customers(inventory_of(holdings([("aa", 1), ("ab", 10), ("bab", 100), ("c", 0)])))
  expect everyone.all.map(customer => customer.name) == ["a", "b", "c"]
  expect everyone.could_claim([0]) == 111 and everyone.could_claim([1]) == 110
  expect everyone.could_claim([1, 0, 2]) == 111 and everyone.could_claim([]) == 0
}

test "a place that wasn't surveyed only casts doubt on its own customer" {
  everyone = Customers(inventory_of(holdings([("ab", 1), ("c", 1)])), ["a/x/y", "bb", "c", "d/b"])
  expect everyone.all.map(customer => customer.is_estimate) == [true, false, true]
}
