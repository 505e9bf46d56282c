fn picked(amounts: [u8], target: Int) -> List<Int>? {
  stakes = List.filled_by(amounts.size, customer => Stake { customer, bytes: amounts[customer] })
  (try fewest_reaching(stakes, target)).map(stake => stake.customer)
}

expect picked([1, 5, 3], 8) == [1, 2]
expect picked([1, 5, 3], 9) == [1, 2, 0]
expect picked([1, 5, 3], 10) is none
expect picked([4, 4, 4], 5) == [0, 1]
expect picked([4], 0) == []
expect picked([], 1) is none
