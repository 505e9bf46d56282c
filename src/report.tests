import ./sharing { holdings, inventory_of, trap }
import ./kernel { Disk }

const readable = Style { in_bytes: false, max_rows: 10 }

fn tangled() -> Survey {
  Survey {
    disk: Disk { size: 100, available: 14, block_size: 1, file_system: :other },
    inventory: inventory_of(holdings(trap)),
  }
}

test "a group is only called the fewest once the search has settled it" {
  expect who_could_fill(tangled(), readable) == """

    Fewest customers who could fill the disk: 2, promised 14 B
      PROMISED  CUSTOMER
           7 B  a
           7 B  b

    """

  expect who_could_fill(tangled(), readable, effort: 0) == """

    Fewest customers who could fill the disk: between 2 and these 3, promised 14 B
      PROMISED  CUSTOMER
           8 B  c
           7 B  a
           7 B  b

    """
}

expect headroom_row(:oversold_by(1025), false, readable) == ["Oversold by", "1.1 KiB"]
expect headroom_row(:oversold_by(1025), true, readable) == ["Oversold by", "~1.1 KiB", "(estimate)"]

// Reads a figure back, as a number of tenths and the bytes in its unit.
fn read_figure(row: [Text]) -> (i128, i128) {
  (number, unit) = row[1].cut(' ')
  power = ["B", "KiB", "MiB", "GiB", "TiB", "PiB", "EiB"].find(unit else "") else panic("no unit")
  digits = if power == 0 { "{number}0" } else { number.replace(".", "") }
  (digits.to_int() else panic("no number"), 1 << (10 * power))
}

test "what can be sold is rounded down, and what's oversold up" (seed: u64, shift: u8) {
  bytes = i128(seed >> (shift % 64))
  (sellable, sellable_unit) = read_figure(headroom_row(:can_sell(bytes), false, readable))
  expect sellable * sellable_unit <= bytes * 10 < (sellable + 1) * sellable_unit

  (excess, excess_unit) = read_figure(headroom_row(:oversold_by(bytes), false, readable))
  expect (excess - 1) * excess_unit < bytes * 10 <= excess * excess_unit
}

test "there's no pace if the clock hasn't moved forward" {
  now = Moment.epoch()
  trend = Trend { pattern: :scattered, runs: 1, since: now, growth: 5, is_estimate: false }
  expect pace(trend, now, readable) == "-"
}
