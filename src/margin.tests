const small_disk = Disk { size: 1001, available: 500, block_size: 10, file_system: :other }

expect Margin.read("15%") == :percent(15)
expect Margin.read("1.5G") == :bytes(3 << 29)
expect Margin.read("0") == :bytes(0)

test "a margin that's unclear or out of range is refused" {
  expect Margin.read(
    each("", "%", "10", "10 ", "0.1", "101%", "-1%", "-1G", "2.5%", "9999999P", "lots")
  ) is none
}

test "a margin reads back from its text" (margin: Margin) {
  expect Margin.read("{margin}") == margin
}

// A percentage rounds up, and what can be sold rounds down to whole blocks.
expect Margin.percent(10).bytes_on(small_disk) == 101
expect Margin.percent(10).headroom(small_disk, 100) == :can_sell(290)
expect Margin.bytes(100).headroom(small_disk, 400) == :can_sell(0)
expect Margin.bytes(100).headroom(small_disk, 401) == :oversold_by(1)
expect Margin.percent(100).headroom(small_disk, 0) == :oversold_by(501)
