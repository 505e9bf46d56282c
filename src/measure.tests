import ./pictures { map_of, spans_of }

const block = 4096

// Each mark in the pictures is one block.
fn evidence(written: Str, extents: Str?, blocks: Length) -> Evidence {
  Evidence {
    length: written.size * block,
    allocated: blocks * block,
    written: spans_of(written, block),
    extents: extents.map(picture => spans_of(picture, block)),
  }
}

test "reserved space and data that's still in memory aren't holes" {
  measure = Measure(evidence("#...#.", "###...", 4), :other, block)
  expect measure == :mapped(map_of("###.#.", block), none)
  expect measure.promised(block) == 2 * block
}

test "a file system that calls everything data gets an estimate" {
  measure = Measure(evidence("####", none, 1), :other, block)
  expect measure.doubt() == :undetectable and measure.promised(block) == 3 * block

  // Some make up the count of blocks as well, and some contradict themselves.
  expect Measure(evidence("####", none, 4), each(FileSystem.other, FileSystem.zfs), block).doubt()
    == :undetectable
  expect Measure(evidence("####", "#...", 1), :other, block).doubt() == :undetectable
}

test "a full file is exact if there's a witness, even when it's compressed" {
  full = Measure.mapped(map_of("####", block), none)
  expect Measure(evidence("####", "####", 1), :other, block) == full
  expect Measure(evidence("####", none, 4), :tmpfs, block) == full
}

test "a file that can't be mapped is estimated from its blocks" {
  (blocks, holes) = each((1, 3), (4, 0), (5, 0))
  measure = Measure(Evidence { ..evidence("....", none, blocks), written: none }, :tmpfs, block)
  expect measure.doubt() == :unmapped and measure.hole_bytes() == holes * block
}

test "without extents, blocks that the map doesn't explain make it an estimate" {
  expect Measure(evidence("#...", none, 1), :tmpfs, block).doubt() is none
  expect Measure(evidence("#...", none, 2), :tmpfs, block)
    == :mapped(map_of("#...", block), :reserved)
}

test "holes on ZFS, and clones anywhere, are estimates" {
  expect Measure(evidence("#.", none, 1), :zfs, block).doubt() == :zeros_dropped
  clone = Evidence { ..evidence("##", "##", 2), shares_blocks: true }
  expect Measure(clone, :other, block).doubt() == :shared_blocks
}

test "a hole at the end is promised its whole block" {
  expect Measure.mapped(map_of(""), none).promised(block) == 0
  expect Measure.mapped(map_of("."), none).promised(block) == block
  expect Measure.mapped(map_of("....#"), none).promised(4) == 4
  expect Measure.mapped(HoleMap(Int.max_value(), []), none).promised(block)
    == i128(Int.max_value()) + 1
}
