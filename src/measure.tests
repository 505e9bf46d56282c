import ./pictures { map_of, measure_of, spans_of }

const block = 4096

// Each mark in the pictures is one block.
fn evidence(written: Str, extents: Str?, blocks: Length) -> Evidence {
  Evidence {
    length: written.size * block,
    allocated: blocks * block,
    written: spans_of(written, block),
    extents: extents.map(picture => spans_of(picture, block)),
  }
}

test "reserved space and data that's still in memory aren't holes" {
  measure = Measure(evidence("#...#.", "###...", 4), :other, block)
  expect measure == measure_of("###.#.", block)
  expect measure.promised(block) == 2 * block
}

test "a file system that calls everything data gets an estimate" {
  measure = Measure(evidence("####", none, 1), :other, block)
  expect measure.layout.doubt() == :undetectable and measure.promised(block) == 3 * block

  // Some make up the count of blocks as well, and some contradict themselves.
  expect Measure(evidence("####", none, 4), each(FileSystem.other, FileSystem.zfs), block).layout
      .doubt()
    == :undetectable
  expect Measure(evidence("####", "#...", 1), :other, block).layout.doubt() == :undetectable
}

test "a full file is exact if there's a witness, even when it's compressed" {
  full = measure_of("####", block)
  expect Measure(evidence("####", "####", 1), :other, block) == full
  expect Measure(evidence("####", none, 4), :tmpfs, block) == full
}

test "a file that can't be mapped is estimated from its blocks" {
  (blocks, holes) = each((1, 3), (4, 0), (5, 0))
  measure = Measure(Evidence { ..evidence("....", none, blocks), written: none }, :tmpfs, block)
  expect measure.layout.doubt() == :unmapped and measure.hole_bytes() == holes * block
}

test "without extents, blocks that the map doesn't explain make it an estimate" {
  expect not Measure(evidence("#...", none, 1), :tmpfs, block).is_estimate()
  expect Measure(evidence("#...", none, 2), :tmpfs, block)
    == Measure { layout: :mapped(map_of("#...", block), :reserved) }
}

test "holes on ZFS, and clones anywhere, are estimates" {
  expect Measure(evidence("#.", none, 1), :zfs, block).layout.doubt() == :zeros_dropped
  clone = Evidence { ..evidence("##", "##", 2), shares_blocks: true }
  expect Measure(clone, :other, block) == Measure { ..measure_of("##", block), shares_blocks: true }
}

test "a clone's reason is added to that for having no map, and takes the place of any other" {
  clone = Evidence { ..evidence("#.", none, 1), shares_blocks: true }
  expect Measure(clone, each(FileSystem.other, FileSystem.zfs), block).why_estimated()
    == "overwriting the blocks that it shares with a clone would take more"
  expect Measure(Evidence { ..clone, written: none }, :other, block).why_estimated()
    == "it couldn't be mapped, so its blocks were counted, and it shares some with a clone"
  expect Measure(Evidence { ..clone, written: spans_of("##", block) }, :other, block)
      .why_estimated()
    == "its file system may not show holes, so its blocks were counted, and it shares some with a clone"
}

test "a hole at the end is promised its whole block" {
  expect measure_of("").promised(block) == 0
  expect measure_of(".").promised(block) == block
  expect measure_of("....#").promised(4) == 4
  expect Measure { layout: :mapped(HoleMap(Int.max_value(), []), none) }.promised(block)
    == i128(Int.max_value()) + 1
}
