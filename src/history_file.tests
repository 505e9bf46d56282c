import codec

// This was saved while the rules still worked with the saved types. It has a file with each reason
// for an estimate, and its first record has been through a step back in time.
const sample_hex = """
  840507b36cb692d1d7827906766be001442f737276a80705071e5e2f96409a3b9fedfba9fd827906766be007
  010085ab1c05411486ca9a09f7e000c0920c000281e158a104d73a044fca9ac5b501000002c093f78360246a
  9776d7c26c5d82d73ac5b5a102241ff461010002e061416101827906766be0070000e081e158a104d73a044f
  ca9ac5b501000102e08360246a9776d7c3c95c0201c0c07261416101827906766be0070000e081e158a104d7
  3a044fca9ac5b501000102e08360246a9776d7c3c95c0201c0329f61416101827906766be0070000e081e158
  a104d73a044fca9ac5b501000102e08360246a9776d7c26c5d82d73ac5b5a102241ff461010002c0481e6141
  6101827906766be0070000e081e158a104d73a044fca9ac5b501000102e08360246a9776d7c26c5d82d73ac5
  b5a102241ff461010002c0455d61416101827906766be0070000e081e158a104d73a044fca9ac5b501000102
  e08360246a9776d7c26c5d82d73ac5b5a102241ff461010002c0f2c861416101827906766be0070000e081e1
  58a104d73a044fca9ac5b501000102e08360246a9776d7c3c95c0201c0d48761416101827906766be0070000
  e081e158a104d73a044fca9ac5b501000102e08360246a9776d7c3c95c0201c03034614161013cff5fd71d14
  """

fn sample() -> List<u8> {
  codec.from_hex(sample_hex.replace("\n", "")) else panic("it's hex")
}

fn restored() -> History {
  (SavedHistory.decode(sample()) else panic("it's sound")).restore()
}

test "a saved record keeps its way of filling, and that time went back" {
  expect restored().records[0].course == Course {
    seen: none,
    trend: Trend { pattern: :idle, runs: 2, since: none, growth: 0, is_estimate: false },
    habit: Habit.of(:from_end),
  }
}

test "a saved file is still an estimate, or a clone, if it was one" {
  files = restored().records.map(record => record.file)
  expect files.map(file => file.is_estimate()) == [false, true, true, true, true, true, true, true]
  expect files.map(file => file.measure.shares_blocks)
    == [false, false, false, false, false, true, true, true]
}

test "a history is saved in the same bytes as it was before" {
  var saved = SavedHistory(restored(), "/srv", Inode { number: 1, born: none })
  saved.records[0].seen = Moment.epoch()  // This time was forgotten, so it isn't saved again.
  expect saved.encode() == with_checksum(sample())
}

// Only an older version's step back in time can have left a map that's dated after the last run.
test "a trend is carried on after saving, even if its map's time has been forgotten" {
  var past = restored()
  start = past.last_run + 48h
  past.records[0].course.trend = Trend {
    pattern: :from_end,
    runs: 2,
    since: start,
    growth: 1,
    is_estimate: false,
  }

  expect SavedHistory(past, "/srv", Inode { number: 1, born: none }).restore() == past
}

test "saving keeps a file's figures, and whether it's an estimate or a clone" (file: File) {
  kept = SavedFile(file).restore()
  expect kept.names == file.names and kept.promised == file.promised
  expect kept.is_estimate() == file.is_estimate()
  expect kept.measure.shares_blocks == file.measure.shares_blocks
  if not file.measure.shares_blocks { expect kept == file }
}
