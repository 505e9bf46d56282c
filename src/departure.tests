import ./gaps { Gap }
import ./kernel { Disk, FileId, Inode }
import ./measure { Doubt, Measure }
import ./pictures { map_of }

fn empty_survey() -> Survey {
  Survey(Disk { size: 100, available: 20, block_size: 1, file_system: :other })
}

fn Survey.put(
  edit self,
  names: [Str],
  picture: Str,
  doubt: Doubt? = none,
  shares_blocks: Bool = false,
  elsewhere: Int = 0,
) {
  id = FileId { device: 1, inode: Inode { number: u64(@inventory.files.size), born: none } }
  measure = Measure { layout: :mapped(map_of(picture), doubt), shares_blocks }
  @inventory.add(id, names[0], measure, u32(names.size + elsewhere))
  for name in names[1..] { @inventory.add_name(id, name) }
}

fn without(names: [Text], survey: Survey) -> Departure { Departure(Set.of(names), survey) }

test "their data is handed back, and their promises go" {
  var found = empty_survey()
  found.put(["ann/disk"], "##.....")
  found.put(["ann/logs/web"], "#")
  found.put(["anna/ann"], "#.")
  found.put(["cat"], "#...")
  expect without(["ann"], found) == Departure { handed_back: 3, no_longer_promised: 5 }
  expect without(["ann", "cat"], found) == Departure { handed_back: 4, no_longer_promised: 8 }
  expect without(["dan"], found) == Departure {}

  expect without(["ann"], found).headroom(found, :percent(10)) == :can_sell(9)
  expect without(["ann"], found).headroom(found, :percent(20)) == :oversold_by(1)
}

test "a shared file only goes with the last of its holders, and then once" {
  var found = empty_survey()
  found.put(["ann/disk", "bob/disk", "ann/again"], "##...")
  expect without([each("ann", "bob")], found) == Departure {}
  expect without(["ann", "bob"], found) == Departure { handed_back: 2, no_longer_promised: 3 }
}

test "a file that has a name which wasn't found stays" {
  var found = empty_survey()
  found.put(["ann/disk", "ann/again"], "##...", elsewhere: 1)
  expect without(["ann"], found) == Departure {}
}

test "a file that shares blocks with a clone only gives up its promise" {
  var found = empty_survey()
  found.put(["ann/disk"], "##...", shares_blocks: true)
  expect without(["ann"], found) == Departure { no_longer_promised: 3, is_estimate: true }
}

test "a file that's an estimate only marks the figures if it goes" {
  var found = empty_survey()
  found.put(["ann/disk", "bob/disk"], "#.", :reserved)
  expect not without(["ann"], found).is_estimate and without(["ann", "bob"], found).is_estimate
}

test "a place where one of their files may have been missed marks the figures" {
  var blind = empty_survey(), busy = empty_survey()
  (spot, changed, is_estimate) = each(
    ("ann/old/disk", "ann", true),
    ("ann", "ann", true),
    ("", "", true),
    ("anna/ann", "anna", false),
  )

  blind.gaps.push(Gap.blind_spot(spot, ""))
  busy.gaps.push(Gap.change_in(changed))
  expect without(["ann"], blind).is_estimate == is_estimate
  expect without(["ann"], busy).is_estimate == is_estimate
}

test "more can be handed back than a disk could hold" {
  var found = empty_survey()
  most = Int.max_value()
  found.disk.available = most
  departure = Departure { handed_back: most }
  expect departure.headroom(found, :bytes(0)) == :can_sell(i128(most) * 2)
}
