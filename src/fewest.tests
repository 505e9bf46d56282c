import random
import ./sharing { Holding, holdings, inventory_of, trap }

fn customers_with(files: [Holding]) -> Customers { Customers(inventory_of(files)) }

fn letters(everyone: Customers, group: [Int]) -> Text {
  group.map(customer => everyone.all[customer].name).sorted().join("")
}

// Names as many customers as a test needs.
fn letter(number: Int) -> Text { "{Char.of(u32(0x100 + number)) else panic("it's a letter")}" }

fn who_fills(pairs: [(Str, Int)], free: Int) -> Text? {
  everyone = customers_with(holdings(pairs))
  letters(everyone, (try to_fill(everyone, free)).group)
}

expect who_fills([], 1) is none
expect who_fills([("a", 5)], 0) == ""
expect who_fills([("a", 5), ("b", 3), ("b", 3)], 6) == "b"
expect who_fills([("aa", 5), ("bc", 5)], 11) is none
expect who_fills([("ab", 10), ("b", 10)], 15) == "b"
expect who_fills(trap, 14) == "ab"

test "a search that gives up says how far off it may be" {
  expect to_fill(customers_with(holdings(trap)), 14, effort: 0)
    == Fewest { group: [2, 0, 1], at_least: 2 }
}

test "a template that everyone has needs no search" {
  files = holdings([("abcd", 100), ("a", 1), ("b", 1), ("c", 1), ("d", 1)])
  expect to_fill(customers_with(files), 103, effort: 0) == Fewest { group: [0, 1, 2], at_least: 3 }
}

// Each of twenty templates is linked by twenty customers, who also have a little of their own.
test "customers who each have one of several templates are settled" {
  var files = List<Holding>()
  for template in 0..20 {
    var holders = ""
    for member in 0..20 {
      holder = letter(20 * template + member)
      holders.add(holder)
      files.push(Holding { holders: holder, promised: member })
    }

    files.push(Holding { holders, promised: 1000 + 100 * template })
  }

  // The thirteen largest templates come to 29,900, and the twelve largest to 28,200.
  found = to_fill(customers_with(files), 29_000) else panic("everyone together could")
  expect found.group.size == 13 and found.at_least == 13
}

// Shares a file among these customers, and then splits them up and does the same for each part.
fn add_nested(edit files: List<Holding>, edit rng: random.Rng, members: [Text]) {
  files.push(Holding { holders: members.join(""), promised: rng.below(20 * members.size) })
  if members.size == 1 { return }

  cut = 1 + rng.below(members.size - 1)
  add_nested(edit files, edit rng, members[..cut])
  add_nested(edit files, edit rng, members[cut..])
}

test "if the sets of holders are nested or apart, no search is needed" (seed: u32) {
  var rng = random.new(seed), files = List<Holding>()
  members = List.filled_by(1 + rng.below(40), number => letter(number))
  add_nested(edit files, edit rng, members)
  rng.shuffle(edit files)

  free = rng.below(files.sum(file => file.promised) + 1)
  found = to_fill(customers_with(files), free, effort: 0) else panic("everyone together could")
  expect found.at_least == found.group.size
}

// The proofs would allow a search that always gave up.
test "a tangle of twenty customers is settled" {
  var rng = random.new(1), files = List<Holding>()
  for _ in 0..40 {
    var holders = ""
    for _ in 0..3 { holders.push_char(Char(u8('a' + rng.below(20)))) }
    files.push(Holding { holders, promised: 1 })
  }

  everyone = customers_with(files)
  expect to_fill(everyone, 38, effort: 5000) is some(hurried)
    and hurried.at_least < hurried.group.size
  expect to_fill(everyone, 38) is some(found) and found.at_least == found.group.size
}

const crowd = "abcdefg"

fn group_of(mask: Int) -> Text {
  var group = ""
  for at, letter in crowd.bytes {
    if ((mask >> at) & 1) == 1 { group.push_char(Char(letter)) }
  }

  group
}

fn claimed_by(group: Str, files: [Holding]) -> Int {
  files.sum(file => if file.holders.bytes.any(holder => group.bytes.has(holder)) {
    file.promised
  } else {
    0
  })
}

test "it agrees with trying every group" (seed: u32, gives_up: Bool) {
  var rng = random.new(seed), files = List<Holding>()
  for _ in 0..12 {
    var mask = 0
    for _ in 0..=rng.below(3) { mask = mask | (1 << rng.below(crowd.size)) }
    files.push(Holding { holders: group_of(mask), promised: rng.below(10) })
  }

  free = rng.below(claimed_by(crowd, files) + 3)
  groups = List.filled_by(1 << crowd.size, mask => group_of(mask))
  smallest = groups.filter(group => claimed_by(group, files) >= free).map(group => group.size).min()

  everyone = customers_with(files)
  answer = to_fill(everyone, free, effort: if gives_up { rng.below(60) } else { default_effort })
  expect (answer is none) == (smallest is none)
  if answer is some(found) and smallest is some(size) {
    claimed = claimed_by(letters(everyone, found.group), files)
    expect claimed >= free and everyone.could_claim(found.group) == claimed
    expect found.at_least <= size <= found.group.size
    expect gives_up or found.at_least == found.group.size
  }
}
