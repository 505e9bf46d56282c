import ./pictures { map_of, picture_of }

fn change_of(before: Str, after: Str, habit: Pattern = :idle) -> Change {
  between(:mapped(map_of(before), none), :mapped(map_of(after), none), habit)
}

expect change_of("......", "##....").pattern == :from_start
expect change_of("##....", "####..").pattern == :from_start
expect change_of("##", "####").pattern == :from_start
expect change_of("......", "....##").pattern == :from_end
expect change_of("....##", "..####").pattern == :from_end

// A front may pass over data that was already there.
expect change_of(".#.", "###").pattern == :from_start

// A disk image has a header and a trailer, and fills from the start of its partition.
expect change_of("#.#.....#", "#.###...#").pattern == :from_start

expect change_of("......", "..#...").pattern == :scattered
expect change_of("......", "#....#").pattern == :scattered
expect change_of("#.....", "##..#.").pattern == :scattered
expect change_of("..#...", ".###..").pattern == :scattered

expect change_of("####..", "#..#..").pattern == :handing_back
expect change_of("####..", "##").pattern == :handing_back
expect change_of("##....", "....#.").pattern == :handing_back

// Data that moved leaves the count of blocks as it was, but not the map.
expect change_of(".#....", "....#.")
  == Change { pattern: :scattered, filled: 1, freed: 1, is_estimate: false }

expect change_of("#.", "#....").pattern == :idle
expect change_of("", "").pattern == :idle

test "a file that closes its last hole keeps its habit" {
  habit = each(Pattern.from_start, Pattern.from_end, Pattern.scattered)
  expect change_of("..####", "######", habit).pattern == habit
  expect change_of("......", "######").pattern == :from_start
  expect change_of(".#..##", ".#####").pattern == :from_end
  expect change_of(".#..#.", ".####.").pattern == :from_start
}

test "a file that's appended to is filling forward, whatever it did before" {
  expect change_of("..##", "..####", each(Pattern.all)).pattern == :from_start
}

test "a file that leaps past its end isn't filling from its end" {
  expect change_of("#..#", "#..#..#").pattern == :scattered
}

test "without two maps, only the amount is known" {
  mapped = Measure.mapped(map_of("#..."), none)
  counted = Measure.counted(4, 3, :unmapped)
  expect between(mapped, counted, :from_start)
    == Change { pattern: :unseen, filled: 2, freed: 0, is_estimate: true }
  expect between(counted, mapped, :idle).pattern == :handing_back
  expect between(counted, counted, :idle).pattern == :idle
}

test "what's filled and freed accounts for the change in data" (
  before: List<Bool>,
  after: List<Bool>,
) {
  found = change_of(picture_of(before), picture_of(after))
  expect before.count(unit => unit) + found.filled - found.freed == after.count(unit => unit)
}
