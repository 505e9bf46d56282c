import ./pictures { measure_of, picture_of }

fn change_of(before: Str, after: Str, habit: Habit? = none) -> Change {
  between(measure_of(before), measure_of(after), habit)
}

expect change_of("......", "##....").pattern == :from_start
expect change_of("##....", "####..").pattern == :from_start
expect change_of("##", "####").pattern == :from_start
expect change_of("......", "....##").pattern == :from_end
expect change_of("....##", "..####").pattern == :from_end

// A front may pass over data that was already there.
expect change_of(".#.", "###").pattern == :from_start

// A disk image has a header and a trailer, and fills from the start of its partition.
expect change_of("#.#.....#", "#.###...#").pattern == :from_start

expect change_of("......", "..#...").pattern == :scattered
expect change_of("......", "#....#").pattern == :scattered
expect change_of("#.....", "##..#.").pattern == :scattered
expect change_of("..#...", ".###..").pattern == :scattered

expect change_of("####..", "#..#..").pattern == :handing_back
expect change_of("####..", "##").pattern == :handing_back
expect change_of("##....", "....#.").pattern == :handing_back

// Data that moved leaves the count of blocks as it was, but not the map.
expect change_of(".#....", "....#.")
  == Change { pattern: :scattered, filled: 1, freed: 1, is_estimate: false }

expect change_of("#.", "#....").pattern == :idle
expect change_of("", "").pattern == :idle

test "a file that closes its last hole keeps its habit" {
  habit = each(Pattern.from_start, Pattern.from_end, Pattern.scattered)
  expect change_of("..####", "######", Habit.of(habit)).pattern == habit
  expect change_of("......", "######").pattern == :from_start
  expect change_of(".#..##", ".#####").pattern == :from_end
  expect change_of(".#..#.", ".####.").pattern == :from_start
}

test "a file that's appended to is filling forward, whatever it did before" {
  expect change_of("..##", "..####", Habit.of(each(Pattern.all))).pattern == :from_start
}

test "a file that leaps past its end isn't filling from its end" {
  expect change_of("#..#", "#..#..#").pattern == :scattered
}

test "without two maps, only the amount is known" {
  mapped = measure_of("#...")
  counted = Measure { layout: :counted(4, 3, :unmapped) }
  expect between(mapped, counted, :from_start)
    == Change { pattern: :unseen, filled: 2, freed: 0, is_estimate: true }
  expect between(counted, mapped, none).pattern == :handing_back
  expect between(counted, counted, none).pattern == :idle
}

test "what's filled and freed accounts for the change in data" (
  before: List<Bool>,
  after: List<Bool>,
) {
  found = change_of(picture_of(before), picture_of(after))
  expect before.count(unit => unit) + found.filled - found.freed == after.count(unit => unit)
}

// A plain model of a steady writer. It starts at an end of the file or at the edge of some data,
// and writes every block from there on, one way. The file may be made longer as well.
fn has_front(before: [Bool], after: [Bool], forward: Bool) -> Bool {
  for start in 0..=before.size {
    behind = if forward { start - 1 } else { start }
    is_at_an_end = start == before.size or (forward and start == 0)
    if not is_at_an_end and before.get(behind) != true { continue }

    var written = copy before, at = if forward { start } else { start - 1 }
    written.grow_to(after.size, false)
    while 0 <= at < after.size {
      written[at] = true
      if written == after { return true }
      at += if forward { 1 } else { -1 }
    }
  }

  false
}

fn every_layout(max_blocks: Int) -> List<List<Bool>> {
  var layouts = List<List<Bool>>()
  for size in 0..=max_blocks {
    for mask in 0..1 << size {
      layouts.push(List.filled_by(size, at => ((mask >> at) & 1) == 1))
    }
  }

  layouts
}

test "filling is steady just if one writer could have done it, and goes that writer's way" {
  habit = each(Pattern.all)
  layouts = every_layout(max_blocks: 7)
  var misjudged = List<(Text, Text, Pattern)>()
  for before in layouts {
    for after in layouts {
      (old_picture, new_picture) = (picture_of(before), picture_of(after))
      found = change_of(old_picture, new_picture, Habit.of(habit))
      if after.size < before.size or found.freed > found.filled or found.filled == 0 { continue }

      // The writer did its work first, and any of the earlier data was punched out afterward.
      written = List.filled_by(after.size, at => after[at] or before.get(at) == true)
      allowed: List<Pattern> = match (
        has_front(before, written, true),
        has_front(before, written, false),
      ) {
        (false, false) => [:scattered]
        (true, false) => [:from_start]
        (false, true) => [:from_end]
        (true, true) if habit is :from_start | :from_end | :scattered => [habit]
        (true, true) => [:from_start, :from_end]
      }

      if not allowed.has(found.pattern) {
        misjudged.push((old_picture, new_picture, found.pattern))
      }
    }
  }

  expect misjudged.first() == none
}
