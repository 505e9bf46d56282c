import random
import ./change { Habit, Pattern }
import ./gaps { Gap }
import ./history_file { SavedHistory }
import ./kernel { Birth, Disk, FileId }
import ./pictures { measure_of, picture_of }

data Sample {
  name: Text = "ann/disk",
  other_name: Text? = none,
  picture: Text,
  born: Int? = 1,
  device: u64 = 1,
}

fn day(number: Int) -> Moment { Moment.epoch() + 24h * number }

fn History.saved(self) -> SavedHistory {
  SavedHistory(self, "/srv", Inode { number: 1, born: none })
}

// Every sample has the same inode number. As in the program, the history is saved after each run.
fn History.see(edit self, on_day: Int, samples: [Sample], blind_spot: Str? = none) -> Comparison {
  var found = Survey(Disk { size: 100, available: 100, block_size: 1, file_system: :other })
  if blind_spot is some(name) { found.gaps.push(Gap.blind_spot(name, "denied")) }
  for sample in samples {
    born = sample.born.map(seconds => Birth { seconds, nanoseconds: 0 })
    id = FileId { device: sample.device, inode: Inode { number: 7, born } }
    found.inventory.add(id, sample.name, measure_of(sample.picture))
    if sample.other_name is some(name) { found.inventory.add_name(id, name) }
  }

  comparison = @advance(found, day(on_day))
  self = @saved().restore()
  comparison
}

fn starting_with(samples: [Sample]) -> History {
  var past = History { last_run: day(0) }
  _ = past.see(0, samples)
  past
}

test "a trend lasts for as long as the pattern does" {
  var past = starting_with([Sample { picture: "........" }])
  _ = past.see(1, [Sample { picture: "#......." }])
  steady = past.see(2, [Sample { picture: "######.." }]).changed[0].trend
  expect steady.runs == 2 and steady.bytes_per_day(day(2)) == 3

  expect past.see(3, [Sample { picture: "######.." }]).idle == 1
  expect past.see(4, [Sample { picture: "#######." }]).changed[0].trend.runs == 1

  shrinking = past.see(6, [Sample { picture: "###....." }]).changed[0].trend
  expect shrinking.pattern == :handing_back and shrinking.bytes_per_day(day(6)) == 2
  expect shrinking.bytes_per_day(day(each(3, 4))) is none
}

test "a file is followed through a rename and a new device number" {
  var past = starting_with([Sample { picture: ".." }])
  found = past.see(1, [Sample { name: "ann/moved", picture: "#.", device: 2 }])
  expect found.changed.size == 1 and found.added.is_empty() and found.removed.is_empty()
}

test "a reused inode number is another file" {
  (before, after) = each(
    (Sample { picture: "##" }, Sample { picture: "..", born: 2 }),
    (Sample { picture: "##", born: none }, Sample { name: "bob/disk", picture: "..", born: none }),
  )

  var past = starting_with([before])
  found = past.see(1, [after])
  expect found.changed.is_empty() and found.added.size == 1 and found.removed.size == 1
}

test "files in two subvolumes with the same inode aren't mixed up" {
  twins = [Sample { picture: "#." }, Sample { name: "bob/disk", picture: ".#", device: 2 }]
  var past = starting_with(twins)
  expect past.see(1, twins).idle == 2
}

test "a file that was out of sight is compared with its last map" {
  var past = starting_with([Sample { picture: "#...." }])
  expect past.see(1, [], blind_spot: each("", "ann", "ann/disk")).removed.is_empty()
  expect past.see(2, [Sample { picture: "###.." }]).changed[0].trend.bytes_per_day(day(2)) == 1
  expect past.see(3, [], blind_spot: "an").removed.size == 1
}

test "each run is compared with the one just before it" {
  var past = starting_with([])
  expect past.see(1, []).step.from == day(0) and past.see(2, []).step.from == day(1)
}

test "a pace is net of what's freed, and a closing hole keeps the file's habit" {
  var past = starting_with([Sample { picture: "#....." }])
  expect past.see(1, [Sample { picture: "...###" }]).changed[0].trend.bytes_per_day(day(1)) == 2

  closed = past.see(2, [Sample { picture: "######" }]).changed[0].trend
  expect closed.pattern == :from_end and closed.runs == 2
}

test "any one of a file's names is enough to follow it by" {
  var past = starting_with([Sample { other_name: "bob/link", picture: "#.", born: none }])
  expect past.see(1, [], blind_spot: each("ann", "bob")).removed.is_empty()
  expect past.see(2, [
    Sample { name: each("ann/disk", "bob/link"), picture: "#.", born: none },
  ]).idle == 1
}

test "a new name isn't matched with either of two files that had its inode" {
  var past =
    starting_with([Sample { picture: "#." }, Sample { name: "bob/disk", picture: ".#", device: 2 }])
  found = past.see(1, [Sample { name: "cy/disk", picture: ".#", device: 2 }])
  expect found.changed.is_empty() and found.added.size == 1 and found.removed.size == 2
}

test "a file's copy in a snapshot is new, and doesn't repeat or take over the file's change" {
  original = Sample { picture: "##." }
  twin = Sample { name: "bob/disk", picture: "##.", device: 2 }
  var past = starting_with([Sample { picture: "#.." }])
  samples = each([original, twin], [twin, original])
  found = past.see(1, samples)
  expect found.changed.map(changed => changed.file.label()) == ["ann/disk"]
  expect found.added.map(at => samples[at]) == [twin]
}

test "readings follow a file through a rename, and while it's out of sight" {
  var past = starting_with([Sample { picture: "#..." }])
  _ = past.see(1, [Sample { name: "ann/moved", picture: "##.." }])
  _ = past.see(2, [], blind_spot: "ann")
  expect past.see(9, [Sample { picture: "#####" }]).bases
    == [Reading { taken: day(1), data: 2, length: 4, is_estimate: false }]
}

test "a new file under an old name starts its own readings" {
  var past = starting_with([Sample { picture: "#..." }])
  expect past.see(1, [Sample { picture: "##..", born: 2 }]).bases[0].taken == day(1)
}

test "a reading that's dated after a run is dropped, even if its file is out of sight" {
  var past = starting_with([])
  _ = past.see(5, [Sample { picture: "#..." }])
  _ = past.see(4, [], blind_spot: "ann")
  expect past.see(6, [Sample { picture: "##.." }]).bases[0].taken == day(6)
}

test "an older version's map is a reading, from when it was last seen" {
  var past = starting_with([Sample { picture: "#..." }])
  _ = past.see(1, [Sample { picture: "##.." }])
  var saved = past.saved()
  saved.records[0].readings = none
  past = saved.restore()
  if each(false, true) { _ = past.see(2, [], blind_spot: "ann") }
  expect past.see(3, [Sample { picture: "###." }]).bases
    == [Reading { taken: day(1), data: 2, length: 4, is_estimate: false }]
}

data Sighting { day: Int, data: Int }

test "a pace is over all the runs since time last went back, and no others" (seed: u32) {
  var rng = random.new(seed), today = 0, data = 0
  var past = starting_with([Sample { picture: ".".repeat(400) }])
  var sightings: List<Sighting> = [Sighting { day: today, data }]
  for _ in 0..20 {
    step = [-9, -1, 0, 1, 1, 1, 2, 7][rng.below(8)]
    today += step
    data += 1 + rng.below(20)

    // A map that's out of sight can still be measured from, unless it's dated after this run.
    if rng.below(4) == 0 {
      _ = past.see(today, [], blind_spot: "ann")
      if step < 0 {
        sightings = sightings.last_items(1).filter(last => last.day <= today)
      }

      continue
    }

    picture = "#".repeat(data) + ".".repeat(400 - data)
    trend = past.see(today, [Sample { picture }]).changed[0].trend
    if step < 0 { sightings.clear() }
    if sightings.size > 0 { expect trend.runs == sightings.size }
    if sightings.first() is some(first) and first.day < today {
      expect trend.bytes_per_day(day(today)) == i128((data - first.data) / (today - first.day))
    } else {
      expect trend.bytes_per_day(day(today)) is none
    }

    sightings.push(Sighting { day: today, data })
  }
}

test "an older version's trend that starts after its last run is counted afresh" {
  var past = starting_with([Sample { picture: "...." }])
  _ = past.see(1, [Sample { picture: "#..." }])
  var saved = past.saved()
  if edit saved.records[0].trend is some(ahead) { ahead.since = day(7) }
  past = saved.restore()
  trend = past.see(2, [Sample { picture: "###." }]).changed[0].trend
  expect trend.runs == 1 and trend.bytes_per_day(day(2)) == 2
}

// The pictures that a short file goes through, as stretches of it are written and punched out.
fn drawn_life(edit rng: random.Rng) -> List<Text> {
  var is_data = List.filled(8, false)
  List.filled_by(12, _ => {
    (start, is_write) = (rng.below(8), rng.below(3) > 0)
    for at in start..min(start + 1 + rng.below(4), 8) { is_data[at] = is_write }
    picture_of(is_data)
  })
}

fn History.pattern_on(edit self, on_day: Int, picture: Str) -> Pattern {
  @see(on_day, [Sample { picture }]).changed.first()?.change.pattern else :idle
}

test "runs that find a file unchanged never affect what's said of it later" (seed: u32) {
  var rng = random.new(seed)
  var plain = starting_with([Sample { picture: "........" }])
  var padded = starting_with([Sample { picture: "........" }])
  for today, picture in drawn_life(edit rng) {
    expect padded.pattern_on(today, picture) == plain.pattern_on(today, picture)
    for _ in 0..rng.below(3) {
      expect padded.pattern_on(today - rng.below(2), picture) == :idle
    }
  }
}

test "a change is judged by the last way of filling, whatever has come since" (seed: u32) {
  var rng = random.new(seed), before = "........", last_way: Habit? = none
  var past = starting_with([Sample { picture: before }])
  for today, picture in drawn_life(edit rng) {
    if rng.below(4) == 0 { _ = past.see(today, [], blind_spot: "ann") }
    found = past.pattern_on(today, picture)
    expect found == change.between(measure_of(before), measure_of(picture), last_way).pattern

    if found is not :idle | :handing_back { last_way = Habit.of(found) }
    before = picture
  }
}

test "a run with no map doesn't lose the way of filling" {
  var past = starting_with([Sample { picture: "...." }])
  expect past.pattern_on(1, "...#") == :from_end
  past.records[0].file.measure.layout = :counted(4, 1, :unmapped)
  expect past.pattern_on(2, "..##") == :unseen
  expect past.pattern_on(3, "####") == :from_end
}
