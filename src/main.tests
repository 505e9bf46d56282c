// These tests run the real main on a simulated machine, whose customers are in the folder srv.
import random
import time
import server/scenarios { CommandResult, read_file_bytes, run_command }
import ./fake_kernel { FakeKernel, Quirk }
import ./kernel { Kernel }
import ./runs/machine { answer, filled, forecasts, growing, on_empty_machine, put, run_at, says }

with Kernel = FakeKernel {}

// Writes figures as the report should, going by whether they're estimates.
data Marks { tilde: Text = "", note: Text = "" }

fn Marks.new(is_estimate: Bool) -> Marks {
  if is_estimate { Marks { tilde: "~", note: " (estimate)" } } else { Marks {} }
}

// A size in a table has just the tilde.
fn Marks.in_table(self, bytes: Int) -> Text { "{@tilde}{bytes} B" }

fn Marks.in_full(self, bytes: Int) -> Text { @in_table(bytes) + @note }

// A plain model of the whole report, which shares no code with the program.
type Member = ann | bob | cy | di
type Flaw = sound | hides_holes | unopenable
type Blocks = Int where 0 <= it <= 6

// Some holes, then some data, then some more holes. A member may have several names for it.
data ModelFile { before: Blocks, data: Blocks, after: Blocks, names: Holders, flaw: Flaw }

type Holders = List<Member> where 1 <= it.size <= 3
type ModelFiles = List<ModelFile> where it.size <= 6

fn promised_to(group: [Member], files: [ModelFile]) -> Int {
  files
    .filter(file => file.names.any(name => group.has(name)))
    .sum(file => 10 * (file.before + file.after))
}

fn is_in_doubt(group: [Member], files: [ModelFile]) -> Bool {
  files.any(file => file.flaw is not :sound and file.names.any(name => group.has(name)))
}

fn put_files(files: [ModelFile]) {
  for number, file in files {
    picture = ".".repeat(file.before) + "#".repeat(file.data) + ".".repeat(file.after)
    quirk: Quirk = match file.flaw {
      :sound => :no_quirk
      :hides_holes => :hides_holes
      :unopenable => :unopenable
    }

    for at, name in file.names { put("{name}/{number}-{at}", u64(number + 1), picture, quirk) }
  }
}

fn size_of_smallest_group(files: [ModelFile], free: Int) -> Int? {
  var groups: List<List<Member>> = [[]]
  for member in Member.all { groups.append(groups.map(group => group + [member])) }
  groups.filter(group => promised_to(group, files) >= free).map(group => group.size).min()
}

test "the report agrees with a plain model" (files: ModelFiles, seed: u32) with scenarios {
  var rng = random.new(seed)
  total = promised_to(Member.all, files)
  free = 1 + rng.below(total + total / 2 + 30)
  kept_free = rng.below(30)
  marks = Marks(is_in_doubt(Member.all, files))

  on_empty_machine(() => {
    put("zed/empty", 99, "")
    put_files(files)
    Kernel.available = free
    result = run_command("srv --bytes --margin {kept_free}B")
    expect says(result, "Still promised {marks.in_full(total)}")

    spare = free - kept_free - total
    if spare < 0 {
      expect result.exit_code == 1 and says(result, "Oversold by {marks.in_full(-spare)}")
    } else {
      expect result.exit_code == 0
      expect says(result, "Can still sell {marks.in_full(spare / 10 * 10)}")
    }

    named = Member.all.filter(member => {
      promised = Marks(is_in_doubt([member], files)).in_table(promised_to([member], files))
      says(result, "{promised} {member}")
    })

    if size_of_smallest_group(files, free) is some(size) {
      together = promised_to(named, files)
      expect named.size == size and together >= free
      expect says(
        result,
        "Fewest customers who could fill the disk: {size}, promised {marks.in_full(together)}",
      )
    } else {
      expect says(result, "All the customers together couldn't fill the disk{marks.note}.")
    }
  })
}

fn asking_about(leaving: Holders) -> Text { leaving.map(member => "--without {member}").join(" ") }

// Every member is a customer, even one who has none of the files.
fn with_members(files: [ModelFile], scene: fn()) {
  on_empty_machine(() => {
    for at, member in Member.all { put("{member}/empty", u64(90 + at), "") }
    put_files(files)
    scene()
  })
}

test "the answer agrees with a model that deletes them" (
  files: ModelFiles,
  leaving: Holders,
  free: u8,
  kept_free: u8,
) with scenarios {
  left = files.filter(file => file.names.any(name => not leaving.has(name)))
  freed = 10 * (files.sum(file => file.data) - left.sum(file => file.data))
  still_promised = promised_to(Member.all, left)
  spare = Int(free) + freed - kept_free - still_promised
  theirs = Marks(files.count(file => file.flaw != :sound) > left.count(file => file.flaw != :sound))
  anyones = Marks(is_in_doubt(Member.all, files))

  with_members(files, () => {
    Kernel.available = free
    expect answer(run_command("srv --bytes --margin {kept_free}B {asking_about(leaving)}")) == [
      "Without {Member.all.filter(member => leaving.has(member)).map(member => member.name).join(", ")}",
      "Data handed back: {theirs.in_full(freed)}",
      "No longer promised: {theirs.in_full(promised_to(Member.all, files) - still_promised)}",
      if spare < 0 {
        "Still oversold by: {anyones.in_full(-spare)}"
      } else {
        "Could then sell: {anyones.in_full(spare / 10 * 10)}"
      },
    ]
  })
}

test "asking changes nothing else in the report or the history" (
  first: ModelFiles,
  later: ModelFiles,
  leaving: Holders,
  free: u8,
) with scenarios {
  with_members([], () => {
    Kernel.available = free
    for day, files in [first, later] {
      put_files(files)
      options = "--margin 20B --warn 5 --at 2027-03-0{day + 1}T00:00:00Z"
      plain = run_command("srv --history plain {options}")
      asked = run_command("srv --history asked {options} {asking_about(leaving)}")
      lines = answer(asked)
      expect lines.size == 4
      expect plain
        == CommandResult { ..asked, stdout: asked.stdout.replace("\n{lines.join("\n")}\n", "") }

      saved = read_file_bytes("plain/maps") else panic("it was saved")
      expect read_file_bytes("asked/maps") == saved
    }
  })
}

// A plain model of the forecast. It keeps every reading, and counts the days one at a time.
data ModelReading { second: Int, data: Int, length: Int, is_estimate: Bool }

data ModelDisk {
  names: List<Member>,
  data: Int = 0,
  length: Int = 0,
  quirk: Quirk = :no_quirk,
  readings: List<ModelReading> = [],
}

const day_seconds = 86_400

fn ModelDisk.is_found(self) -> Bool { @quirk is not :unreachable }

fn ModelDisk.is_estimate(self) -> Bool { @quirk is not :no_quirk }

fn ModelDisk.read_at(edit self, second: Int) {
  if @is_found()
      and not @readings.any(reading => reading.second / day_seconds == second / day_seconds) {
    @readings.push(ModelReading {
      second,
      data: @data,
      length: @length,
      is_estimate: @is_estimate(),
    })
  }
}

// Returns none if the file has no rate.
fn ModelDisk.base(self, now: Int) -> ModelReading? {
  if not @is_found() { return none }
  base = @readings.last_where(reading => now - reading.second >= 7 * day_seconds) else @readings[0]
  if now - base.second >= 3600 { base } else { none }
}

fn ModelDisk.takes(self, now: Int, days: Int) -> Int {
  base = @base(now) else return 0
  rate = max(((@data - base.data) * day_seconds).ceil_div(now - base.second), 0)
  if @length > base.length { days * rate } else { min(days * rate, @length - @data) }
}

fn ModelDisk.has_estimated_base(self, now: Int) -> Bool { @base(now)?.is_estimate else false }

fn model_lasts(disks: [ModelDisk], now: Int, free: Int, least: Int) -> Text {
  marks = Marks(disks.any(disk => disk.is_estimate() or disk.has_estimated_base(now)))
  for days in 0..=3651 {
    if free - disks.sum(disk => disk.takes(now, days)) >= least { continue }
    if days == 0 { return "already gone{marks.note}" }

    date = time.date(Moment.from_seconds(now + (days - 1) * day_seconds))
    return "{marks.tilde}{days - 1} day{if days == 2 { "" } else { "s" }}, to {date}{marks.note}"
  }

  "over 10 years{marks.note}"
}

fn model_rows(disks: [ModelDisk], now: Int) -> List<Text> {
  var rows = List<(Int, Text)>()
  for member in Member.all {
    theirs = disks.filter(disk => disk.names.has(member))
    promised = theirs.filter(disk => disk.is_found()).sum(disk => disk.length - disk.data)
    promise = Marks(theirs.any(disk => disk.is_estimate()))
    rate = Marks(theirs.any(disk => disk.is_estimate() or disk.has_estimated_base(now)))
    (day, month) = (theirs.sum(disk => disk.takes(now, 1)), theirs.sum(disk => disk.takes(now, 30)))
    if month > 0 {
      rows.push(
        (month, "{rate.in_table(day)} {rate.in_table(month)} {promise.in_table(promised)} {member}")
      )
    }
  }

  rows.sorted_by(row => -row.0).map(row => row.1)
}

// Fills, empties or resizes a file, and sometimes hides it or its holes.
fn ModelDisk.churn(edit self, edit rng: random.Rng) {
  if @length == 0 or rng.below(8) == 0 { @length = 10 * (1 + rng.below(200)) }
  @data = (@data + 10 * (rng.below(12) - 3)).clamp(0, @length)
  @quirk = match rng.below(30) {
    0 => :hides_holes
    1 => :unreachable
    else => :no_quirk
  }
}

test "the forecast agrees with a plain model, run after run" (seed: u32) with scenarios {
  var rng = random.new(seed), now = 1_800_000_000
  var disks = List.filled_by(1 + rng.below(4), _ => {
    ModelDisk { names: List.filled_by(1 + rng.below(3), _ => Member.all[rng.below(4)]) }
  })

  gaps = [0, 1, 3599, 3600, 40_000, day_seconds, day_seconds, 3 * day_seconds, 7 * day_seconds]
  on_empty_machine(() => {
    for _ in 0..12 {
      now += gaps[rng.below(gaps.size)]
      for number, edit disk in disks {
        disk.churn(edit rng)
        disk.read_at(now)
        picture = filled(disk.data / 10, disk.length / 10)
        for at, name in disk.names {
          put("{name}/{number}-{at}", u64(number + 1), picture, disk.quirk)
        }
      }

      (free, kept_free) = (rng.below(3000), rng.below(300))
      Kernel.available = free
      date = time.Timestamp.of(Moment.from_seconds(now))
      result = run_at("{date}", "--bytes --margin {kept_free}B")
      expect growing(result) == model_rows(disks, now)
      if disks.all(disk => disk.base(now) is none) {
        expect says(result, "No forecast yet.")
        continue
      }

      expect forecasts(
        result,
        model_lasts(disks, now, free, least: kept_free),
        model_lasts(disks, now, free, least: 1),
        without_rate: disks.count(disk => disk.is_found() and disk.base(now) is none),
      )
    }
  })
}
