// These tests run the real main on a simulated machine, whose customers are in the folder srv.
import random
import time
import server/scenarios {
  CommandResult, main_host, read_file_bytes, remove_file, run_command, wait, write_file,
}
import ./fake_kernel { FakeKernel, Quirk }
import ./kernel { Kernel }
import ./runs/machine {
  answer, filled, forecasts, growing, in_mebibytes, on_empty_machine, put, run_at, run_in_march,
  says, with_customers, with_history,
}

with Kernel = FakeKernel {}

// Two empty files are surveyed on the 1st, and then ann's gains 8 MiB and bob's 6.
fn with_two_filling(scene: fn()) {
  in_mebibytes(() => {
    put("ann/disk", 1, filled(0, 1024))
    put("bob/disk", 2, filled(0, 16))
    expect says(run_in_march(1), "No forecast yet.")

    put("ann/disk", 1, filled(8, 1024))
    put("bob/disk", 2, filled(6, 16))
    scene()
  })
}

test "the margin and the disk last until the files have taken them" with scenarios {
  (margin, lasts) = each(
    ("20M", "17 days, to 2027-03-20"),
    ("22M", "17 days, to 2027-03-20"),
    ("23%", "16 days, to 2027-03-19"),
    ("93M", "1 day, to 2027-03-04"),
    ("100M", "0 days, to 2027-03-03"),
    ("101M", "already gone"),
  )

  with_two_filling(() => {
    result = run_in_march(3, "--margin {margin}")
    expect result.exit_code == 1 and forecasts(result, lasts, "22 days, to 2027-03-25")
  })
}

test "the forecast and its table come between the summary and the rest" with scenarios {
  with_two_filling(() => {
    expect run_in_march(3).stdout.contains("""
      Oversold by       946.0 MiB

      Margin lasts: 17 days, to 2027-03-20
      Disk lasts: 22 days, to 2027-03-25
      Files with no rate yet: 0

      Customers who are growing
          1 DAY    30 DAYS    PROMISED  CUSTOMER
        4.0 MiB  120.0 MiB  1016.0 MiB  ann
        3.0 MiB   10.0 MiB    10.0 MiB  bob

      Fewest customers
      """)
    expect growing(run_in_march(3, "--top 1 --bytes"))
      == ["{4 << 20} B {120 << 20} B {1016 << 20} B ann", "and 1 more"]
  })
}

test "a customer's row adds up their files, and only a base's mark spares PROMISED" with scenarios {
  with_two_filling(() => {
    put("bob/idle", 3, "#.", :hides_holes)
    _ = run_in_march(2)
    put("ann/again", 1, filled(8, 1024))
    put("ann/shared", 2, filled(6, 16))
    put("bob/idle", 3, "#.")
    expect growing(run_in_march(3))
      == ["7.0 MiB 130.0 MiB 1.0 GiB ann", "~3.0 MiB ~10.0 MiB 11.0 MiB bob"]

    put("ann/hidden", 4, "", :unreachable)
    expect growing(run_in_march(3))[0] == "~7.0 MiB ~130.0 MiB ~1.0 GiB ann"
  })
}

test "a warning is given if the margin lasts fewer days than it asks for" with scenarios {
  (options, exit_code) = each(
    ("--margin 20M --warn 17", 1),
    ("--margin 20M --warn 18", 4),
    ("--margin 100M --warn 1", 4),
    ("--margin 101M --warn 1", 4),
  )

  with_two_filling(() => {
    result = run_in_march(3, options)
    expect result.exit_code == exit_code
    expect run_in_march(3).stdout.contains("Files since 2027-03-03")
  })
}

test "a warning outranks a safe or incomplete survey, but not an error" with scenarios {
  (quirk, exit_code) = each((Quirk.no_quirk, 0), (Quirk.unreachable, 3))
  in_mebibytes(() => {
    put("ann/log", 1, "#")
    put("bob/log", 2, "#", quirk)
    _ = run_in_march(1)
    put("ann/log", 1, "##")
    expect run_in_march(2, "--margin 20M --warn 80").exit_code == exit_code
    expect run_in_march(2, "--margin 20M --warn 81").exit_code == 4

    main_host().edit_disk(disk => disk.free_bytes = 0)
    expect run_in_march(2, "--margin 20M --warn 81").exit_code == 2
  })
}

test "a full disk is already gone, though a margin of 0 isn't" with scenarios {
  with_two_filling(() => {
    Kernel.available = 0
    expect forecasts(run_in_march(3, "--margin 0"), "0 days, to 2027-03-03", "already gone")
  })
}

test "a renamed or shared file counts once, and a new one has no rate" with scenarios {
  with_two_filling(() => {
    remove_file("srv/ann/disk")
    put("ann/renamed", 1, filled(8, 1024))
    put("cat/disk", 2, filled(6, 16))
    put("dan/disk", 3, filled(5, 16))
    result = run_in_march(3)
    expect forecasts(result, "17 days, to 2027-03-20", "22 days, to 2027-03-25", without_rate: 1)
    expect growing(result) == [
      "4.0 MiB 120.0 MiB 1016.0 MiB ann",
      "3.0 MiB 10.0 MiB 10.0 MiB bob",
      "3.0 MiB 10.0 MiB 10.0 MiB cat",
    ]

    put("eve", 4, "", :unreachable)
    marked = run_in_march(3)
    expect says(marked, "Margin lasts: ~17 days, to 2027-03-20 (estimate)")
    expect says(marked, "Disk lasts: ~22 days, to 2027-03-25 (estimate)")
    expect growing(marked) == growing(result)
    expect says(run_in_march(3, "--margin 101M"), "Margin lasts: already gone (estimate)")
  })
}

test "a file that's out of sight takes nothing, and has its rate when it's back" with scenarios {
  with_two_filling(() => {
    _ = run_in_march(3)
    put("ann/disk", 1, filled(8, 1024), :unreachable)
    expect forecasts(run_in_march(3), "over 10 years (estimate)", "over 10 years (estimate)")

    put("ann/disk", 1, filled(8, 1024))
    expect forecasts(run_in_march(3), "17 days, to 2027-03-20", "22 days, to 2027-03-25")
  })
}

test "a base that's an estimate marks the forecast for as long as it's used" with scenarios {
  with_two_filling(() => {
    put("cy/disk", 3, "#.", :hides_holes)
    _ = run_in_march(3)
    put("cy/disk", 3, "#.")
    expect says(run_in_march(3, time: "00:59:59"), "Margin lasts: 17 days, to 2027-03-20")
    expect says(run_in_march(5), "Margin lasts: ~35 days, to 2027-04-09 (estimate)")
    expect says(run_in_march(10), "Margin lasts: over 10 years (estimate)")
    expect says(run_in_march(12), "Margin lasts: over 10 years")
  })
}

fn scattered(data: Int) -> Text { ".#".repeat(data) + ".".repeat(1024 - 2 * data) }

test "a rate goes back a week, however often the runs come" with scenarios {
  has_noon_runs = each(false, true)
  in_mebibytes(() => {
    for before, data in [0, 50, 50, 57, 57, 57, 57, 57, 57] {
      put("ann/disk", 1, scattered(data))
      _ = run_in_march(before + 1)
      if has_noon_runs { _ = run_in_march(before + 1, time: "12:00:00") }
    }

    put("ann/disk", 1, scattered(64))
    expect forecasts(run_in_march(10), "40 days, to 2027-04-19", "49 days, to 2027-04-28")
  })
}

test "a rate goes back further if there's no reading from a week ago" with scenarios {
  in_mebibytes(() => {
    put("ann/disk", 1, scattered(50))
    _ = run_in_march(2)
    put("ann/disk", 1, scattered(64))
    expect forecasts(run_in_march(10), "45 days, to 2027-04-24", "57 days, to 2027-05-06")
  })
}

// After a survey on the 1st, ann's log goes from 1 MiB of data to 11, and bob hands back 30.
fn with_a_log(first_length: Int, scene: fn()) {
  in_mebibytes(() => {
    put("ann/log", 1, filled(1, first_length))
    put("bob/disk", 2, filled(30, 1024))
    _ = run_in_march(1)

    put("ann/log", 1, filled(11, 11))
    put("bob/disk", 2, filled(0, 1024))
    scene()
  })
}

test "a file that grows longer has no limit, and one that shrinks gives nothing" with scenarios {
  with_a_log(first_length: 1, () => {
    result = run_in_march(2)
    expect forecasts(result, "8 days, to 2027-03-10", "9 days, to 2027-03-11")
    expect growing(result) == ["10.0 MiB 300.0 MiB 0 B ann"]
  })
}

test "a file that has filled its holes takes no more" with scenarios {
  with_a_log(first_length: 11, () => {
    result = run_in_march(2, "--margin 20M --warn 3650")
    expect result.exit_code == 1 and forecasts(result, "over 10 years", "over 10 years")
    expect not result.stdout.contains("growing")
  })
}

test "there's no forecast in the first hour" with scenarios {
  with_a_log(first_length: 1, () => {
    result = run_in_march(1, each("--margin 20M", "--margin 101M") + " --warn 30", "00:59:59")
    expect result.exit_code == 1
    expect says(result, "No forecast yet.") and not result.stdout.contains("lasts")
    expect says(run_in_march(1, time: "01:00:00"), "Margin lasts: 0 days, to 2027-03-01")
  })
}

fn with_four_customers(scene: fn()) {
  in_mebibytes(() => {
    put("ann/disk", 1, filled(8, 1024))
    put("ann/logs/web", 2, filled(2, 2))
    put("bob/disk", 3, filled(6, 16))
    put("cat", 4, filled(1, 100))
    write_file("srv/dan/gone", "")
    remove_file("srv/dan/gone")
    scene()
  })
}

const without_ann: List<Text> = [
  "Without ann",
  "Data handed back: 10.0 MiB",
  "No longer promised: 1016.0 MiB",
  "Still oversold by: 19.0 MiB",
]

test "the disk may still be oversold without a customer" with scenarios {
  with_four_customers(() => {
    result = run_command("srv --margin 20M --without ann")
    expect result.exit_code == 1 and answer(result) == without_ann
  })
}

test "those who'd leave are named once each, in order, and never cut short" with scenarios {
  (margin, last_line) = each(
    ("20M", "Could then sell: 81.0 MiB"),
    ("101M", "Could then sell: 0 B"),
    ("102M", "Still oversold by: 1.0 MiB"),
  )

  with_four_customers(() => {
    result = run_command("srv --margin {margin} --without cat --without ann --without cat --top 1")
    expect result.exit_code == 1
    expect answer(result) == [
      "Without ann, cat",
      "Data handed back: 11.0 MiB",
      "No longer promised: 1.1 GiB",
      last_line,
    ]
  })
}

test "a customer with no files hands back nothing" with scenarios {
  (option, figure) = each(("--bytes", "1095761920 B"), ("", "1.1 GiB"))
  with_four_customers(() => {
    result = run_command("srv --margin 20M --without dan {option}")
    expect result.exit_code == 1 and says(result, "Oversold by {figure}")
    expect answer(result) == [
      "Without dan",
      "Data handed back: 0 B",
      "No longer promised: 0 B",
      "Still oversold by: {figure}",
    ]
  })
}

test "the answer comes before the forecast, which is of the disk as it is" with scenarios {
  with_four_customers(() => {
    put("ann/disk", 1, filled(0, 1024))
    expect run_in_march(1, "--margin 20M --without ann").exit_code == 1

    put("ann/disk", 1, filled(8, 1024))
    result = run_in_march(3, "--margin 20M --without ann")
    expect result.exit_code == 1 and answer(result) == without_ann
    expect result.stdout.contains("19.0 MiB\n\nMargin lasts: 20 days, to 2027-03-23\n")
    expect growing(result) == ["4.0 MiB 120.0 MiB 1016.0 MiB ann"]
    expect result.stdout.contains("1 changed, 3 idle, 0 new, 0 removed\n")
  })
}

test "a name that's no customer's is refused, and the history left as it is" with scenarios {
  (options, names) = each(
    ("--without zed", "zed"),
    ("--without bob --without Ann", "Ann"),
    ("--without ann/note", "ann/note"),
    ("--without ..", ".."),
    ("--without . --without ann/ --without note", "., ann/, note"),
    ("--without ''", ""),
  )

  refusal = CommandResult {
    exit_code: 2,
    stderr: "unspent: --without: no such customer: {names}\n",
  }

  with_customers(() => {
    put("ann/note", 3, "#")
    expect run_command("srv {options}") == refusal
    expect run_command("{with_history} {options}") == refusal
    expect read_file_bytes("kept/maps") is none

    _ = run_command(with_history)
    saved = read_file_bytes("kept/maps") else panic("it was saved")
    wait(1h)
    expect run_command("{with_history} {options}") == refusal
    expect read_file_bytes("kept/maps") == saved
  })
}

test "a folder that can't be listed isn't said to lack the customer" with scenarios {
  (folder, reason) = each(("nowhere", "no such file or folder"), ("srv", "access is denied"))
  with_customers(() => {
    main_host().edit_disk(disk => disk.denied = ["srv"])
    expect run_command("{folder} --without ann")
      == CommandResult { exit_code: 2, stderr: "unspent: {folder}: {reason}\n" }
  })
}

test "a customer's name may look like an option, and can't forge a line" with scenarios {
  with_customers(() => {
    put("-x\ny/disk", 3, "#")
    expect answer(run_command("srv --without '-x\ny'"))[..2]
      == ["Without -x\u{fffd}y", "Data handed back: 10 B"]
  })
}

test "what could then be sold is never rounded up" with scenarios {
  with_customers(() => {
    Kernel.available = 2040
    expect says(run_command("srv --margin 0 --without ann"), "Could then sell: 1.9 KiB")
    expect says(run_command("srv --margin 1B --without ann --bytes"), "Could then sell: 2030 B")
  })
}

test "anyone's estimate marks the last figure, but only their own the others" with scenarios {
  (quirk, last_figure) = each((Quirk.hides_holes, 90), (Quirk.unreachable, 100))
  with_customers(() => {
    put("bob/other", 3, ".", quirk)
    expect answer(run_command("srv --without ann"))[1..] == [
      "Data handed back: 20 B",
      "No longer promised: 40 B",
      "Could then sell: ~{last_figure} B (estimate)",
    ]
    expect answer(run_command("srv --without bob"))[1..] == [
      "Data handed back: ~10 B (estimate)",
      "No longer promised: ~{120 - last_figure} B (estimate)",
      "Could then sell: ~70 B (estimate)",
    ]
  })
}

// Writes figures as the report should, going by whether they're estimates.
data Marks { tilde: Text = "", note: Text = "" }

fn Marks.new(is_estimate: Bool) -> Marks {
  if is_estimate { Marks { tilde: "~", note: " (estimate)" } } else { Marks {} }
}

// A size in a table has just the tilde.
fn Marks.in_table(self, bytes: Int) -> Text { "{@tilde}{bytes} B" }

fn Marks.in_full(self, bytes: Int) -> Text { @in_table(bytes) + @note }

// A plain model of the whole report, which shares no code with the program.
type Member = ann | bob | cy | di
type Flaw = sound | hides_holes | unopenable
type Blocks = Int where 0 <= it <= 6

// Some holes, then some data, then some more holes. A member may have several names for it.
data ModelFile { before: Blocks, data: Blocks, after: Blocks, names: Holders, flaw: Flaw }

type Holders = List<Member> where 1 <= it.size <= 3
type ModelFiles = List<ModelFile> where it.size <= 6

fn promised_to(group: [Member], files: [ModelFile]) -> Int {
  files
    .filter(file => file.names.any(name => group.has(name)))
    .sum(file => 10 * (file.before + file.after))
}

fn is_in_doubt(group: [Member], files: [ModelFile]) -> Bool {
  files.any(file => file.flaw is not :sound and file.names.any(name => group.has(name)))
}

fn put_files(files: [ModelFile]) {
  for number, file in files {
    picture = ".".repeat(file.before) + "#".repeat(file.data) + ".".repeat(file.after)
    quirk: Quirk = match file.flaw {
      :sound => :no_quirk
      :hides_holes => :hides_holes
      :unopenable => :unopenable
    }

    for at, name in file.names { put("{name}/{number}-{at}", u64(number + 1), picture, quirk) }
  }
}

fn size_of_smallest_group(files: [ModelFile], free: Int) -> Int? {
  var groups: List<List<Member>> = [[]]
  for member in Member.all { groups.append(groups.map(group => group + [member])) }
  groups.filter(group => promised_to(group, files) >= free).map(group => group.size).min()
}

test "the report agrees with a plain model" (files: ModelFiles, seed: u32) with scenarios {
  var rng = random.new(seed)
  total = promised_to(Member.all, files)
  free = 1 + rng.below(total + total / 2 + 30)
  kept_free = rng.below(30)
  marks = Marks(is_in_doubt(Member.all, files))

  on_empty_machine(() => {
    put("zed/empty", 99, "")
    put_files(files)
    Kernel.available = free
    result = run_command("srv --bytes --margin {kept_free}B")
    expect says(result, "Still promised {marks.in_full(total)}")

    spare = free - kept_free - total
    if spare < 0 {
      expect result.exit_code == 1 and says(result, "Oversold by {marks.in_full(-spare)}")
    } else {
      expect result.exit_code == 0
      expect says(result, "Can still sell {marks.in_full(spare / 10 * 10)}")
    }

    named = Member.all.filter(member => {
      promised = Marks(is_in_doubt([member], files)).in_table(promised_to([member], files))
      says(result, "{promised} {member}")
    })

    if size_of_smallest_group(files, free) is some(size) {
      together = promised_to(named, files)
      expect named.size == size and together >= free
      expect says(
        result,
        "Fewest customers who could fill the disk: {size}, promised {marks.in_full(together)}",
      )
    } else {
      expect says(result, "All the customers together couldn't fill the disk{marks.note}.")
    }
  })
}

fn asking_about(leaving: Holders) -> Text { leaving.map(member => "--without {member}").join(" ") }

// Every member is a customer, even one who has none of the files.
fn with_members(files: [ModelFile], scene: fn()) {
  on_empty_machine(() => {
    for at, member in Member.all { put("{member}/empty", u64(90 + at), "") }
    put_files(files)
    scene()
  })
}

test "the answer agrees with a model that deletes them" (
  files: ModelFiles,
  leaving: Holders,
  free: u8,
  kept_free: u8,
) with scenarios {
  left = files.filter(file => file.names.any(name => not leaving.has(name)))
  freed = 10 * (files.sum(file => file.data) - left.sum(file => file.data))
  still_promised = promised_to(Member.all, left)
  spare = Int(free) + freed - kept_free - still_promised
  theirs = Marks(files.count(file => file.flaw != :sound) > left.count(file => file.flaw != :sound))
  anyones = Marks(is_in_doubt(Member.all, files))

  with_members(files, () => {
    Kernel.available = free
    expect answer(run_command("srv --bytes --margin {kept_free}B {asking_about(leaving)}")) == [
      "Without {Member.all.filter(member => leaving.has(member)).map(member => member.name).join(", ")}",
      "Data handed back: {theirs.in_full(freed)}",
      "No longer promised: {theirs.in_full(promised_to(Member.all, files) - still_promised)}",
      if spare < 0 {
        "Still oversold by: {anyones.in_full(-spare)}"
      } else {
        "Could then sell: {anyones.in_full(spare / 10 * 10)}"
      },
    ]
  })
}

test "asking changes nothing else in the report or the history" (
  first: ModelFiles,
  later: ModelFiles,
  leaving: Holders,
  free: u8,
) with scenarios {
  with_members([], () => {
    Kernel.available = free
    for day, files in [first, later] {
      put_files(files)
      options = "--margin 20B --warn 5 --at 2027-03-0{day + 1}T00:00:00Z"
      plain = run_command("srv --history plain {options}")
      asked = run_command("srv --history asked {options} {asking_about(leaving)}")
      lines = answer(asked)
      expect lines.size == 4
      expect plain
        == CommandResult { ..asked, stdout: asked.stdout.replace("\n{lines.join("\n")}\n", "") }

      saved = read_file_bytes("plain/maps") else panic("it was saved")
      expect read_file_bytes("asked/maps") == saved
    }
  })
}

// A plain model of the forecast. It keeps every reading, and counts the days one at a time.
data ModelReading { second: Int, data: Int, length: Int, is_estimate: Bool }

data ModelDisk {
  names: List<Member>,
  data: Int = 0,
  length: Int = 0,
  quirk: Quirk = :no_quirk,
  readings: List<ModelReading> = [],
}

const day_seconds = 86_400

fn ModelDisk.is_found(self) -> Bool { @quirk is not :unreachable }

fn ModelDisk.is_estimate(self) -> Bool { @quirk is not :no_quirk }

fn ModelDisk.read_at(edit self, second: Int) {
  if @is_found()
      and not @readings.any(reading => reading.second / day_seconds == second / day_seconds) {
    @readings.push(ModelReading {
      second,
      data: @data,
      length: @length,
      is_estimate: @is_estimate(),
    })
  }
}

// Returns none if the file has no rate.
fn ModelDisk.base(self, now: Int) -> ModelReading? {
  if not @is_found() { return none }
  base = @readings.last_where(reading => now - reading.second >= 7 * day_seconds) else @readings[0]
  if now - base.second >= 3600 { base } else { none }
}

fn ModelDisk.takes(self, now: Int, days: Int) -> Int {
  base = @base(now) else return 0
  rate = max(((@data - base.data) * day_seconds).ceil_div(now - base.second), 0)
  if @length > base.length { days * rate } else { min(days * rate, @length - @data) }
}

fn ModelDisk.has_estimated_base(self, now: Int) -> Bool { @base(now)?.is_estimate else false }

fn model_lasts(disks: [ModelDisk], now: Int, free: Int, least: Int) -> Text {
  marks = Marks(disks.any(disk => disk.is_estimate() or disk.has_estimated_base(now)))
  for days in 0..=3651 {
    if free - disks.sum(disk => disk.takes(now, days)) >= least { continue }
    if days == 0 { return "already gone{marks.note}" }

    date = time.date(Moment.from_seconds(now + (days - 1) * day_seconds))
    return "{marks.tilde}{days - 1} day{if days == 2 { "" } else { "s" }}, to {date}{marks.note}"
  }

  "over 10 years{marks.note}"
}

fn model_rows(disks: [ModelDisk], now: Int) -> List<Text> {
  var rows = List<(Int, Text)>()
  for member in Member.all {
    theirs = disks.filter(disk => disk.names.has(member))
    promised = theirs.filter(disk => disk.is_found()).sum(disk => disk.length - disk.data)
    promise = Marks(theirs.any(disk => disk.is_estimate()))
    rate = Marks(theirs.any(disk => disk.is_estimate() or disk.has_estimated_base(now)))
    (day, month) = (theirs.sum(disk => disk.takes(now, 1)), theirs.sum(disk => disk.takes(now, 30)))
    if month > 0 {
      rows.push(
        (month, "{rate.in_table(day)} {rate.in_table(month)} {promise.in_table(promised)} {member}")
      )
    }
  }

  rows.sorted_by(row => -row.0).map(row => row.1)
}

// Fills, empties or resizes a file, and sometimes hides it or its holes.
fn ModelDisk.churn(edit self, edit rng: random.Rng) {
  if @length == 0 or rng.below(8) == 0 { @length = 10 * (1 + rng.below(200)) }
  @data = (@data + 10 * (rng.below(12) - 3)).clamp(0, @length)
  @quirk = match rng.below(30) {
    0 => :hides_holes
    1 => :unreachable
    else => :no_quirk
  }
}

test "the forecast agrees with a plain model, run after run" (seed: u32) with scenarios {
  var rng = random.new(seed), now = 1_800_000_000
  var disks = List.filled_by(1 + rng.below(4), _ => {
    ModelDisk { names: List.filled_by(1 + rng.below(3), _ => Member.all[rng.below(4)]) }
  })

  gaps = [0, 1, 3599, 3600, 40_000, day_seconds, day_seconds, 3 * day_seconds, 7 * day_seconds]
  on_empty_machine(() => {
    for _ in 0..12 {
      now += gaps[rng.below(gaps.size)]
      for number, edit disk in disks {
        disk.churn(edit rng)
        disk.read_at(now)
        picture = filled(disk.data / 10, disk.length / 10)
        for at, name in disk.names {
          put("{name}/{number}-{at}", u64(number + 1), picture, disk.quirk)
        }
      }

      (free, kept_free) = (rng.below(3000), rng.below(300))
      Kernel.available = free
      date = time.Timestamp.of(Moment.from_seconds(now))
      result = run_at("{date}", "--bytes --margin {kept_free}B")
      expect growing(result) == model_rows(disks, now)
      if disks.all(disk => disk.base(now) is none) {
        expect says(result, "No forecast yet.")
        continue
      }

      expect forecasts(
        result,
        model_lasts(disks, now, free, least: kept_free),
        model_lasts(disks, now, free, least: 1),
        without_rate: disks.count(disk => disk.is_found() and disk.base(now) is none),
      )
    }
  })
}
