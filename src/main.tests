// These tests run the real main on a simulated machine, whose customers are in the folder srv.
import bytes
import random
import tasks
import time
import server/scenarios {
  CommandResult, main_host, read_file_bytes, remove_file, run_command, start_command, wait,
  write_file,
}
import ./fake_kernel { FakeFile, FakeKernel, Quirk, Shuffle, Takeover }
import ./kernel { Birth, FileId, Inode, Kernel }
import ./pictures { picture_of }
import ./runs/machine {
  answer, changed_table, filled, forecasts, growing, in_mebibytes, on_empty_machine, put, run_at,
  run_in_march, says, with_customers, with_history,
}

with Kernel = FakeKernel {}

test "a later run says how each file has changed" with scenarios {
  with_customers(() => {
    put("cy/disk", 3, "#####")
    put("cy/old", 4, "#")
    expect run_command(with_history).stdout.ends_with(report.first_run)

    wait(12h)
    put("ann/disk", 1, "####..")
    put("bob/disk", 2, "##.#")
    put("cy/disk", 3, "#...#", :hides_holes)
    put("cy/new", 5, "..")
    remove_file("srv/cy/old")
    expect run_command(with_history).stdout.ends_with("""
      Files since 2027-03-01 09:00:00 UTC: 3 changed, 0 idle, 1 new, 1 removed (estimate)

      Files filling steadily from the start: 1
        FILLED  FREED  RUNS  PER DAY  PROMISED  FILE
          20 B    0 B     1     39 B      20 B  ann/disk

      Files filling at scattered places: 1
        FILLED  FREED  RUNS  PER DAY  PROMISED  FILE
          20 B    0 B     1     39 B      10 B  bob/disk

      Files handing space back: 1
        FILLED  FREED  RUNS  PER DAY  PROMISED  FILE
          ~0 B  ~30 B     1    ~59 B     ~30 B  cy/disk

      New files
        PROMISED  FILE
            20 B  cy/new

      Removed files
        DATA  FILE
        10 B  cy/old

      """)
  })
}

test "a table that's cut short keeps its largest row, and that row's mark" with scenarios {
  with_customers(() => {
    put("cy/small", 3, "##")
    put("cy/trimmed", 4, "###")
    put("di/gone", 5, "#")
    put("di/lost", 6, "###", :hides_holes)
    _ = run_command(with_history)

    wait(1h)
    put("ann/disk", 1, "###...")
    put("bob/disk", 2, "###")
    put("cy/small", 3, "#.")
    put("cy/trimmed", 4, "#..")
    remove_file("srv/di/gone")
    remove_file("srv/di/lost")
    for number, name in ["ed/a", "ed/b"] { put(name, u64(7 + number), ".") }
    put("ed/c", 9, "....", :hides_holes)

    result = run_command("{with_history} --top 1")
    expect says(result, "~40 B 40 B ~0 B ~40 B ed/c") and says(result, "and 5 more")
    expect result.stdout.ends_with("""
      Files since 2027-03-01 09:00:00 UTC: 4 changed, 0 idle, 3 new, 2 removed

      Files filling steadily from the start: 2
        FILLED  FREED  RUNS  PER DAY  PROMISED  FILE
          20 B    0 B     1    479 B       0 B  bob/disk
        and 1 more

      Files handing space back: 2
        FILLED  FREED  RUNS  PER DAY  PROMISED  FILE
           0 B   20 B     1    479 B      20 B  cy/trimmed
        and 1 more

      New files
        PROMISED  FILE
           ~40 B  ed/c
        and 2 more

      Removed files
         DATA  FILE
        ~30 B  di/lost
        and 1 more

      """)
  })
}

test "a history only adds to the report, and leaves the exit code" with scenarios {
  (free, exit_code) = each((200, 3), (50, 1))
  with_customers(() => {
    put("cy/disk", 3, ".", :unreachable)
    Kernel.available = free
    plain = run_command("srv")
    expect plain.exit_code == exit_code
    (summary, some(rest)) = plain.stdout.cut_text("\n\n") else panic("more follows the summary")
    expect run_command(with_history) == CommandResult {
      exit_code,
      stdout: "{summary}\n\nNo forecast yet.\n\n{rest}{report.first_run}",
    }
  })
}

test "a pace is an estimate for as long as its trend includes one" with scenarios {
  with_customers(() => {
    put("cy/disk", 3, "#.......", :hides_holes)
    _ = run_command(with_history)
    put("cy/disk", 3, "#.......")
    expect run_command(with_history).stdout
      .ends_with("0 changed, 3 idle, 0 new, 0 removed (estimate)\n")

    put("cy/disk", 3, "######..", :hides_holes)
    _ = run_command(with_history)
    put("cy/disk", 3, "#####...")
    wait(12h)
    expect says(run_command(with_history), "~0 B ~10 B 1 ~19 B 30 B cy/disk")

    // Both of these maps are exact, but the pace goes back to one that wasn't.
    put("cy/disk", 3, "##......")
    wait(12h)
    later = run_command(with_history)
    expect says(later, "0 B 30 B 2 ~39 B 60 B cy/disk")
    expect later.stdout.contains("1 changed, 2 idle, 0 new, 0 removed\n")

    put("cy/disk", 3, "###.....")
    wait(12h)
    expect says(run_command(with_history), "10 B 0 B 1 19 B 50 B cy/disk")
  })
}

test "the count of changes is an estimate if a file is out of sight" with scenarios {
  with_customers(() => {
    _ = run_command(with_history)
    put("ann/disk", 1, "####..", :unreachable)
    expect run_command(with_history).stdout
      .ends_with("0 changed, 1 idle, 0 new, 0 removed (estimate)\n")
  })
}

test "a run in which a folder changed is compared and saved, with a mark" with scenarios {
  with_customers(() => {
    _ = run_command(with_history)
    put("ann/disk", 1, "##....", :vanished)
    put("bob/disk", 2, ".##")
    busy = run_command(with_history)
    expect busy.exit_code == 0 and says(busy, "20 B ann/disk")
    expect busy.stdout.contains("1 changed, 0 idle, 0 new, 1 removed (estimate)\n")

    put("ann/disk", 1, "##....")
    expect run_command(with_history).stdout.contains("0 changed, 1 idle, 1 new, 0 removed\n")
  })
}

test "a history that can't be used is refused, and left as it is" with scenarios {
  with_customers(() => {
    _ = run_command(with_history)
    saved = read_file_bytes("kept/maps") else panic("it was saved")
    write_file("other/disk", "")
    expect run_command("other --history kept").stderr.contains("another folder")
    expect run_command("srv --history srv/ann/kept").stderr.contains("among the customers")
    expect read_file_bytes("kept/maps") == saved

    write_file("kept/maps", saved[..saved.size - 1])
    result = run_command(with_history)
    expect result.exit_code == 2 and result.stderr.contains("damaged")
    expect read_file_bytes("kept/maps")?.size == saved.size - 1
  })
}

// One of a few folders, which may share an inode number or a time of birth, or have no such time.
fn any_folder(edit rng: random.Rng) -> FileId {
  born: Birth? = if rng.below(4) == 0 {
    none
  } else {
    Birth { seconds: rng.below(2), nanoseconds: u32(rng.below(2)) }
  }

  FileId { device: u64(1 + rng.below(9)), inode: Inode { number: u64(50 + rng.below(2)), born } }
}

test "a history is only used or replaced for its own folder, whatever is at the path" (seed: u32)
    with scenarios {
  var rng = random.new(seed), owner: Inode? = none
  with_customers(() => {
    for _ in 0..8 {
      // The folder that's there at the start, and then the one that's there at the end.
      folders = List.filled_by(1 + rng.below(2), _ => {
        drawn = any_folder(edit rng)
        if owner is some(inode) and rng.below(2) == 0 { FileId { ..drawn, inode } } else { drawn }
      })

      Kernel.top = folders[0]
      Kernel.takeover = folders.get(1).map(by => Takeover { files_mapped: rng.below(4), by })
      saved = read_file_bytes("kept/maps")
      wait(1h)
      result = run_command(with_history)

      rightful = owner else folders[0].inode
      if folders.all(folder => folder.inode == rightful) {
        expect result.exit_code == 0 and result.stdout.contains("2 idle") == (owner is not none)
        owner = rightful
      } else {
        expect result.exit_code == 2 and result.stdout == ""
        expect result.stderr.contains("another folder") and read_file_bytes("kept/maps") == saved
      }
    }
  })
}

test "an older version's history is judged by its path once, and then by its folder"
    with scenarios {
  with_customers(() => {
    _ = run_command(with_history)
    saved = read_file_bytes("kept/maps") else panic("it was saved")
    past =
      bytes.try_decode<SavedHistory>(saved["unspent history\n".size + 4..]) else panic("it's sound")
    write_file("kept/maps", bytes.encode(SavedHistory { ..past, inode: none }))

    Kernel.top.inode.number = 50
    expect run_command(with_history).stdout.contains("0 changed, 2 idle")
    Kernel.top.inode.number = 51
    expect run_command(with_history).stderr.contains("another folder")
  })
}

test "a run can be dated in place of the clock" with scenarios {
  year = each("0000", "1969", "2027", "9999")
  with_customers(() => {
    _ = run_at("{year}-12-01T06:30:15Z")
    put("ann/disk", 1, "####..")
    result = run_at("{year}-12-05T06:30:15Z")
    expect result.stdout.contains("Files since {year}-12-01 06:30:15 UTC: 1 changed")
    expect says(result, "20 B 0 B 1 5 B 20 B ann/disk")
  })
}

test "a time before the last run is refused, unless it's the clock's" with scenarios {
  with_customers(() => {
    _ = run_at("2030-01-01T00:00:00Z")
    saved = read_file_bytes("kept/maps") else panic("it was saved")
    result = run_at("2029-12-31T23:59:59Z")
    expect result.exit_code == 2 and result.stdout == "" and result.stderr.contains("--at")
    expect read_file_bytes("kept/maps") == saved

    expect run_at("2030-01-01T00:00:00Z").exit_code == 0
    expect run_command(with_history).exit_code == 0
  })
}

test "a move is noticed however the run is dated, and an old one isn't" with scenarios {
  time = each("2020-01-01T00:00:00Z", "2030-01-01T00:00:00Z")
  with_customers(() => {
    Kernel.change_times["ann"] = Clock.now()
    Kernel.shuffle = Shuffle { while_mapping: "ann/disk", folders: ["bob"] }
    expect run_at(time).stdout.contains(changed_table(["bob"]))
  })
}

// Runs the scene after one survey has been saved, and one file has changed since.
fn with_a_change(scene: fn()) {
  with_customers(() => {
    _ = run_command(with_history)
    Kernel.files["ann/disk"] = FakeFile { inode: 1, picture: "###..." }
    scene()
  })
}

fn tells_of_the_change(result: CommandResult) -> Bool {
  says(result, "Files filling steadily from the start: 1")
}

test "of several runs at once, just one reports a change" with scenarios {
  with_a_change(() => {
    results = simulate(only: [], () => tasks.map_index(3, _ => run_command(with_history)))
    expect results.all(result => result.exit_code == 0)
    expect results.count(result => tells_of_the_change(result)) == 1
  })
}

test "whatever fails, the history survives and the change is reported" with scenarios {
  with_a_change(() => {
    troubled = simulate(() => run_command(with_history))
    next = run_command(with_history)
    expect next.exit_code == 0 and next.stdout.contains("0 new, 0 removed")
    expect tells_of_the_change(troubled) or tells_of_the_change(next)
  })
}

test "a change whose report was lost is reported again" with scenarios {
  with_a_change(() => {
    process = start_command(with_history)
    process.close_output()
    expect process.wait_for_exit(1m) == 2
    expect tells_of_the_change(run_command(with_history))
  })
}

test "a disk that's too full for the history still gets its report" with scenarios {
  with_a_change(() => {
    main_host().edit_disk(disk => disk.free_bytes = 0)
    result = run_command(with_history)
    expect result.exit_code == 2 and tells_of_the_change(result)
  })
}

// Two empty files are surveyed on the 1st, and then ann's gains 8 MiB and bob's 6.
fn with_two_filling(scene: fn()) {
  in_mebibytes(() => {
    put("ann/disk", 1, filled(0, 1024))
    put("bob/disk", 2, filled(0, 16))
    expect says(run_in_march(1), "No forecast yet.")

    put("ann/disk", 1, filled(8, 1024))
    put("bob/disk", 2, filled(6, 16))
    scene()
  })
}

test "the margin and the disk last until the files have taken them" with scenarios {
  (margin, lasts) = each(
    ("20M", "17 days, to 2027-03-20"),
    ("22M", "17 days, to 2027-03-20"),
    ("23%", "16 days, to 2027-03-19"),
    ("93M", "1 day, to 2027-03-04"),
    ("100M", "0 days, to 2027-03-03"),
    ("101M", "already gone"),
  )

  with_two_filling(() => {
    result = run_in_march(3, "--margin {margin}")
    expect result.exit_code == 1 and forecasts(result, lasts, "22 days, to 2027-03-25")
  })
}

test "the forecast and its table come between the summary and the rest" with scenarios {
  with_two_filling(() => {
    expect run_in_march(3).stdout.contains("""
      Oversold by       946.0 MiB

      Margin lasts: 17 days, to 2027-03-20
      Disk lasts: 22 days, to 2027-03-25
      Files with no rate yet: 0

      Customers who are growing
          1 DAY    30 DAYS    PROMISED  CUSTOMER
        4.0 MiB  120.0 MiB  1016.0 MiB  ann
        3.0 MiB   10.0 MiB    10.0 MiB  bob

      Fewest customers
      """)
    expect growing(run_in_march(3, "--top 1 --bytes"))
      == ["{4 << 20} B {120 << 20} B {1016 << 20} B ann", "and 1 more"]
  })
}

test "a customer's row adds up their files, and only a base's mark spares PROMISED" with scenarios {
  with_two_filling(() => {
    put("bob/idle", 3, "#.", :hides_holes)
    _ = run_in_march(2)
    put("ann/again", 1, filled(8, 1024))
    put("ann/shared", 2, filled(6, 16))
    put("bob/idle", 3, "#.")
    expect growing(run_in_march(3))
      == ["7.0 MiB 130.0 MiB 1.0 GiB ann", "~3.0 MiB ~10.0 MiB 11.0 MiB bob"]

    put("ann/hidden", 4, "", :unreachable)
    expect growing(run_in_march(3))[0] == "~7.0 MiB ~130.0 MiB ~1.0 GiB ann"
  })
}

test "a warning is given if the margin lasts fewer days than it asks for" with scenarios {
  (options, exit_code) = each(
    ("--margin 20M --warn 17", 1),
    ("--margin 20M --warn 18", 4),
    ("--margin 100M --warn 1", 4),
    ("--margin 101M --warn 1", 4),
  )

  with_two_filling(() => {
    result = run_in_march(3, options)
    expect result.exit_code == exit_code
    expect run_in_march(3).stdout.contains("Files since 2027-03-03")
  })
}

test "a warning outranks a safe or incomplete survey, but not an error" with scenarios {
  (quirk, exit_code) = each((Quirk.no_quirk, 0), (Quirk.unreachable, 3))
  in_mebibytes(() => {
    put("ann/log", 1, "#")
    put("bob/log", 2, "#", quirk)
    _ = run_in_march(1)
    put("ann/log", 1, "##")
    expect run_in_march(2, "--margin 20M --warn 80").exit_code == exit_code
    expect run_in_march(2, "--margin 20M --warn 81").exit_code == 4

    main_host().edit_disk(disk => disk.free_bytes = 0)
    expect run_in_march(2, "--margin 20M --warn 81").exit_code == 2
  })
}

test "a full disk is already gone, though a margin of 0 isn't" with scenarios {
  with_two_filling(() => {
    Kernel.available = 0
    expect forecasts(run_in_march(3, "--margin 0"), "0 days, to 2027-03-03", "already gone")
  })
}

test "a renamed or shared file counts once, and a new one has no rate" with scenarios {
  with_two_filling(() => {
    remove_file("srv/ann/disk")
    put("ann/renamed", 1, filled(8, 1024))
    put("cat/disk", 2, filled(6, 16))
    put("dan/disk", 3, filled(5, 16))
    result = run_in_march(3)
    expect forecasts(result, "17 days, to 2027-03-20", "22 days, to 2027-03-25", without_rate: 1)
    expect growing(result) == [
      "4.0 MiB 120.0 MiB 1016.0 MiB ann",
      "3.0 MiB 10.0 MiB 10.0 MiB bob",
      "3.0 MiB 10.0 MiB 10.0 MiB cat",
    ]

    put("eve", 4, "", :unreachable)
    marked = run_in_march(3)
    expect says(marked, "Margin lasts: ~17 days, to 2027-03-20 (estimate)")
    expect says(marked, "Disk lasts: ~22 days, to 2027-03-25 (estimate)")
    expect growing(marked) == growing(result)
    expect says(run_in_march(3, "--margin 101M"), "Margin lasts: already gone (estimate)")
  })
}

test "a file that's out of sight takes nothing, and has its rate when it's back" with scenarios {
  with_two_filling(() => {
    _ = run_in_march(3)
    put("ann/disk", 1, filled(8, 1024), :unreachable)
    expect forecasts(run_in_march(3), "over 10 years (estimate)", "over 10 years (estimate)")

    put("ann/disk", 1, filled(8, 1024))
    expect forecasts(run_in_march(3), "17 days, to 2027-03-20", "22 days, to 2027-03-25")
  })
}

test "a base that's an estimate marks the forecast for as long as it's used" with scenarios {
  with_two_filling(() => {
    put("cy/disk", 3, "#.", :hides_holes)
    _ = run_in_march(3)
    put("cy/disk", 3, "#.")
    expect says(run_in_march(3, time: "00:59:59"), "Margin lasts: 17 days, to 2027-03-20")
    expect says(run_in_march(5), "Margin lasts: ~35 days, to 2027-04-09 (estimate)")
    expect says(run_in_march(10), "Margin lasts: over 10 years (estimate)")
    expect says(run_in_march(12), "Margin lasts: over 10 years")
  })
}

fn scattered(data: Int) -> Text { ".#".repeat(data) + ".".repeat(1024 - 2 * data) }

test "a rate goes back a week, however often the runs come" with scenarios {
  has_noon_runs = each(false, true)
  in_mebibytes(() => {
    for before, data in [0, 50, 50, 57, 57, 57, 57, 57, 57] {
      put("ann/disk", 1, scattered(data))
      _ = run_in_march(before + 1)
      if has_noon_runs { _ = run_in_march(before + 1, time: "12:00:00") }
    }

    put("ann/disk", 1, scattered(64))
    expect forecasts(run_in_march(10), "40 days, to 2027-04-19", "49 days, to 2027-04-28")
  })
}

test "a rate goes back further if there's no reading from a week ago" with scenarios {
  in_mebibytes(() => {
    put("ann/disk", 1, scattered(50))
    _ = run_in_march(2)
    put("ann/disk", 1, scattered(64))
    expect forecasts(run_in_march(10), "45 days, to 2027-04-24", "57 days, to 2027-05-06")
  })
}

test "the saved history stops growing after a week" with scenarios {
  in_mebibytes(() => {
    put("ann/disk", 1, "#.")
    sizes = List.filled_by(20, before => {
      _ = run_in_march(before + 1)
      read_file_bytes("kept/maps")?.size else panic("it was saved")
    })

    expect sizes[7..].all(size => size == sizes[7])
  })
}

// After a survey on the 1st, ann's log goes from 1 MiB of data to 11, and bob hands back 30.
fn with_a_log(first_length: Int, scene: fn()) {
  in_mebibytes(() => {
    put("ann/log", 1, filled(1, first_length))
    put("bob/disk", 2, filled(30, 1024))
    _ = run_in_march(1)

    put("ann/log", 1, filled(11, 11))
    put("bob/disk", 2, filled(0, 1024))
    scene()
  })
}

test "a file that grows longer has no limit, and one that shrinks gives nothing" with scenarios {
  with_a_log(first_length: 1, () => {
    result = run_in_march(2)
    expect forecasts(result, "8 days, to 2027-03-10", "9 days, to 2027-03-11")
    expect growing(result) == ["10.0 MiB 300.0 MiB 0 B ann"]
  })
}

test "a file that has filled its holes takes no more" with scenarios {
  with_a_log(first_length: 11, () => {
    result = run_in_march(2, "--margin 20M --warn 3650")
    expect result.exit_code == 1 and forecasts(result, "over 10 years", "over 10 years")
    expect not result.stdout.contains("growing")
  })
}

test "there's no forecast in the first hour" with scenarios {
  with_a_log(first_length: 1, () => {
    result = run_in_march(1, each("--margin 20M", "--margin 101M") + " --warn 30", "00:59:59")
    expect result.exit_code == 1
    expect says(result, "No forecast yet.") and not result.stdout.contains("lasts")
    expect says(run_in_march(1, time: "01:00:00"), "Margin lasts: 0 days, to 2027-03-01")
  })
}

// A run is dated a week ahead. Then the first MiB is written, and there's a run by the clock, which
// says 09:00 on the 1st.
fn after_a_run_ahead(scene: fn()) {
  in_mebibytes(() => {
    put("ann/disk", 1, filled(0, 1024))
    _ = run_in_march(8, time: "09:00:00")
    put("ann/disk", 1, filled(1, 1024))
    expect says(run_command(with_history), "1.0 MiB 0 B 1 - 1023.0 MiB ann/disk")
    scene()
  })
}

test "a steady pace is right every day after a run that's dated ahead" with scenarios {
  after_a_run_ahead(() => {
    for day in 2..=10 {
      put("ann/disk", 1, filled(day, 1024))
      result = run_in_march(day, time: "09:00:00")
      expect says(result, "1.0 MiB 0 B {day - 1} 1.0 MiB {1024 - day}.0 MiB ann/disk")
    }
  })
}

test "runs and their pace count afresh from a run that went back in time" with scenarios {
  after_a_run_ahead(() => {
    put("ann/disk", 1, filled(3, 1024))
    expect says(run_in_march(2, time: "09:00:00"), "2.0 MiB 0 B 1 2.0 MiB 1021.0 MiB ann/disk")
    put("ann/disk", 1, filled(7, 1024))
    expect says(run_in_march(3, time: "09:00:00"), "4.0 MiB 0 B 2 3.0 MiB 1017.0 MiB ann/disk")
  })
}

// Gives ann's file data in just these ranges of mebibytes, and runs on that day in March.
fn run_with_data(day: Int, length: Int, ranges: [(Int, Int)]) -> CommandResult {
  is_data = List.filled_by(length, at => ranges.any(((start, end)) => start <= at < end))
  put("ann/disk", 1, picture_of(is_data))
  run_in_march(day)
}

test "a quiet day doesn't change a file's way of filling" with scenarios {
  in_mebibytes(() => {
    _ = run_with_data(1, 8, [])
    for day in 2..=3 { _ = run_with_data(day, 8, [(2, 8)]) }
    expect says(run_with_data(4, 8, [(0, 8)]), "Files filling steadily from the end: 1")
  })
}

test "a day of handing space back doesn't change a file's way of filling, but restarts RUNS"
    with scenarios {
  in_mebibytes(() => {
    _ = run_with_data(1, 64, [])
    for day in 2..=3 { _ = run_with_data(day, 64, [(10, 11), (12, 13), (40, 41)]) }
    expect says(run_with_data(4, 64, [(10, 11), (12, 13)]), "Files handing space back: 1")

    result = run_with_data(5, 64, [(10, 13)])
    expect says(result, "Files filling at scattered places: 1")
    expect says(result, "1.0 MiB 0 B 1 1.0 MiB 61.0 MiB ann/disk")
  })
}

test "a spool that's trimmed as it's read is steady, unless that leaves a gap" with scenarios {
  (before, after, way, filled_and_freed) = each(
    ((0, 4), (4, 12), "steadily from the start", "8.0 MiB 4.0 MiB"),
    ((100, 104), (92, 100), "steadily from the end", "8.0 MiB 4.0 MiB"),
    ((100, 104), (92, 99), "at scattered places", "7.0 MiB 4.0 MiB"),
  )

  in_mebibytes(() => {
    _ = run_with_data(1, 1024, [before])
    result = run_with_data(2, 1024, [after])
    expect says(result, "Files filling {way}: 1")

    data = after.1 - after.0
    expect says(result, "{filled_and_freed} 1 {data - 4}.0 MiB {1024 - data}.0 MiB ann/disk")
  })
}

fn with_four_customers(scene: fn()) {
  in_mebibytes(() => {
    put("ann/disk", 1, filled(8, 1024))
    put("ann/logs/web", 2, filled(2, 2))
    put("bob/disk", 3, filled(6, 16))
    put("cat", 4, filled(1, 100))
    write_file("srv/dan/gone", "")
    remove_file("srv/dan/gone")
    scene()
  })
}

const without_ann: List<Text> = [
  "Without ann",
  "Data handed back: 10.0 MiB",
  "No longer promised: 1016.0 MiB",
  "Still oversold by: 19.0 MiB",
]

test "the disk may still be oversold without a customer" with scenarios {
  with_four_customers(() => {
    result = run_command("srv --margin 20M --without ann")
    expect result.exit_code == 1 and answer(result) == without_ann
  })
}

test "those who'd leave are named once each, in order, and never cut short" with scenarios {
  (margin, last_line) = each(
    ("20M", "Could then sell: 81.0 MiB"),
    ("101M", "Could then sell: 0 B"),
    ("102M", "Still oversold by: 1.0 MiB"),
  )

  with_four_customers(() => {
    result = run_command("srv --margin {margin} --without cat --without ann --without cat --top 1")
    expect result.exit_code == 1
    expect answer(result) == [
      "Without ann, cat",
      "Data handed back: 11.0 MiB",
      "No longer promised: 1.1 GiB",
      last_line,
    ]
  })
}

test "a customer with no files hands back nothing" with scenarios {
  (option, figure) = each(("--bytes", "1095761920 B"), ("", "1.1 GiB"))
  with_four_customers(() => {
    result = run_command("srv --margin 20M --without dan {option}")
    expect result.exit_code == 1 and says(result, "Oversold by {figure}")
    expect answer(result) == [
      "Without dan",
      "Data handed back: 0 B",
      "No longer promised: 0 B",
      "Still oversold by: {figure}",
    ]
  })
}

test "the answer comes before the forecast, which is of the disk as it is" with scenarios {
  with_four_customers(() => {
    put("ann/disk", 1, filled(0, 1024))
    expect run_in_march(1, "--margin 20M --without ann").exit_code == 1

    put("ann/disk", 1, filled(8, 1024))
    result = run_in_march(3, "--margin 20M --without ann")
    expect result.exit_code == 1 and answer(result) == without_ann
    expect result.stdout.contains("19.0 MiB\n\nMargin lasts: 20 days, to 2027-03-23\n")
    expect growing(result) == ["4.0 MiB 120.0 MiB 1016.0 MiB ann"]
    expect result.stdout.contains("1 changed, 3 idle, 0 new, 0 removed\n")
  })
}

test "a name that's no customer's is refused, and the history left as it is" with scenarios {
  (options, names) = each(
    ("--without zed", "zed"),
    ("--without bob --without Ann", "Ann"),
    ("--without ann/note", "ann/note"),
    ("--without ..", ".."),
    ("--without . --without ann/ --without note", "., ann/, note"),
    ("--without ''", ""),
  )

  refusal = CommandResult {
    exit_code: 2,
    stderr: "unspent: --without: no such customer: {names}\n",
  }

  with_customers(() => {
    put("ann/note", 3, "#")
    expect run_command("srv {options}") == refusal
    expect run_command("{with_history} {options}") == refusal
    expect read_file_bytes("kept/maps") is none

    _ = run_command(with_history)
    saved = read_file_bytes("kept/maps") else panic("it was saved")
    wait(1h)
    expect run_command("{with_history} {options}") == refusal
    expect read_file_bytes("kept/maps") == saved
  })
}

test "a folder that can't be listed isn't said to lack the customer" with scenarios {
  (folder, reason) = each(("nowhere", "no such file or folder"), ("srv", "access is denied"))
  with_customers(() => {
    main_host().edit_disk(disk => disk.denied = ["srv"])
    expect run_command("{folder} --without ann")
      == CommandResult { exit_code: 2, stderr: "unspent: {folder}: {reason}\n" }
  })
}

test "a customer's name may look like an option, and can't forge a line" with scenarios {
  with_customers(() => {
    put("-x\ny/disk", 3, "#")
    expect answer(run_command("srv --without '-x\ny'"))[..2]
      == ["Without -x\u{fffd}y", "Data handed back: 10 B"]
  })
}

test "what could then be sold is never rounded up" with scenarios {
  with_customers(() => {
    Kernel.available = 2040
    expect says(run_command("srv --margin 0 --without ann"), "Could then sell: 1.9 KiB")
    expect says(run_command("srv --margin 1B --without ann --bytes"), "Could then sell: 2030 B")
  })
}

test "anyone's estimate marks the last figure, but only their own the others" with scenarios {
  (quirk, last_figure) = each((Quirk.hides_holes, 90), (Quirk.unreachable, 100))
  with_customers(() => {
    put("bob/other", 3, ".", quirk)
    expect answer(run_command("srv --without ann"))[1..] == [
      "Data handed back: 20 B",
      "No longer promised: 40 B",
      "Could then sell: ~{last_figure} B (estimate)",
    ]
    expect answer(run_command("srv --without bob"))[1..] == [
      "Data handed back: ~10 B (estimate)",
      "No longer promised: ~{120 - last_figure} B (estimate)",
      "Could then sell: ~70 B (estimate)",
    ]
  })
}

// Writes figures as the report should, going by whether they're estimates.
data Marks { tilde: Text = "", note: Text = "" }

fn Marks.new(is_estimate: Bool) -> Marks {
  if is_estimate { Marks { tilde: "~", note: " (estimate)" } } else { Marks {} }
}

// A size in a table has just the tilde.
fn Marks.in_table(self, bytes: Int) -> Text { "{@tilde}{bytes} B" }

fn Marks.in_full(self, bytes: Int) -> Text { @in_table(bytes) + @note }

// A plain model of the whole report, which shares no code with the program.
type Member = ann | bob | cy | di
type Flaw = sound | hides_holes | unopenable
type Blocks = Int where 0 <= it <= 6

// Some holes, then some data, then some more holes. A member may have several names for it.
data ModelFile { before: Blocks, data: Blocks, after: Blocks, names: Holders, flaw: Flaw }

type Holders = List<Member> where 1 <= it.size <= 3
type ModelFiles = List<ModelFile> where it.size <= 6

fn promised_to(group: [Member], files: [ModelFile]) -> Int {
  files
    .filter(file => file.names.any(name => group.has(name)))
    .sum(file => 10 * (file.before + file.after))
}

fn is_in_doubt(group: [Member], files: [ModelFile]) -> Bool {
  files.any(file => file.flaw is not :sound and file.names.any(name => group.has(name)))
}

fn put_files(files: [ModelFile]) {
  for number, file in files {
    picture = ".".repeat(file.before) + "#".repeat(file.data) + ".".repeat(file.after)
    quirk: Quirk = match file.flaw {
      :sound => :no_quirk
      :hides_holes => :hides_holes
      :unopenable => :unopenable
    }

    for at, name in file.names { put("{name}/{number}-{at}", u64(number + 1), picture, quirk) }
  }
}

fn size_of_smallest_group(files: [ModelFile], free: Int) -> Int? {
  var groups: List<List<Member>> = [[]]
  for member in Member.all { groups.append(groups.map(group => group + [member])) }
  groups.filter(group => promised_to(group, files) >= free).map(group => group.size).min()
}

test "the report agrees with a plain model" (files: ModelFiles, seed: u32) with scenarios {
  var rng = random.new(seed)
  total = promised_to(Member.all, files)
  free = 1 + rng.below(total + total / 2 + 30)
  kept_free = rng.below(30)
  marks = Marks(is_in_doubt(Member.all, files))

  on_empty_machine(() => {
    put("zed/empty", 99, "")
    put_files(files)
    Kernel.available = free
    result = run_command("srv --bytes --margin {kept_free}B")
    expect says(result, "Still promised {marks.in_full(total)}")

    spare = free - kept_free - total
    if spare < 0 {
      expect result.exit_code == 1 and says(result, "Oversold by {marks.in_full(-spare)}")
    } else {
      expect result.exit_code == 0
      expect says(result, "Can still sell {marks.in_full(spare / 10 * 10)}")
    }

    named = Member.all.filter(member => {
      promised = Marks(is_in_doubt([member], files)).in_table(promised_to([member], files))
      says(result, "{promised} {member}")
    })

    if size_of_smallest_group(files, free) is some(size) {
      together = promised_to(named, files)
      expect named.size == size and together >= free
      expect says(
        result,
        "Fewest customers who could fill the disk: {size}, promised {marks.in_full(together)}",
      )
    } else {
      expect says(result, "All the customers together couldn't fill the disk{marks.note}.")
    }
  })
}

fn asking_about(leaving: Holders) -> Text { leaving.map(member => "--without {member}").join(" ") }

// Every member is a customer, even one who has none of the files.
fn with_members(files: [ModelFile], scene: fn()) {
  on_empty_machine(() => {
    for at, member in Member.all { put("{member}/empty", u64(90 + at), "") }
    put_files(files)
    scene()
  })
}

test "the answer agrees with a model that deletes them" (
  files: ModelFiles,
  leaving: Holders,
  free: u8,
  kept_free: u8,
) with scenarios {
  left = files.filter(file => file.names.any(name => not leaving.has(name)))
  freed = 10 * (files.sum(file => file.data) - left.sum(file => file.data))
  still_promised = promised_to(Member.all, left)
  spare = Int(free) + freed - kept_free - still_promised
  theirs = Marks(files.count(file => file.flaw != :sound) > left.count(file => file.flaw != :sound))
  anyones = Marks(is_in_doubt(Member.all, files))

  with_members(files, () => {
    Kernel.available = free
    expect answer(run_command("srv --bytes --margin {kept_free}B {asking_about(leaving)}")) == [
      "Without {Member.all.filter(member => leaving.has(member)).map(member => member.name).join(", ")}",
      "Data handed back: {theirs.in_full(freed)}",
      "No longer promised: {theirs.in_full(promised_to(Member.all, files) - still_promised)}",
      if spare < 0 {
        "Still oversold by: {anyones.in_full(-spare)}"
      } else {
        "Could then sell: {anyones.in_full(spare / 10 * 10)}"
      },
    ]
  })
}

test "asking changes nothing else in the report or the history" (
  first: ModelFiles,
  later: ModelFiles,
  leaving: Holders,
  free: u8,
) with scenarios {
  with_members([], () => {
    Kernel.available = free
    for day, files in [first, later] {
      put_files(files)
      options = "--margin 20B --warn 5 --at 2027-03-0{day + 1}T00:00:00Z"
      plain = run_command("srv --history plain {options}")
      asked = run_command("srv --history asked {options} {asking_about(leaving)}")
      lines = answer(asked)
      expect lines.size == 4
      expect plain
        == CommandResult { ..asked, stdout: asked.stdout.replace("\n{lines.join("\n")}\n", "") }

      saved = read_file_bytes("plain/maps") else panic("it was saved")
      expect read_file_bytes("asked/maps") == saved
    }
  })
}

// A plain model of the forecast. It keeps every reading, and counts the days one at a time.
data ModelReading { second: Int, data: Int, length: Int, is_estimate: Bool }

data ModelDisk {
  names: List<Member>,
  data: Int = 0,
  length: Int = 0,
  quirk: Quirk = :no_quirk,
  readings: List<ModelReading> = [],
}

const day_seconds = 86_400

fn ModelDisk.is_found(self) -> Bool { @quirk is not :unreachable }

fn ModelDisk.is_estimate(self) -> Bool { @quirk is not :no_quirk }

fn ModelDisk.read_at(edit self, second: Int) {
  if @is_found()
      and not @readings.any(reading => reading.second / day_seconds == second / day_seconds) {
    @readings.push(ModelReading {
      second,
      data: @data,
      length: @length,
      is_estimate: @is_estimate(),
    })
  }
}

// Returns none if the file has no rate.
fn ModelDisk.base(self, now: Int) -> ModelReading? {
  if not @is_found() { return none }
  base = @readings.last_where(reading => now - reading.second >= 7 * day_seconds) else @readings[0]
  if now - base.second >= 3600 { base } else { none }
}

fn ModelDisk.takes(self, now: Int, days: Int) -> Int {
  base = @base(now) else return 0
  rate = max(((@data - base.data) * day_seconds).ceil_div(now - base.second), 0)
  if @length > base.length { days * rate } else { min(days * rate, @length - @data) }
}

fn ModelDisk.has_estimated_base(self, now: Int) -> Bool { @base(now)?.is_estimate else false }

fn model_lasts(disks: [ModelDisk], now: Int, free: Int, least: Int) -> Text {
  marks = Marks(disks.any(disk => disk.is_estimate() or disk.has_estimated_base(now)))
  for days in 0..=3651 {
    if free - disks.sum(disk => disk.takes(now, days)) >= least { continue }
    if days == 0 { return "already gone{marks.note}" }

    date = time.date(Moment.from_seconds(now + (days - 1) * day_seconds))
    return "{marks.tilde}{days - 1} day{if days == 2 { "" } else { "s" }}, to {date}{marks.note}"
  }

  "over 10 years{marks.note}"
}

fn model_rows(disks: [ModelDisk], now: Int) -> List<Text> {
  var rows = List<(Int, Text)>()
  for member in Member.all {
    theirs = disks.filter(disk => disk.names.has(member))
    promised = theirs.filter(disk => disk.is_found()).sum(disk => disk.length - disk.data)
    promise = Marks(theirs.any(disk => disk.is_estimate()))
    rate = Marks(theirs.any(disk => disk.is_estimate() or disk.has_estimated_base(now)))
    (day, month) = (theirs.sum(disk => disk.takes(now, 1)), theirs.sum(disk => disk.takes(now, 30)))
    if month > 0 {
      rows.push(
        (month, "{rate.in_table(day)} {rate.in_table(month)} {promise.in_table(promised)} {member}")
      )
    }
  }

  rows.sorted_by(row => -row.0).map(row => row.1)
}

// Fills, empties or resizes a file, and sometimes hides it or its holes.
fn ModelDisk.churn(edit self, edit rng: random.Rng) {
  if @length == 0 or rng.below(8) == 0 { @length = 10 * (1 + rng.below(200)) }
  @data = (@data + 10 * (rng.below(12) - 3)).clamp(0, @length)
  @quirk = match rng.below(30) {
    0 => :hides_holes
    1 => :unreachable
    else => :no_quirk
  }
}

test "the forecast agrees with a plain model, run after run" (seed: u32) with scenarios {
  var rng = random.new(seed), now = 1_800_000_000
  var disks = List.filled_by(1 + rng.below(4), _ => {
    ModelDisk { names: List.filled_by(1 + rng.below(3), _ => Member.all[rng.below(4)]) }
  })

  gaps = [0, 1, 3599, 3600, 40_000, day_seconds, day_seconds, 3 * day_seconds, 7 * day_seconds]
  on_empty_machine(() => {
    for _ in 0..12 {
      now += gaps[rng.below(gaps.size)]
      for number, edit disk in disks {
        disk.churn(edit rng)
        disk.read_at(now)
        picture = filled(disk.data / 10, disk.length / 10)
        for at, name in disk.names {
          put("{name}/{number}-{at}", u64(number + 1), picture, disk.quirk)
        }
      }

      (free, kept_free) = (rng.below(3000), rng.below(300))
      Kernel.available = free
      date = time.Timestamp.of(Moment.from_seconds(now))
      result = run_at("{date}", "--bytes --margin {kept_free}B")
      expect growing(result) == model_rows(disks, now)
      if disks.all(disk => disk.base(now) is none) {
        expect says(result, "No forecast yet.")
        continue
      }

      expect forecasts(
        result,
        model_lasts(disks, now, free, least: kept_free),
        model_lasts(disks, now, free, least: 1),
        without_rate: disks.count(disk => disk.is_found() and disk.base(now) is none),
      )
    }
  })
}
