// What a run says has changed since the last one.
import server/scenarios { CommandResult, remove_file, run_command, wait }
import ../fake_kernel { FakeKernel }
import ../kernel { Kernel }
import ../pictures { picture_of }
import ../report
import ./machine { in_mebibytes, put, run_in_march, says, with_customers, with_history }

with Kernel = FakeKernel {}

test "a later run says how each file has changed" with scenarios {
  with_customers(() => {
    put("cy/disk", 3, "#####")
    put("cy/old", 4, "#")
    expect run_command(with_history).stdout.ends_with(report.first_run)

    wait(12h)
    put("ann/disk", 1, "####..")
    put("bob/disk", 2, "##.#")
    put("cy/disk", 3, "#...#", :hides_holes)
    put("cy/new", 5, "..")
    remove_file("srv/cy/old")
    expect run_command(with_history).stdout.ends_with("""
      Files since 2027-03-01 09:00:00 UTC: 3 changed, 0 idle, 1 new, 1 removed (estimate)

      Files filling steadily from the start: 1
        FILLED  FREED  RUNS  PER DAY  PROMISED  FILE
          20 B    0 B     1     39 B      20 B  ann/disk

      Files filling at scattered places: 1
        FILLED  FREED  RUNS  PER DAY  PROMISED  FILE
          20 B    0 B     1     39 B      10 B  bob/disk

      Files handing space back: 1
        FILLED  FREED  RUNS  PER DAY  PROMISED  FILE
          ~0 B  ~30 B     1    ~59 B     ~30 B  cy/disk

      New files
        PROMISED  FILE
            20 B  cy/new

      Removed files
        DATA  FILE
        10 B  cy/old

      """)
  })
}

test "a table that's cut short keeps its largest row, and that row's mark" with scenarios {
  with_customers(() => {
    put("cy/small", 3, "##")
    put("cy/trimmed", 4, "###")
    put("di/gone", 5, "#")
    put("di/lost", 6, "###", :hides_holes)
    _ = run_command(with_history)

    wait(1h)
    put("ann/disk", 1, "###...")
    put("bob/disk", 2, "###")
    put("cy/small", 3, "#.")
    put("cy/trimmed", 4, "#..")
    remove_file("srv/di/gone")
    remove_file("srv/di/lost")
    for number, name in ["ed/a", "ed/b"] { put(name, u64(7 + number), ".") }
    put("ed/c", 9, "....", :hides_holes)

    result = run_command("{with_history} --top 1")
    expect says(result, "~40 B 40 B ~0 B ~40 B ed/c") and says(result, "and 5 more")
    expect result.stdout.ends_with("""
      Files since 2027-03-01 09:00:00 UTC: 4 changed, 0 idle, 3 new, 2 removed

      Files filling steadily from the start: 2
        FILLED  FREED  RUNS  PER DAY  PROMISED  FILE
          20 B    0 B     1    479 B       0 B  bob/disk
        and 1 more

      Files handing space back: 2
        FILLED  FREED  RUNS  PER DAY  PROMISED  FILE
           0 B   20 B     1    479 B      20 B  cy/trimmed
        and 1 more

      New files
        PROMISED  FILE
           ~40 B  ed/c
        and 2 more

      Removed files
         DATA  FILE
        ~30 B  di/lost
        and 1 more

      """)
  })
}

test "a history only adds to the report, and leaves the exit code" with scenarios {
  (free, exit_code) = each((200, 3), (50, 1))
  with_customers(() => {
    put("cy/disk", 3, ".", :unreachable)
    Kernel.available = free
    plain = run_command("srv")
    expect plain.exit_code == exit_code
    (summary, some(rest)) = plain.stdout.cut_text("\n\n") else panic("more follows the summary")
    expect run_command(with_history) == CommandResult {
      exit_code,
      stdout: "{summary}\n\nNo forecast yet.\n\n{rest}{report.first_run}",
    }
  })
}

test "a pace is an estimate for as long as its trend includes one" with scenarios {
  with_customers(() => {
    put("cy/disk", 3, "#.......", :hides_holes)
    _ = run_command(with_history)
    put("cy/disk", 3, "#.......")
    expect run_command(with_history).stdout
      .ends_with("0 changed, 3 idle, 0 new, 0 removed (estimate)\n")

    put("cy/disk", 3, "######..", :hides_holes)
    _ = run_command(with_history)
    put("cy/disk", 3, "#####...")
    wait(12h)
    expect says(run_command(with_history), "~0 B ~10 B 1 ~19 B 30 B cy/disk")

    // Both of these maps are exact, but the pace goes back to one that wasn't.
    put("cy/disk", 3, "##......")
    wait(12h)
    later = run_command(with_history)
    expect says(later, "0 B 30 B 2 ~39 B 60 B cy/disk")
    expect later.stdout.contains("1 changed, 2 idle, 0 new, 0 removed\n")

    put("cy/disk", 3, "###.....")
    wait(12h)
    expect says(run_command(with_history), "10 B 0 B 1 19 B 50 B cy/disk")
  })
}

test "the count of changes is an estimate if a file is out of sight" with scenarios {
  with_customers(() => {
    _ = run_command(with_history)
    put("ann/disk", 1, "####..", :unreachable)
    expect run_command(with_history).stdout
      .ends_with("0 changed, 1 idle, 0 new, 0 removed (estimate)\n")
  })
}

test "a run in which a folder changed is compared and saved, with a mark" with scenarios {
  with_customers(() => {
    _ = run_command(with_history)
    put("ann/disk", 1, "##....", :vanished)
    put("bob/disk", 2, ".##")
    busy = run_command(with_history)
    expect busy.exit_code == 0 and says(busy, "20 B ann/disk")
    expect busy.stdout.contains("1 changed, 0 idle, 0 new, 1 removed (estimate)\n")

    put("ann/disk", 1, "##....")
    expect run_command(with_history).stdout.contains("0 changed, 1 idle, 1 new, 0 removed\n")
  })
}

// Gives ann's file data in just these ranges of mebibytes, and runs on that day in March.
fn run_with_data(day: Int, length: Int, ranges: [(Int, Int)]) -> CommandResult {
  is_data = List.filled_by(length, at => ranges.any(((start, end)) => start <= at < end))
  put("ann/disk", 1, picture_of(is_data))
  run_in_march(day)
}

test "a quiet day doesn't change a file's way of filling" with scenarios {
  in_mebibytes(() => {
    _ = run_with_data(1, 8, [])
    for day in 2..=3 { _ = run_with_data(day, 8, [(2, 8)]) }
    expect says(run_with_data(4, 8, [(0, 8)]), "Files filling steadily from the end: 1")
  })
}

test "a day of handing space back doesn't change a file's way of filling, but restarts RUNS"
    with scenarios {
  in_mebibytes(() => {
    _ = run_with_data(1, 64, [])
    for day in 2..=3 { _ = run_with_data(day, 64, [(10, 11), (12, 13), (40, 41)]) }
    expect says(run_with_data(4, 64, [(10, 11), (12, 13)]), "Files handing space back: 1")

    result = run_with_data(5, 64, [(10, 13)])
    expect says(result, "Files filling at scattered places: 1")
    expect says(result, "1.0 MiB 0 B 1 1.0 MiB 61.0 MiB ann/disk")
  })
}

test "a spool that's trimmed as it's read is steady, unless that leaves a gap" with scenarios {
  (before, after, way, filled_and_freed) = each(
    ((0, 4), (4, 12), "steadily from the start", "8.0 MiB 4.0 MiB"),
    ((100, 104), (92, 100), "steadily from the end", "8.0 MiB 4.0 MiB"),
    ((100, 104), (92, 99), "at scattered places", "7.0 MiB 4.0 MiB"),
  )

  in_mebibytes(() => {
    _ = run_with_data(1, 1024, [before])
    result = run_with_data(2, 1024, [after])
    expect says(result, "Files filling {way}: 1")

    data = after.1 - after.0
    expect says(result, "{filled_and_freed} 1 {data - 4}.0 MiB {1024 - data}.0 MiB ann/disk")
  })
}
