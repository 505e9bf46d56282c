// The forecast and --warn.
import server/scenarios { main_host, remove_file }
import ../fake_kernel { FakeKernel, Quirk }
import ../kernel { Kernel }
import ./machine { filled, forecasts, growing, in_mebibytes, put, run_in_march, says }

with Kernel = FakeKernel {}

// Two empty files are surveyed on the 1st, and then ann's gains 8 MiB and bob's 6.
fn with_two_filling(scene: fn()) {
  in_mebibytes(() => {
    put("ann/disk", 1, filled(0, 1024))
    put("bob/disk", 2, filled(0, 16))
    expect says(run_in_march(1), "No forecast yet.")

    put("ann/disk", 1, filled(8, 1024))
    put("bob/disk", 2, filled(6, 16))
    scene()
  })
}

test "the margin and the disk last until the files have taken them" with scenarios {
  (margin, lasts) = each(
    ("20M", "17 days, to 2027-03-20"),
    ("22M", "17 days, to 2027-03-20"),
    ("23%", "16 days, to 2027-03-19"),
    ("93M", "1 day, to 2027-03-04"),
    ("100M", "0 days, to 2027-03-03"),
    ("101M", "already gone"),
  )

  with_two_filling(() => {
    result = run_in_march(3, "--margin {margin}")
    expect result.exit_code == 1 and forecasts(result, lasts, "22 days, to 2027-03-25")
  })
}

test "the forecast and its table come between the summary and the rest" with scenarios {
  with_two_filling(() => {
    expect run_in_march(3).stdout.contains("""
      Oversold by       946.0 MiB

      Margin lasts: 17 days, to 2027-03-20
      Disk lasts: 22 days, to 2027-03-25
      Files with no rate yet: 0

      Customers who are growing
          1 DAY    30 DAYS    PROMISED  CUSTOMER
        4.0 MiB  120.0 MiB  1016.0 MiB  ann
        3.0 MiB   10.0 MiB    10.0 MiB  bob

      Fewest customers
      """)
    expect growing(run_in_march(3, "--top 1 --bytes"))
      == ["{4 << 20} B {120 << 20} B {1016 << 20} B ann", "and 1 more"]
  })
}

test "a customer's row adds up their files, and only a base's mark spares PROMISED" with scenarios {
  with_two_filling(() => {
    put("bob/idle", 3, "#.", :hides_holes)
    _ = run_in_march(2)
    put("ann/again", 1, filled(8, 1024))
    put("ann/shared", 2, filled(6, 16))
    put("bob/idle", 3, "#.")
    expect growing(run_in_march(3))
      == ["7.0 MiB 130.0 MiB 1.0 GiB ann", "~3.0 MiB ~10.0 MiB 11.0 MiB bob"]

    put("ann/hidden", 4, "", :unreachable)
    expect growing(run_in_march(3))[0] == "~7.0 MiB ~130.0 MiB ~1.0 GiB ann"
  })
}

test "a full disk is already gone, though a margin of 0 isn't" with scenarios {
  with_two_filling(() => {
    Kernel.available = 0
    expect forecasts(run_in_march(3, "--margin 0"), "0 days, to 2027-03-03", "already gone")
  })
}

test "a renamed or shared file counts once, and a new one has no rate" with scenarios {
  with_two_filling(() => {
    remove_file("srv/ann/disk")
    put("ann/renamed", 1, filled(8, 1024))
    put("cat/disk", 2, filled(6, 16))
    put("dan/disk", 3, filled(5, 16))
    result = run_in_march(3)
    expect forecasts(result, "17 days, to 2027-03-20", "22 days, to 2027-03-25", without_rate: 1)
    expect growing(result) == [
      "4.0 MiB 120.0 MiB 1016.0 MiB ann",
      "3.0 MiB 10.0 MiB 10.0 MiB bob",
      "3.0 MiB 10.0 MiB 10.0 MiB cat",
    ]

    put("eve", 4, "", :unreachable)
    marked = run_in_march(3)
    expect says(marked, "Margin lasts: ~17 days, to 2027-03-20 (estimate)")
    expect says(marked, "Disk lasts: ~22 days, to 2027-03-25 (estimate)")
    expect growing(marked) == growing(result)
    expect says(run_in_march(3, "--margin 101M"), "Margin lasts: already gone (estimate)")
  })
}

test "a file that's out of sight takes nothing, and has its rate when it's back" with scenarios {
  with_two_filling(() => {
    _ = run_in_march(3)
    put("ann/disk", 1, filled(8, 1024), :unreachable)
    expect forecasts(run_in_march(3), "over 10 years (estimate)", "over 10 years (estimate)")

    put("ann/disk", 1, filled(8, 1024))
    expect forecasts(run_in_march(3), "17 days, to 2027-03-20", "22 days, to 2027-03-25")
  })
}

test "a base that's an estimate marks the forecast for as long as it's used" with scenarios {
  with_two_filling(() => {
    put("cy/disk", 3, "#.", :hides_holes)
    _ = run_in_march(3)
    put("cy/disk", 3, "#.")
    expect says(run_in_march(3, time: "00:59:59"), "Margin lasts: 17 days, to 2027-03-20")
    expect says(run_in_march(5), "Margin lasts: ~35 days, to 2027-04-09 (estimate)")
    expect says(run_in_march(10), "Margin lasts: over 10 years (estimate)")
    expect says(run_in_march(12), "Margin lasts: over 10 years")
  })
}

test "a warning is given if the margin lasts fewer days than it asks for" with scenarios {
  (options, exit_code) = each(
    ("--margin 20M --warn 17", 1),
    ("--margin 20M --warn 18", 4),
    ("--margin 100M --warn 1", 4),
    ("--margin 101M --warn 1", 4),
  )

  with_two_filling(() => {
    result = run_in_march(3, options)
    expect result.exit_code == exit_code
    expect run_in_march(3).stdout.contains("Files since 2027-03-03")
  })
}

test "a warning outranks a safe or incomplete survey, but not an error" with scenarios {
  (quirk, exit_code) = each((Quirk.no_quirk, 0), (Quirk.unreachable, 3))
  in_mebibytes(() => {
    put("ann/log", 1, "#")
    put("bob/log", 2, "#", quirk)
    _ = run_in_march(1)
    put("ann/log", 1, "##")
    expect run_in_march(2, "--margin 20M --warn 80").exit_code == exit_code
    expect run_in_march(2, "--margin 20M --warn 81").exit_code == 4

    main_host().edit_disk(disk => disk.free_bytes = 0)
    expect run_in_march(2, "--margin 20M --warn 81").exit_code == 2
  })
}

fn scattered(data: Int) -> Text { ".#".repeat(data) + ".".repeat(1024 - 2 * data) }

test "a rate goes back a week, however often the runs come" with scenarios {
  has_noon_runs = each(false, true)
  in_mebibytes(() => {
    for before, data in [0, 50, 50, 57, 57, 57, 57, 57, 57] {
      put("ann/disk", 1, scattered(data))
      _ = run_in_march(before + 1)
      if has_noon_runs { _ = run_in_march(before + 1, time: "12:00:00") }
    }

    put("ann/disk", 1, scattered(64))
    expect forecasts(run_in_march(10), "40 days, to 2027-04-19", "49 days, to 2027-04-28")
  })
}

test "a rate goes back further if there's no reading from a week ago" with scenarios {
  in_mebibytes(() => {
    put("ann/disk", 1, scattered(50))
    _ = run_in_march(2)
    put("ann/disk", 1, scattered(64))
    expect forecasts(run_in_march(10), "45 days, to 2027-04-24", "57 days, to 2027-05-06")
  })
}

// After a survey on the 1st, ann's log goes from 1 MiB of data to 11, and bob hands back 30.
fn with_a_log(first_length: Int, scene: fn()) {
  in_mebibytes(() => {
    put("ann/log", 1, filled(1, first_length))
    put("bob/disk", 2, filled(30, 1024))
    _ = run_in_march(1)

    put("ann/log", 1, filled(11, 11))
    put("bob/disk", 2, filled(0, 1024))
    scene()
  })
}

test "a file that grows longer has no limit, and one that shrinks gives nothing" with scenarios {
  with_a_log(first_length: 1, () => {
    result = run_in_march(2)
    expect forecasts(result, "8 days, to 2027-03-10", "9 days, to 2027-03-11")
    expect growing(result) == ["10.0 MiB 300.0 MiB 0 B ann"]
  })
}

test "a file that has filled its holes takes no more" with scenarios {
  with_a_log(first_length: 11, () => {
    result = run_in_march(2, "--margin 20M --warn 3650")
    expect result.exit_code == 1 and forecasts(result, "over 10 years", "over 10 years")
    expect not result.stdout.contains("growing")
  })
}

test "there's no forecast in the first hour" with scenarios {
  with_a_log(first_length: 1, () => {
    result = run_in_march(1, each("--margin 20M", "--margin 101M") + " --warn 30", "00:59:59")
    expect result.exit_code == 1
    expect says(result, "No forecast yet.") and not result.stdout.contains("lasts")
    expect says(run_in_march(1, time: "01:00:00"), "Margin lasts: 0 days, to 2027-03-01")
  })
}
