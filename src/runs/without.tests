// What --without answers and refuses.
import server/scenarios {
  CommandResult, main_host, read_file_bytes, remove_file, run_command, wait, write_file,
}
import ../fake_kernel { FakeKernel, Quirk }
import ../kernel { Kernel }
import ./machine {
  answer, filled, growing, in_mebibytes, put, run_in_march, says, with_customers, with_history,
}

with Kernel = FakeKernel {}

fn with_four_customers(scene: fn()) {
  in_mebibytes(() => {
    put("ann/disk", 1, filled(8, 1024))
    put("ann/logs/web", 2, filled(2, 2))
    put("bob/disk", 3, filled(6, 16))
    put("cat", 4, filled(1, 100))
    write_file("srv/dan/gone", "")
    remove_file("srv/dan/gone")
    scene()
  })
}

const without_ann: List<Text> = [
  "Without ann",
  "Data handed back: 10.0 MiB",
  "No longer promised: 1016.0 MiB",
  "Still oversold by: 19.0 MiB",
]

test "the disk may still be oversold without a customer" with scenarios {
  with_four_customers(() => {
    result = run_command("srv --margin 20M --without ann")
    expect result.exit_code == 1 and answer(result) == without_ann
  })
}

test "those who'd leave are named once each, in order, and never cut short" with scenarios {
  (margin, last_line) = each(
    ("20M", "Could then sell: 81.0 MiB"),
    ("101M", "Could then sell: 0 B"),
    ("102M", "Still oversold by: 1.0 MiB"),
  )

  with_four_customers(() => {
    result = run_command("srv --margin {margin} --without cat --without ann --without cat --top 1")
    expect result.exit_code == 1
    expect answer(result) == [
      "Without ann, cat",
      "Data handed back: 11.0 MiB",
      "No longer promised: 1.1 GiB",
      last_line,
    ]
  })
}

test "a customer with no files hands back nothing" with scenarios {
  (option, figure) = each(("--bytes", "1095761920 B"), ("", "1.1 GiB"))
  with_four_customers(() => {
    result = run_command("srv --margin 20M --without dan {option}")
    expect result.exit_code == 1 and says(result, "Oversold by {figure}")
    expect answer(result) == [
      "Without dan",
      "Data handed back: 0 B",
      "No longer promised: 0 B",
      "Still oversold by: {figure}",
    ]
  })
}

test "the answer comes before the forecast, which is of the disk as it is" with scenarios {
  with_four_customers(() => {
    put("ann/disk", 1, filled(0, 1024))
    expect run_in_march(1, "--margin 20M --without ann").exit_code == 1

    put("ann/disk", 1, filled(8, 1024))
    result = run_in_march(3, "--margin 20M --without ann")
    expect result.exit_code == 1 and answer(result) == without_ann
    expect result.stdout.contains("19.0 MiB\n\nMargin lasts: 20 days, to 2027-03-23\n")
    expect growing(result) == ["4.0 MiB 120.0 MiB 1016.0 MiB ann"]
    expect result.stdout.contains("1 changed, 3 idle, 0 new, 0 removed\n")
  })
}

test "a name that's no customer's is refused, and the history left as it is" with scenarios {
  (options, names) = each(
    ("--without zed", "zed"),
    ("--without bob --without Ann", "Ann"),
    ("--without ann/note", "ann/note"),
    ("--without ..", ".."),
    ("--without . --without ann/ --without note", "., ann/, note"),
    ("--without ''", ""),
  )

  refusal = CommandResult {
    exit_code: 2,
    stderr: "unspent: --without: no such customer: {names}\n",
  }

  with_customers(() => {
    put("ann/note", 3, "#")
    expect run_command("srv {options}") == refusal
    expect run_command("{with_history} {options}") == refusal
    expect read_file_bytes("kept/maps") is none

    _ = run_command(with_history)
    saved = read_file_bytes("kept/maps") else panic("it was saved")
    wait(1h)
    expect run_command("{with_history} {options}") == refusal
    expect read_file_bytes("kept/maps") == saved
  })
}

test "a folder that can't be listed isn't said to lack the customer" with scenarios {
  (folder, reason) = each(("nowhere", "no such file or folder"), ("srv", "access is denied"))
  with_customers(() => {
    main_host().edit_disk(disk => disk.denied = ["srv"])
    expect run_command("{folder} --without ann")
      == CommandResult { exit_code: 2, stderr: "unspent: {folder}: {reason}\n" }
  })
}

test "a customer's name may look like an option, and can't forge a line" with scenarios {
  with_customers(() => {
    put("-x\ny/disk", 3, "#")
    expect answer(run_command("srv --without '-x\ny'"))[..2]
      == ["Without -x\u{fffd}y", "Data handed back: 10 B"]
  })
}

test "what could then be sold is never rounded up" with scenarios {
  with_customers(() => {
    Kernel.available = 2040
    expect says(run_command("srv --margin 0 --without ann"), "Could then sell: 1.9 KiB")
    expect says(run_command("srv --margin 1B --without ann --bytes"), "Could then sell: 2030 B")
  })
}

test "anyone's estimate marks the last figure, but only their own the others" with scenarios {
  (quirk, last_figure) = each((Quirk.hides_holes, 90), (Quirk.unreachable, 100))
  with_customers(() => {
    put("bob/other", 3, ".", quirk)
    expect answer(run_command("srv --without ann"))[1..] == [
      "Data handed back: 20 B",
      "No longer promised: 40 B",
      "Could then sell: ~{last_figure} B (estimate)",
    ]
    expect answer(run_command("srv --without bob"))[1..] == [
      "Data handed back: ~10 B (estimate)",
      "No longer promised: ~{120 - last_figure} B (estimate)",
      "Could then sell: ~70 B (estimate)",
    ]
  })
}
