// The totals, their estimates, the margin and the fewest customers.
import server/scenarios { CommandResult, run_command }
import ../fake_kernel { FakeKernel, Quirk, Rewrite }
import ../kernel { Kernel }
import ./machine { put, says, with_customers }

with Kernel = FakeKernel {}

test "the whole report" with scenarios {
  with_customers(() => {
    put("bob/full", 3, "##")
    expect run_command("srv") == CommandResult {
      stdout: """
        Files with holes  2 of 3
        Disk size         1000 B
        Free now           200 B
        Still promised      60 B
        Margin             100 B
        Can still sell      40 B

        All the customers together couldn't fill the disk.

        Files
          PROMISED  LENGTH  DATA  HOLES  FILE
              40 B    60 B  20 B   40 B  ann/disk
              20 B    30 B  10 B   20 B  bob/disk

        """,
    }
  })
}

test "a file with several names is promised once, and mapped once" with scenarios {
  with_customers(() => {
    put("ann/link", 1, "##....")
    put("bob/link", 1, "##....")
    result = run_command("srv")
    expect says(result, "Still promised 60 B")
    expect says(result, "40 B 60 B 20 B 40 B ann/disk (and 2 other names)")
    expect Kernel.examine.calls.size == 2
  })
}

test "a file whose holes can't be seen makes the total an estimate" with scenarios {
  quirk = each(Quirk.hides_holes, Quirk.unopenable)
  with_customers(() => {
    put("cy/disk", 3, "#...", quirk)
    result = run_command("srv")
    expect result.exit_code == 0
    expect says(result, "Files with holes 3 of 3 (estimate)")
    expect says(result, "Still promised ~90 B (estimate)")
    expect says(result, "Can still sell ~10 B (estimate)")
    expect says(result, "~30 B 40 B ~10 B ~30 B cy/disk")
    expect says(result, "40 B 60 B 20 B 40 B ann/disk")
    expect says(result, "Estimates, marked ~")
  })
}

test "a file that only seems to be full is listed among the estimates" with scenarios {
  with_customers(() => {
    put("cy/disk", 3, "##", :hides_holes)
    result = run_command("srv")
    expect says(result, "Still promised ~60 B (estimate)")
    expect says(result, "cy/disk its file system may not show holes, so its blocks were counted")
  })
}

test "the margin decides whether the disk is oversold" with scenarios {
  with_customers(() => {
    just_enough = run_command("srv --margin 140B")
    expect just_enough.exit_code == 0 and says(just_enough, "Can still sell 0 B")

    oversold = run_command("srv --margin 15%")
    expect oversold.exit_code == 1 and says(oversold, "Oversold by 10 B")

    unclear = run_command("srv --margin 15")
    expect unclear.exit_code == 2 and unclear.stderr.contains("a size with a unit")
  })
}

// Filling or punching a hole moves space between what's free and what's promised, so there's 40 B
// to sell throughout. The survey may count what moved twice, but it mustn't miss it.
test "a file that changes during the survey doesn't oversell the disk" with scenarios {
  (picture, while_mapping, can_sell) = each(
    ("###...", "ann/disk", 40),
    ("###...", "bob/disk", 30),
    ("#.....", "bob/disk", 40),
    ("#.....", "ann/disk", 30),
  )

  with_customers(() => {
    Kernel.rewrite = Rewrite { while_mapping, name: "ann/disk", picture }
    expect says(run_command("srv"), "Can still sell {can_sell} B")
  })
}

test "what can be sold is never rounded up" with scenarios {
  with_customers(() => {
    Kernel.available = 2100
    expect says(run_command("srv --margin 0"), "Can still sell 1.9 KiB")
    expect says(run_command("srv --margin 0 --bytes"), "Can still sell 2040 B")
  })
}

test "the fewest customers who could fill the disk" with scenarios {
  with_customers(() => {
    Kernel.available = 40
    expect says(run_command("srv"), "Fewest customers who could fill the disk: 1, promised 40 B")

    Kernel.available = 41
    put("lone.img", 3, "...")
    result = run_command("srv")
    expect says(result, "Fewest customers who could fill the disk: 2, promised 70 B")
    expect says(result, "40 B ann")
      and says(result, "30 B lone.img")
      and not says(result, "20 B bob")

    Kernel.available = 0
    expect says(run_command("srv"), "The disk is already full.")
  })
}

test "who could fill the disk is an estimate if any file's figure is" with scenarios {
  (quirk, bytes) = each((Quirk.hides_holes, 50), (Quirk.unreachable, 40))
  with_customers(() => {
    put("ann/other", 3, ".", quirk)
    expect says(run_command("srv"), "All the customers together couldn't fill the disk (estimate).")

    Kernel.available = 55
    result = run_command("srv")
    expect says(
      result,
      "Fewest customers who could fill the disk: 2, promised ~{bytes + 20} B (estimate)",
    )
    expect says(result, "~{bytes} B ann") and says(result, "20 B bob")
  })
}
