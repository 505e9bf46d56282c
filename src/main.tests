// These tests run the real main on a simulated machine, whose customers are in the folder srv.
import server/scenarios { CommandResult, main_host, run_command, write_file }
import ./fake_kernel { FakeFile, FakeKernel, Quirk }
import ./kernel { Kernel }

with Kernel = FakeKernel {}

fn put(name: Str, inode: u64, picture: Str, quirk: Quirk = :no_quirk) {
  write_file("srv/{name}", "")
  Kernel.files[name] = FakeFile { inode, picture, quirk }
}

fn with_customers(scene: fn()) {
  scenarios.run(main, autostart: false, () => {
    put("ann/disk", 1, "##....")
    put("bob/disk", 2, ".#.")
    scene()
  })
}

// Whether it printed this line, however the columns were padded.
fn says(result: CommandResult, line: Str) -> Bool {
  result.stdout.lines().any(printed => printed.words().list().join(" ") == line)
}

test "the whole report" with scenarios {
  with_customers(() => {
    put("bob/full", 3, "##")
    expect run_command("srv") == CommandResult {
      stdout: """
        Files with holes  2 of 3
        Disk size         1000 B
        Free now           200 B
        Still promised      60 B
        Margin             100 B
        Can still sell      40 B

        All the customers together couldn't fill the disk.

        Files
          PROMISED  LENGTH  DATA  HOLES  FILE
              40 B    60 B  20 B   40 B  ann/disk
              20 B    30 B  10 B   20 B  bob/disk

        """,
    }
  })
}

test "a file with several names is promised once, and mapped once" with scenarios {
  with_customers(() => {
    put("ann/link", 1, "##....")
    put("bob/link", 1, "##....")
    result = run_command("srv")
    expect says(result, "Still promised 60 B")
    expect says(result, "40 B 60 B 20 B 40 B ann/disk (and 2 other names)")
    expect Kernel.examine.calls.size == 2
  })
}

test "a file whose holes can't be seen makes the total an estimate" with scenarios {
  quirk = each(Quirk.hides_holes, Quirk.unopenable)
  with_customers(() => {
    put("cy/disk", 3, "#...", quirk)
    result = run_command("srv")
    expect result.exit_code == 0
    expect says(result, "Still promised ~90 B (estimate)")
    expect says(result, "Can still sell ~10 B (estimate)")
    expect says(result, "~30 B 40 B ~10 B ~30 B cy/disk")
    expect says(result, "40 B 60 B 20 B 40 B ann/disk")
    expect says(result, "Estimates, marked ~")
  })
}

test "a place that can't be looked at makes the survey incomplete" with scenarios {
  with_customers(() => {
    put("cy/disk", 3, "#...", :unreachable)
    main_host().edit_disk(disk => disk.denied = ["srv/bob"])
    result = run_command("srv")
    expect result.exit_code == 3
    expect says(result, "Still promised ~40 B (estimate)")
    expect says(result, "bob access is denied") and says(result, "cy/disk Input/output error")
  })
}

test "another disk is left out, and a subvolume of this one isn't" with scenarios {
  with_customers(() => {
    put("cy/disk", 3, "....")
    Kernel.files["cy"] = FakeFile { inode: 4, picture: "", quirk: :other_disk }
    put("di/disk", 1, ".", :subvolume)
    result = run_command("srv")
    expect says(result, "Still promised 70 B")
    expect result.stdout.ends_with("On other disks, and left out\n  NAME\n  cy\n")
  })
}

test "the margin decides whether the disk is oversold" with scenarios {
  with_customers(() => {
    just_enough = run_command("srv --margin 140B")
    expect just_enough.exit_code == 0 and says(just_enough, "Can still sell 0 B")

    oversold = run_command("srv --margin 15%")
    expect oversold.exit_code == 1 and says(oversold, "Oversold by 10 B")

    unclear = run_command("srv --margin 15")
    expect unclear.exit_code == 2 and unclear.stderr.contains("a size with a unit")
  })
}

test "what can be sold is never rounded up" with scenarios {
  with_customers(() => {
    Kernel.available = 2100
    expect says(run_command("srv --margin 0"), "Can still sell 1.9 KiB")
    expect says(run_command("srv --margin 0 --bytes"), "Can still sell 2040 B")
  })
}

test "the fewest customers who could fill the disk" with scenarios {
  with_customers(() => {
    Kernel.available = 40
    expect says(run_command("srv"), "Fewest customers who could fill the disk: 1, promised 40 B")

    Kernel.available = 41
    put("lone.img", 3, "...")
    result = run_command("srv")
    expect says(result, "Fewest customers who could fill the disk: 2, promised 70 B")
    expect says(result, "40 B ann")
      and says(result, "30 B lone.img")
      and not says(result, "20 B bob")

    Kernel.available = 0
    expect says(run_command("srv"), "The disk is already full.")
  })
}

test "who could fill the disk is an estimate if any file's figure is" with scenarios {
  (quirk, bytes) = each((Quirk.hides_holes, 50), (Quirk.unreachable, 40))
  with_customers(() => {
    put("ann/other", 3, ".", quirk)
    expect says(run_command("srv"), "All the customers together couldn't fill the disk (estimate).")

    Kernel.available = 55
    result = run_command("srv")
    expect says(
      result,
      "Fewest customers who could fill the disk: 2, promised ~{bytes + 20} B (estimate)",
    )
    expect says(result, "~{bytes} B ann") and says(result, "20 B bob")
  })
}

test "a folder that isn't there is an error" with scenarios {
  with_customers(() => {
    expect run_command("nowhere")
      == CommandResult { exit_code: 2, stderr: "unspent: nowhere: no such file or folder\n" }
  })
}
