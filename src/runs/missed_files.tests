// Folders that change during a run, places that can't be looked at, and other disks.
import server/scenarios { CommandResult, main_host, run_command, wait }
import ../fake_kernel { FakeFile, FakeKernel, Shuffle }
import ../kernel { Kernel }
import ./machine { changed_table, put, says, with_customers }

with Kernel = FakeKernel {}

test "a file that vanishes hides no other, and nor does a leading dot" with scenarios {
  (brief, listed) = each(("ann/brief", "ann"), ("ann/old/brief", "ann"), ("brief", "."))
  with_customers(() => {
    put(brief, 3, "...", :vanished)
    put(".cy/.disk", 4, ".")
    result = run_command("srv")
    expect result.exit_code == 0 and says(result, "Still promised ~70 B (estimate)")
    expect result.stdout.ends_with(changed_table([listed]))
  })
}

test "a folder that changes marks its customer and the totals, but no file" with scenarios {
  with_customers(() => {
    Kernel.available = 60
    Kernel.shuffle = Shuffle { while_mapping: "bob/disk", folders: ["ann"] }
    expect run_command("srv --margin 0") == CommandResult {
      stdout: """
        Files with holes  2 of 2  (estimate)
        Disk size         1000 B
        Free now            60 B
        Still promised     ~60 B  (estimate)
        Margin               0 B
        Can still sell      ~0 B  (estimate)

        Fewest customers who could fill the disk: 2, promised ~60 B (estimate)
          PROMISED  CUSTOMER
             ~40 B  ann
              20 B  bob

        Files
          PROMISED  LENGTH  DATA  HOLES  FILE
              40 B    60 B  20 B   40 B  ann/disk
              20 B    30 B  10 B   20 B  bob/disk

        Changed during the survey, so a file may have been missed
          CUSTOMER
          ann

        """,
    }
  })
}

test "those whose folders changed are listed once each, in order of name" with scenarios {
  with_customers(() => {
    put("ann/old/disk", 3, "#")
    put("+cy/disk", 4, "#")
    Kernel.shuffle = Shuffle { while_mapping: "bob/disk", folders: ["ann/old", "", "+cy", "ann"] }
    expect run_command("srv").stdout.ends_with(changed_table(["+cy", ".", "ann"]))

    wait(1s)
    expect run_command("srv --top 1").stdout.ends_with(changed_table(["+cy", "and 2 more"]))
  })
}

test "a change from before the run brings no warning, even if the clock was set back"
    with scenarios {
  with_customers(() => {
    Kernel.change_times["ann"] = Clock.now() + each(0s, 1h)
    expect says(run_command("srv"), "Still promised 60 B")
  })
}

test "a place that can't be looked at makes the survey incomplete" with scenarios {
  with_customers(() => {
    put("cy/disk", 3, "#...", :unreachable)
    main_host().edit_disk(disk => disk.denied = ["srv/bob"])
    result = run_command("srv")
    expect result.exit_code == 3
    expect says(result, "Still promised ~40 B (estimate)")
    expect says(result, "bob access is denied") and says(result, "cy/disk Input/output error")
  })
}

test "a folder that's denied isn't passed off as one that has only changed" with scenarios {
  with_customers(() => {
    main_host().edit_disk(disk => disk.denied = ["srv/bob"])
    Kernel.files["bob"] = FakeFile { inode: 3, picture: "", quirk: :unopenable }
    Kernel.shuffle = Shuffle { while_mapping: "ann/disk", folders: ["bob"] }
    result = run_command("srv")
    expect result.exit_code == 3 and says(result, "bob access is denied")
  })
}

test "another disk is left out, and a subvolume of this one isn't" with scenarios {
  with_customers(() => {
    put("cy/disk", 3, "....")
    Kernel.files["cy"] = FakeFile { inode: 4, picture: "", quirk: :other_disk }
    put("di/disk", 1, ".", :subvolume)
    result = run_command("srv")
    expect says(result, "Still promised 70 B")
    expect result.stdout.ends_with("On other disks, and left out\n  NAME\n  cy\n")
  })
}
