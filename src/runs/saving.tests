// The history on disk: which folder it belongs to, and what it survives.
import bytes
import random
import tasks
import server/scenarios {
  CommandResult, main_host, read_file_bytes, run_command, start_command, wait, write_file,
}
import ../fake_kernel { FakeFile, FakeKernel, Quirk, Takeover }
import ../history_file { SavedHistory }
import ../kernel { Birth, FileId, Inode, Kernel }
import ./machine { in_mebibytes, put, run_in_march, says, with_customers, with_history }

with Kernel = FakeKernel {}

test "a history that can't be used is refused, and left as it is" with scenarios {
  with_customers(() => {
    _ = run_command(with_history)
    saved = read_file_bytes("kept/maps") else panic("it was saved")
    write_file("other/disk", "")
    expect run_command("other --history kept").stderr.contains("another folder")
    expect run_command("srv --history srv/ann/kept").stderr.contains("among the customers")
    expect read_file_bytes("kept/maps") == saved

    write_file("kept/maps", saved[..saved.size - 1])
    result = run_command(with_history)
    expect result.exit_code == 2 and result.stderr.contains("damaged")
    expect read_file_bytes("kept/maps")?.size == saved.size - 1
  })
}

// One of a few folders, which may share an inode number or a time of birth, or have no such time.
fn any_folder(edit rng: random.Rng) -> FileId {
  born: Birth? = if rng.below(4) == 0 {
    none
  } else {
    Birth { seconds: rng.below(2), nanoseconds: u32(rng.below(2)) }
  }

  FileId { device: u64(1 + rng.below(9)), inode: Inode { number: u64(50 + rng.below(2)), born } }
}

test "a history is only used or replaced for its own folder, whatever is at the path" (seed: u32)
    with scenarios {
  var rng = random.new(seed), owner: Inode? = none
  with_customers(() => {
    for _ in 0..8 {
      // The folder that's there at the start, and then the one that's there at the end.
      folders = List.filled_by(1 + rng.below(2), _ => {
        drawn = any_folder(edit rng)
        if owner is some(inode) and rng.below(2) == 0 { FileId { ..drawn, inode } } else { drawn }
      })

      Kernel.top = folders[0]
      Kernel.takeover = folders.get(1).map(by => Takeover { files_mapped: rng.below(4), by })
      saved = read_file_bytes("kept/maps")
      wait(1h)
      result = run_command(with_history)

      rightful = owner else folders[0].inode
      if folders.all(folder => folder.inode == rightful) {
        expect result.exit_code == 0 and result.stdout.contains("2 idle") == (owner is not none)
        owner = rightful
      } else {
        expect result.exit_code == 2 and result.stdout == ""
        expect result.stderr.contains("another folder") and read_file_bytes("kept/maps") == saved
      }
    }
  })
}

test "an older version's history is judged by its path once, and then by its folder"
    with scenarios {
  with_customers(() => {
    _ = run_command(with_history)
    saved = read_file_bytes("kept/maps") else panic("it was saved")
    past =
      bytes.try_decode<SavedHistory>(saved["unspent history\n".size + 4..]) else panic("it's sound")
    write_file("kept/maps", bytes.encode(SavedHistory { ..past, inode: none }))

    Kernel.top.inode.number = 50
    expect run_command(with_history).stdout.contains("0 changed, 2 idle")
    Kernel.top.inode.number = 51
    expect run_command(with_history).stderr.contains("another folder")
  })
}

// Runs the scene after one survey has been saved, and one file has changed since.
fn with_a_change(scene: fn()) {
  with_customers(() => {
    _ = run_command(with_history)
    Kernel.files["ann/disk"] = FakeFile { inode: 1, picture: "###..." }
    scene()
  })
}

fn tells_of_the_change(result: CommandResult) -> Bool {
  says(result, "Files filling steadily from the start: 1")
}

test "of several runs at once, just one reports a change" with scenarios {
  with_a_change(() => {
    results = simulate(only: [], () => tasks.map_index(3, _ => run_command(with_history)))
    expect results.all(result => result.exit_code == 0)
    expect results.count(result => tells_of_the_change(result)) == 1
  })
}

test "whatever fails, the history survives and the change is reported" with scenarios {
  with_a_change(() => {
    troubled = simulate(() => run_command(with_history))
    next = run_command(with_history)
    expect next.exit_code == 0 and next.stdout.contains("0 new, 0 removed")
    expect tells_of_the_change(troubled) or tells_of_the_change(next)
  })
}

test "a change whose report was lost is reported again" with scenarios {
  with_a_change(() => {
    process = start_command(with_history)
    process.close_output()
    expect process.wait_for_exit(1m) == 2
    expect tells_of_the_change(run_command(with_history))
  })
}

test "a disk that's too full for the history still gets its report" with scenarios {
  with_a_change(() => {
    main_host().edit_disk(disk => disk.free_bytes = 0)
    result = run_command(with_history)
    expect result.exit_code == 2 and tells_of_the_change(result)
  })
}

test "the saved history stops growing after a week" with scenarios {
  in_mebibytes(() => {
    put("ann/disk", 1, "#.")
    sizes = List.filled_by(20, before => {
      _ = run_in_march(before + 1)
      read_file_bytes("kept/maps")?.size else panic("it was saved")
    })

    expect sizes[7..].all(size => size == sizes[7])
  })
}

test "a file's history outlasts a run in which Linux fails" with scenarios {
  (has_size, quirk, exit_code) =
    each((false, Quirk.no_quirk, 2), (true, Quirk.unreachable, 3), (true, Quirk.unopenable, 0))

  with_customers(() => {
    _ = run_command(with_history)
    Kernel.has_size = has_size
    put("ann/disk", 1, "##....", quirk)
    expect run_command(with_history).exit_code == exit_code

    Kernel.has_size = true
    put("ann/disk", 1, "##....")
    expect run_command(with_history).stdout.contains("0 changed, 2 idle, 0 new, 0 removed")
  })
}
