// Dating a run with --at, and time that goes back.
import server/scenarios { read_file_bytes, run_command }
import ../fake_kernel { FakeKernel, Shuffle }
import ../kernel { Kernel }
import ./machine {
  changed_table, filled, in_mebibytes, put, run_at, run_in_march, says, with_customers,
  with_history,
}

with Kernel = FakeKernel {}

test "a run can be dated in place of the clock" with scenarios {
  year = each("0000", "1969", "2027", "9999")
  with_customers(() => {
    _ = run_at("{year}-12-01T06:30:15Z")
    put("ann/disk", 1, "####..")
    result = run_at("{year}-12-05T06:30:15Z")
    expect result.stdout.contains("Files since {year}-12-01 06:30:15 UTC: 1 changed")
    expect says(result, "20 B 0 B 1 5 B 20 B ann/disk")
  })
}

test "a time before the last run is refused, unless it's the clock's" with scenarios {
  with_customers(() => {
    _ = run_at("2030-01-01T00:00:00Z")
    saved = read_file_bytes("kept/maps") else panic("it was saved")
    result = run_at("2029-12-31T23:59:59Z")
    expect result.exit_code == 2 and result.stdout == "" and result.stderr.contains("--at")
    expect read_file_bytes("kept/maps") == saved

    expect run_at("2030-01-01T00:00:00Z").exit_code == 0
    expect run_command(with_history).exit_code == 0
  })
}

test "a move is noticed however the run is dated, and an old one isn't" with scenarios {
  time = each("2020-01-01T00:00:00Z", "2030-01-01T00:00:00Z")
  with_customers(() => {
    Kernel.change_times["ann"] = Clock.now()
    Kernel.shuffle = Shuffle { while_mapping: "ann/disk", folders: ["bob"] }
    expect run_at(time).stdout.contains(changed_table(["bob"]))
  })
}

// A run is dated a week ahead. Then the first MiB is written, and there's a run by the clock, which
// says 09:00 on the 1st.
fn after_a_run_ahead(scene: fn()) {
  in_mebibytes(() => {
    put("ann/disk", 1, filled(0, 1024))
    _ = run_in_march(8, time: "09:00:00")
    put("ann/disk", 1, filled(1, 1024))
    expect says(run_command(with_history), "1.0 MiB 0 B 1 - 1023.0 MiB ann/disk")
    scene()
  })
}

test "a steady pace is right every day after a run that's dated ahead" with scenarios {
  after_a_run_ahead(() => {
    for day in 2..=10 {
      put("ann/disk", 1, filled(day, 1024))
      result = run_in_march(day, time: "09:00:00")
      expect says(result, "1.0 MiB 0 B {day - 1} 1.0 MiB {1024 - day}.0 MiB ann/disk")
    }
  })
}

test "runs and their pace count afresh from a run that went back in time" with scenarios {
  after_a_run_ahead(() => {
    put("ann/disk", 1, filled(3, 1024))
    expect says(run_in_march(2, time: "09:00:00"), "2.0 MiB 0 B 1 2.0 MiB 1021.0 MiB ann/disk")
    put("ann/disk", 1, filled(7, 1024))
    expect says(run_in_march(3, time: "09:00:00"), "4.0 MiB 0 B 2 3.0 MiB 1017.0 MiB ann/disk")
  })
}
