// The simulated machine that the tests in this folder run the real main on. Its customers are in
// the folder srv, and its history is in kept.
import server/scenarios { CommandResult, run_command, write_file }
import ../fake_kernel { FakeFile, FakeKernel, Quirk }
import ../kernel { Kernel }
import ../main

with Kernel = FakeKernel {}

pub fn on_empty_machine(scene: fn()) { scenarios.run(main.main, autostart: false, scene) }

// Makes a file, or changes it. The picture has # for a block of data and a dot for a block of hole.
pub fn put(name: Str, inode: u64, picture: Str, quirk: Quirk = :no_quirk) {
  write_file("srv/{name}", "")
  Kernel.files[name] = FakeFile { inode, picture, quirk }
}

// The picture of a file whose first blocks are data.
pub fn filled(data: Int, length: Int) -> Text { "#".repeat(data) + ".".repeat(length - data) }

pub fn with_customers(scene: fn()) {
  on_empty_machine(() => {
    put("ann/disk", 1, "##....")
    put("bob/disk", 2, ".#.")
    scene()
  })
}

// Runs the scene on a disk whose blocks are a mebibyte each, with 100 of them free.
pub fn in_mebibytes(scene: fn()) {
  on_empty_machine(() => {
    Kernel.block = 1 << 20
    Kernel.available = 100 << 20
    scene()
  })
}

pub const with_history = "srv --history kept"

pub fn run_at(time: Str, options: Str = "") -> CommandResult {
  run_command("{with_history} --at {time} {options}")
}

pub fn run_in_march(
  day: Int,
  options: Str = "--margin 20M",
  time: Str = "00:00:00",
) -> CommandResult {
  run_at("2027-03-{day.zero_pad(2)}T{time}Z", options)
}

// Whether it printed this line, however the columns were padded.
pub fn says(result: CommandResult, line: Str) -> Bool {
  result.stdout.lines().any(printed => printed.words().list().join(" ") == line)
}

// The table of changed customers, with these rows.
pub fn changed_table(rows: [Str]) -> Text {
  "\nChanged during the survey, so a file may have been missed\n  CUSTOMER\n  {rows.join("\n  ")}\n"
}

pub fn forecasts(result: CommandResult, margin: Str, disk: Str, without_rate: Int = 0) -> Bool {
  result.stdout.contains(
    "\n\nMargin lasts: {margin}\nDisk lasts: {disk}\nFiles with no rate yet: {without_rate}\n\n"
  )
}

// The rows of the table of customers who are growing, without their padding.
pub fn growing(result: CommandResult) -> List<Text> {
  below = result.stdout.cut_text("\nCustomers who are growing\n").1 else return []
  below.cut_text("\n\n").0.lines()[1..].map(row => row.words().list().join(" "))
}

// The answer to --without, which is the lines that come straight after the summary.
pub fn answer(result: CommandResult) -> List<Text> {
  (result.stdout.split_text("\n\n").get(1) else "").lines().map(line => "{line}")
}
