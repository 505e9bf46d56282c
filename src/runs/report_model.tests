// Compares the report, and the answer to --without, with a plain model.
import random
import server/scenarios { CommandResult, read_file_bytes, run_command }
import ../fake_kernel { FakeKernel, Quirk }
import ../kernel { Kernel }
import ./machine { answer, on_empty_machine, put, says }
import ./modeling { Marks, Member }

with Kernel = FakeKernel {}

type Flaw = sound | hides_holes | unopenable
type Blocks = Int where 0 <= it <= 6

// Some holes, then some data, then some more holes. A member may have several names for it.
data ModelFile { before: Blocks, data: Blocks, after: Blocks, names: Holders, flaw: Flaw }

type Holders = List<Member> where 1 <= it.size <= 3
type ModelFiles = List<ModelFile> where it.size <= 6

fn promised_to(group: [Member], files: [ModelFile]) -> Int {
  files
    .filter(file => file.names.any(name => group.has(name)))
    .sum(file => 10 * (file.before + file.after))
}

fn is_in_doubt(group: [Member], files: [ModelFile]) -> Bool {
  files.any(file => file.flaw is not :sound and file.names.any(name => group.has(name)))
}

fn put_files(files: [ModelFile]) {
  for number, file in files {
    picture = ".".repeat(file.before) + "#".repeat(file.data) + ".".repeat(file.after)
    quirk: Quirk = match file.flaw {
      :sound => :no_quirk
      :hides_holes => :hides_holes
      :unopenable => :unopenable
    }

    for at, name in file.names { put("{name}/{number}-{at}", u64(number + 1), picture, quirk) }
  }
}

fn size_of_smallest_group(files: [ModelFile], free: Int) -> Int? {
  var groups: List<List<Member>> = [[]]
  for member in Member.all { groups.append(groups.map(group => group + [member])) }
  groups.filter(group => promised_to(group, files) >= free).map(group => group.size).min()
}

test "the report agrees with a plain model" (files: ModelFiles, seed: u32) with scenarios {
  var rng = random.new(seed)
  total = promised_to(Member.all, files)
  free = 1 + rng.below(total + total / 2 + 30)
  kept_free = rng.below(30)
  marks = Marks(is_in_doubt(Member.all, files))

  on_empty_machine(() => {
    put("zed/empty", 99, "")
    put_files(files)
    Kernel.available = free
    result = run_command("srv --bytes --margin {kept_free}B")
    expect says(result, "Still promised {marks.in_full(total)}")

    spare = free - kept_free - total
    if spare < 0 {
      expect result.exit_code == 1 and says(result, "Oversold by {marks.in_full(-spare)}")
    } else {
      expect result.exit_code == 0
      expect says(result, "Can still sell {marks.in_full(spare / 10 * 10)}")
    }

    named = Member.all.filter(member => {
      promised = Marks(is_in_doubt([member], files)).in_table(promised_to([member], files))
      says(result, "{promised} {member}")
    })

    if size_of_smallest_group(files, free) is some(size) {
      together = promised_to(named, files)
      expect named.size == size and together >= free
      expect says(
        result,
        "Fewest customers who could fill the disk: {size}, promised {marks.in_full(together)}",
      )
    } else {
      expect says(result, "All the customers together couldn't fill the disk{marks.note}.")
    }
  })
}

fn asking_about(leaving: Holders) -> Text { leaving.map(member => "--without {member}").join(" ") }

// Every member is a customer, even one who has none of the files.
fn with_members(files: [ModelFile], scene: fn()) {
  on_empty_machine(() => {
    for at, member in Member.all { put("{member}/empty", u64(90 + at), "") }
    put_files(files)
    scene()
  })
}

test "the answer agrees with a model that deletes them" (
  files: ModelFiles,
  leaving: Holders,
  free: u8,
  kept_free: u8,
) with scenarios {
  left = files.filter(file => file.names.any(name => not leaving.has(name)))
  freed = 10 * (files.sum(file => file.data) - left.sum(file => file.data))
  still_promised = promised_to(Member.all, left)
  spare = Int(free) + freed - kept_free - still_promised
  theirs = Marks(files.count(file => file.flaw != :sound) > left.count(file => file.flaw != :sound))
  anyones = Marks(is_in_doubt(Member.all, files))

  with_members(files, () => {
    Kernel.available = free
    expect answer(run_command("srv --bytes --margin {kept_free}B {asking_about(leaving)}")) == [
      "Without {Member.all.filter(member => leaving.has(member)).map(member => member.name).join(", ")}",
      "Data handed back: {theirs.in_full(freed)}",
      "No longer promised: {theirs.in_full(promised_to(Member.all, files) - still_promised)}",
      if spare < 0 {
        "Still oversold by: {anyones.in_full(-spare)}"
      } else {
        "Could then sell: {anyones.in_full(spare / 10 * 10)}"
      },
    ]
  })
}

test "asking changes nothing else in the report or the history" (
  first: ModelFiles,
  later: ModelFiles,
  leaving: Holders,
  free: u8,
) with scenarios {
  with_members([], () => {
    Kernel.available = free
    for day, files in [first, later] {
      put_files(files)
      options = "--margin 20B --warn 5 --at 2027-03-0{day + 1}T00:00:00Z"
      plain = run_command("srv --history plain {options}")
      asked = run_command("srv --history asked {options} {asking_about(leaving)}")
      lines = answer(asked)
      expect lines.size == 4
      expect plain
        == CommandResult { ..asked, stdout: asked.stdout.replace("\n{lines.join("\n")}\n", "") }

      saved = read_file_bytes("plain/maps") else panic("it was saved")
      expect read_file_bytes("asked/maps") == saved
    }
  })
}
