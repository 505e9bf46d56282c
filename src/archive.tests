import codec
import crc
import system { FakeDisk }
import ./fake_kernel { FakeKernel }
import ./history_file { SavedFile, SavedRecord }
import ./kernel { Birth, Inode }
import ./pictures { map_of }
import ./readings { Reading, Readings }
import ./trend { Trend }

with Fs, Disk, FileInfo, FileControl = FakeDisk.new(), Kernel = FakeKernel {}

fn open_archive() -> Archive {
  io.make_folders("srv")
  Archive.open("kept", "srv")
}

// The oldest histories have neither readings nor the folder's inode.
fn sample(kept: Archive, is_old: Bool = false) -> SavedHistory {
  seen = Moment.from_seconds(1_800_000_000)
  reading = Reading { taken: seen, data: 30, length: 60, is_estimate: false }
  record = SavedRecord {
    inode: Inode { number: 7, born: Birth { seconds: 1, nanoseconds: 2 } },
    file: SavedFile {
      names: ["ann/disk"],
      measure: :mapped(map_of("##..#.", 10), none),
      promised: 30,
    },
    seen,
    trend: Trend { pattern: :from_start, runs: 2, since: seen, growth: 20, is_estimate: false },
    readings: if is_old { none } else { Readings(reading) },
  }

  inode: Inode? = if is_old { none } else { kept.inode }
  SavedHistory { folder: kept.surveyed, inode, last_run: seen, records: [record] }
}

test "a history with one wrong bit in a map is refused" {
  kept = open_archive()
  kept.save(sample(kept))
  var saved = io.read("kept/maps")
  saved[saved.find_last(50) else panic("a run of data ends at 50")] = 51
  io.save("kept/maps", saved)
  expect kept.load() fails Refusal.damaged
}

test "whatever is damaged, the history is refused and never misread" {
  kept = open_archive()
  kept.save(sample(kept))
  expect kept.load() == sample(kept)

  saved = io.read("kept/maps")
  for at in 0..saved.size {
    var versions: List<List<u8>> = [
      saved[..at],
      concat([saved[..at], saved[at + 1..]]),
      concat([saved[..at], List.filled(saved.size - at, u8(0))]),
      concat([saved, saved[at..]]),
    ]

    for bit in 0..8 {
      versions.push(concat([saved[..at], [saved[at] ^ (1 << bit)], saved[at + 1..]]))
    }

    for damaged in versions {
      if damaged == saved { continue }
      Fs.files["kept/maps"] = damaged
      expect kept.load() fails Refusal.damaged
    }
  }
}

test "a history that was saved with no readings is still read, with or without a checksum" {
  hex = "83b36cb692d1d7492f686572652f737276a10405072f96409aa9fd827906766b826b695cab0201071e00"
    + "80982817650685ab1c05411486ca9a09f71e0080982817650614c0d3e600028360246a9776d7c26c5d82"
    + "d73ac5b5a202241ff461140018321828183ce06148616e6e2f6469736b181e1e00809828176506"
  kept = open_archive()
  contents = codec.from_hex(hex) else panic("it's hex")
  checksum = crc.crc32(0, contents).be_bytes()
  io.save("kept/maps", each(contents, concat(["unspent history\n", checksum, contents])))
  expect kept.load() == sample(kept, is_old: true)
}
