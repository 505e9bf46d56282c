# Reviews

## 2027-01-09, of 776d275
Three bugs were found. The first loses the history, and the other two are small. No wrong figure was found in the summary, the fewest customers or the forecast.

Below, srv/ann/disk starts as 1 GiB with no data. A quirk is one of test/odd_disk.c's, which is preloaded and named in `QUIRKS`.

### Bugs
**1. Another folder at the same path is given the history, and wipes it.** That's how the mount point would look on a day when the customers' disk isn't mounted, though no mount was tried. Each run is `srv --history h --margin 20M --warn 30`, with the quirk `100_mib_free`, and `--at` midnight in March 2027.
- Input: run on the 1st. Write 8 MiB and run on the 3rd, which gives `Margin lasts: 20 days` and exits with 4. Then `mv srv away; mkdir srv`, and run on the 4th. Then `rmdir srv; mv away srv`, and run on the 5th.
- Right: the run on the 4th is refused, and the one on the 5th still has its readings. NOTES.md says that a history which belongs to another folder is refused and left as it is, and README.md called it proved that one is never used.
- Seen: on the 4th it says `Can still sell 80.0 MiB` and `1 removed`, exits with 0, and saves an empty history. On the 5th it says `1 new` and `No forecast yet.`, and exits with 1 in place of 4. Every map and reading is lost.

**2. After one run that's dated ahead, PER DAY is missing and then far too high.**
- Input: on 9 January, run `srv --history h --at 2027-01-16T12:00:00Z`. Write the first MiB, and run by the clock. Then for each day from the 10th to the 18th, write the next MiB and run with `--at` noon.
- Right: about 1 MiB, since README.md says that PER DAY is the net pace over those runs. The forecast in the same reports says so.
- Seen: `-` through the 16th, then `9.0 MiB` on the 17th and `5.0 MiB` on the 18th, with no mark.

**3. `--without` counts on a clone's data if the file has no map.** This was only seen on made-up answers.
- Input: write 8 MiB, and run `srv --margin 20M --without ann` with the quirks `100_mib_free,clone,hides_holes`, or with `no_seek_data` in place of `hides_holes`. FIEMAP says that the blocks are shared.
- Right: `Data handed back: ~0 B` and `Could then sell: ~80.0 MiB`, as with `clone` alone. README.md and NOTES.md say that none of a clone's data is counted on, and rule 6 needs that.
- Seen: `~8.0 MiB` and `~88.0 MiB`, and the list of estimates doesn't mention the clone.

### For the owner to decide
These were all seen. They look deliberate, but could hurt.
- **A slip in `--at` silences `--warn`.** After eight daily runs with 8 MiB more each, the next run by the clock gives 12 days and exits with 4. If a run dated 2028 in place of 2027 comes first, it gives `over 10 years`, with no mark, and exits with 1. The readings don't come back. Should a time far ahead of the clock be saved?
- **So does replacing a file.** One that leaves the margin 10 days is copied and renamed over itself, as rsync does. It's then new and has no rate, and the exit code goes from 4 to 1.
- **One customer can make every run slow and large.** 100,000 files with no data, 4,000 folders down and so within the limit on paths, took 62 s and 3.3 GB, and made a history of 773 MB. In one shallow folder, that many took 0.9 s and 74 MB. A million would need about 30 GB at that rate.
- **A file that's open but has no name hides its holes.** With one of 1 TiB, the report offered 51.5 GiB, with no mark.
- **`--without` doesn't say why it counts nothing.** After `cp -al srv backup`, it gives an exact `0 B` handed back and `0 B` no longer promised, above a table in which ann/disk is promised 1016.0 MiB. This is NOTES.md's second open question.
- **Without FIEMAP, a clone passes for an ordinary file.** With the quirks `clone,no_fiemap`, its 8 MiB are handed back with no mark.
- **A folder whose name isn't UTF-8 can't be given as FOLDER.** One named `caf\xe9` is refused with `No such file or directory`, though it's there. A link to it works, and so do customers with such names.

### Also tried, with nothing wrong
- 2,800 runs on ext4 and tmpfs, against a separate model of the totals, `--without`, the count of the fewest, the forecast, the changes and the exit code. Between runs, files were written, reserved, punched, resized, renamed, linked and removed, and the time moved by 0 seconds to 7 days.
- Odd names for `--without`, customers and folders, odd margins, and times from the year 0 to 9999.
- A history that's cut short, reached through a link, inside the folder or used by six runs at once, and a report that can't be written.
- Files of 8 EiB, one under a lease, one with 300,000 runs of data, 200,000 customers, and 60,000 who share a file and are all given to `--without`. Each took under 2 seconds. 3,000 customers with overlapping files gave a range, as README.md says.

Not tried: real mounts, clones or ZFS, a user other than root, and moving or writing files during a run.

## 2027-01-09, of 65f8c76
A second look at the same code, where the review above didn't go. Three more bugs were found. Two give the wrong way of filling, and the third is slow on input that a customer would have to make on purpose. None gives a wrong amount or loses data. The three above weren't tried again.

Unless it says otherwise, each run is `srv --history h`, with `--at` midnight in March 2027, on ext4.

### Bugs
**1. After an idle run, a file that closes a hole loses its way of filling.**
- Input: srv/ann/disk is 8 MiB with no data. Run on the 1st. Write its last 6 MiB and run on the 2nd, which gives `filling steadily from the end`. Run on the 3rd with no change. Write the first 2 MiB, and run on the 4th.
- Right: `filling steadily from the end`, as it says if the run on the 3rd is left out. NOTES.md says that a file that closes a hole entirely keeps its last way of filling.
- Seen: `filling steadily from the start`.
- A scattered file is called steady in the same way. In one of 64 MiB, write a MiB at 10, 12 and 40 MiB, run twice, write the MiB at 11, and run again. It's `filling steadily from the start`, though it has no data in its first 10 MiB. With no idle run it stays scattered.

**2. A steady writer is called scattered if its earlier data has been handed back.** A spool that's trimmed as it's read would do this.
- Input: srv/ann/disk is 1 GiB, with data in its first 4 MiB. Run on the 1st. Write from 4 MiB to 12 MiB, punch out the first 4 MiB, and run on the 2nd.
- Right: `filling steadily from the start`. NOTES.md says that filling is steady if all the new data is in one unbroken run that carries on from earlier data. The program says so if just the last 4 KiB of the earlier data is left.
- Seen: `filling at scattered places`, with 8.0 MiB filled and 4.0 MiB freed.

**3. Removing deeply nested files makes the next run take minutes, if some places aren't surveyed.** This comes on top of the gap above about such files.
- Input: make 100,000 empty files in srv/ann, 4,000 folders down, and run on the 1st. Delete the files, make 20 links directly inside srv that lead elsewhere on the disk, and run on the 2nd.
- Right: seconds. With no links, that run takes 6 s and finds the same 100,000 removed.
- Seen: 188 s. With 20,000 files it was 37 s, against 3 s with one link or none.

### For the owner to decide
These were all seen. They look deliberate, but could hurt. In the first two, ann/disk and bob/disk are 1 GiB each, one of them gains 8 MiB from the 1st to the 3rd, and the runs have `--margin 20M --warn 30` and the quirk `100_mib_free`. The run on the 3rd gives 20 days and exits with 4.
- **A rename during a run loses a customer's readings, and silences `--warn`.** The growing customer's folder was renamed while the other was being mapped. That run gives `over 10 years (estimate)` and exits with 1. The next, on a quiet disk, calls the file new, gives `over 10 years` with no mark, and exits with 1. Should a file that's missed in such a run keep its history, as one that's out of sight does?
- **So is `--warn` silenced by a folder that can't be read.** After `chmod 0` on the growing customer's folder, a run without root's capabilities lists it and marks the forecast, but exits with 1. On a disk that's oversold on purpose, that's the code of any ordinary day, since 1 outranks 3.
- **Space that's reserved past a file's end is never shown.** After `fallocate -n` of 1 GiB beyond the end of a 1 MiB file, the free space falls, but the file is idle, the margin lasts `over 10 years`, and `--without` hands back `0 B`, all with no mark. So a customer can use up the disk and not be named.
- **A report that's left unread holds up every other run on that history.** With `--top 30000` piped to a reader that had stopped, as a pager does, a second run was still waiting when it was ended after 25 s. It does say on standard error that it's waiting for the lock.

### Also tried, with nothing wrong
- 12,000 runs on ext4 and tmpfs while files and folders were renamed, relinked and exchanged at random. Each total was right or marked, and none was too high.
- 4,400 runs while zeros were written plainly, with O_DIRECT and through mmap, and were synced and dropped from the cache. No written block was counted as a hole, and nothing was marked.
- 1,200 files that were filled from the start, from the end or by appending, in odd sizes, over 15 runs. The only wrong way of filling was at the last step of a file filled from its end, as in bug 1.
- 150 sets of up to 2,000 customers with nested templates and many ties. Each gave one number, which agreed with a separate model, and the group that was named added up.
- Files and folders that couldn't be read or entered, as root with no capabilities. Also a limit of 16 open files, a closed standard output, an escape sequence in the name of a file that couldn't be mapped, 300,000 folders, and the real mounts under /dev and /sys/fs/cgroup.
- A history that the program of a0ea3b2 saved, runs that were killed while saving, and ways to put the history among the customers through `..` and links.

Not tried: making mounts, real clones or ZFS, a user other than root, and a disk that's really full.
