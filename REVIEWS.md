# Reviews

## 2027-01-09, of 776d275
Three bugs were found. The first loses the history, and the other two are small. No wrong figure was found in the summary, the fewest customers or the forecast.

Below, srv/ann/disk starts as 1 GiB with no data. A quirk is one of test/odd_disk.c's, which is preloaded and named in `QUIRKS`.

### Bugs
**1. Another folder at the same path is given the history, and wipes it.** That's how the mount point would look on a day when the customers' disk isn't mounted, though no mount was tried. Each run is `srv --history h --margin 20M --warn 30`, with the quirk `100_mib_free`, and `--at` midnight in March 2027.
- Input: run on the 1st. Write 8 MiB and run on the 3rd, which gives `Margin lasts: 20 days` and exits with 4. Then `mv srv away; mkdir srv`, and run on the 4th. Then `rmdir srv; mv away srv`, and run on the 5th.
- Right: the run on the 4th is refused, and the one on the 5th still has its readings. NOTES.md says that a history which belongs to another folder is refused and left as it is, and README.md called it proved that one is never used.
- Seen: on the 4th it says `Can still sell 80.0 MiB` and `1 removed`, exits with 0, and saves an empty history. On the 5th it says `1 new` and `No forecast yet.`, and exits with 1 in place of 4. Every map and reading is lost.

**2. After one run that's dated ahead, PER DAY is missing and then far too high.**
- Input: on 9 January, run `srv --history h --at 2027-01-16T12:00:00Z`. Write the first MiB, and run by the clock. Then for each day from the 10th to the 18th, write the next MiB and run with `--at` noon.
- Right: about 1 MiB, since README.md says that PER DAY is the net pace over those runs. The forecast in the same reports says so.
- Seen: `-` through the 16th, then `9.0 MiB` on the 17th and `5.0 MiB` on the 18th, with no mark.

**3. `--without` counts on a clone's data if the file has no map.** This was only seen on made-up answers.
- Input: write 8 MiB, and run `srv --margin 20M --without ann` with the quirks `100_mib_free,clone,hides_holes`, or with `no_seek_data` in place of `hides_holes`. FIEMAP says that the blocks are shared.
- Right: `Data handed back: ~0 B` and `Could then sell: ~80.0 MiB`, as with `clone` alone. README.md and NOTES.md say that none of a clone's data is counted on, and rule 6 needs that.
- Seen: `~8.0 MiB` and `~88.0 MiB`, and the list of estimates doesn't mention the clone.

### For the owner to decide
These were all seen. They look deliberate, but could hurt.
- **A slip in `--at` silences `--warn`.** After eight daily runs with 8 MiB more each, the next run by the clock gives 12 days and exits with 4. If a run dated 2028 in place of 2027 comes first, it gives `over 10 years`, with no mark, and exits with 1. The readings don't come back. Should a time far ahead of the clock be saved?
- **So does replacing a file.** One that leaves the margin 10 days is copied and renamed over itself, as rsync does. It's then new and has no rate, and the exit code goes from 4 to 1.
- **One customer can make every run slow and large.** 100,000 files with no data, 4,000 folders down and so within the limit on paths, took 62 s and 3.3 GB, and made a history of 773 MB. In one shallow folder, that many took 0.9 s and 74 MB. A million would need about 30 GB at that rate.
- **A file that's open but has no name hides its holes.** With one of 1 TiB, the report offered 51.5 GiB, with no mark.
- **`--without` doesn't say why it counts nothing.** After `cp -al srv backup`, it gives an exact `0 B` handed back and `0 B` no longer promised, above a table in which ann/disk is promised 1016.0 MiB. This is NOTES.md's second open question.
- **Without FIEMAP, a clone passes for an ordinary file.** With the quirks `clone,no_fiemap`, its 8 MiB are handed back with no mark.
- **A folder whose name isn't UTF-8 can't be given as FOLDER.** One named `caf\xe9` is refused with `No such file or directory`, though it's there. A link to it works, and so do customers with such names.

### Also tried, with nothing wrong
- 2,800 runs on ext4 and tmpfs, against a separate model of the totals, `--without`, the count of the fewest, the forecast, the changes and the exit code. Between runs, files were written, reserved, punched, resized, renamed, linked and removed, and the time moved by 0 seconds to 7 days.
- Odd names for `--without`, customers and folders, odd margins, and times from the year 0 to 9999.
- A history that's cut short, reached through a link, inside the folder or used by six runs at once, and a report that can't be written.
- Files of 8 EiB, one under a lease, one with 300,000 runs of data, 200,000 customers, and 60,000 who share a file and are all given to `--without`. Each took under 2 seconds. 3,000 customers with overlapping files gave a range, as README.md says.

Not tried: real mounts, clones or ZFS, a user other than root, and moving or writing files during a run.
