# unspent

unspent is a Linux command for a hosting reseller who gives customers large sparse files. It tells you how much more of the disk those files could take, who could fill it, and how much more you can safely sell. If you run it every day, it also tells you how long the disk will last. It never reads or changes your customers' data.

The report rests on three ideas.
- A **hole** is a part of a file that has never been written, or that has been handed back. It takes no disk space until it's filled, so a sparse file can be 100 GiB long and take almost none. Written zeros are data, and not holes.
- A file's **promise** is how much more space it would take if all its holes were filled. The customer can take that space at any time, without making the file any longer.
- The **margin** is the space that you want to be left free even if every promise is spent. It's 10% of the disk unless you choose another.

What you can still sell is the free space, less the promises and the margin. If that comes to less than nothing, the disk is **oversold**.

## A first run
You give unspent the folder that holds your customers. Each name directly inside it is one customer, whether it's a folder or a lone file.

Build it by running `stet build` at the top of this project, which needs a C compiler. That writes the program as tmp/main. If you move it, keep the folder main.foreign beside it.

These commands make two customers and survey them. Then Ann writes 256 MiB, and there's a second survey. `--history` names a folder where each run leaves a map of every file's holes for the next. `--at` dates the two runs a day apart, so that you needn't wait.

    mkdir -p tmp/customers/ann tmp/customers/bob
    truncate -s 100G tmp/customers/ann/disk.img
    truncate -s 20G tmp/customers/bob/disk.img
    tmp/main tmp/customers --history tmp/history --at 2027-03-01T00:00:00Z
    dd if=/dev/zero of=tmp/customers/ann/disk.img bs=1M count=256 conv=notrunc
    tmp/main tmp/customers --history tmp/history --at 2027-03-02T00:00:00Z

The first run has nothing to compare with, and says `No forecast yet.` The second printed this on a disk of 252 GiB.

    Files with holes     2 of 2
    Disk size         252.0 GiB
    Free now           77.5 GiB
    Still promised    119.8 GiB
    Margin             25.2 GiB
    Oversold by        67.5 GiB

    Margin lasts: 209 days, to 2027-09-27
    Disk lasts: 309 days, to 2028-01-05
    Files with no rate yet: 0

    Customers who are growing
          1 DAY  30 DAYS  PROMISED  CUSTOMER
      256.0 MiB  7.5 GiB  99.8 GiB  ann

    Fewest customers who could fill the disk: 1, promised 99.8 GiB
      PROMISED  CUSTOMER
      99.8 GiB  ann

    Files
      PROMISED     LENGTH       DATA     HOLES  FILE
      99.8 GiB  100.0 GiB  256.0 MiB  99.8 GiB  ann/disk.img
      20.0 GiB   20.0 GiB        0 B  20.0 GiB  bob/disk.img

    Files since 2027-03-01 00:00:00 UTC: 1 changed, 1 idle, 0 new, 0 removed

    Files filling steadily from the start: 1
         FILLED  FREED  RUNS    PER DAY  PROMISED  FILE
      256.0 MiB    0 B     1  256.0 MiB  99.8 GiB  ann/disk.img

Some of these figures depend on your disk: its size, the free space, the margin, the amount that's oversold or can be sold, the two lines on how long things last, and the fewest customers. On a disk with room for both files and the margin, the report says `Can still sell`, that things last `over 10 years`, and that all the customers together couldn't fill the disk. The other figures should be the same on ext4 or tmpfs. Remove tmp/customers and tmp/history when you're done, and before you try it again.

From the top, the report gives the totals, the forecast, the fewest customers who could fill the disk, the files with the largest promises, and what has changed since the last run. A changed file is filling steadily from one end, filling at scattered places or handing space back. FILLED and FREED are since the last run, RUNS is how many runs in a row have found that pattern, and PER DAY is the net pace over those runs.

A figure with `~` is an estimate, and the report says why. That happens, for instance, where a file's holes can't be detected.

## Running it every day
Leave out `--at`, and keep the history outside the customers' folder. This run keeps 50 GiB as the margin, and warns you if that will be gone within 30 days.

    tmp/main /srv/customers --history /var/lib/unspent --margin 50G --warn 30

| Exit code | Meaning |
|-|-|
| 0 | The margin is safe. |
| 1 | The disk is oversold. |
| 2 | There was an error. |
| 3 | The margin looks safe, but some place couldn't be surveyed. |
| 4 | The forecast falls short of `--warn`. This takes the place of 0, 1 or 3. |

| Option | Meaning |
|-|-|
| `--margin 15%` or `--margin 50G` | Keep this much free once every hole is filled. Units are powers of 1,024. |
| `--history DIR` | Compare with the maps in DIR, and update them. Without it, nothing is written or forecast. |
| `--warn DAYS` | Exit with 4 if the margin is already gone or lasts fewer days than this, from 1 to 3,650. It needs `--history`. |
| `--at 2027-03-01T00:00:00Z` | Date the run at this time in place of the clock's, to rehearse. It needs `--history`, and can't be before that history's last run. |
| `--without NAME` | Also say what could be sold without this customer. It may be given several times. |
| `--top N` | List N rows in each table, in place of 10. |
| `--bytes` | Print exact sizes. |

## How far you can trust it
The main rules are proved, which means that the compiler has checked them for every input. Given what Linux says of the files that were found, each file is promised space just once, the customers who are named could fill the disk, selling what's offered keeps the margin, and the forecast's days follow from the files' rates.

The work around that is only tested. That includes asking Linux about the files, finding them all, recognizing them from one run to the next, telling how they're filling, and printing the report. Real files were tried on ext4 and tmpfs, and other file systems only through made-up answers. The last three sections of this page say exactly what's proved and what's tested, and "Limits" says where the answers fall short.

## Without some customers
With `--without ann --without cat`, the summary is followed by what you'd get back if you deleted them.

    Without ann, cat
    Data handed back: 11.0 MiB
    No longer promised: 1.1 GiB
    Could then sell: 81.0 MiB

The last line is worked out as in the summary, and is `Still oversold by` if that's not enough. The rest of the report, the history and the exit code stay those of the disk as it is. A name has to be spelled exactly as it is directly inside the folder, and any other is refused with exit code 2.

**A file only counts if all its names would go.** One that a customer who stays has a hard link to, or that has a name outside the folder, hands nothing back and stays promised. So these figures can be less than a customer's PROMISED, and two customers can free more together than apart. A file that shares blocks with a clone, which is a copy that uses the same blocks on the disk, gives up its promise, but none of its data is counted on.

## The forecast
With `--history`, the report says how long the margin and the disk will last, and who is using them up.

The history keeps a reading of each file's data and length from the first run of each UTC day. A file's rate is the data that it has gained per day since its base, which is its latest reading that's at least 7 days old, or else its earliest. It has no rate until that's an hour old, and until some file has one, the report says `No forecast yet.`

Each file is taken to go on at its rate until it has had what it's promised, or without end if it's longer than at its base. One that hands space back takes nothing and gives nothing. A shared file counts for each holder in the table, and once in what lasts.

**Nothing else on the disk is forecast.** New files, files that this run didn't find, and whatever is outside the surveyed folder may all fill it sooner.

A run with `--at` is saved like any other, and a week of them replaces the real readings. So rehearse on a copy of the history.

## Fine points
**Files and figures.** Only regular files count, and free space is what users other than root may take. What can be sold is rounded down, and what's oversold is rounded up.

**Ways of filling.** Filling is steady if the new data carries straight on from an end of the file, or from data that the last run found, even if that's since been handed back. If trimming leaves a gap between that data and the new, the filling is called scattered. That happens when a spool is trimmed past where its data ended at the last run.

**Time that goes back.** A run that's dated before the last one shows `-` for every PER DAY, and the next counts afresh from it.

**The history's folder.** A history belongs to one folder. Any other, even at the same path, such as an empty mount point, is refused with exit code 2 and no report, and the history is left as it is. To start afresh, as after restoring the customers from a backup, move the history away.

**Changes during a run.** If names are added, removed or renamed during a run, a file may be missed. The report then lists the customers whose folders changed, with `.` for the surveyed folder itself, and marks their figures, the totals, the fewest customers and the count of changes as estimates. That alone doesn't change the exit code.

**Symbolic links.** Nothing is surveyed through a symbolic link. One that's directly inside the folder is judged by where it finally leads, and those deeper down are passed over.

| It leads to | The report |
|-|-|
| A folder or regular file on this disk, outside the surveyed folder, or somewhere that you may not look | lists it under "Not surveyed" |
| A folder or regular file on another disk | lists it under "On other disks, and left out" |
| The surveyed folder or a place inside it, nothing, a loop, or any other kind of thing | says nothing |

**Speed.** A million files took 5 seconds on ext4 with a warm cache, in 280 MB of memory. With a week's history they took 6 to 8 seconds and 1.2 GB, and the history was 225 MB.

## Limits
- A customer is a name directly inside the folder, whoever owns the files. A file that several have names for counts for each of them, but once for a group.
- The margin is space left free. If space is both filled and handed back during a run, what can be sold may be too high by the smaller of the two amounts, and the margin has to cover that.
- Blocks that a file shares with a clone or a snapshot aren't counted, though overwriting them takes more disk. The file is marked as an estimate.
- A clone is only known if FIEMAP reports the sharing. Where there's no FIEMAP, or it fails or doesn't say, or the file can't be opened, a clone passes for an ordinary file. `--without` then counts its data as handed back, maybe with no mark, though deleting it may free nothing.
- What's handed back is the files' data. Deleting them frees less if the disk compresses it or keeps it in a snapshot that FIEMAP doesn't show, as on ZFS, and nothing until the files are closed.
- A dataset or subvolume that Linux shows as another disk is listed and left out, with no mark on the totals, though it may draw on the same free space.
- A path of over 8,192 bytes is listed as not surveyed.
- Files that are thousands of folders down make runs slow and the history large. With 20,000 files 4,000 folders down, a run took 9 seconds and made a history of 154 MiB. The run after deleting them took 34 seconds, with 20 places not surveyed.
- `--warn` can fall silent when a growing file is replaced by a copy, is missed through a rename during a run, or is in a folder that can't be read. A mistyped year in `--at` can silence it too.
- Space that's reserved past a file's end lowers the free space, and is put down to nobody.
- A report that's left unread in a pipe holds up other runs on that history.
- A FOLDER whose name isn't UTF-8 is refused as missing, though a link to it works.
- A file that's open but has no name is outside the survey, so its holes are offered for sale with no mark.
- A move is noticed by the folders' times of change. A network disk that caches those, or dates them by another clock, may hide one.
- Folders at one path are told apart by inode number and time of birth. They can't be if both match, as with a snapshot or an image of the same disk. Where a file system records no time of birth, the number alone decides, and the tops of two disks often share one, as may a folder that's removed and made again. Where it gives a folder a new number at each mount, the same folder is refused.
- The folder is checked before and after the survey. If it's taken away and put back in between, its files may be reported as removed. A history that an older version saved is judged by its path alone, once, so have the disk mounted for that run.

## What's proved
These take Linux's answers as given, and don't rule out a crash. Each is about one step of a run, and covers just the files that were found. Reading the options, handing each step's answer to the next, printing it and exiting with the chosen code are only tested.

**A file**
- Its holes and data add up to its length.
- In a map, the holes are exactly the bytes that Linux reports as neither written nor reserved, and every one is counted.
- It's only left without a map if it couldn't be mapped, or shows no holes on a file system that may be hiding them. Then all that its blocks don't account for is counted as holes.
- It's promised its holes, and the rest of its last block if it ends in one. That comes from what Linux said of that file.
- It's known for a clone exactly if Linux says that it shares blocks.
- It's an estimate exactly if it has no map, shares blocks with a clone, has holes on ZFS, or has holes and more blocks than its data explains where there's no FIEMAP.

**The totals**
- The total counts each inode once, and another name for one adds nothing.
- The amount for a customer, or for any group, adds up from the files that were found under their names, with a shared file once.
- The totals are estimates exactly if a file is one, a place couldn't be surveyed, or a folder was noted as changed. So is a customer's amount, going by their own files and folders.
- A file's change or pace is an estimate exactly if the file was one in a run that went into it. The count of changes is one whenever a place couldn't be surveyed or a folder was noted as changed.
- Free space is asked for before and after the files are mapped, and the smaller answer is used.
- Given the total and the free space, what can be sold keeps the margin, and one more block wouldn't. The choice among exit codes 0, 1 and 3 follows from the same figures.
- A path that's over the limit on length isn't followed, and is noted as a place that wasn't surveyed.

**Files that may be missed,** at each step of the walk
- A file that the walk lists is counted, unless it's on another device, asking about it fails, or the survey becomes an estimate. A failure of the walk makes it one too.
- Each folder that's entered is watched. After the last file is mapped, the survey becomes an estimate unless Linux says that each is still the same folder, with the same time of change.
- A link that's directly inside the folder is noted as not surveyed if asking about it fails, or if Linux says that it leads to a file or folder on the same device that isn't in the surveyed one. No link is entered or mapped.

**The fewest customers,** whether or not they share files
- Those whom the search names could fill the disk, and it only names nobody if no group could.
- No group that could fill it is smaller than the search's lower bound. So the group is a smallest one unless the search ends with a range.

**Without some customers**
- What's handed back and no longer promised add up from just the files that would go, each once. A file would go if all its names were found, and all are theirs.
- A file adds no data if Linux says that it shares blocks with a clone, whether or not it has a map.
- If all the data that's counted is freed and what's offered is sold, the margin is kept even when every file that's left fills its holes. One more block wouldn't keep it, and what's still oversold is the least that would have to be taken back.
- What's handed back and no longer promised are estimates exactly if a file that would go is one, or if a place of theirs, or the surveyed folder itself, couldn't be surveyed or was noted as changed.
- Their names are checked before a report is printed or the history is opened. Which names pass is only tested, and so is that asking leaves the exit code alone.

**The forecast**
- A file's base is the latest of its kept readings that's 7 days old, or else the earliest. A run that finds the file keeps those from the base until that run, one for each UTC day and at most nine.
- Given each file's base, the margin and the disk last the days that are forecast, and not a whole day more. The same goes for "already gone" and "over 10 years", and there's a forecast exactly if some file has a rate.
- A file counts once, and takes no more than it's promised unless it has grown longer. So on a disk that isn't oversold, where no file has grown longer, the margin is never forecast to go.
- What a customer takes in 1 day and in 30 adds up from the files that they have names for.
- What lasts is an estimate exactly if the survey is one, or the base of a file that has a rate.
- Given the forecast, the choice of exit code 4 follows from it and `--warn`.

**Files on disk**
- Apart from keeping the history, the Stet code only lists folders and calls src/kernel.c.
- The history's folder is only created after it's been found to be outside the surveyed one.
- A history is only loaded if it has the surveyed folder's path, and either its inode number and time of birth or, being older, no record of them. It's always saved with the folder's.
- A run with a history prints no report and saves nothing unless the folder has the same inode number and time of birth after the survey as before it.
- The history isn't saved until the report has been written out.

## What's checked as it runs
The history counts as damaged if its checksum is wrong, or if a saved map's runs overlap or pass the end of its file. The program also panics, and doesn't print a wrong figure, if a sum overflows or the search's bounds contradict each other.

## What's only tested
The tests cover these things, and no proof does.
- The calls to Linux: that written zeros are reported as data, that root's reserve isn't free space, that nothing is surveyed through a link, where a link leads, how many names a file has, and that no data is read. They're in src/kernel.c, which runs inside the program as a trusted library because a sandboxed one has no FIEMAP, so the proofs rely on it too.
- That the walk finds every file that stays where it is and whose path has up to 8,192 bytes, and credits each of its names to the right customer. Also that it leaves out other disks, and notes each place that it couldn't survey.
- That those steps add up to a moved file being counted once or warned of, that just the right customers are listed, and that a quiet folder brings no warning. Real files are moved at drawn moments of a run, and without a pause.
- That the other links are listed under other disks or passed over, as they should be. Drawn links are compared with a model.
- That the search settles on one number, and not a range, when the sets of customers who share files are nested or apart, as with templates. Where they overlap, a few hundred customers can be enough for a range. It's compared with trying every group.
- Recognizing a file from an earlier run, and working out how much it changed and in which way. The way of filling is compared with a model of a steady writer, and RUNS and PER DAY with a model of runs that go forward and back in time. Drawn runs show that finding a file unchanged doesn't affect its later way of filling.
- That each file gets its own readings, through a rename, while it's out of sight or from an older history, and that a reading is of what the run found. The forecast's dates, and its table's order and marks. Runs at drawn times are compared with a model that keeps every reading.
- That `--without` changes nothing else in the report, the exit code or the history: drawn runs are compared with the same runs without it. Which names it accepts, and its four lines' order, marks and rounding. Its figures are compared with a model, and with deleting real files.
- What `--at` accepts and refuses, and that moves are still noticed under it.
- The printed report: that it shows the proved figures, marks the estimates, gives the range, and rounds what can be sold down and what's oversold up. Its totals and its fewest customers are compared with a plain model.
- Finding the surveyed folder's path, inode number and time of birth. That any other folder is refused and leaves the history as it was, and that the right one is accepted. Drawn folders are put at the path, before a run and during it.
- That a history is read back as it was saved, and that an older version's still opens.
- That the history survives a crash, a failing disk and several runs at once, and that damage to it is noticed.

Real files were tried on ext4 and tmpfs. ZFS, clones, subvolumes, denied names, coarse clocks and file systems that hide holes were only tried on made-up answers, which test/odd_disk.c also gives to the C code.
