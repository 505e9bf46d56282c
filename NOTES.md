# Notes

## Rules that must always hold
1. A file with several names is promised space only once.
2. Written zeros are never counted as holes.
3. Each file's holes and data add up to its length.
4. Where holes can't be detected, the figure is marked as an estimate, and so is every figure made from it.
5. The customers who are named could fill the disk, and no smaller group could, unless the report gives a range.
6. Selling what the report says can be sold never eats into the margin, even if every hole is filled. Nor does selling what it says could be sold without some customers, once they're deleted. The limits in README.md say where that falls short.
7. A survey never reads or changes a customer's data.
8. If a file has a name inside the surveyed folder, on its disk, all through a run, then it's counted, or the totals are marked as estimates.
9. A customer who is a link to elsewhere on this disk is never left out in silence.
10. At the files' rates, the margin and the disk last the days that are forecast, and not a whole day more.
11. A file counts once in the forecast, and takes no more than it's promised unless it has grown longer.
12. Asking `--without` changes nothing else in the report, and nothing in what the history keeps.
13. A history is only used or replaced for the folder that it was saved for. The limits in README.md say where folders can't be told apart.
14. No data that Linux says is shared with a clone counts as handed back.
15. A run that finds a file unchanged never affects which way it's later said to be filling. A run that has no map of the file doesn't find it unchanged, since it can only tell that the count of blocks is the same.

## Other rules
These are the ones that neither SPEC.md nor README.md gives.

**Files and free space**
- Another disk that's mounted inside the folder is listed and left out, and so is a link to it.
- A link that Linux won't follow because it's a chain of over 40 counts as a loop. One that can't be followed for any reason but a loop or a missing name is listed as not surveyed.
- Space that's reserved but unwritten counts as data, since it's spent already. Where it can't be located, as on tmpfs, it counts as holes and the file is an estimate.
- On ZFS, every file that isn't empty is an estimate. ZFS may store written zeros as holes, and may show no holes in a file that has unsynced writes.
- A file that can't be opened has no map. What compression has saved in a file with no map is estimated to be holes.
- The blocks that a file system would need for its own bookkeeping aren't counted as promised, so the margin has to cover them. On ext4 they can add 2% to a file that's filled a block at a time.
- A margin needs a % or a unit, unless it's 0.
- When the search for the fewest customers gives a range, the report names the smallest group that it found.

**Folders that change during a run**
- A change to a folder's own mode, owner or times counts, since Linux dates it like a change to the folder's names. Writing to a file, resizing it or punching holes in it doesn't, and nor does anything that was finished before the run. To tell that, a run first waits a few milliseconds for Linux's clock to tick. On a disk that only keeps whole seconds, it waits out the second if a folder has changed in it.
- Each customer is listed once, in byte order. One whose own folder is renamed may be listed beside `.`, under either name. A file that was mapped stays exact.
- A folder that the walk gives up on because it changed is treated as changed, and not as a place that wasn't surveyed, so it doesn't affect the exit code.

**Changes between runs**
- A renamed file keeps its history, if its file system records times of birth and the last run found no copy of it in a snapshot. A new file under an old name is new, and so is a file's copy in a snapshot.
- A file is out of sight if it's in a place that couldn't be surveyed, or in a folder that the walk gave up on. It isn't reported as removed, and keeps its last map. A file that's only missed because it moved is reported as removed, and is new when it's next found.
- A file is handing space back if it freed more than it filled, whether by punching holes or by being cut short.
- Steady filling has all its new data in one unbroken run, which may pass over older data. The file's end is where it ended at the last run, even if that run only found it resized, so appending is filling from the start, and a write that leaps past the end is scattered. Filling is "at unknown places" if this run or the last has no map of the file.
- A file that closes a hole entirely keeps its last way of filling, however many runs have since found it idle, handing space back or filling at unknown places. If it has none, it counts as steady.
- Changes are counted in bytes and not blocks. So a file whose data ends partway through a block, and that's only made longer, is said to have filled the rest of that block.
- The count of changed and idle files is an estimate if any file was compared by an estimate, in this run or the last.

**Time**
- `--at` dates the run for the whole history, PER DAY included, and may be the same as the last run's time. Moves are still noticed by the real clock. A run by the clock is never refused for its time.
- In a run that's dated before the last one, RUNS carries on, and the next run starts again at 1. A file that it couldn't see, and whose map is dated after it, shows `-` for PER DAY when it's next found, and counts afresh from then.
- Readings follow a file as its map does. Those dated after the present run are dropped, even while the file is out of sight. Those before its base are dropped too, so the ones that a run dated ahead lets go of don't come back when the clock is used again.

**The forecast**
- A rate is rounded up to a whole byte a day, and is never below 0.
- The margin lasts the most whole days that leave at least the margin free, and the disk the most that leave anything. Each is "already gone" if even 0 days fails, and "over 10 years" past 3,650.
- A base that's an estimate marks the forecast even at a rate of 0. It also marks what the file's holders take, but not what they're promised. A base that's under an hour old marks nothing.
- The customers who are growing are those whose files take anything, most in 30 days first, with ties in byte order. Their PROMISED is for all their files, growing or not.
- With no forecast, `--warn` changes nothing, even if the margin is gone. An error outranks it and exits with 2, as when the disk is too full to save the history.

**The history on disk**
- A history is refused, and left as it is, if it's damaged or is inside the surveyed folder.
- Its folder isn't known by its device number or by what's in it. Even a first run is refused if another folder takes the path during the survey.
- An older version's history may lack a checksum, its folder's inode, readings or a file's way of filling. Each of its maps then counts as a reading, and a file only has a way of filling if its last run found it filling. Once this version has saved such a history, that one calls it damaged.

**`--without`**
- It takes any name that's directly inside the folder when the run starts, even a link, a pipe or another disk, which hand back nothing. Names that aren't there are all given in one refusal, in byte order.
- What could then be sold is an estimate whenever the survey is.
- In the line that names the customers, a control character or a byte that isn't UTF-8 is shown as U+FFFD.
