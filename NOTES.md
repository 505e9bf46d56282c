# Notes

## Open questions about the spec
- **Does rule 15 cover a run that has no map of the file?** Taken not to. Such a run can only tell that the count of blocks is the same, and what's filled next is "at unknown places", as always next to a run with no map. The file still keeps its last known way of filling for when it closes a hole.

## Rules that must always hold
1. A file with several names is promised space only once.
2. Written zeros are never counted as holes.
3. Each file's holes and data add up to its length.
4. Where holes can't be detected, the figure is marked as an estimate, and so is every figure made from it.
5. The customers who are named could fill the disk, and no smaller group could, unless the report gives a range.
6. Selling what the report says can be sold never eats into the margin, even if every hole is filled. Nor does selling what it says could be sold without some customers, once they're deleted. The limits in README.md say where that falls short.
7. A survey never reads or changes a customer's data.
8. If a file has a name inside the surveyed folder, on its disk, all through a run, then it's counted, or the totals are marked as estimates.
9. A customer who is a link to elsewhere on this disk is never left out in silence.
10. At the files' rates, the margin and the disk last the days that are forecast, and not a whole day more.
11. A file counts once in the forecast, and takes no more than it's promised unless it has grown longer.
12. Asking `--without` changes nothing else in the report, and nothing in what the history keeps.
13. A history is only used or replaced for the folder that it was saved for. The limits in README.md say where folders can't be told apart.
14. No data that Linux says is shared with a clone counts as handed back.
15. A run that finds a file unchanged never affects which way it's later said to be filling.

## Other rules
- A customer is a name directly inside the folder, whether a folder or a lone file. File owners aren't used.
- The margin is space that's left free after every promise is spent, and not a ratio by which to oversell. It also covers space that's both filled and handed back during a run.
- A shared file counts for each holder, but once for a group and for the total.
- Blocks shared with a clone or a snapshot aren't counted, and make the file an estimate.
- A dataset or subvolume that Linux shows as another disk is listed and left out.
- A path of over 8,192 bytes is listed as not surveyed.
- A file that's open but has no name is outside the survey.
- The customers whose folders changed during a run are listed once each, in byte order, with the surveyed folder as `.`. Their figures, the totals, the fewest customers and the count of changes are estimates, but a file that was mapped stays exact. A customer whose own folder is renamed may be listed beside `.`, under either name.
- A change to a folder's own mode, owner or times counts as such a change, since Linux dates it like a change to the folder's names.
- Writing to a file, resizing it or punching holes in it isn't such a change, and nor is anything that was finished before the run. To tell that, a run first waits a few milliseconds for Linux's clock to tick. On a disk that only keeps whole seconds, it waits out the second if a folder has changed in it.
- A changed folder doesn't affect the exit code, even if the walk had to give up on it. A file that's missed because it moved is reported as removed, and is new when it's next found. One in a folder that the walk gave up on keeps its last map.
- A link that Linux won't follow because it's a chain of over 40 counts as a loop. One that can't be followed for any reason but a loop or a missing name is listed as not surveyed.
- A link to another disk that's mounted inside the surveyed folder is listed under the other disks.
- Free space is what users other than root may take. It's read before and after the walk, and the smaller figure is used. The blocks that a file system would need for its own bookkeeping aren't counted as promised, so the margin has to cover them. On ext4 they can add 2% to a file that's filled a block at a time.
- A hole at the end of a file is promised its whole last block. What can be sold is rounded down, and what's oversold up.
- A margin needs a % or a unit, unless it's 0.
- Space that's reserved but unwritten counts as data, since it's spent already. Where it can't be located, as on tmpfs, it counts as holes and the file is an estimate.
- On ZFS, every file that isn't empty is an estimate. ZFS may store written zeros as holes, and may show no holes in a file that has unsynced writes.
- Without a map, all that a file's blocks don't account for is estimated to be holes. That includes what compression has saved.
- A file that can't be opened is estimated from its count of blocks.
- Only regular files count. Nothing is surveyed through a symbolic link below the folder, and another disk that's mounted there is listed and left out.
- If customers share files in so many ways that the search for the fewest gives up, the report gives a range and names the smallest group that it found.
- Filling is steady if all the new data is in one unbroken run that carries on from an end of the file or from earlier data, even if it passes over older data. Both mean what the last run found, even if it's since been handed back. Other filling is scattered. The end is where the file ended at the last run, even if that run only found it resized, so appending is filling from the start, and a write that leaps past the end is scattered. A file that closes a hole entirely keeps its last way of filling, however many runs have since found it idle, handing space back or filling at unknown places, or else counts as steady. An older version's history only has that way if its last run found the file filling.
- The count of changed and idle files is marked as an estimate if any file was compared by an estimate, in this run or the last, if a place couldn't be surveyed, or if a folder changed during the run.
- Changes are counted in bytes and not blocks. So a file whose data ends partway through a block, and that's only made longer, is said to have filled the rest of that block.
- A file is handing space back if it freed more than it filled, whether by punching holes or by being cut short.
- A renamed file keeps its history, if its file system records times of birth and the last run found no copy of it in a snapshot. A new file under an old name is new, and so is a file's copy in a snapshot.
- A file in a place that couldn't be surveyed isn't reported as removed, and keeps its last map.
- A history is refused, and left as it is, if it's damaged, belongs to another folder or is inside the surveyed one. One that an older version saved has no checksum, and gains it at the next run, after which that version can't read it.
- A history's folder is known by its path, its inode number and its time of birth, and not by its device number or what's in it. It's checked before the survey and after it, so a run is refused if another folder takes the path meanwhile, even a first run. A history that an older version saved is judged by its path alone until it's next saved, after which that version calls it damaged.
- Readings follow a file as its map does. Those dated after the present run are dropped, even while the file is out of sight, and so are those before its base, so the history doesn't grow with the number of runs. Each map in an older version's history is a reading, and that version calls the history damaged once this one has saved it.
- A rate is rounded up to a whole byte a day, and is never below 0.
- The margin lasts the most whole days that leave at least the margin free, and the disk the most that leave anything. Each is "already gone" if even 0 days fails, and "over 10 years" past 3,650.
- What lasts is an estimate if the survey is one, or the base of any file that has a rate, even a rate of 0. Such a base also marks what the file's holders take, but not what they're promised. A base that's under an hour old marks nothing, since no figure is made from it.
- The customers who are growing are those whose files take anything, most in 30 days first, with ties in byte order. Their PROMISED is for all their files, growing or not.
- With no forecast, `--warn` changes nothing, even if the margin is gone. An error outranks it and exits with 2, as when the disk is too full to save the history.
- `--at` dates the run for the whole history, PER DAY included, but moves are still noticed by the real clock. A time before the history's last run is refused, and the same time isn't. A run by the clock is never refused for its time.
- A run that's dated before the last one shows `-` for every PER DAY, though its own RUNS carries on. The run after it counts afresh from there, with RUNS 1. A file that it couldn't see, and whose map is dated after it, shows `-` when it's next found, and counts afresh from then.
- A run with `--at` is saved like any other. So one that's dated a week ahead lets go of the readings before its base, and they don't come back when the clock is used again.
- `--without` takes any name that's directly inside the folder when the run starts, even a link, a pipe or another disk, which hand back nothing. The others are all given in one refusal, in byte order, before the history is opened or created.
- `--without` doesn't count a file until all its holders are named. One that also has a name outside the surveyed folder stays, with its promise.
- A file that shares blocks with a clone hands back none of its data, with or without a map. Its promise still goes, and the figures are estimates.
- What's handed back and no longer promised are estimates if a file that would go is one, if a place of those customers' wasn't surveyed or changed during the run, or if the surveyed folder itself did. What could then be sold is one whenever the survey is.
- In the line that names those customers, a control character or a byte that isn't UTF-8 is shown as U+FFFD.
