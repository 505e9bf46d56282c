# Notes

## Open questions about the spec
- **Must a customer be unable to hide a file?** Taken not to, and today they can. A file that's moved during a run, or whose folder is, can be missed, and one that's open but has no name always is. The report then has no mark, and offers that file's holes for sale. A customer who renames a file over and over hides it from most runs. Marking the survey as incomplete whenever a folder changes during it would expose the moves, but a busy disk would then nearly always exit with 3.
- **Who is a customer?** Taken to be each name directly inside the surveyed folder, whether a folder or a lone file. File owners aren't used, since disk images often all belong to one system user. A symbolic link there is left out with no mention, even if it leads to a customer's folder on the same disk. It could be listed, or followed.
- **Is a customer's own ZFS dataset, or separately mounted Btrfs subvolume, on the same disk?** Taken not to be, since Linux gives it another device and another mount. It's listed and left out, with no mark on the totals, though it may draw on the same free space.
- **What is the margin?** Taken to be space that must still be free after every promise is spent, and not a ratio by which to oversell.
- **Whose is a file that two customers both have a name for?** Either could fill it, so it counts for each of them, but only once for any group and for the total.
- **Are blocks shared with a clone or a snapshot a promise?** Overwriting them takes more disk, but they aren't holes. They aren't counted, and the file is marked as an estimate.
- **Does the survey have to be exact on a busy disk?** Taken not to, since that needs a snapshot. Space that's only filled, or only handed back, during a run errs on the safe side. If both happen in one run, what can be sold may be too high by as much as the smaller of the two, and the margin has to cover that.
- **How deep may a customer's folders go?** A path of more than 8,192 bytes, twice what Linux opens in one call, is listed as not surveyed, and the report is then an estimate. With no limit, one customer could use up the survey's time and memory. Lifting it would need a walk that keeps no whole paths.

## Rules that must always hold
1. A file with several names is promised space only once.
2. Written zeros are never counted as holes.
3. Each file's holes and data add up to its length.
4. Where holes can't be detected, the figure is marked as an estimate, and so is every figure made from it.
5. The customers who are named could fill the disk, and no smaller group could, unless the report gives a range.
6. Selling what the report says can be sold never eats into the margin, even if every hole is filled. The open questions on hidden files and busy disks say where that falls short.
7. A survey never reads or changes a customer's data.

## Other rules
- Free space is what users other than root may take. It's read before and after the walk, and the smaller figure is used. The blocks that a file system would need for its own bookkeeping aren't counted as promised, so the margin has to cover them. On ext4 they can add 2% to a file that's filled a block at a time.
- A hole at the end of a file is promised its whole last block. What can be sold is rounded down, and what's oversold up.
- A margin needs a % or a unit, unless it's 0.
- Space that's reserved but unwritten counts as data, since it's spent already. Where it can't be located, as on tmpfs, it counts as holes and the file is an estimate.
- On ZFS, every file that isn't empty is an estimate. ZFS may store written zeros as holes, and may show no holes in a file that has unsynced writes.
- Without a map, all that a file's blocks don't account for is estimated to be holes. That includes what compression has saved.
- A file that can't be opened is estimated from its count of blocks.
- Only regular files count. No symbolic link below the folder is followed, and another disk that's mounted there is listed and left out.
- If customers share files in so many ways that the search for the fewest gives up, the report gives a range and names the smallest group that it found.
- Filling is steady if all the new data is in one unbroken run that carries on from an end of the file or from earlier data, even if it passes over older data. Other filling is scattered. The end is where the file ended at the last run, so appending is filling from the start, and a write that leaps past the end is scattered. A file that closes a hole entirely keeps its last way of filling, or else counts as steady.
- The count of changed and idle files is marked as an estimate if any file was compared by an estimate, in this run or the last, or if a place couldn't be surveyed.
- Changes are counted in bytes and not blocks. So a file whose data ends partway through a block, and that's only made longer, is said to have filled the rest of that block.
- A file is handing space back if it freed more than it filled, whether by punching holes or by being cut short.
- A renamed file keeps its history, if its file system records times of birth and the last run found no copy of it in a snapshot. A new file under an old name is new, and so is a file's copy in a snapshot.
- A file in a place that couldn't be surveyed isn't reported as removed, and keeps its last map.
- A history is refused, and left as it is, if it's damaged, belongs to another folder or is inside the surveyed one. One that an older version saved has no checksum, and gains it at the next run, after which that version can't read it.
