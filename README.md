# unspent

Surveys a folder of customers' sparse files on Linux, without reading their data. It reports how much more disk they could claim without growing longer, the fewest customers who could fill the disk, and how much more can be sold under a margin. From run to run it tells which files are filling steadily from one end, filling at scattered places, or handing space back.

## Running it
`stet build`, which needs a C compiler, writes the program as tmp/main. Keep the folder main.foreign beside it. Each name directly inside the surveyed folder is one customer.

    mkdir -p tmp/customers/ann tmp/customers/bob
    truncate -s 2G tmp/customers/ann/disk.img tmp/customers/bob/disk.img
    tmp/main tmp/customers --history tmp/history
    dd if=/dev/zero of=tmp/customers/ann/disk.img bs=1M count=64 conv=notrunc
    tmp/main tmp/customers --history tmp/history --margin 5G

| Option | Meaning |
|-|-|
| `--margin 15%` or `--margin 50G` | What must still be free once every hole is filled. It's 10% of the disk by default, and units are powers of 1,024. |
| `--history DIR` | Compare with the maps in DIR, and update them. Without it, nothing is written. |
| `--top N` | List N rows in each table, in place of 10. |
| `--bytes` | Print exact sizes. |

A figure with `~` is an estimate, and the report says why. In the tables of changes, FILLED and FREED are since the last run, RUNS is how many runs in a row have found that pattern, and PER DAY is the net pace over those runs.

It exits with 0 if the margin is safe, 1 if the disk is oversold, 2 on an error, and 3 if the margin looks safe but some place couldn't be surveyed.

A million files took 6 seconds on ext4 with a warm cache, in 250 MB of memory, or 700 MB with a history.

## What's proved
These take Linux's answers as given.
- Each file's holes and data add up to its length.
- A map never has a hole at a byte that Linux reports as written or reserved.
- The total counts each inode once, and another name for one adds nothing.
- A file that couldn't be mapped is an estimate. So is one that shows no holes on a file system other than tmpfs or ZFS that has no FIEMAP. A file that's measured by its count of blocks, or a place that couldn't be surveyed, makes the survey an estimate.
- Given the total, what can be sold keeps the margin, and one more block wouldn't.
- Given a separate amount for each customer, those picked reach the free space, and no smaller group does.
- The history isn't saved until the report has been written out.

## What's only tested
- The calls to Linux: that written zeros are reported as data, that links aren't followed, and that no data is read. They're in src/kernel.c, which runs inside the program as a trusted library because a sandboxed one has no FIEMAP, so the proofs rely on it too.
- Finding the files, adding up each customer's amount, and the search for the fewest customers when they share files, which is compared with trying every group.
- Recognizing a file from an earlier run, and working out how it changed.
- The printed report, including where it marks estimates.
- That the history survives a crash, a failing disk and several runs at once.

Real files were tried on ext4 and tmpfs. The rules for ZFS, clones, subvolumes and file systems that hide holes were only tried on made-up answers.
