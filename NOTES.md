# Notes

## Open questions about the spec
- **Who is a customer?** Taken to be each name directly inside the surveyed folder, whether a folder or a lone file. File owners aren't used, since disk images often all belong to one system user.
- **What is the margin?** Taken to be space that must still be free after every promise is spent, and not a ratio by which to oversell.
- **Whose is a file that two customers both have a name for?** Either could fill it, so it counts for each of them, but only once for any group and for the total.

## Rules that must always hold
1. A file with several names is promised space only once.
2. Written zeros are never counted as holes.
3. Each file's holes and data add up to its length.
4. Where holes can't be detected, the figure is marked as an estimate, and so is every figure made from it.
5. The customers who are named could fill the disk, and no smaller group could.
6. Selling what the report says can be sold never eats into the margin, even if every hole is filled.
7. A survey never reads or changes a customer's data.
