#!/usr/bin/env python3
"""Checks what src/kernel.c makes of answers that this machine's own disk may never give.

odd_disk.c changes Linux's answers on their way to the built program.
"""
import fcntl
import os
import random
import re
import shutil
import signal

from harness import BLOCK, CHANGED, LINK_ON_THIS_DISK, MIB, OTHER_DISKS, make_file, run


def expect(quirks, *lines, options=(), margin="0", exit_code=0):
    """Checks that the program prints each of these lines, and returns all that it printed."""
    result = run("srv", "--bytes", "--margin", margin, *options, quirks=quirks)
    printed = result.lines + result.stderr.splitlines()
    assert result.exit_code == exit_code, (quirks, result)
    for line in lines:
        assert line in printed, (quirks, line, printed)
    return printed


def exactly(blocks):
    return f"Still promised {blocks * BLOCK} B"


def roughly(blocks):
    return f"Still promised ~{blocks * BLOCK} B (estimate)"


os.mkdir("srv")
make_file("srv/ann", 8 * BLOCK, written=[0, 3])

# The 50 blocks that are kept for root are neither free nor for sale.
expect("", f"Disk size {1000 * BLOCK} B", f"Free now {250 * BLOCK} B", exactly(6),
       f"Can still sell {244 * BLOCK} B")
for quirk in "no_size", "too_large":
    expect(quirk, "unspent: srv: its file system doesn't say how large it is", exit_code=2)

# SEEK_DATA is enough, if the count of blocks agrees with it or FIEMAP is only behind.
expect("no_fiemap", exactly(6))
expect("stuck_extents", exactly(6))
expect("late_extents", exactly(6))

unmapped = "ann it couldn't be mapped, so its blocks were counted"
undetectable = "ann its file system may not show holes, so its blocks were counted"
expect("no_seek_data", roughly(6), unmapped)
expect("no_seek_hole", roughly(6), unmapped)
expect("hides_holes", roughly(6), undetectable)
expect("hides_holes no_fiemap", roughly(6), undetectable)
expect("zfs no_fiemap", roughly(6), "ann ZFS may store written zeros as holes")
expect("zfs no_fiemap hides_holes", roughly(6), undetectable)
expect("clone", roughly(6), "ann overwriting the blocks that it shares with a clone would take more")
expect("clone", "Data handed back: ~0 B (estimate)", f"No longer promised: ~{6 * BLOCK} B (estimate)",
       f"Could then sell: ~{250 * BLOCK} B (estimate)", options=["--without", "ann"])

# A part that's cut off or added while the file is being mapped isn't a hole.
expect("cut_short", exactly(4))
expect("appended", exactly(6))

# Two seeks that disagree, because of a hole that was punched between them, aren't an error.
expect("punched", exactly(6))

# A customer who holds a lease can neither hold up the survey nor hide the file.
signal.signal(signal.SIGIO, signal.SIG_IGN)
with open("srv/ann", "r+b") as leased:
    fcntl.fcntl(leased, fcntl.F_SETLEASE, fcntl.F_WRLCK)
    expect("", roughly(6), unmapped)

# A file that has the name and the inode number of an earlier one is new if it was born later.
for quirk in "born_a_second_later", "born_a_moment_later":
    expect("", options=["--history", quirk])
    expect(quirk, "New files", "Removed files", options=["--history", quirk])

# With no time of birth, the inode number of a renamed file may as well have been reused.
expect("no_birth", options=["--history", "kept"])
os.rename("srv/ann", "srv/anne")
expect("no_birth", "New files", "Removed files", options=["--history", "kept"])

# A subvolume and a bind mount are on the same disk.
make_file("srv/stranger", 5 * BLOCK)
expect("other_device", exactly(11))
expect("other_mount", exactly(11))
expect("other_device other_mount", exactly(6), OTHER_DISKS, "stranger")
expect("other_device no_mount_id", exactly(6), OTHER_DISKS, "stranger")

# The same goes for where a link leads.
os.rename("srv/stranger", "stranger")
os.symlink("../stranger", "srv/stranger")
for quirk in "other_device", "other_mount":
    expect(quirk, roughly(6), f"stranger {LINK_ON_THIS_DISK}", exit_code=3)
expect("other_device other_mount", exactly(6), OTHER_DISKS, "stranger")
os.remove("srv/stranger")

# A link that can't be followed may lead anywhere.
os.symlink("nowhere", "srv/victim")
expect("", exactly(6))
expect("unreachable", roughly(6), "victim it's a symbolic link that couldn't be followed: Permission denied",
       exit_code=3)
os.remove("srv/victim")

# A name that's denied isn't taken to be gone.
make_file("srv/victim", BLOCK)
expect("", exactly(7))
expect("unreadable", roughly(7))
expect("unreachable", roughly(6), "victim Permission denied", exit_code=3)

# A name that has become a link, a pipe or another file since it was listed is left out, with a
# warning.
for make_impostor in (lambda name: os.symlink("srv/victim", name), os.mkfifo,
                      lambda name: make_file(name, 3 * BLOCK)):
    make_impostor("impostor")
    expect("swap_late", roughly(6), CHANGED, ".")
    os.remove("impostor")
expect("swap_early", roughly(6), CHANGED, ".")  # With no impostor, the name is simply gone.

# So is what's below a folder that has become a link.
os.remove("srv/victim")
os.mkdir("srv/victim")
make_file("srv/victim/disk", BLOCK)
os.symlink("srv/victim", "impostor")
expect("swap_early", roughly(6), CHANGED, "victim")

# The same goes for a long path, whose folders are opened in one call.
deep = "srv/victim" + ("/" + "d" * 200) * 2
os.makedirs(deep)
make_file(f"{deep}/alarm", 0)
make_file(f"{deep}/disk", BLOCK)
expect("", exactly(8))
expect("moved_out", roughly(6), CHANGED, ".", "victim")

# Sharing that's too tangled to search ends in a range, and the group that's named fills the disk.
shutil.rmtree("srv")
rng, holders = random.Random(1), []
for customer in range(100):
    os.makedirs(f"srv/{customer}")
for number in range(280):
    first, *others = names = rng.sample(range(100), 4)
    holders.append(set(names))
    make_file(f"srv/{first}/{number}", BLOCK)
    for other in others:
        os.link(f"srv/{first}/{number}", f"srv/{other}/{number}")

report = "\n".join(expect("", exactly(280), options=["--top", "100"], exit_code=1))
found = re.search(r"fill the disk: between (\d+) and these (\d+), promised (\d+) B\n", report)
assert found, report
at_least, size, promised = map(int, found.groups())
group = {int(name) for name in re.findall(r"^\d+ B (\d+)$", report, re.MULTILINE)}
assert at_least < size == len(group), report
assert 250 * BLOCK <= promised == BLOCK * sum(1 for names in holders if names & group), report


def expect_in_march(day, *lines, options=(), quirks="", exit_code=1):
    options = ["--history", "march", "--at", f"2027-03-0{day}T00:00:00Z", *options]
    return expect(f"100_mib_free {quirks}", *lines, options=options, margin="20M", exit_code=exit_code)


# A real file keeps its rate under other names, and a link marks what lasts but no other customer.
shutil.rmtree("srv")
for customer in "ann", "bob", "cat", "dan":
    os.makedirs(f"srv/{customer}")
make_file("srv/ann/disk", 1024 * MIB)
make_file("srv/bob/disk", 16 * MIB)
expect_in_march(1, "No forecast yet.")

make_file("srv/ann/disk", 1024 * MIB, range(8), MIB)
make_file("srv/bob/disk", 16 * MIB, range(6), MIB)
make_file("srv/dan/disk", 16 * MIB, range(1), MIB)
os.rename("srv/ann/disk", "srv/ann/renamed")
os.link("srv/bob/disk", "srv/cat/disk")
rows = [f"{4 * MIB} B {120 * MIB} B {1016 * MIB} B ann",
        f"{3 * MIB} B {10 * MIB} B {10 * MIB} B bob",
        f"{3 * MIB} B {10 * MIB} B {10 * MIB} B cat"]
expect_in_march(3, "Margin lasts: 17 days, to 2027-03-20", "Files with no rate yet: 1", *rows)
os.symlink("../stranger", "srv/eve")
expect_in_march(3, "Margin lasts: ~17 days, to 2027-03-20 (estimate)", *rows)


def saved_history():
    with open("march/maps", "rb") as file:
        return file.read()


def expect_refusal(day, quirks=""):
    saved = saved_history()
    printed = expect_in_march(day, options=warn, quirks=quirks, exit_code=2)
    assert len(printed) == 1 and "another folder" in printed[0] and "start afresh" in printed[0], printed
    assert saved_history() == saved


# An empty mount point isn't given the history, and nor is any other folder at that path.
shutil.rmtree("srv")
shutil.rmtree("march")
os.makedirs("srv/ann")
warn = ["--warn", "30"]
make_file("srv/ann/disk", 1024 * MIB)
expect_in_march(1, options=warn)
make_file("srv/ann/disk", 1024 * MIB, range(8), MIB)
expect_in_march(3, options=warn, exit_code=4)

os.rename("srv", "away")
os.mkdir("srv")
expect_refusal(4)
make_file("srv/note", 1 * MIB, range(1), MIB)
expect_refusal(4)

# The real one still has it, even under a new device number or with no customers.
shutil.rmtree("srv")
os.rename("away", "srv")
expect_in_march(5, "Margin lasts: 40 days, to 2027-04-14",
                "Files since 2027-03-03 00:00:00 UTC: 0 changed, 1 idle, 0 new, 0 removed",
                options=warn, quirks="renumbered")
shutil.rmtree("srv/ann")
expect_in_march(6, "Files since 2027-03-05 00:00:00 UTC: 0 changed, 0 idle, 0 new, 1 removed",
                options=warn, exit_code=0)

# A folder that's removed and made again may get the same inode number.
expect_refusal(7, "folder_born_later")

# A clone's data isn't counted on, even if the clone has no map.
os.mkdir("srv/ann")
make_file("srv/ann/disk", 1024 * MIB, range(8), MIB)
for quirk in "hides_holes", "no_seek_data", "no_seek_hole", "late_failure":
    printed = expect(f"100_mib_free clone {quirk}", "Data handed back: ~0 B (estimate)",
                     f"Could then sell: ~{80 * MIB} B (estimate)",
                     options=["--without", "ann"], margin="20M", exit_code=1)
    assert "its blocks were counted" in printed[-1] and "clone" in printed[-1], printed
