#!/usr/bin/env python3
"""Checks what src/kernel.c makes of answers that this machine's own disk may never give.

odd_disk.c changes Linux's answers on their way to the built program. Each case starts in an empty
folder of its own.
"""
import fcntl
import os
import random
import re
import shutil
import signal

from harness import BLOCK, CHANGED, LINK_ON_THIS_DISK, MIB, OTHER_DISKS, START, make_file, run

UNMAPPED = "ann it couldn't be mapped, so its blocks were counted"
UNDETECTABLE = "ann its file system may not show holes, so its blocks were counted"
WARN = ["--warn", "30"]

# This is how odd_disk.c knows the file that other_device and other_mount apply to.
LENGTH_OF_STRANGER = 5 * BLOCK


def expect(quirks, *lines, options=(), margin="0", exit_code=0):
    """Checks that the program prints each of these lines, and returns all that it printed."""
    result = run("srv", "--bytes", "--margin", margin, *options, quirks=quirks)
    printed = result.lines + result.stderr.splitlines()
    assert result.exit_code == exit_code, (quirks, result)
    for line in lines:
        assert line in printed, (quirks, line, printed)
    return printed


def exactly(blocks):
    return f"Still promised {blocks * BLOCK} B"


def roughly(blocks):
    return f"Still promised ~{blocks * BLOCK} B (estimate)"


def expect_in_march(day, *lines, options=(), quirks="", exit_code=1):
    options = ["--history", "kept", "--at", f"2027-03-0{day}T00:00:00Z", *options]
    return expect(f"100_mib_free {quirks}", *lines, options=options, margin="20M", exit_code=exit_code)


def saved_history():
    with open("kept/maps", "rb") as file:
        return file.read()


def expect_refusal(day, quirks=""):
    saved = saved_history()
    printed = expect_in_march(day, options=WARN, quirks=quirks, exit_code=2)
    assert len(printed) == 1 and "another folder" in printed[0] and "start afresh" in printed[0], printed
    assert saved_history() == saved


def make_ann():
    """Ann is a lone file, with six blocks of holes."""
    make_file("srv/ann", 8 * BLOCK, written=[0, 3])


def fill(path, data, length):
    """Both amounts are in mebibytes, and the data comes first."""
    make_file(path, length * MIB, range(data), MIB)


CASES = []


def case(function):
    CASES.append(function)
    return function


@case
def the_blocks_that_are_kept_for_root_are_neither_free_nor_for_sale():
    make_ann()
    expect("", f"Disk size {1000 * BLOCK} B", f"Free now {250 * BLOCK} B", exactly(6),
           f"Can still sell {244 * BLOCK} B")


@case
def a_disk_of_unknown_size_is_refused():
    make_ann()
    for quirk in "no_size", "too_large":
        expect(quirk, "unspent: srv: its file system doesn't say how large it is", exit_code=2)


@case
def seek_data_is_enough_if_the_blocks_agree_or_fiemap_is_only_behind():
    make_ann()
    for quirk in "no_fiemap", "stuck_extents", "late_extents":
        expect(quirk, exactly(6))


@case
def an_estimate_comes_with_its_reason():
    make_ann()
    expect("no_seek_data", roughly(6), UNMAPPED)
    expect("no_seek_hole", roughly(6), UNMAPPED)
    expect("hides_holes", roughly(6), UNDETECTABLE)
    expect("hides_holes no_fiemap", roughly(6), UNDETECTABLE)
    expect("zfs no_fiemap", roughly(6), "ann ZFS may store written zeros as holes")
    expect("zfs no_fiemap hides_holes", roughly(6), UNDETECTABLE)
    expect("clone", roughly(6), "ann overwriting the blocks that it shares with a clone would take more")


@case
def a_clone_hands_back_no_data():
    make_ann()
    expect("clone", "Data handed back: ~0 B (estimate)", f"No longer promised: ~{6 * BLOCK} B (estimate)",
           f"Could then sell: ~{250 * BLOCK} B (estimate)", options=["--without", "ann"])


@case
def a_clone_that_has_no_map_hands_back_no_data():
    fill("srv/ann/disk", 8, 1024)
    for quirk in "hides_holes", "no_seek_data", "no_seek_hole", "late_failure":
        printed = expect(f"100_mib_free clone {quirk}", "Data handed back: ~0 B (estimate)",
                         f"Could then sell: ~{80 * MIB} B (estimate)",
                         options=["--without", "ann"], margin="20M", exit_code=1)
        assert "its blocks were counted" in printed[-1] and "clone" in printed[-1], printed


@case
def a_part_that_is_cut_off_or_added_during_the_mapping_is_no_hole():
    make_ann()
    expect("cut_short", exactly(4))
    expect("appended", exactly(6))


@case
def a_hole_that_is_punched_between_two_seeks_is_no_error():
    make_ann()
    expect("punched", exactly(6))


@case
def a_lease_neither_holds_up_the_survey_nor_hides_the_file():
    make_ann()
    signal.signal(signal.SIGIO, signal.SIG_IGN)
    with open("srv/ann", "r+b") as leased:
        fcntl.fcntl(leased, fcntl.F_SETLEASE, fcntl.F_WRLCK)
        expect("", roughly(6), UNMAPPED)


@case
def a_file_with_an_old_name_and_inode_number_is_new_if_it_was_born_later():
    make_ann()
    for quirk in "born_a_second_later", "born_a_moment_later":
        expect("", options=["--history", quirk])
        expect(quirk, "New files", "Removed files", options=["--history", quirk])


@case
def a_renamed_file_with_no_time_of_birth_is_new():
    """Its inode number may as well have been reused."""
    make_ann()
    expect("no_birth", options=["--history", "kept"])
    os.rename("srv/ann", "srv/anne")
    expect("no_birth", "New files", "Removed files", options=["--history", "kept"])


@case
def a_subvolume_and_a_bind_mount_are_on_the_same_disk():
    make_ann()
    make_file("srv/stranger", LENGTH_OF_STRANGER)
    expect("other_device", exactly(11))
    expect("other_mount", exactly(11))
    expect("other_device other_mount", exactly(6), OTHER_DISKS, "stranger")
    expect("other_device no_mount_id", exactly(6), OTHER_DISKS, "stranger")


@case
def a_link_to_a_subvolume_or_a_bind_mount_leads_to_this_disk():
    make_ann()
    make_file("stranger", LENGTH_OF_STRANGER)
    os.symlink("../stranger", "srv/stranger")
    for quirk in "other_device", "other_mount":
        expect(quirk, roughly(6), f"stranger {LINK_ON_THIS_DISK}", exit_code=3)
    expect("other_device other_mount", exactly(6), OTHER_DISKS, "stranger")


@case
def a_link_that_cannot_be_followed_may_lead_anywhere():
    make_ann()
    os.symlink("nowhere", "srv/victim")
    expect("", exactly(6))
    expect("unreachable", roughly(6), "victim it's a symbolic link that couldn't be followed: Permission denied",
           exit_code=3)


@case
def a_name_that_is_denied_is_not_taken_to_be_gone():
    make_ann()
    make_file("srv/victim", BLOCK)
    expect("", exactly(7))
    expect("unreadable", roughly(7))
    expect("unreachable", roughly(6), "victim Permission denied", exit_code=3)


@case
def a_name_that_is_swapped_after_it_was_listed_is_left_out_with_a_warning():
    make_ann()
    make_file("srv/victim", BLOCK)
    for make_impostor in (lambda name: os.symlink("srv/victim", name), os.mkfifo,
                          lambda name: make_file(name, 3 * BLOCK)):
        make_impostor("impostor")
        expect("swap_late", roughly(6), CHANGED, ".")
        os.remove("impostor")
    expect("swap_early", roughly(6), CHANGED, ".")  # With no impostor, the name is simply gone.


@case
def what_is_below_a_folder_that_becomes_a_link_is_left_out_with_a_warning():
    make_ann()
    make_file("srv/victim/disk", BLOCK)
    os.symlink("srv/victim", "impostor")
    expect("swap_early", roughly(6), CHANGED, "victim")


@case
def a_long_path_is_not_followed_through_a_folder_that_becomes_a_link():
    """Such a path's folders are opened in one call."""
    make_ann()
    deep = "srv/victim" + ("/" + "d" * 200) * 2
    make_file(f"{deep}/alarm", 0)
    make_file(f"{deep}/disk", BLOCK)
    make_file("srv/victim/disk", BLOCK)
    expect("", exactly(8))
    expect("moved_out", roughly(6), CHANGED, ".", "victim")


@case
def tangled_sharing_ends_in_a_range_and_a_group_that_fills_the_disk():
    rng, holders = random.Random(1), []
    for customer in range(100):
        os.makedirs(f"srv/{customer}")
    for number in range(280):
        first, *others = names = rng.sample(range(100), 4)
        holders.append(set(names))
        make_file(f"srv/{first}/{number}", BLOCK)
        for other in others:
            os.link(f"srv/{first}/{number}", f"srv/{other}/{number}")

    report = "\n".join(expect("", exactly(280), options=["--top", "100"], exit_code=1))
    found = re.search(r"fill the disk: between (\d+) and these (\d+), promised (\d+) B\n", report)
    assert found, report
    at_least, size, promised = map(int, found.groups())
    group = {int(name) for name in re.findall(r"^\d+ B (\d+)$", report, re.MULTILINE)}
    assert at_least < size == len(group), report
    assert 250 * BLOCK <= promised == BLOCK * sum(1 for names in holders if names & group), report


@case
def a_file_keeps_its_rate_under_other_names_and_a_link_only_marks_what_lasts():
    for customer in "ann", "bob", "cat", "dan":
        os.makedirs(f"srv/{customer}")
    fill("srv/ann/disk", 0, 1024)
    fill("srv/bob/disk", 0, 16)
    expect_in_march(1, "No forecast yet.")

    fill("srv/ann/disk", 8, 1024)
    fill("srv/bob/disk", 6, 16)
    fill("srv/dan/disk", 1, 16)
    os.rename("srv/ann/disk", "srv/ann/renamed")
    os.link("srv/bob/disk", "srv/cat/disk")
    rows = [f"{4 * MIB} B {120 * MIB} B {1016 * MIB} B ann",
            f"{3 * MIB} B {10 * MIB} B {10 * MIB} B bob",
            f"{3 * MIB} B {10 * MIB} B {10 * MIB} B cat"]
    expect_in_march(3, "Margin lasts: 17 days, to 2027-03-20", "Files with no rate yet: 1", *rows)

    make_file("stranger", LENGTH_OF_STRANGER)
    os.symlink("../stranger", "srv/eve")
    expect_in_march(3, "Margin lasts: ~17 days, to 2027-03-20 (estimate)", *rows)


@case
def a_history_only_goes_to_its_own_folder():
    fill("srv/ann/disk", 0, 1024)
    expect_in_march(1, options=WARN)
    fill("srv/ann/disk", 8, 1024)
    expect_in_march(3, options=WARN, exit_code=4)

    # An empty mount point isn't given it, and nor is any other folder at that path.
    os.rename("srv", "away")
    os.mkdir("srv")
    expect_refusal(4)
    fill("srv/note", 1, 1)
    expect_refusal(4)

    # The real one still has it, even under a new device number or with no customers.
    shutil.rmtree("srv")
    os.rename("away", "srv")
    expect_in_march(5, "Margin lasts: 40 days, to 2027-04-14",
                    "Files since 2027-03-03 00:00:00 UTC: 0 changed, 1 idle, 0 new, 0 removed",
                    options=WARN, quirks="renumbered")
    shutil.rmtree("srv/ann")
    expect_in_march(6, "Files since 2027-03-05 00:00:00 UTC: 0 changed, 0 idle, 0 new, 1 removed",
                    options=WARN, exit_code=0)

    # A folder that's removed and made again may get the same inode number.
    expect_refusal(7, "folder_born_later")


for function in CASES:
    folder = os.path.join(START, function.__name__)
    os.mkdir(folder)
    os.chdir(folder)
    function()
