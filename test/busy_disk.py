#!/usr/bin/env python3
"""Runs the built program over and over, while a customer changes their files without a pause."""
import ctypes
import os
import shutil
import threading

from harness import CHANGED, MIB, make_file, run

RUNS = 200
PUNCH_HOLE, KEEP_SIZE = 2, 1
EXACT = f"Still promised {12 * MIB} B"

libc = ctypes.CDLL(None)


def survey():
    """Returns the line with the total, and those who are listed as changed."""
    result = run("srv", "--margin", "0", "--bytes")
    assert result.exit_code == 0 and not result.stderr, result
    total = next(line for line in result.lines if line.startswith("Still promised"))
    return total, result.rows(CHANGED)


def surveys_during(activity, prepare=lambda number: None):
    """Yields each run's outcome, while another thread repeats the activity."""
    shutil.rmtree("srv", ignore_errors=True)
    for folder in "srv/ann/early", "srv/ann/late":
        os.makedirs(folder)
    make_file("srv/ann/disk", 8 * MIB)
    make_file("srv/cat/disk", 4 * MIB)

    is_done = threading.Event()

    def repeat():
        while not is_done.is_set():
            activity()

    customer = threading.Thread(target=repeat, daemon=True)
    customer.start()
    for number in range(RUNS):
        prepare(number)
        yield survey()
    assert customer.is_alive()
    is_done.set()
    customer.join()


def move(*names, hides_tracks=False):
    """Moves the first name to each of the others in turn, and then back."""
    for source, target in zip(names, names[1:] + names[:1]):
        os.rename(source, target)
        if hides_tracks:
            for name in source, target:
                os.utime(os.path.dirname(name), (0, 0))


def write_and_punch():
    with open("srv/ann/disk", "r+b", buffering=0) as file:
        file.write(bytes(4096))
        assert libc.fallocate(file.fileno(), PUNCH_HOLE | KEEP_SIZE, ctypes.c_long(0), ctypes.c_long(4096)) == 0


def resize():
    for length in 9 * MIB, 8 * MIB:
        os.truncate("srv/ann/disk", length)


def expect_counted_or_listed(activity, is_right_list):
    at_most_once = [f"Still promised ~{size * MIB} B (estimate)" for size in (4, 12)]
    for total, changed in surveys_during(activity):
        if changed:
            assert total in at_most_once and is_right_list(changed), (total, changed)
        else:
            assert total == EXACT, total


for hides_tracks in False, True:
    for names in ["srv/ann/other"], ["srv/ann/late/disk", "srv/ann/early/disk"]:
        expect_counted_or_listed(lambda: move("srv/ann/disk", *names, hides_tracks=hides_tracks),
                                 lambda changed: changed == ["ann"])

expect_counted_or_listed(lambda: move("srv/ann", "srv/dan"),
                         lambda changed: changed[0] == "." and "cat" not in changed)

# Changing a file's contents brings no warning, and nor does a name that's added just before the run.
for activity in write_and_punch, resize:
    for total, changed in surveys_during(activity, lambda number: os.mknod(f"srv/ann/new{number}")):
        assert not changed, (total, changed)
