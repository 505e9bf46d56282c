#!/usr/bin/env python3
"""Runs the built program over and over, while a customer changes their files without a pause."""
import ctypes
import os
import shutil
import subprocess
import threading

MIB = 1 << 20
RUNS = 200
PUNCH_HOLE, KEEP_SIZE = 2, 1
EXACT = f"Still promised {12 * MIB} B"
CHANGED = "Changed during the survey, so a file may have been missed"

libc = ctypes.CDLL(None)


def survey():
    """Returns the line with the total, and those who are listed as changed."""
    result = subprocess.run([os.environ["PROGRAM"], "srv", "--margin", "0", "--bytes"],
                            capture_output=True, text=True, timeout=30)
    assert result.returncode == 0 and not result.stderr, result
    lines = [" ".join(line.split()) for line in result.stdout.splitlines()]
    total = next(line for line in lines if line.startswith("Still promised"))
    return total, lines[lines.index(CHANGED) + 2:] if CHANGED in lines else []


def surveys_during(activity, prepare=lambda run: None):
    """Yields each run's outcome, while another thread repeats the activity."""
    shutil.rmtree("srv", ignore_errors=True)
    for folder in "srv/ann/early", "srv/ann/late", "srv/cat":
        os.makedirs(folder)
    for path, length in ("srv/ann/disk", 8 * MIB), ("srv/cat/disk", 4 * MIB):
        with open(path, "wb") as file:
            file.truncate(length)

    is_done = threading.Event()

    def repeat():
        while not is_done.is_set():
            activity()

    customer = threading.Thread(target=repeat, daemon=True)
    customer.start()
    for run in range(RUNS):
        prepare(run)
        yield survey()
    assert customer.is_alive()
    is_done.set()
    customer.join()


def move(*names, hides_tracks=False):
    """Moves the first name to each of the others in turn, and then back."""
    for source, target in zip(names, names[1:] + names[:1]):
        os.rename(source, target)
        if hides_tracks:
            for name in source, target:
                os.utime(os.path.dirname(name), (0, 0))


def write_and_punch():
    with open("srv/ann/disk", "r+b", buffering=0) as file:
        file.write(bytes(4096))
        assert libc.fallocate(file.fileno(), PUNCH_HOLE | KEEP_SIZE, ctypes.c_long(0), ctypes.c_long(4096)) == 0


def resize():
    for length in 9 * MIB, 8 * MIB:
        os.truncate("srv/ann/disk", length)


def expect_counted_or_listed(activity, is_right_list):
    at_most_once = [f"Still promised ~{size * MIB} B (estimate)" for size in (4, 12)]
    for total, changed in surveys_during(activity):
        if changed:
            assert total in at_most_once and is_right_list(changed), (total, changed)
        else:
            assert total == EXACT, total


for hides_tracks in False, True:
    for names in ["srv/ann/other"], ["srv/ann/late/disk", "srv/ann/early/disk"]:
        expect_counted_or_listed(lambda: move("srv/ann/disk", *names, hides_tracks=hides_tracks),
                                 lambda changed: changed == ["ann"])

expect_counted_or_listed(lambda: move("srv/ann", "srv/dan"),
                         lambda changed: changed[0] == "." and "cat" not in changed)

# Changing a file's contents brings no warning, and nor does a name that's added just before the run.
for activity in write_and_punch, resize:
    for total, changed in surveys_during(activity, lambda run: os.mknod(f"srv/ann/new{run}")):
        assert not changed, (total, changed)
