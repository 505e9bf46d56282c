#!/usr/bin/env python3
"""Runs the built program over and over, while a customer changes their files without a pause."""
import os
import shutil
import subprocess
import threading

MIB = 1 << 20
RUNS = 200
EXACT = f"Still promised {12 * MIB} B"
CHANGED = "Changed during the survey, so a file may have been missed"


def survey():
    """Returns the line with the total, and those who are listed as changed."""
    result = subprocess.run([os.environ["PROGRAM"], "srv", "--margin", "0", "--bytes"],
                            capture_output=True, text=True, timeout=30)
    assert result.returncode == 0 and not result.stderr, result
    lines = [" ".join(line.split()) for line in result.stdout.splitlines()]
    total = next(line for line in lines if line.startswith("Still promised"))
    return total, lines[lines.index(CHANGED) + 2:] if CHANGED in lines else []


def surveys_during(activity):
    """Yields each run's outcome, while another thread repeats the activity."""
    shutil.rmtree("srv", ignore_errors=True)
    for folder in "srv/ann/early", "srv/ann/late", "srv/cat":
        os.makedirs(folder)
    for path, length in ("srv/ann/disk", 8 * MIB), ("srv/cat/disk", 4 * MIB):
        with open(path, "wb") as file:
            file.truncate(length)

    is_done = threading.Event()

    def repeat():
        while not is_done.is_set():
            activity()

    customer = threading.Thread(target=repeat, daemon=True)
    customer.start()
    for _ in range(RUNS):
        yield survey()
    assert customer.is_alive()
    is_done.set()
    customer.join()


def move(*names, hides_tracks=False):
    """Moves the first name to each of the others in turn, and then back."""
    for source, target in zip(names, names[1:] + names[:1]):
        os.rename(source, target)
        if hides_tracks:
            for name in source, target:
                os.utime(os.path.dirname(name), (0, 0))


def expect_counted_or_listed(activity, is_right_list):
    at_most_once = [f"Still promised ~{size * MIB} B (estimate)" for size in (4, 12)]
    for total, changed in surveys_during(activity):
        if changed:
            assert total in at_most_once and is_right_list(changed), (total, changed)
        else:
            assert total == EXACT, total


for hides_tracks in False, True:
    for names in ["srv/ann/other"], ["srv/ann/late/disk", "srv/ann/early/disk"]:
        expect_counted_or_listed(lambda: move("srv/ann/disk", *names, hides_tracks=hides_tracks),
                                 lambda changed: changed == ["ann"])

expect_counted_or_listed(lambda: move("srv/ann", "srv/dan"),
                         lambda changed: changed[0] == "." and "cat" not in changed)
