#!/usr/bin/env python3
"""Rearranges real files at drawn moments of a run, and checks what the report then says.

odd_disk.c pauses the built program for each turn, so a seed always gives the same run.
"""
import ctypes
import glob
import os
import random
import re
import shutil

from harness import BLOCK, CHANGED, make_file, run

AT_FDCWD, RENAME_EXCHANGE = -100, 2

# No two sets of these files are promised the same number of blocks.
FILES = {"ann/a/disk": 1, "ann/disk": 2, "ann/z/y/disk": 4, "bob/disk": 8, "lone": 16, "zed/m/disk": 32}
TOTAL = sum(FILES.values()) * BLOCK

libc = ctypes.CDLL(None)


def make_customers():
    shutil.rmtree("srv", ignore_errors=True)
    os.makedirs("srv/cat/empty")
    os.mkfifo("srv/cat/pipe")
    os.symlink("nowhere", "srv/cat/link")
    for name, blocks in FILES.items():
        make_file(f"srv/{name}", blocks * BLOCK)


def survey(quirks, take_turn, *options):
    return run("srv", "--bytes", "--margin", "0", *options, quirks=quirks, take_turn=take_turn)


def relink(old, new):
    os.link(old, new)
    os.remove(old)


def exchange(one, other):
    assert libc.renameat2(AT_FDCWD, one.encode(), AT_FDCWD, other.encode(), RENAME_EXCHANGE) == 0


def draw_move(rng):
    """Returns a way to move a file or a folder that leaves every file a name, and its two paths."""
    paths = sorted(glob.glob("srv/*/**/*", recursive=True) + glob.glob("srv/*"))
    while True:
        way, old, new = rng.choice([os.rename, relink, exchange]), rng.choice(paths), rng.choice(paths)
        if way is not exchange:
            new = os.path.dirname(new) + "/" + rng.choice("amz") + str(rng.randrange(1000))
        is_nested = f"{new}/".startswith(f"{old}/") or old.startswith(f"{new}/")
        if not is_nested and (way is exchange) == (new in paths) and (way is not relink or os.path.isfile(old)):
            return way, old, new


def make_move(way, old, new):
    """Also puts back the times of modification, as a customer who is hiding a file would."""
    folders = {folder: os.stat(folder) for folder in map(os.path.dirname, [old, new])}
    way(old, new)
    for folder, before in folders.items():
        os.utime(folder, ns=(before.st_atime_ns, before.st_mtime_ns))


def every_file_is_counted_or_the_total_is_marked(seed):
    rng, moves = random.Random(seed), []
    turns = rng.sample(range(30), rng.choice([1, 1, 2, 4]))

    def take_turn(pause):
        # A move may be undone at the next pause, so that the tree ends up looking as it did.
        if pause in turns:
            moves.append(draw_move(rng))
            make_move(*moves[-1])
        elif pause - 1 in turns and rng.random() < 0.3:
            way, old, new = moves[-1]
            make_move(way, new, old)

    make_customers()
    report = survey("pause_at_status", take_turn)
    assert report.exit_code == 0, (seed, moves, report)
    mark, promised = re.search(r"Still promised +(~?)(\d+) B", report.stdout).groups()
    assert int(promised) <= TOTAL if mark else int(promised) == TOTAL, (seed, moves, report)


def customer_of(path):
    return (path.split("/") + ["."])[1]


def just_those_whose_folders_changed_are_listed(seed):
    rng = random.Random(seed)
    make_customers()
    way, old, new = move = draw_move(rng)
    turn = rng.randrange(len(FILES))
    report = survey("pause_at_mapping", lambda pause: pause == turn and make_move(*move))
    listed = report.rows(CHANGED)

    # A customer whose own name was moved may be listed as well as the surveyed folder.
    required = {customer_of(os.path.dirname(path)) for path in (old, new)}
    assert required <= set(listed) <= required | {customer_of(old), customer_of(new)}, (seed, move, report)
    assert listed == sorted(set(listed)), listed


def a_coarse_clock_hides_no_move_and_makes_none_up(quirk):
    # The file goes from a folder that's still to be listed to one that has been.
    make_customers()
    report = survey(f"pause_at_mapping {quirk}",
                    lambda pause: pause == 0 and os.rename("srv/ann/z/y/disk", "srv/ann/a/moved"))
    assert report.rows(CHANGED) == ["ann"], (quirk, report)

    make_customers()
    report = survey(quirk, None)
    assert f"Still promised {TOTAL} B" in report.lines, (quirk, report)


def a_folder_that_is_swapped_as_it_is_entered_has_only_changed(impostor, changed):
    make_customers()

    # The first pause is at the surveyed folder, and the third at ann/a.
    report = survey("pause_at_status", lambda pause: pause == 2 and exchange("srv/ann/a", impostor))
    assert report.exit_code == 0 and report.rows(CHANGED) == changed, (impostor, report)


def a_folder_that_changes_far_above_the_walk_has_only_changed():
    """The walk closes the upper folders of a deep tree, and gives up on one that then changes."""
    make_customers()
    deepest = "srv/ann/a/b" + "/d" * 200
    os.makedirs(deepest)
    os.rename("srv/ann/a/disk", f"{deepest}/disk")
    os.rename("srv/ann/disk", "srv/ann/a/b/later")
    history = ["--history", "kept"]
    survey("", None, *history)
    report = survey("pause_at_mapping", lambda pause: pause == 0 and os.mkdir("srv/ann/a/b/new"), *history)
    assert report.exit_code == 0 and report.rows(CHANGED) == ["ann"], report
    assert report.lines[-1].endswith("0 changed, 5 idle, 0 new, 0 removed (estimate)"), report


def customers_are_listed_in_byte_order():
    """A byte that isn't UTF-8 is shown as U+FFFD, and sorts as neither that nor its escape."""
    make_customers()
    folders = [b"srv/a\x80", "srv/a\u00e9".encode()]
    for folder in folders:
        os.mkdir(folder)
        open(folder + b"/old", "w").close()

    def take_turn(pause):
        if pause == 0:
            for folder in folders:
                os.rename(folder + b"/old", folder + b"/new")

    report = survey("pause_at_mapping", take_turn)
    assert report.rows(CHANGED) == ["a\ufffd", "a\u00e9"], report


customers_are_listed_in_byte_order()
for impostor in "srv/cat/empty", "srv/cat/link", "srv/cat/pipe":
    a_folder_that_is_swapped_as_it_is_entered_has_only_changed(impostor, ["ann", "cat"])
a_folder_that_is_swapped_as_it_is_entered_has_only_changed("srv/lone", [".", "ann"])
a_folder_that_changes_far_above_the_walk_has_only_changed()

for quirk in ["slow_ticks"] * 5 + ["whole_seconds"] * 2:
    a_coarse_clock_hides_no_move_and_makes_none_up(quirk)

for seed in range(300):
    every_file_is_counted_or_the_total_is_marked(seed)
    just_those_whose_folders_changed_are_listed(seed)
