#!/usr/bin/env python3
"""Compares the built program with a model, on real files that are many, huge, deep or fragmented.

It tries the working folder's disk and tmpfs, which has no FIEMAP and allows far longer files.
"""
import glob
import os
import random
import shutil
import subprocess
import tempfile

from harness import make_file, run


def survey(folder, *options):
    """Returns the report's lines without their padding."""
    result = run(folder, "--bytes", "--top", "1000", "--margin", "100%", *options)
    assert result.exit_code == 1 and not result.stderr, result  # Any promise breaks that margin.
    return result.lines


def random_layouts(folder, block):
    rng = random.Random(1)
    expected, total = [], 0
    for name in range(200):
        length = rng.randrange(40 * block)
        blocks = -(-length // block)
        written = rng.sample(range(blocks), rng.randint(0, blocks))
        make_file(f"{folder}/{name}", length, written, block)

        data = sum(min(block, length - number * block) for number in written)
        promised = (blocks - len(written)) * block
        total += promised
        if promised:
            expected.append(f"{promised} B {length} B {data} B {length - data} B {name}")

    report = survey(folder)
    for line in expected + [f"Still promised {total} B"]:
        assert line in report, (line, report)


def many_extents(folder, block):
    make_file(f"{folder}/comb", 20_000 * block, range(0, 20_000, 2), block)
    assert f"Still promised {10_000 * block} B" in survey(folder)


def many_reservations(folder, block):
    with open(f"{folder}/comb", "wb") as file:
        file.truncate(2000 * block)
        for number in range(0, 2000, 2):
            os.posix_fallocate(file.fileno(), number * block, block)

    is_tmpfs = subprocess.check_output(["stat", "-f", "-c", "%T", folder]) == b"tmpfs\n"
    figure = f"~{2000 * block} B (estimate)" if is_tmpfs else f"{1000 * block} B"
    assert f"Still promised {figure}" in survey(folder)


def many_files(folder, block):
    for customer in range(200):
        for name in range(100):
            make_file(f"{folder}/{customer}/{name}", block)

    with tempfile.TemporaryDirectory(dir=".") as history:
        assert f"Still promised {20_000 * block} B" in survey(folder, "--history", history)
        last_line = survey(folder, "--history", history)[-1]
        assert last_line.endswith("0 changed, 20000 idle, 0 new, 0 removed"), last_line


def growing_customers(folder, block):
    """They all take the same, so they're listed in byte order, which isn't that of their escapes."""
    names = [b"B1", b"a2", b"\x803", "\u00e94".encode()]
    with tempfile.TemporaryDirectory(dir=".") as history:
        for day, written in (1, []), (3, [1, 4]):
            for name in reversed(names):
                make_file(f"{folder}/{os.fsdecode(name)}", 100 * block, written, block)
            report = survey(folder, "--history", history, "--at", f"2027-03-0{day}T00:00:00Z")

    rows = report[report.index("Customers who are growing") + 2:][:4]
    assert all(row.startswith(f"{block} B {30 * block} B {98 * block} B ") for row in rows), rows
    assert [row[-1] for row in rows] == ["1", "2", "3", "4"], rows


def leaving_customers(folder, block):
    """What's said to go is what does go, when customers who share files are really deleted."""
    rng = random.Random(1)
    for customer in range(8):
        os.makedirs(f"{folder}/{customer}/inner")
    for name in range(100):
        first, *others = (f"{folder}/{rng.randrange(8)}/inner/{name}-{at}" for at in range(rng.randint(1, 3)))
        make_file(first, 10 * block, rng.sample(range(10), rng.randint(0, 10)), block)
        for other in others:
            os.link(first, other)

    def data_and_holes():
        files = {os.stat(path).st_ino: path for path in glob.glob(f"{folder}/*/inner/*")}
        data = sum(os.stat(path).st_blocks * 512 for path in files.values())
        return data, len(files) * 10 * block - data

    for leaving in "0", "12", "3456":
        report = survey(folder, *(f"--without={customer}" for customer in leaving))
        data, holes = data_and_holes()
        for customer in leaving:
            shutil.rmtree(f"{folder}/{customer}")
        data_left, holes_left = data_and_holes()
        assert f"Data handed back: {data - data_left} B" in report, report
        assert f"No longer promised: {holes - holes_left} B" in report, report


def odd_customers(folder, block):
    """Any name in the folder is a customer, and they're named in byte order."""
    make_file(f"{folder}/B1", block, [0], block)
    os.mkfifo(f"{folder}/a2")
    os.mkdir(os.fsencode(folder) + b"/\x803")
    os.symlink("B1", f"{folder}/\u00e94")
    report = survey(folder, "--without", "\u00e94", "--without", b"\x803", "--without", "a2")
    assert report[7:9] == ["Without a2, \ufffd3, \u00e94", "Data handed back: 0 B"], report

    # So are the names that aren't there.
    refusal = run(folder, "--without", "\u00e96", "--without", b"\x805").stderr
    assert refusal.endswith("5, \u00e96\n"), refusal


def longest_files(folder, block):
    for name in "abc":
        make_file(f"{folder}/{name}", 2**63 - 1, [0], block)
    assert f"Still promised {3 * (2**63 - block)} B" in survey(folder)
    assert f"No longer promised: {2 * (2**63 - block)} B" in survey(folder, "--without=a", "--without=b")


def make_nest(folder, depth, files, length):
    """Makes folders called d, each inside the last, with empty sparse files in the innermost."""
    current = os.open(folder, os.O_RDONLY)
    for _ in range(depth):
        os.mkdir("d", dir_fd=current)
        inner = os.open("d", os.O_RDONLY, dir_fd=current)
        os.close(current)
        current = inner
    for name in files:
        with open(os.open(name, os.O_WRONLY | os.O_CREAT, dir_fd=current), "wb") as file:
            file.truncate(length)
    os.close(current)


def endless_nest(folder, block):
    make_nest(folder, 20_000, [], block)
    make_file(f"{folder}/honest", block)
    report = survey(folder)
    assert f"{block} B {block} B 0 B {block} B honest" in report
    assert f"Still promised ~{block} B (estimate)" in report
    assert report[-1] == "d/" * 4096 + "d its path is over 8192 bytes long"


def longest_paths(folder, block):
    make_nest(folder, 4095, [str(number) for number in range(100)], block)
    assert f"Still promised {100 * block} B" in survey(folder)


def try_in_new_folder(case, parent):
    folder = tempfile.mkdtemp(dir=parent)
    try:
        case(folder, os.statvfs(folder).f_frsize)
    finally:
        subprocess.run(["rm", "-r", folder], check=True)  # Python's own removal can't go so deep.


anywhere = [random_layouts, many_extents, many_reservations, many_files, growing_customers,
            leaving_customers, odd_customers, endless_nest, longest_paths]
for case in anywhere:
    try_in_new_folder(case, ".")
for case in anywhere + [longest_files]:
    try_in_new_folder(case, "/dev/shm")
