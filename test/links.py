#!/usr/bin/env python3
"""Checks what the built program says of symbolic links that are directly inside the folder."""
import os
import shutil
import subprocess
import tempfile

MIB = 1 << 20
NOT_SURVEYED = "Not surveyed, so more may be promised"
OTHER_DISKS = "On other disks, and left out"
LINK_ON_THIS_DISK = "it's a symbolic link to another place on this disk"


def make_file(path, length):
    os.makedirs(os.path.dirname(path), exist_ok=True)
    with open(path, "wb") as file:
        file.truncate(length)


def make_customers(links):
    for folder in "srv", "else":
        shutil.rmtree(folder, ignore_errors=True)
    make_file("srv/ann/disk", 8 * MIB)
    make_file("else/bob/disk", 1 << 40)
    for name, target in links.items():
        os.symlink(target, name)


def expect(not_surveyed=(), other_disks=(), folder="srv", margin="0"):
    """Checks that ann is counted once, that just these rows are listed, and what follows from that."""
    result = subprocess.run([os.environ["PROGRAM"], folder, "--margin", margin, "--bytes", "--top", "1000"],
                            capture_output=True, text=True, timeout=30)
    lines = [" ".join(line.split()) for line in result.stdout.splitlines()] + [""]

    def rows(title):
        return lines[lines.index(title) + 2:lines.index("", lines.index(title))] if title in lines else []

    assert rows(NOT_SURVEYED) == list(not_surveyed), result.stdout
    assert rows(OTHER_DISKS) == list(other_disks), result.stdout
    assert rows("Files") == [f"{8 * MIB} B {8 * MIB} B 0 B {8 * MIB} B ann/disk"], result.stdout
    assert f"Still promised {f'~{8 * MIB} B (estimate)' if not_surveyed else f'{8 * MIB} B'}" in lines, lines
    assert result.returncode == (1 if margin == "100%" else 3 if not_surveyed else 0), result
    assert not result.stderr, result


def a_customer_elsewhere_on_this_disk_is_not_surveyed():
    for target in "../else/bob", "../else/second", "../else/bob/disk", "..":
        make_customers({"srv/bob": target, "else/second": "bob"})
        expect([f"bob {LINK_ON_THIS_DISK}"])
        expect([f"bob {LINK_ON_THIS_DISK}"], margin="100%")


def other_links_miss_nothing(far):
    make_customers({"srv/www": "ann", "srv/self": ".", "srv/gone": "missing", "srv/loop": "loop",
                    "srv/null": "/dev/null", "srv/ann/up": "../../else", "srv/far": far})
    expect(other_disks=["far"])


other_disk = next(path for path in ("/dev/shm", "/var/tmp") if os.stat(path).st_dev != os.stat(".").st_dev)
with tempfile.TemporaryDirectory(dir=other_disk) as far:
    a_customer_elsewhere_on_this_disk_is_not_surveyed()
    other_links_miss_nothing(far)
