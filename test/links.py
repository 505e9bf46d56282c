#!/usr/bin/env python3
"""Checks what the built program says of symbolic links that are directly inside the folder."""
import os
import random
import shutil
import stat
import tempfile

from harness import LINK_ON_THIS_DISK, MIB, NOT_SURVEYED, OTHER_DISKS, make_file, run


def make_customers(links):
    for folder in "srv", "else":
        shutil.rmtree(folder, ignore_errors=True)
    make_file("srv/ann/disk", 8 * MIB)
    make_file("else/bob/disk", 1 << 40)
    for name, target in links.items():
        os.symlink(target, name)


def expect(not_surveyed=(), other_disks=(), folder="srv", margin="0", options=()):
    """Checks that ann is counted once, that just these rows are listed, and what follows from that."""
    result = run(folder, "--margin", margin, "--bytes", "--top", "1000", *options)
    assert result.rows(NOT_SURVEYED) == list(not_surveyed), result.stdout
    assert result.rows(OTHER_DISKS) == list(other_disks), result.stdout
    assert result.rows("Files") == [f"{8 * MIB} B {8 * MIB} B 0 B {8 * MIB} B ann/disk"], result.stdout
    assert f"Still promised {f'~{8 * MIB} B (estimate)' if not_surveyed else f'{8 * MIB} B'}" in result.lines, result
    assert result.exit_code == (1 if margin == "100%" else 3 if not_surveyed else 0), result
    assert not result.stderr, result
    return result.stdout


def a_customer_elsewhere_on_this_disk_is_not_surveyed():
    for target in "../else/bob", "../else/second", "../else/bob/disk", "..":
        make_customers({"srv/bob": target, "else/second": "bob"})
        expect([f"bob {LINK_ON_THIS_DISK}"])
        expect([f"bob {LINK_ON_THIS_DISK}"], margin="100%")


def other_links_miss_nothing(far):
    make_customers({"srv/www": "ann", "srv/self": ".", "srv/gone": "missing", "srv/loop": "loop",
                    "srv/null": "/dev/null", "srv/ann/up": "../../else", "srv/far": far})
    expect(other_disks=["far"])


def a_customer_who_becomes_a_link_is_not_reported_as_removed():
    make_customers({})
    os.rename("else/bob", "srv/bob")
    run("srv", "--history", "kept")
    os.rename("srv/bob", "else/bob")
    os.symlink("../else/bob", "srv/bob")
    report = expect([f"bob {LINK_ON_THIS_DISK}"], options=["--history", "kept"])
    assert report.endswith("0 changed, 1 idle, 0 new, 0 removed (estimate)\n"), report


def what_a_link_would_hand_back_is_an_estimate():
    make_customers({"srv/bob": "../else/bob"})
    report = expect([f"bob {LINK_ON_THIS_DISK}"], options=["--without", "bob"])
    assert "\nData handed back: ~0 B (estimate)\nNo longer promised: ~0 B (estimate)\n" in report, report


def a_long_way_is_followed_to_its_end():
    # Linux follows up to 40 links in a row.
    make_customers({"srv/bob": "../else/1", "else/39": "bob", **{f"else/{n}": str(n + 1) for n in range(1, 39)}})
    expect([f"bob {LINK_ON_THIS_DISK}"])

    # This place's whole path is longer than PATH_MAX.
    half = "/".join(["d" * 200] * 15)
    for owner, rows in ("srv/ann", []), ("else", [f"bob {LINK_ON_THIS_DISK}"]):
        make_customers({"srv/bob": f"../{owner}/halfway/{half}", f"{owner}/halfway": half})
        os.makedirs(f"{owner}/{half}")
        os.makedirs(f"{owner}/halfway/{half}")
        expect(rows)


def where_it_leads(link):
    """A model, which goes by Python's own resolving of the path."""
    try:
        facts = os.stat(link)
    except OSError:
        return "nowhere"
    if not stat.S_ISDIR(facts.st_mode) and not stat.S_ISREG(facts.st_mode):
        return "nowhere"
    if facts.st_dev != os.stat("srv").st_dev:
        return "other disk"
    return "inside" if f"{os.path.realpath(link)}/".startswith(f"{os.path.realpath('srv')}/") else "outside"


def every_link_is_judged_by_where_it_finally_leads(far, seed):
    rng = random.Random(seed)
    customers = [f"srv/{number:02}" for number in range(30)]
    links = customers + [f"{folder}/link{number}" for folder in ("srv/ann", "else", far) for number in range(4)]
    places = [".", "srv", "srv/ann", "srv/ann/disk", "srv2", "srv2/disk", "else", "else/bob/disk", "else/same",
              "else/pipe", "else/missing", "else/" + "x" * 300, far, f"{far}/disk", "/dev/null"]

    make_customers({})
    make_file("srv2/disk", MIB)
    make_file(f"{far}/disk", MIB)
    os.link("srv/ann/disk", "else/same")
    os.mkfifo("else/pipe")
    for link in links:
        target = os.path.abspath(rng.choice(rng.choice([places, places, links])))
        if rng.random() < 0.7:
            target = os.path.relpath(target, os.path.dirname(link))
        if os.path.lexists(link):
            os.remove(link)
        os.symlink(target + rng.choice([""] * 8 + ["/", "//", "/.", "/..", "/../", "/disk", "/../srv"]), link)

    ends = {os.path.basename(link): where_it_leads(link) for link in customers}
    expect([f"{name} {LINK_ON_THIS_DISK}" for name, end in ends.items() if end == "outside"],
           [name for name, end in ends.items() if end == "other disk"],
           folder=rng.choice(["srv", "srv/", "alias", os.path.abspath("srv")]))


os.symlink("srv", "alias")
other_disk = next(path for path in ("/dev/shm", "/var/tmp") if os.stat(path).st_dev != os.stat(".").st_dev)
with tempfile.TemporaryDirectory(dir=other_disk) as far:
    a_customer_elsewhere_on_this_disk_is_not_surveyed()
    other_links_miss_nothing(far)
    a_customer_who_becomes_a_link_is_not_reported_as_removed()
    what_a_link_would_hand_back_is_an_estimate()
    a_long_way_is_followed_to_its_end()
    for seed in range(100):
        every_link_is_judged_by_where_it_finally_leads(far, seed)
