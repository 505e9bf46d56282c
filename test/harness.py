"""What the scripts share: running the built program, reading its report and making sparse files."""
import dataclasses
import functools
import os
import signal
import subprocess

BLOCK = 4096
MIB = 1 << 20

CHANGED = "Changed during the survey, so a file may have been missed"
NOT_SURVEYED = "Not surveyed, so more may be promised"
OTHER_DISKS = "On other disks, and left out"
LINK_ON_THIS_DISK = "it's a symbolic link to another place on this disk"

# A script starts in an empty folder of its own, and may then leave it.
START = os.getcwd()
ODD_DISK_SOURCE = os.path.join(os.path.dirname(os.path.abspath(__file__)), "odd_disk.c")


@dataclasses.dataclass
class Result:
    exit_code: int
    stdout: str
    stderr: str

    @functools.cached_property
    def lines(self):
        """The report's lines, without their padding."""
        return [" ".join(line.split()) for line in self.stdout.splitlines()]

    def rows(self, title):
        """The rows of the table with this title, without its headings. It has none if it isn't there."""
        if title not in self.lines:
            return []
        below = self.lines[self.lines.index(title) + 2:] + [""]
        return below[:below.index("")]


@functools.cache
def odd_disk():
    library = os.path.join(START, "odd_disk.so")
    subprocess.run(["cc", "-shared", "-fPIC", "-o", library, ODD_DISK_SOURCE], check=True)
    return library


def run(*arguments, quirks=None, take_turn=None):
    """Runs the built program.

    With `quirks`, even an empty string, odd_disk.c changes Linux's answers. If one of them pauses
    the program, `take_turn` is passed the number of each pause.
    """
    preload = {} if quirks is None else {"LD_PRELOAD": odd_disk(), "QUIRKS": quirks}
    with subprocess.Popen([os.environ["PROGRAM"], *arguments], env={**os.environ, **preload},
                          stdout=subprocess.PIPE, stderr=subprocess.PIPE, text=True) as program:
        try:
            pause = 0
            while take_turn and waits_for_turn(program):
                take_turn(pause)
                pause += 1
                program.send_signal(signal.SIGCONT)
            stdout, stderr = program.communicate(timeout=30)
        finally:
            program.kill()
    return Result(program.returncode, stdout, stderr)


def waits_for_turn(program):
    """Waits until the program has either paused or ended."""
    return os.waitid(os.P_PID, program.pid, os.WSTOPPED | os.WEXITED | os.WNOWAIT).si_code == os.CLD_STOPPED


def make_file(path, length, written=(), block=BLOCK):
    """Makes a sparse file and its folders, and writes zeros into the blocks with these numbers.

    A file that's there already is emptied first, and keeps its inode.
    """
    os.makedirs(os.path.dirname(path) or ".", exist_ok=True)
    with open(path, "wb") as file:
        file.truncate(length)
        for number in written:
            os.pwrite(file.fileno(), bytes(min(block, length - number * block)), number * block)
