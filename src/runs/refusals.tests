// The help, and the command lines and folders that get no report.
import server/scenarios { CommandResult, read_file_bytes, run_command, write_file }
import ../fake_kernel { FakeKernel }
import ../kernel { Kernel }
import ./machine { on_empty_machine, with_customers }

with Kernel = FakeKernel {}

test "the help gives every option" with scenarios {
  on_empty_machine(() => {
    expect run_command("--help") == CommandResult {
      stdout: """
        usage: unspent [options] FOLDER
        Reports how much more disk the sparse files in FOLDER could claim without growing longer. Each
        name directly inside FOLDER is one customer.
          --history DIR    compare with the maps that are kept in this folder, and update them
          --warn DAYS      exit with 4 if the margin is forecast to last fewer days than this (1 to 3650)
          --at TIME        date the run at this time, in place of the clock's: 2027-03-01T00:00:00Z
          --margin MARGIN  what must stay free, as a share of the disk or a size: 15%, 50G (10% by default)
          --without NAME   also say what could be sold without this customer (can be repeated)
          --top N          list at most this many rows in each table (at least 1) (10 by default)
          --bytes          print sizes as exact numbers of bytes
          -h, --help

        """,
    }
  })
}

const note = ("srv/ann/note", "hello\n")
const junk = ("kept/maps", "junk\n")

test "a refusal exits with 2, says why, prints no report and saves nothing" with scenarios {
  (files, arguments, cause): (List<(Str, Str)>, Str, Str) = each(
    // The folder
    ([note], "", "FOLDER"),
    ([note, junk], "missing", "missing"),
    ([("away/ann/note", "hello\n")], "srv --history kept --warn 30", "srv"),
    ([("srv", "hello\n")], "srv --history kept", "srv"),

    // The history
    ([note], "srv --history srv", "customers"),
    ([note, junk], "srv --history srv/ann/kept", "customers"),
    ([note, ("kept", "hello\n")], "srv --history kept", "kept"),
    ([note, junk], "srv --history kept", "damaged"),
    ([note, ("kept/maps", "")], "srv --history kept", "damaged"),
    ([note, ("kept/maps", "unspent history\n")], "srv --history kept --warn 30", "damaged"),

    // An option that needs a history
    ([note], "srv --warn 30", "--history"),
    ([note], "srv --at 2027-03-01T00:00:00Z", "--history"),

    // A bad value
    ([note], "srv --top 0", "--top"),
    ([note, junk], "srv --margin 15", "--margin"),
    ([note], "srv --margin 101%", "--margin"),
    ([note], "srv --history kept --warn 0", "--warn"),
    ([note], "srv --history kept --warn 3651", "--warn"),
    ([note], "srv --history kept --at 2027-02-29T00:00:00Z", "--at"),
    ([note], "srv --history kept --at 2027-03-01T00:00:00+00:00", "--at"),
    ([note], "srv --without zed --without ann --without yan", "yan"),
  )

  on_empty_machine(() => {
    for (name, contents) in files { write_file(name, contents) }
    saved = read_file_bytes("kept/maps")
    result = run_command(arguments)
    expect result.exit_code == 2 and result.stdout == "" and result.stderr.contains(cause)
    expect read_file_bytes("kept/maps") == saved
  })
}

test "a folder that isn't there is an error" with scenarios {
  with_customers(() => {
    expect run_command("nowhere")
      == CommandResult { exit_code: 2, stderr: "unspent: nowhere: no such file or folder\n" }
  })
}

test "a disk of unknown size is an error" with scenarios {
  with_customers(() => {
    Kernel.has_size = false
    expect run_command("srv") == CommandResult { exit_code: 2, stderr: "unspent: srv: no size\n" }
  })
}
