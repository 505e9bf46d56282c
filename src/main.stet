// unspent FOLDER
import cli
import glue
import io
import system
import ./margin { Margin }
import ./report
import ./style { RowLimit, Style }
import ./survey

// Reports how much more disk the sparse files in FOLDER could claim without growing longer. Each
// name directly inside FOLDER is one customer.
data Options {
  folder: cli.File,
  margin: Margin = :percent(10),  // what must stay free, as a share of the disk or a size: 15%, 50G
  top: RowLimit = 10,             // list at most this many rows in each table
  bytes: Bool,                    // print sizes as exact numbers of bytes
}

Options is cli.Cli { folder as "FOLDER", margin as "--margin MARGIN" }

table Outcome | exit_code: u8 {
  fine        | 0
  oversold    | 1
  failed      | 2
  incomplete  | 3
}

fn run(options: Options) -> Outcome {
  found = survey.of_folder(options.folder.path())
  io.write_stdout(report.of_survey(found, options.margin, Style {
    in_bytes: options.bytes,
    max_rows: options.top,
  }))

  if found.headroom(options.margin) is :oversold_by(_) { return :oversold }
  if found.blind_spots.is_empty() { :fine } else { :incomplete }
}

fn main() -> u8 {
  options = cli.read<Options>("unspent") catch e { return cli.report(e) }
  outcome = run(options) catch failure {
    message: Text = match failure {
      io.Error(e) => e.unquoted()
      glue.LibraryError(e) => "{options.folder.text()}: {e.message}"
    }

    return io.report(Outcome.failed.exit_code, "unspent: {system.unquoted_line(message)}")
  }

  outcome.exit_code
}
