// unspent FOLDER [--history DIR [--warn DAYS] [--at TIME]] [--margin MARGIN] [--without NAME]...
//   [--top N] [--bytes]
import cli
import file_trees
import glue
import io
import system
import ./archive { Archive }
import ./calendar { RunTime }
import ./forecast { Forecast, WarningDays }
import ./history { History }
import ./history_file { SavedHistory }
import ./kernel { Kernel }
import ./margin { Margin }
import ./report { FromHistory }
import ./style { RowLimit, Style }
import ./survey { Survey }

// Apart from the history, no file is opened, read or changed. The rest only lists folders
// and asks kernel.c.
claim never uses files except [
  Archive.open,
  Archive.load,
  Archive.save,
  io.Folder.open_to_read,
  file_trees.walk_in,
  Kernel,
]

// Reports how much more disk the sparse files in FOLDER could claim without growing longer. Each
// name directly inside FOLDER is one customer.
data Options {
  folder: cli.File,
  history: cli.File?,  // compare with the maps that are kept in this folder, and update them
  warn: WarningDays?,  // exit with 4 if the margin is forecast to last fewer days than this
  at: RunTime?,  // date the run at this time, in place of the clock's: 2027-03-01T00:00:00Z
  margin: Margin = :percent(10),  // what must stay free, as a share of the disk or a size: 15%, 50G
  without: List<cli.AnyText>,  // also say what could be sold without this customer
  top: RowLimit = 10,  // list at most this many rows in each table
  bytes: Bool,  // print sizes as exact numbers of bytes
}

Options is cli.Cli {
  folder as "FOLDER",
  history as "--history DIR",
  warn as "--warn DAYS",
  at as "--at TIME",
  margin as "--margin MARGIN",
  without as "--without NAME"
}

table Outcome | exit_code: u8 {
  fine        | 0
  oversold    | 1
  failed      | 2
  incomplete  | 3
  running_out | 4
}

type BeforeLastRun { last_run: Moment }
type NotCustomers { names: List<Text> }

fn Options.style(self) -> Style { Style { in_bytes: @bytes, max_rows: @top } }

fn Options.leaving(self) -> Set<Text> { Set.of(@without.map(name => name.text())) }

fn run(options: Options) -> Outcome {
  // Nothing is printed, and the history isn't touched, until every name has been found.
  claim before Archive.open(_, _) { options.without.size == 0 or survey.missing_from returned [] }
  claim before io.write_stdout(_) { options.without.size == 0 or survey.missing_from returned [] }

  if not options.without.is_empty() {
    names = survey.missing_from(options.folder.path(), options.leaving())
    if not names.is_empty() { fail NotCustomers { names } }
  }

  if options.history is some(folder) { return run_with_history(options, folder.path()) }
  print_report(survey.of_folder(options.folder.path()), none, options)
}

fn run_with_history(options: Options, folder: Path) -> Outcome {
  // The old maps are kept until the changes have been printed. This order also means that a disk
  // which is too full to save on still gets its report.
  claim before Archive.save(_, _) { io.write_stdout returned _ }

  // There's no report unless the history is this folder's, both before the survey and after it.
  claim before io.write_stdout(_) {
    Archive.load returned _ and Archive.confirm_folder returned _
  }

  claim before Archive.confirm_folder(_, _) { survey.of_folder returned _ }

  kept = Archive.open(folder, options.folder.path())
  earlier = kept.load()
  is_first_run = earlier is none

  now = options.at?.moment else Clock.now()
  if options.at is not none and earlier is some(saved) and now < saved.last_run {
    fail BeforeLastRun { last_run: saved.last_run }
  }

  found = survey.of_folder(options.folder.path())
  kept.confirm_folder(options.folder.path())

  var past = match take earlier {
    some(saved) => saved.restore()
    none => History { last_run: now }
  }

  comparison = past.advance(found, now)
  from_history = FromHistory {
    forecast: Forecast.of(found, comparison.bases, options.margin, now),
    comparison: if is_first_run { none } else { comparison },
  }

  outcome = print_report(found, from_history, options)
  kept.save(SavedHistory(past, kept.surveyed, kept.inode))
  with_warning(outcome, from_history.forecast, options.warn)
}

fn with_warning(outcome: Outcome, ahead: Forecast?, warn: WarningDays?) -> Outcome {
  claim result
    == if warn is some(days) and ahead is some(known) and not known.margin.reaches(days) {
      :running_out
    } else {
      outcome
    }

  if warn is some(days) and ahead is some(known) and known.margin.is_under(days) {
    :running_out
  } else {
    outcome
  }
}

fn print_report(found: Survey, from_history: FromHistory?, options: Options) -> Outcome {
  claim if succeeds {
    result
      == if not margin.is_kept(options.margin, found.disk, found.inventory.promised) {
        :oversold
      } else if any gap in found.gaps { gap.cause is :blind_spot(_) } {
        :incomplete
      } else {
        :fine
      }
  }

  io.write_stdout(
    report.of_run(found, from_history, options.margin, options.leaving(), options.style())
  )

  if found.headroom(options.margin) is :oversold_by(_) { return :oversold }
  if found.gaps.any(gap => gap.is_blind_spot()) { :incomplete } else { :fine }
}

fn main() -> u8 {
  options = cli.read<Options>("unspent") catch e { return cli.report(e) }
  if options.history is none and (options.warn is not none or options.at is not none) {
    return cli.report(cli.invalid("unspent", "--warn and --at need --history"))
  }

  outcome = run(options) catch failure {
    message: Text = match failure {
      io.Error(e) => e.unquoted()
      archive.Refusal(refusal) => "--history: {refusal.explanation}"
      BeforeLastRun(e) => "--at: that's before the history's last run, at {e.last_run}"
      NotCustomers(e) => "--without: no such customer: {e.names.join(", ")}"
      glue.LibraryError(e) => "{options.folder.text()}: {e.message}"
    }

    return io.report(Outcome.failed.exit_code, "unspent: {system.unquoted_line(message)}")
  }

  outcome.exit_code
}
