// The command line of wouldfree.
import cli
import file_details
import io
import unix { FileInfo }
import ./mounts
import ./need { Need }
import ./plan
import ./removal
import ./report { Units }
import ./skipped { Problem }
import ./survey
import ./warnings { Warnings }

// The program only looks. It never changes or deletes anything.
claim never uses files except [files.read]

// Opening a file would break another program's lease on it. So it opens only folders and the mount
// table, and the rest of these calls just look up a name.
claim never uses files except [
  io.Folder.open_to_read,
  io.Folder.subfolder,
  mounts.MountTable.read,
  file_details.metadata,
  file_details.metadata_in,
  file_details.metadata_of,
  io.is_same_file,
  io.real_path,
  FileInfo.check_access,
  FileInfo.id_of,
  FileInfo.open_parent,
  FileInfo.read_names,
  FileInfo.real_path_of,
  FileInfo.stat,
]

// Shows what deleting folders would free, when files have hard links.
data Options {
  bytes: Bool,  // print sizes as exact numbers of bytes
  command: Command,
}

type Command =
  | survey(SurveyOptions)  // show each folder's private and shared space
  | free(FreeOptions)      // show what removing some folders or files together would free
  | plan(PlanOptions)      // show what folders or files would free in turn, and which must go

data SurveyOptions {
  folder: cli.File?,  // the top of the tree, by default the current folder
  depth: Size?,       // list only N levels of subfolders, though all are counted
}

data FreeOptions {
  paths: Paths,            // the folders and files to remove. They're only looked at.
  search: List<cli.File>,  // where to look for the other links, by default the current folder
}

data PlanOptions {
  paths: Paths,  // folders and files, the most dispensable first. They're only looked at.
  // choose those that free this much: bytes, or a size such as 500M or 1.5GiB
  need: cli.AnyText?,
}

type Paths = List<cli.File> where it.size > 0

Options is cli.Cli { bytes as "-b --bytes", command as "COMMAND" }
SurveyOptions is cli.Cli { folder as "FOLDER", depth as "-d --depth N" }
FreeOptions is cli.Cli { paths as "PATH", search as "-s --search FOLDER" }
PlanOptions is cli.Cli { paths as "PATH", need as "--need SIZE" }

table Outcome | exit_code: u8 {
  complete    | 0
  incomplete  | 1
  refused     | 2
  output_lost | 3
  not_enough  | 4
}

fn warn(message: Str) { io.print_error("wouldfree: {message}") }

fn warn_of(found: Warnings) {
  if found.mount_table_failure is some(e) {
    risk = "What's mounted inside the folders may be counted"
    warn("can't read the mount table, {e.path}: {e.reason}. {risk}")
  }

  warn_of_problems(found.problems)
  for path in found.mounts_left_out {
    warn("left out {report.path_text(path)}, where something else is mounted")
  }
}

fn warn_of_problems(problems: [Problem]) {
  for problem in problems { warn(report.problem_text(problem)) }
}

fn warn_of_changes(paths: [Text]) {
  for path in paths {
    warn("{report.path_text(path)} changed during the walk, so it isn't counted as freed")
  }
}

fn refuse(failure: io.Error) -> Outcome {
  warn("{report.path_text(failure.path)}: {failure.reason}")
  :refused
}

fn refuse_size(text: Str) -> Outcome {
  rule = "a size such as 4096, 500M or 1.5GiB, above zero and at most 1000000T"
  warn("--need {report.path_text(text)}: expected {rule}")
  :refused
}

fn print_report(is_complete: Bool, write: fn(fn([u8]) fails io.Error) fails io.Error) -> Outcome {
  io.with_stdout(write) catch e {
    warn("the report was cut short: {e}")
    return :output_lost
  }

  if is_complete { :complete } else { :incomplete }
}

fn run_survey(options: SurveyOptions, units: Units) -> Outcome {
  top: Path = if options.folder is some(folder) { folder.path() } else { "." }
  found = survey.survey(top, options.depth) catch e { return refuse(e) }
  warn_of(found.warnings)
  if found.changed_files > 0 {
    warn("{found.changed_files.with_noun("file", "files")} changed during the walk")
  }

  print_report(found.rows[0].totals.is_complete, add => report.write_survey(found.rows, units, add))
}

fn run_free(options: FreeOptions, units: Units) -> Outcome {
  selected = options.paths.map(named => named.path())
  searched: List<Path> = if options.search.is_empty() {
    ["."]
  } else {
    options.search.map(folder => folder.path())
  }

  forecast = removal.forecast(selected, searched) catch e { return refuse(e) }

  warn_of(forecast.warnings)
  warn_of_changes(forecast.changed)
  warn_of_problems(forecast.search_problems)
  for file in forecast.kept {
    if file.has_changed {
      warn("{report.path_text(file.path)} changed during the search, so it may have other links")
    }
  }

  if forecast.kept.any(file => file.unfound_links > 0) {
    warn("some links weren't found. To look in more of the disk, use --search FOLDER")
  }

  is_complete = forecast.totals.is_complete
    and forecast.search_problems.is_empty()
    and not forecast.kept.any(file => file.has_changed)
  print_report(is_complete, add => report.write_forecast(forecast, units, add))
}

fn run_plan(options: PlanOptions, units: Units) -> Outcome {
  var needed: Need? = none
  if options.need is some(size) {
    needed = need.parse(size.text()) else return refuse_size(size.text())
  }

  paths = options.paths.map(named => named.path())
  found = plan.plan(paths, needed) catch e { return refuse(e) }
  warn_of(found.warnings)
  warn_of_changes(found.changed)
  if found.device_count > 1 {
    warn("the folders are on {found.device_count} devices, whose space is added together")
  }

  outcome = print_report(found.is_complete, add => report.write_plan(found, units, add))
  if found.verdict is :short_by(_) and outcome is not :output_lost { :not_enough } else { outcome }
}

fn main() -> u8 {
  options = cli.read<Options>("wouldfree") catch e { return cli.report(e) }
  units: Units = if options.bytes { :bytes } else { :readable }
  outcome = match options.command {
    :survey(chosen) => run_survey(chosen, units)
    :free(chosen) => run_free(chosen, units)
    :plan(chosen) => run_plan(chosen, units)
  }

  outcome.exit_code
}
