// Spells out what a command should print, without the help of src/report.stet.
import server/scenarios { CommandResult }

pub fn refusal(message: Str) -> CommandResult {
  CommandResult { exit_code: 2, stderr: "wouldfree: {message}\n" }
}

// Each row has its PRIVATE, SHARED and TOTAL in bytes, and its path.
pub fn survey_table(rows: [(Int, Int, Int, Str)]) -> Text {
  "   PRIVATE      SHARED       TOTAL  FOLDER\n" + lines_of(rows)
}

// Each row has its ADDS, FREED and KEPT in bytes, and its path.
pub fn plan_table(rows: [(Int, Int, Int, Str)]) -> Text {
  "      ADDS       FREED        KEPT  FOLDER\n" + lines_of(rows)
}

fn lines_of(rows: [(Int, Int, Int, Str)]) -> Text {
  var lines = ""
  for (first, second, third, path) in rows {
    for size in [first, second, third] { lines.add("{"{size}".pad_start(10)}  ") }
    lines.add("{path}\n")
  }

  lines
}
