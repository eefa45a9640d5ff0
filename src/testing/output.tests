// Picks out parts of what the command prints for a log.
import csv
import ../main { output_of }
import ../sights { Tolerance }
import ../survey_log { AngleUnit }

// The CSV's rows, without its header.
pub fn csv_rows(log: Str, angles: AngleUnit = :degrees) -> List<Text> {
  output_of(log, :csv, angles).lines()[1..].map(line => copy line)
}

// The CSV's last row from its coordinates on, or else the line for which the log is refused.
pub fn last_find(log: Str, angles: AngleUnit = :degrees, tolerance: Tolerance = 10) -> Text {
  output = output_of(log, :csv, angles, tolerance) catch e { return "refused for line {e.line}" }
  rows = csv.rows(output, ',')
  rows[rows.size - 1][8..].join(",")
}

pub fn column(output: Str, name: Str) -> List<Text> {
  var reader = csv.named_reader(output, ','), cells = List<Text>()
  while reader.next() {
    cells.push(reader.get(name) else panic("there's no such column"))
  }

  cells
}

// The report's lines from its first table on, with single spaces and without the tables' headers.
pub fn report_lines(log: Str) -> List<Text> {
  output_of(log, :report)
    .lines()[5..]
    .filter(line => not line.is_empty() and not line.starts_with("line"))
    .map(line => line.words().list().join(" "))
}

pub const footnote =
  "A doubtful find's new position is where it lay if the fault had already happened."
