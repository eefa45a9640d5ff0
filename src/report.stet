// Writes the report for people: each setup's checks and finds, and then what's doubtful.
import unicode { Align }
import ./faults
import ./movement { Tolerance }
import ./review { Check, Find, Review, Status }
import ./survey_log { AngleUnit, Shot }
import ./wording

pub fn write(reviews: [Review], tolerance: Tolerance, unit: AngleUnit) -> Text {
  var sections: List<Text> = [summary(reviews, tolerance)]
  for index, reviewed in reviews {
    sections.push(heading(index + 1, reviewed))
    sections.push(check_table(reviewed.checks))
    if story(reviewed.checks, unit) is some(told) { sections.push(told) }
    if reviewed.finds.any(finds => not finds.is_empty()) { sections.push(find_table(reviewed)) }
  }

  sections.push(doubtful_list(reviews))
  sections.join("\n")
}

fn summary(reviews: [Review], tolerance: Tolerance) -> Text {
  statuses = reviews.flat_map(reviewed => reviewed.finds.flat_map(finds => statuses_of(finds)))
  counts = Status.all.map(status => {
    "{statuses.count(found => found == status).with_commas()} {status.name}"
  })

  "{reviews.size.with_noun("setup", "setups")} and {statuses.size.with_noun("find", "finds")}: "
    + "{counts.join(", ")}.\nA good check is within {tolerance} mm of its marker.\n"
}

fn statuses_of(finds: [Find]) -> List<Status> { finds.map(find => find.status()) }

fn heading(number: Int, reviewed: Review) -> Text {
  station = reviewed.setup.station
  printable_line(
    "== Setup {number}: on {station.id.trim()}, "
      + "instrument height {wording.metres(station.instrument_height)} =="
  )
}

fn check_table(checks: [Check]) -> Text {
  var rows: List<List<Text>> = [shot_header("marker") + ["sideways mm", "up mm", "check"]]
  for check in checks {
    misses: List<Text> = ["{check.sideways}", "{check.up}", verdict(check)]
    rows.push(shot_cells(check.sighting.shot) + misses)
  }

  unicode.format_table(rows, shot_alignments + [:right, :right])
}

fn verdict(check: Check) -> Str {
  if check.shows_new_fault() { return "BAD" }
  if check.footing.finding == :inconclusive { return "inconclusive" }
  if check.is_good { "good" } else { "as before" }
}

fn story(checks: [Check], unit: AngleUnit) -> Text? {
  var text = ""
  for at in 0..checks.size {
    for line in faults.describe(checks, at, unit) { text.add(printable_line(line)) }
  }

  if text.is_empty() { none } else { text }
}

fn find_table(reviewed: Review) -> Text {
  positions: List<Text> = [
    "east", "north", "elevation", "status", "new east", "new north", "new elev", "note",
  ]
  var rows: List<List<Text>> = [shot_header("find") + positions]
  for finds in reviewed.finds {
    for find in finds {
      var cells = shot_cells(find.shot) + wording.coordinates(find.logged)
      cells.push(find.status().name)
      cells.append(wording.coordinates(find.proposal?.point))
      if find.caveat is some(caveat) { cells.push(caveat.name.replace("_", " ")) }
      rows.push(cells)
    }
  }

  alignments = shot_alignments + [:right, :right, :right, :left, :right, :right, :right]
  unicode.format_table(rows, alignments)
}

fn doubtful_list(reviews: [Review]) -> Text {
  var rows: List<List<Text>> = [["line", "setup", "id", "why"]]
  for index, reviewed in reviews {
    for at, check in reviewed.checks {
      if faults.off_marker(check) is some(reason) {
        rows.push(doubtful_row(check.sighting.shot, index + 1, "this check {reason}"))
      }

      for find in reviewed.finds[at] {
        if find.status() == :doubtful {
          why = wording.reservation(find, reviewed.checks, at) else panic("a doubt is a caveat")
          rows.push(doubtful_row(find.shot, index + 1, why))
        }
      }
    }
  }

  title = "== Doubtful measurements ==\n\n"
  if rows.size == 1 { return "{title}None.\n" }
  "{title}{unicode.format_table(rows, [:right, :right])}\n"
    + "A doubtful find's new position is where it lay if the fault had already happened.\n"
}

fn doubtful_row(shot: Shot, setup_number: Int, why: Str) -> List<Text> {
  ["{shot.line}", "{setup_number}", shot.id, why]
}

const shot_alignments: List<Align> = [:right, :left, :right, :right, :right, :right]

fn shot_header(name: Str) -> List<Text> {
  ["line", name, "height", "horizontal", "zenith", "distance"]
}

fn shot_cells(shot: Shot) -> List<Text> {
  var cells: List<Text> = ["{shot.line}", shot.id]
  cells.append(shot.typed.cells())
  cells
}

// A table replaces any control characters from the log, which could otherwise drive the terminal.
fn printable_line(text: Str) -> Text { unicode.format_table([[text]], []) }
