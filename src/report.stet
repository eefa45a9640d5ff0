// Writes the report for people: each setup's checks and finds, and then what's doubtful.
import unicode { Align }
import ./doubts
import ./faults
import ./geometry { Point }
import ./review { Check, Find, Review, Status }
import ./setups { Landing, Setup }
import ./sights { Tolerance }
import ./survey_log { AngleUnit, Shot, Sighting }
import ./wording

pub fn write(reviews: [Review], tolerance: Tolerance, unit: AngleUnit) -> Text {
  // Each setup comes once, in order and with its own number. The doubtful list ends the report.
  spec sections =
    range_list(0, reviews.size).flat_map(at => setup_sections(at + 1, reviews[at], unit))
  claim result == ([summary(reviews, tolerance)] + sections + [doubts.write(reviews)]).join("\n")

  var parts: List<Text> = [summary(reviews, tolerance)]
  for index, reviewed in reviews {
    invariant parts
      == [summary(reviews, tolerance)]
        + range_list(0, index).flat_map(at => setup_sections(at + 1, reviews[at], unit))

    parts.append(setup_sections(index + 1, reviewed, unit))
  }

  parts.push(doubts.write(reviews))
  parts.join("\n")
}

fn setup_sections(number: Int, reviewed: Review, unit: AngleUnit) -> List<Text> {
  // Under its heading, a setup has its own checks, any story, and its own finds.
  spec finds_at = if story(reviewed, unit) is none { 2 } else { 3 }
  claim result.size >= 2 and result[0] == heading(number, reviewed)
  claim result[1] == unicode.format_table(check_rows(reviewed), check_alignments)
  claim if any finds in reviewed.finds { finds.size > 0 } {
    result.size == finds_at + 1
      and result[finds_at] == unicode.format_table(find_rows(reviewed), find_alignments)
  } else {
    result.size == finds_at
  }

  var parts: List<Text> = [heading(number, reviewed)]
  parts.push(unicode.format_table(check_rows(reviewed), check_alignments))
  if story(reviewed, unit) is some(told) { parts.push(told) }
  if reviewed.finds.any(finds => not finds.is_empty()) {
    parts.push(unicode.format_table(find_rows(reviewed), find_alignments))
  }

  parts
}

fn summary(reviews: [Review], tolerance: Tolerance) -> Text {
  statuses = reviews.flat_map(reviewed => reviewed.finds.flat_map(finds => statuses_of(finds)))
  counts = Status.all.map(status => {
    "{statuses.count(found => found == status).with_commas()} {status.name}"
  })

  "{reviews.size.with_noun("setup", "setups")} and {statuses.size.with_noun("find", "finds")}: "
    + "{counts.join(", ")}.\nA good check is within {tolerance} mm of its marker.\n"
}

fn statuses_of(finds: [Find]) -> List<Status> { finds.map(find => find.status()) }

fn heading(number: Int, reviewed: Review) -> Text {
  place = match reviewed.setup.stand {
    :known(station) =>
      "on {station.id.trim()}, instrument height {wording.metres(station.instrument_height)}"
    :free(fixed) => {
      position = wording.coordinates(Point { spot: fixed.pose.spot, elevation: fixed.elevation })
      "free station {fixed.station.id.trim()}, instrument at {position.join(" ")}"
    }
  }

  printable_line("== Setup {number}: {place} ==")
}

const check_header: List<Text> = shot_header("marker") + ["sideways mm", "up mm", "check"]
const check_alignments: List<Align> = shot_alignments + [:right, :right]

fn check_rows(reviewed: Review) -> List<List<Text>> {
  // Each check has one row, and a fix that's left out has one in its place among them.
  spec listed = range_list(0, reviewed.setup.stretches.size).map(at => check_row(reviewed, at))
  claim if reviewed.setup.stand is :free(fixed) and fixed.left_out is some(at) {
    result
      == [check_header]
        + listed[..at]
        + [left_out_row(fixed.station.fixes[at], reviewed.setup)]
        + listed[at..]
  } else {
    result == [check_header] + listed
  }

  setup = reviewed.setup
  var rows: List<List<Text>> = [check_header]
  rows.append(List.filled_by(setup.stretches.size, at => check_row(reviewed, at)))
  if setup.stand is :free(fixed) and fixed.left_out is some(at) {
    rows.insert(1 + at, left_out_row(fixed.station.fixes[at], setup))
  }

  rows
}

fn check_row(reviewed: Review, at: Int) -> List<Text> {
  claim result.size == check_header.size
    and shows_shot(result[..6], reviewed.setup.stretches[at].sighting.shot)

  sighting = reviewed.setup.stretches[at].sighting
  match reviewed.checks {
    some(checks) => sighting_row(sighting, checks[at].landing, verdict(checks[at]))
    none => sighting_row(sighting, reviewed.setup.landing(sighting), "unsettled")
  }
}

fn left_out_row(fix: Sighting, setup: Setup) -> List<Text> {
  claim result.size == check_header.size and shows_shot(result[..6], fix.shot)

  sighting_row(fix, setup.landing(fix), "left out")
}

fn sighting_row(sighting: Sighting, landing: Landing, label: Str) -> List<Text> {
  misses: List<Text> = ["{landing.sideways}", "{landing.up}", label]
  shot_cells(sighting.shot) + misses
}

fn verdict(check: Check) -> Str {
  if check.shows_new_fault() { return "BAD" }
  if check.footing.finding == :inconclusive { return "inconclusive" }
  if check.is_good { "good" } else { "as before" }
}

fn story(reviewed: Review, unit: AngleUnit) -> Text? {
  var text = ""
  for line in faults.describe_setup(reviewed, unit) { text.add(printable_line(line)) }
  if text.is_empty() { none } else { text }
}

const find_header: List<Text> = shot_header("find")
  + ["east", "north", "elevation", "status", "new east", "new north", "new elev", "note"]

const find_alignments: List<Align> =
  shot_alignments + [:right, :right, :right, :left, :right, :right, :right]

fn find_rows(reviewed: Review) -> List<List<Text>> {
  // Each find has one row.
  claim result
    == [find_header] + reviewed.finds.flat_map(finds => finds.map(find => find_row(find)))

  var rows: List<List<Text>> = [find_header]
  for finds in reviewed.finds { rows.append(finds.map(find => find_row(find))) }
  rows
}

fn find_row(find: Find) -> List<Text> {
  // The readings are as they were typed, beside the find's own position, status and proposal.
  claim result.size >= 13 and shows_shot(result[..6], find.shot)
  claim wording.shows_verdict(result[6..13], find)

  var cells = shot_cells(find.shot) + wording.verdict_cells(find)
  if find.caveat is some(caveat) { cells.push(wording.short_note(caveat)) }
  cells
}

const shot_alignments: List<Align> = [:right, :left, :right, :right, :right, :right]

fn shot_header(name: Str) -> List<Text> {
  ["line", name, "height", "horizontal", "zenith", "distance"]
}

spec fn shows_shot(cells: [Text], shot: Shot) -> Bool {
  cells.size == 6
    and cells[0] == "{shot.line}"
    and cells[1] == shot.id
    and cells[2] == shot.typed.height
    and cells[3] == shot.typed.horizontal
    and cells[4] == shot.typed.zenith
    and cells[5] == shot.typed.distance
}

fn shot_cells(shot: Shot) -> List<Text> {
  claim shows_shot(result, shot)

  var cells: List<Text> = ["{shot.line}", shot.id]
  cells.append(shot.typed.cells())
  cells
}

// A table replaces any control characters from the log, which could otherwise drive the terminal.
fn printable_line(text: Str) -> Text { unicode.format_table([[text]], []) }
