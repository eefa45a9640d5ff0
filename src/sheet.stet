// Writes the finds as CSV, for a spreadsheet or a GIS.
import csv
import ./review { Find, Review }
import ./setups { Stretch }
import ./wording

const header: List<Text> = [
  "setup", "line", "time", "id", "height", "horizontal", "zenith", "distance",
  "east", "north", "elevation", "status",
  "proposed_east", "proposed_north", "proposed_elevation", "note",
]

spec fn csv_line(cells: [Text]) -> [u8] { csv.format_row(cells, cells.size, ',') + "\n" }

spec fn find_lines(setup_number: Int, finds: [Find], stretches: [Stretch], at: Int) -> [u8] {
  finds.flat_map(find => csv_line(row(setup_number, find, stretches, at)))
}

spec fn setup_lines(setup_number: Int, reviewed: Review, stretch_count: Int) -> [u8] {
  require 0 <= stretch_count <= reviewed.finds.size

  range_list(0, stretch_count)
    .flat_map(at => find_lines(setup_number, reviewed.finds[at], reviewed.setup.stretches, at))
}

spec fn all_lines(reviews: [Review], setup_count: Int) -> [u8] {
  require 0 <= setup_count <= reviews.size

  range_list(0, setup_count)
    .flat_map(index => setup_lines(index + 1, reviews[index], reviews[index].finds.size))
}

spec fn is_exact(out: csv.Writer) -> Bool {
  not out.escapes_formulas() and out.separator_byte() == ',' and out.row_ending() == :lf
}

pub fn write(reviews: [Review]) -> Text {
  // After the header, each find has one row, in order and with its own setup's number.
  claim result == csv_line(header) + all_lines(reviews, reviews.size)

  // A writer for people would put a ' before some cells, and so change the readings.
  var out = csv.Writer.for_programs(',', line_ending: :lf)
  out.write_row(header)
  for index, reviewed in reviews {
    invariant is_exact(out) and out.pending_text() == csv_line(header) + all_lines(reviews, index)

    write_setup(edit out, index + 1, reviewed)
  }

  out.take_text()
}

fn write_setup(edit out: csv.Writer, number: Int, reviewed: Review) {
  proved require is_exact(out)
  claim is_exact(out)
  claim out.pending_text()
    == (old out).pending_text() + setup_lines(number, reviewed, reviewed.finds.size)

  for at, finds in reviewed.finds {
    write_finds(edit out, number, finds, reviewed.setup.stretches, at)
  }
}

fn write_finds(edit out: csv.Writer, number: Int, finds: [Find], stretches: [Stretch], at: Int) {
  proved require is_exact(out)
  claim is_exact(out)
  claim out.pending_text() == (old out).pending_text() + find_lines(number, finds, stretches, at)

  for index, find in finds {
    invariant out.pending_text()
      == (old out).pending_text() + find_lines(number, finds[..index], stretches, at)

    out.write_row(row(number, find, stretches, at))
  }
}

// The cells of a find of `stretches[at]`.
fn row(setup_number: Int, find: Find, stretches: [Stretch], at: Int) -> List<Text> {
  // Whatever is proposed, the row has the readings as they were typed.
  claim result.size == header.size
  claim result[4] == find.shot.typed.height and result[5] == find.shot.typed.horizontal
  claim result[6] == find.shot.typed.zenith and result[7] == find.shot.typed.distance

  // It names the find, and has its own position, status and proposal.
  claim result[0] == "{setup_number}" and result[1] == "{find.shot.line}"
  claim result[2] == find.shot.time and result[3] == find.shot.id
  claim wording.shows_verdict(result[8..15], find)

  shot = find.shot
  var cells: List<Text> = ["{setup_number}", "{shot.line}", shot.time, shot.id]
  cells.append(shot.typed.cells())
  cells.append(wording.verdict_cells(find))
  cells.push(wording.note(find, stretches, at))
  cells
}
