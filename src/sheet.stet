// Writes the finds as CSV, for a spreadsheet or a GIS.
import csv
import ./review { Find, Review }
import ./wording

const header: List<Text> = [
  "setup", "line", "time", "id", "height", "horizontal", "zenith", "distance",
  "east", "north", "elevation", "status",
  "proposed_east", "proposed_north", "proposed_elevation", "note",
]

pub fn write(reviews: [Review]) -> Text {
  // A writer for people would put a ' before some cells, and so change the readings.
  var out = csv.Writer.for_programs(',', line_ending: :lf)
  out.write_row(header)
  for index, reviewed in reviews {
    for at, finds in reviewed.finds {
      for find in finds {
        out.write_row(row(index + 1, find, wording.note(find, reviewed.checks, at)))
      }
    }
  }

  out.take_text()
}

fn row(setup_number: Int, find: Find, note: Str) -> List<Text> {
  // Whatever is proposed, the row has the readings as they were typed.
  claim result.size == header.size
  claim result[4] == find.shot.typed.height and result[5] == find.shot.typed.horizontal
  claim result[6] == find.shot.typed.zenith and result[7] == find.shot.typed.distance

  shot = find.shot
  var cells: List<Text> = ["{setup_number}", "{shot.line}", shot.time, shot.id]
  cells.append(shot.typed.cells())
  cells.append(wording.coordinates(find.logged))
  cells.push(find.status().name)
  cells.append(wording.coordinates(find.proposal?.point))
  cells.push(note)
  cells
}
