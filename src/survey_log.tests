const start = """
  kind,id,height,horizontal,zenith,distance,east,north,elevation
  marker,M1,,,,,100,200,50

  """

fn refusal(text: [u8], unit: AngleUnit = :degrees) -> Text {
  _ = read(text, unit) catch e { return "{e.line}: {e.message}" }
  "accepted"
}

test "reads each kind of row, and keeps the cells as they were typed" {
  rows = "setup,M1,1.55,,,,,,\nbacksight,M1,1.5,0,90,5,,,\nCheck, M1,1.5,0,90,5,,,\n"
    + ",,,,,,,,\nfind,Çanak 7,1.500, 045.10,90,1e1,,,\n"
  [:station(station), :backsight(_), :check(sighting), :find(shot)] =
    read(start + rows, :degrees) else panic("the entries are of other kinds")
  expect station.instrument_height == 1.55
  expect sighting.marker == Point { spot: Spot { east: 100.0, north: 200.0 }, elevation: 50.0 }
  expect (shot.line, shot.id, shot.reading.distance) == (7, "Çanak 7", 10.0)
  expect shot.typed
    == Typed { height: "1.500", horizontal: " 045.10", zenith: "90", distance: "1e1" }
}

test "a free row has only a label, and takes the fixes that follow it" {
  rows = "Free,M1,tall,,,,,,\nfix,M1,1.5,0,90,5,,,\nmarker,M2,,,,,0,0,0\n\nFIX,M2,1.5,0,90,5,,,\n"
  [:free(station)] = read(start + rows, :degrees) else panic("there should be one free station")
  expect (station.line, station.id) == (3, "M1")
  expect station.fixes.map(fix => fix.shot.line) == [4, 7]
  expect refusal(start + "free,,,,,,,,") == `3: id should be a name, not ""`
  expect refusal(start + "free,P,,,,,,,\nfix,P,1.5,0,90,5,,,") == "4: no marker row above defines P"
}

// A log with a sight for each kind and id. The first is on line 3.
fn sights(rows: [Str]) -> Text { start + rows.map(row => "{row},1.5,0,90,5,,,\n").join("") }

test "a reshot repeats the nearest find row above it with its id, whatever spaces are around that" {
  text = sights([
    "find,A", "find, A", "find,B", "reshot,A ", "Reshot,A", "find,A", "reshot,A", "reshot,B",
  ])
  shots =
    read(text, :degrees).filter_map(entry => if entry is :find(shot) { some(shot) } else { none })
  expect shots.map(shot => shot.repeats) == [none, none, none, 4, 4, none, 8, 5]
  expect shots[3].id == "A "
}

test "a reshot with no find above it is refused" {
  other = each("find,F1", "find,m1", "find,M 1", "check,M1")
  expect refusal(sights([other, "reshot,M1", "find,M1"]))
    == "4: no find row above this reshot has the id M1"
}

test "columns may come in any order, with a time and others among them" {
  text = "\u{feff}Time,note,ID,kind,distance,zenith,horizontal,height,east,north,elevation\r\n"
    + "09:15,\"bone, burnt\",F1,find,4,100,200,0,,,\r\n"
  [:find(shot)] = read(text, :gon) else panic("there should be one find")
  expect shot.time == "09:15"
  expect shot.reading.horizontal.to_degrees().is_near(180.0, 1e-9)
  expect shot.reading.zenith.to_degrees().is_near(90.0, 1e-9)
}

test "a marker may be repeated, but not moved" {
  expect refusal(start + "marker,M1,,,,,100.0,200,50") == "accepted"
  expect refusal(start + "marker,M1,,,,,100,200,51") == "3: marker M1 already has other coordinates"
}

test "a bad row is refused with its line" {
  expect refusal(start + "fnd,F1,1.5,0,90,5,,,")
    == `3: kind should be marker, setup, backsight, free, fix, check, find or reshot, not "fnd"`
  expect refusal(start + "find,,1.5,0,90,5,,,") == `3: id should be a name, not ""`
  expect refusal(start + "find,F1,,0,90,5,,,") == `3: height should be a number, not ""`
  expect refusal(start + "find,F1,1.5,nan,90,5,,,") == `3: horizontal should be a number, not "nan"`
  expect refusal(start + "find,F1,1.5,0,90,0,,,") == `3: distance should be above 0, not "0"`
  expect refusal(start + "find,F1,1.5,0,90,1e300,,,")
    == `3: distance should be within a billion metres of 0, not "1e300"`
  expect refusal(start + "check,M2,1.5,0,90,5,,,") == "3: no marker row above defines M2"
  expect refusal(start + "find,F1,1,5,0,90,5,,,").starts_with("3: ")
  expect refusal(concat([start, "find,", [0xC7], "anak"])) == "3: the text isn't UTF-8"
}

test "an angle has to fit the unit" {
  text = start + "find,F1,1.5,380,90,5,,,"
  expect refusal(text) == `3: horizontal should be from 0 to 360 degrees, not "380"`
  expect refusal(text, :gon) == "accepted"
}

test "the header needs every column" {
  expect refusal("") == "1: the header has no column named kind"
  expect refusal("kind,id,height\n") == "1: the header has no column named horizontal"
}

// Quotes. There's one rule: no row is lost between two of them, whatever its kind.

const runs_on = "a quote runs on into the next row: is it a ditto mark?"

// What a crew may type in a cell, with a quote that opens or closes by mistake.
table Opening | text: Str {
  ditto       | `"`
  with_space  | `" `
  with_words  | `" and dusty`
  unclosed    | `"loose`
  with_tab    | "\"\t"
}

table Closing | text: Str {
  ditto       | `"`
  with_space  | ` "`
  after_word  | `peg"`
  inches      | `2"`
}

// A log's cells. The header is row 0.
data Grid { rows: List<List<Text>> }

// A sound log of a marker, a find and a row of each of these kinds. Its nine columns may have a
// time before them and a note after them.
fn Grid.new(kinds: [Kind], has_extras: Bool = true) -> Grid {
  header: List<Text> = ["kind,id,height,horizontal,zenith,distance,east,north,elevation"]
  rows = header + ([Kind.marker, :find] + kinds).map(kind => "{kind.name},M,{cells_for(kind)}")
  Grid {
    rows: rows.map(row => {
      line = if has_extras { "time,{row},note" } else { copy row }
      line.split(',').map(text => copy text)
    }),
  }
}

table cells_for(kind: Kind) -> Str {
  :marker => ",,,,1,2,3"
  :setup  => "1.5,,,,,,"
  :free   => ",,,,,,"
  else    => "1.5,0,90,5,,,"
}

fn Grid.fill_blanks(edit self) {
  for edit cells in @rows {
    for edit text in cells {
      if text.is_empty() { text = "1" }
    }
  }
}

fn Grid.text(self, line_end: Str) -> Text { @rows.map(cells => cells.join(",")).join(line_end) }

test "a stray quote at the end of a row doesn't swallow the next, whatever their kinds" {
  above = each(Kind.find, :free, :reshot)
  var grid = Grid([above, each(Kind.all), each(Kind.all)], has_extras: false)
  grid.rows[4][8] = each(Opening.all).text
  grid.rows[5][8] = each(Closing.all).text
  expect refusal(grid.text("\n") + "\n") == "5: {runs_on}"
}

test "ditto marks in any cells of two rows are refused, around a reshot just as around a find" {
  kinds = each([Kind.free, :fix, :fix], [Kind.reshot, :reshot, :reshot])
  first = each(2..5)
  second = each(first + 1..6)
  (first_column, second_column) = (each(0..11), each(0..11))
  line_end = each("\n", "\r\n")
  var grid = Grid(kinds)
  grid.rows[first][first_column] = Opening.ditto.text
  grid.rows[second][second_column] = Closing.ditto.text
  text = grid.text(line_end) + line_end
  message = refusal(text)
  expect message.starts_with("{first + 1}: ")
  expect message == refusal(text.replace("reshot", "find"))
  if first_column == second_column {
    // Two marks in place of neighbouring kinds leave no kind to be seen between them.
    reason = if first_column == 1 and second == first + 1 { "kind should be" } else { runs_on }
    expect message.starts_with("{first + 1}: {reason}")
  }
}

// The first quote may be in the header.
test "no row of any kind is lost between two quotes" (
  kinds: List<Kind>,
  first: u8,
  gap: u8,
  opening: Opening,
  closing: Closing,
  fills_unused_cells: Bool,
) {
  line_end = each("\n", "\r\n")
  column = each(0, 2, 10)
  var grid = Grid(kinds)
  if fills_unused_cells { grid.fill_blanks() }
  expect refusal(grid.text(line_end)) == "accepted"

  from = Int(first) % (grid.rows.size - 1)
  to = from + 1 + Int(gap) % (grid.rows.size - 1 - from)
  grid.rows[from][column] = opening.text
  grid.rows[to][column] = closing.text
  expect refusal(grid.text(line_end)).starts_with("{from + 1}: ")
}

// Each row may have a ditto mark in one of its twelve cells.
type Column = Int where 0 <= it < 12

test "a log with ditto marks is refused, or has all of its rows" (dittos: List<Column?>) {
  var text = "time,kind,id,height,horizontal,zenith,distance,east,north,elevation,layer,note\n"
  for ditto in dittos {
    var cells = "09:15,find,F1,1.5,0,90,5,,,,IV,bone".split(',').list()
    if ditto is some(column) { cells[column] = "\"" }
    text.add("{cells.join(",")}\n")
  }

  entries = read(text, :degrees) catch _ {
    expect dittos.any(ditto => ditto is not none)
    return
  }

  expect entries.size == dittos.size
}

test "a quoted note may have commas and several lines" {
  note = each("burnt,\ncheck,\nlater", "a,b,c,d,e,f,g,h,i,j\nk", "a,b,c,d,e,f,g,h,i,find")
  expect refusal(start + "find,F1,1.5,0,90,5,,,\"{note}\"\n") == "accepted"
}

test "a long note that looks like a row is refused, whichever kind it names" {
  kind = each(Kind.all)
  word = kind.name
  note =
    each("a,b,c,d,e,f,g,h,i\n{word}", "\n{word},b,c,d,e,f,g,h,i", "was\n{word},M1,1.5,0,90,5,,,")
  expect refusal(start + "find,F1,1.5,0,90,5,,,\"{note}\"\n") == "3: {runs_on}"
}
