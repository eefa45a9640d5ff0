// Reads a survey log, which is a CSV file whose format README.md gives.
part rules/reading

import csv
import math { tau }
import ./geometry { Point, Reading, Spot }

pub table AngleUnit | full_circle: F64 {
  degrees           | 360.0
  gon               | 400.0
}

pub fn AngleUnit.of_radians(self, angle: F64) -> F64 { angle / tau * @full_circle }

// A measurement's cells, character for character. These are what the output shows as its readings.
pub data Typed { height: Text, horizontal: Text, zenith: Text, distance: Text }

pub fn Typed.cells(self) -> List<Text> { [@height, @horizontal, @zenith, @distance] }

// One measurement. `time` is empty if the log doesn't give it. `pole` is the height of the prism
// above the point, as it was typed. A reshot is a find that `repeats` the one on an earlier line.
pub data Shot {
  line: Int,
  id: Text,
  time: Text,
  typed: Typed,
  pole: F64,
  reading: Reading,
  repeats: Int? = none,
}

// A measurement of a marker, with the place where that marker really is.
pub data Sighting { shot: Shot, marker: Point }

pub fn Sighting.marker_id(self) -> Str { @shot.id.trim() }

// How many metres above its marker it lands, from an instrument at this elevation.
pub fn Sighting.height_miss(self, instrument_elevation: F64) -> F64 {
  instrument_elevation + @shot.reading.rise(@shot.pole) - @marker.elevation
}

pub data Station { id: Text, point: Point, instrument_height: F64 }

// A tripod on an unknown point, with the sights of markers that fix its position.
pub data FreeStation { line: Int, id: Text, fixes: List<Sighting> = [] }

pub type Entry =
  | station(Station)
  | backsight(Sighting)
  | free(FreeStation)
  | fix(Sighting)  // In what `read` returns, this is a fix that has no free station to join.
  | check(Sighting)
  | find(Shot)

pub data BadLog { line: Int, message: Text }

type Kind = marker | setup | backsight | free | fix | check | find | reshot

// The line of the last find row with each id, among a log's first `count` entries.
type FindIndex { lines: Map<Text, Int> = Map(), count: Size = 0 }

const columns: List<Text> = [
  "kind", "id", "height", "horizontal", "zenith", "distance", "east", "north", "elevation",
]

// No map grid reaches this far, and a float still holds such a length to well under a millimetre.
const longest_length = 1e9

pub fn read(bytes: [u8], unit: AngleUnit) -> List<Entry> {
  // Each row but a marker's or a blank one is read once, in order, with its cells as typed.
  claim if succeeds {
    result.flat_map(entry => entry.records()) == records_in(bytes)
  }

  // Each reshot repeats the nearest find row above it that has its id.
  claim if succeeds { reshots_are_paired(result) }

  read_rows(decode(bytes), unit) catch csv.ParseError(e) {
    fail BadLog { line: e.line, message: "{e.kind.message()}" }
  }
}

fn decode(bytes: [u8]) -> Str {
  bytes.utf8() else {
    index = bytes.split('\n').list().find_where(line => line.utf8() is none)
      else panic("text is UTF-8 if all of its lines are")
    fail BadLog { line: index + 1, message: "the text isn't UTF-8" }
  }
}

fn read_rows(text: Str, unit: AngleUnit) -> List<Entry> {
  claim if succeeds {
    result.flat_map(entry => entry.records()) == records_in(text)
  }

  claim if succeeds { reshots_are_paired(result) }

  var row = open(text)
  spec table = table_in(text)
  spec var count = 1
  var entries = List<Entry>(), markers = Map<Text, Point>(), finds = FindIndex {}
  loop {
    invariant 1 <= count <= table.size and csv.table_of(row.remaining(), ',') == table[count..]
    invariant entries.flat_map(entry => entry.records())
      == table[1..count].flat_map(cells => records_in_row(column_names(table), cells))
    invariant finds.is_true_of(entries) and (finds.count == 0 or finds.count < entries.size)

    if not next_row(edit row) { return entries }
    spec count += 1
    entry = read_entry(row, entries, edit markers, edit finds, unit) else continue
    add_entry(edit entries, entry)
  }
}

fn add_entry(edit entries: List<Entry>, take entry: Entry) {
  claim entries.flat_map(added => added.records())
    == (old entries).flat_map(added => added.records()) + (old entry).records()
  claim entries.size >= (old entries).size + if old entry is :find(_) { 1 } else { 0 }
  claim every count in 0..(old entries).size { identical(entries[..count], (old entries)[..count]) }
  claim if reshots_are_paired(old entries) and (old entry).repeats_nearest_find(old entries) {
    reshots_are_paired(entries)
  }

  if entry is :fix(sighting) and edit entries.last() is some(:free(station)) {
    station.fixes.push(sighting)
  } else {
    entries.push(entry)
  }
}

// Reads the header.
fn open(text: Str) -> csv.Reader {
  claim if succeeds {
    table = table_in(text)
    table.size > 0
      and bytes_of(result.names) == column_names(table)
      and csv.table_of(result.remaining(), ',') == table[1..]
      and result.separator_byte() == ','
      and not result.is_exact()
  }

  var row = csv.named_reader(text, ',')
  proof csv.table_splits_at_first_record(row.names, csv.without_bom(text, true), ',')
  refuse_swallowed_rows(row.names, 1)
  row.rename_columns(name => name.trim().lower_ascii())
  if columns.first_where(name => not row.names.has(name)) is some(missing) {
    fail BadLog { line: 1, message: "the header has no column named {missing}" }
  }

  row
}

fn next_row(edit row: csv.Reader) -> Bool {
  proved require row.separator_byte() == ',' and not row.is_exact()
  claim row.separator_byte() == ',' and not row.is_exact() and row.names == old row.names
  claim if succeeds {
    csv.table_of((old row).remaining(), ',')
      == if result { [bytes_of(row.row)] + csv.table_of(row.remaining(), ',') } else { [] }
  }

  row.next()
}

// Returns none for a blank row or a marker.
fn read_entry(
  row: csv.Reader,
  above: [Entry],
  edit markers: Map<Text, Point>,
  edit finds: FindIndex,
  unit: AngleUnit,
) -> Entry? {
  proved require finds.is_true_of(above)
  claim finds.is_true_of(above)
  claim if succeeds { finds.count == old finds.count or result is some(:find(_)) }
  claim if succeeds and result is some(entry) { entry.repeats_nearest_find(above) }

  spec records = records_in_row(bytes_of(row.names), bytes_of(row.row))
  claim if succeeds {
    if result is some(entry) { records == entry.records() } else { records.size == 0 }
  }

  if row.row.all(each_cell => each_cell.is_blank()) { return none }
  refuse_swallowed_rows(row.row, row.line)
  match read_kind(row) {
    :marker => {
      add_marker(edit markers, row)
      none
    }
    :setup => :station(read_station(row, markers))
    :backsight => :backsight(read_sighting(row, markers, unit))
    :free => :free(FreeStation { line: row.line, id: read_id(row) })
    :fix => :fix(read_sighting(row, markers, unit))
    :check => :check(read_sighting(row, markers, unit))
    :find => :find(read_shot(row, unit))
    :reshot => :find(read_reshot(row, above, edit finds, unit))
  }
}

// Two ditto marks, one below the other, are valid CSV for one cell that holds all that's between.
fn refuse_swallowed_rows(cells: [Text], line: Int) {
  if cells.any(text => holds_a_row(text, cells.size)) {
    fail BadLog { line, message: "a quote runs on into the next row: is it a ditto mark?" }
  }
}

fn holds_a_row(text: Str, column_count: Int) -> Bool {
  if not text.has('\n') or text.count(",") < column_count - 1 { return false }
  text.lines().any(line => line.split(',').any(word => kind_named(word) is not none))
}

fn kind_named(word: Str) -> Kind? { Kind.from_name(word.trim().lower_ascii()) }

fn read_kind(row: csv.Reader) -> Kind {
  claim if succeeds {
    result.name == kind_in(bytes_of(row.names), bytes_of(row.row))
  }

  kind_named(cell(row, "kind"))
    else fail bad_cell(row, "kind", "marker, setup, backsight, free, fix, check, find or reshot")
}

fn add_marker(edit markers: Map<Text, Point>, row: csv.Reader) {
  id = read_id(row).trim()
  spot = Spot { east: read_length(row, "east"), north: read_length(row, "north") }
  point = Point { spot, elevation: read_length(row, "elevation") }
  if markers.get(id) is some(earlier) and earlier != point {
    fail BadLog { line: row.line, message: "marker {id} already has other coordinates" }
  }

  markers[id] = point
}

fn named_marker(row: csv.Reader, markers: Map<Text, Point>) -> Point {
  id = read_id(row).trim()
  markers.get(id) else fail BadLog { line: row.line, message: "no marker row above defines {id}" }
}

fn read_station(row: csv.Reader, markers: Map<Text, Point>) -> Station {
  Station {
    id: read_id(row),
    point: named_marker(row, markers),
    instrument_height: read_length(row, "height"),
  }
}

fn read_sighting(row: csv.Reader, markers: Map<Text, Point>, unit: AngleUnit) -> Sighting {
  Sighting { shot: read_shot(row, unit), marker: named_marker(row, markers) }
}

fn read_shot(row: csv.Reader, unit: AngleUnit) -> Shot {
  claim if succeeds {
    result.cells() == shot_cells_in(bytes_of(row.names), bytes_of(row.row))
  }

  typed = Typed {
    height: cell(row, "height"),
    horizontal: cell(row, "horizontal"),
    zenith: cell(row, "zenith"),
    distance: cell(row, "distance"),
  }

  pole = read_length(row, "height")
  reading = Reading {
    horizontal: read_angle(row, "horizontal", unit),
    zenith: read_angle(row, "zenith", unit),
    distance: read_length(row, "distance"),
  }

  // Instruments log a distance of 0 when they got no reflection.
  if reading.distance <= 0.0 { fail bad_cell(row, "distance", "above 0") }
  Shot { line: row.line, id: read_id(row), time: row.get("time") else "", typed, pole, reading }
}

fn read_reshot(row: csv.Reader, above: [Entry], edit finds: FindIndex, unit: AngleUnit) -> Shot {
  proved require finds.is_true_of(above)
  claim finds.is_true_of(above)
  claim if succeeds {
    result.repeats is some(line)
      and line == last_find_line(above, result.id.trim())
      and result.cells() == shot_cells_in(bytes_of(row.names), bytes_of(row.row))
  }

  shot = read_shot(row, unit)
  id = shot.id.trim()
  finds.catch_up(above)
  line = finds.lines.get(id)
    else fail BadLog { line: row.line, message: "no find row above this reshot has the id {id}" }
  Shot { ..shot, repeats: line }
}

// Only a reshot calls for this, so a log that has none never pays for the index.
fn FindIndex.catch_up(edit self, entries: [Entry]) {
  proved require @is_true_of(entries)
  claim @is_true_of(entries) and @count == entries.size

  while @count < entries.size {
    if entries[@count] is :find(shot) and shot.repeats is none {
      @lines[shot.id.trim()] = shot.line
    }

    @count += 1
  }
}

fn read_id(row: csv.Reader) -> Str {
  id = cell(row, "id")
  if id.is_blank() { fail bad_cell(row, "id", "a name") }
  id
}

fn read_length(row: csv.Reader, column: Str) -> F64 {
  metres = read_number(row, column)
  if metres.abs() > longest_length { fail bad_cell(row, column, "within a billion metres of 0") }
  metres
}

fn read_angle(row: csv.Reader, column: Str, unit: AngleUnit) -> F64 {
  angle = read_number(row, column)
  if not (0.0 <= angle <= unit.full_circle) {
    fail bad_cell(row, column, "from 0 to {unit.full_circle} {unit.name}")
  }

  angle / unit.full_circle * tau
}

fn read_number(row: csv.Reader, column: Str) -> F64 {
  cell(row, column).trim().to_float() else fail bad_cell(row, column, "a number")
}

fn cell(row: csv.Reader, column: Str) -> Str {
  claim result == cell_in(bytes_of(row.names), bytes_of(row.row), column)

  row.get(column) else panic("the header was checked for every column")
}

fn bad_cell(row: csv.Reader, column: Str, wanted: Str) -> BadLog {
  BadLog { line: row.line, message: "{column} should be {wanted}, not \"{cell(row, column)}\"" }
}
