// Says what a log's text holds, by the CSV library's definition of a table, for the claims that
// every row is read.
part of survey_log

// A row's kind, and then its id and any readings as they were typed.
spec data Record { kind: List<u8>, cells: List<List<u8>> }

spec fn table_in(text: [u8]) -> List<List<List<u8>>> {
  csv.table_of(csv.without_bom(text, true), ',')
}

spec fn column_names(table: [List<List<u8>>]) -> List<List<u8>> {
  (table.first() else []).map(name => name.trim().lower_ascii())
}

spec fn cell_in(names: [List<u8>], cells: [List<u8>], column: [u8]) -> List<u8> {
  at = names.find_where(name => name == column) else return []
  cells.get(at) else []
}

spec fn kind_in(names: [List<u8>], cells: [List<u8>]) -> List<u8> {
  cell_in(names, cells, "kind").trim().lower_ascii()
}

spec fn shot_cells_in(names: [List<u8>], cells: [List<u8>]) -> List<List<u8>> {
  [
    cell_in(names, cells, "id"),
    cell_in(names, cells, "height"),
    cell_in(names, cells, "horizontal"),
    cell_in(names, cells, "zenith"),
    cell_in(names, cells, "distance"),
  ]
}

spec fn records_in_row(names: [List<u8>], cells: [List<u8>]) -> [Record] {
  opaque
  kind = kind_in(names, cells)
  if kind == "marker" or every text in cells { is_blank(text) } { return [] }
  if kind == "setup" or kind == "free" {
    return [Record { kind, cells: [cell_in(names, cells, "id")] }]
  }

  [Record { kind, cells: shot_cells_in(names, cells) }]
}

spec fn records_in(text: [u8]) -> [Record] {
  table = table_in(text)
  if table.size == 0 { return [] }
  table[1..].flat_map(cells => records_in_row(column_names(table), cells))
}

spec fn bytes_of(texts: [Text]) -> List<List<u8>> { texts.map(text => text.bytes) }

spec fn Shot.cells(self) -> List<List<u8>> {
  [
    @id.bytes,
    @typed.height.bytes,
    @typed.horizontal.bytes,
    @typed.zenith.bytes,
    @typed.distance.bytes,
  ]
}

spec fn Shot.record(self, kind: [u8]) -> Record { Record { kind, cells: @cells() } }

spec fn Entry.records(self) -> [Record] {
  match self {
    :station(station) => [Record { kind: "setup".bytes, cells: [station.id.bytes] }]
    :backsight(sighting) => [sighting.shot.record("backsight")]
    :free(station) => [Record { kind: "free".bytes, cells: [station.id.bytes] }]
      + station.fixes.map(fix => fix.shot.record("fix"))
    :fix(sighting) => [sighting.shot.record("fix")]
    :check(sighting) => [sighting.shot.record("check")]
    :find(shot) => [shot.record(if shot.repeats is none { "find" } else { "reshot" })]
  }
}

spec fn is_blank(bytes: [u8]) -> Bool {
  every char in utf8_chars(bytes) { is_blank_char(char) }
}

// The line of the last find row that has this id, but for spaces around it.
spec fn last_find_line(entries: [Entry], id: Str) -> Int? {
  last = entries.last() else return none
  if last is :find(shot) and shot.repeats is none and shot.id.trim() == id { return shot.line }
  last_find_line(entries[..entries.size - 1], id)
}

spec fn Entry.repeats_nearest_find(self, above: [Entry]) -> Bool {
  if self is :find(shot) and shot.repeats is not none {
    shot.repeats == last_find_line(above, shot.id.trim())
  }
}

spec fn reshots_are_paired(entries: [Entry]) -> Bool {
  every at, entry in entries { entry.repeats_nearest_find(entries[..at]) }
}

spec fn FindIndex.is_true_of(self, entries: [Entry]) -> Bool {
  @count <= entries.size
    and every id: Text { @lines.get(id) == last_find_line(entries[..@count], id) }
}
