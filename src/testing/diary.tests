// A plain model of the whole command, for tests. Each station has one marker 10 m due north, each
// find is read 4 m due east, and each bump turns the tripod a degree. So the right output follows
// from the order of the rows, with none of the program's code. A free station stands over a site
// too, and also fixes a stake 10 m due south.

pub table Site | east: F64 | elevation: F64 {
  summit       | 100.0     | 60.0
  trench       | 300.0     | 50.0
}

pub table Height | typed: Str {
  low            | "1.400"
  high           | "1.625"
}

pub table Spelling | horizontal: Str | zenith: Str | distance: Str {
  plain            | "90"            | "90.0"      | "4"
  padded           | "090.000"       | " 90 "      | "4.0000"
  scientific       | "+90"           | "9e1"       | "0.4E1"
}

// A free station fixes its peg and its stake at this distance, which leaves it over its site.
pub table Fixing | distance: Str {
  agreeing       | "10"
  one_left_out   | "10"
  disagreeing    | "10.5"
}

pub type Step =
  | set_up(Site, Height)
  | free(Site, Height, Fixing)
  | backsight
  | check
  | bump_and_check
  | blunder
  | find(Spelling)
  | reshot(Spelling)
  | blank_line
  | blank_row
  | marker_again

// `readings` are the id and the four readings. `turn` is how many degrees the setup has turned.
pub data Row {
  step: Step,
  line: Int,
  setup: Int,
  site: Site,
  turn: Int,
  readings: List<Text>,
  is_left_out: Bool = false,
}

pub data Diary {
  lines: List<Text>,
  rows: List<Row> = [],
  setups: List<(Site, Height, Fixing?)> = [],
}

pub fn Diary.new(steps: [Step]) -> Diary {
  var diary = Diary { lines: ["kind,id,height,horizontal,zenith,distance,east,north,elevation"] }
  diary.add(:marker_again)
  diary.add(:set_up(:summit, :low))
  for step in steps { diary.add(step) }
  diary
}

fn Diary.add(edit self, step: Step) {
  match step {
    :set_up(site, height) => {
      @lines.push("setup,{site.name},{height.typed},,,,,,")
      @add_backsight(site, height)
    }
    :free(site, height, fixing) => {
      @lines.push("free,{site.name},,,,,,,")
      @setups.push((site, height, fixing))
      if fixing == :one_left_out {
        @record("fix", step, 0, ["{site.name}-peg", "2", "0", "90", "15"])
        @rows[@rows.size - 1].is_left_out = true
      }

      @record("fix", step, 0, ["{site.name}-stake", height.typed, "180", "90", fixing.distance])
      @record("fix", step, 0, ["{site.name}-peg", height.typed, "0", "90", fixing.distance])
    }
    :backsight => {
      (site, height, fixing) = @setups[@setups.size - 1]
      if fixing is none { @add_backsight(site, height) } else { @add(:set_up(site, height)) }
    }
    :check | :bump_and_check | :blunder | :find(_) => @measure(step)
    :reshot(typed) => {
      if not @rows.any(row => row.step == :find(typed)) { @measure(:find(typed)) }
      @measure(step)
    }
    :blank_line => @lines.push("")
    :blank_row => @lines.push(", ,,,,,,,")
    :marker_again => for site in Site.all {
      @lines.push("marker,{site.name},,,,,{site.east},200,{site.elevation}")
      @lines.push("marker,{site.name}-peg,,,,,{site.east},210,{site.elevation}")
      @lines.push("marker,{site.name}-stake,,,,,{site.east},190,{site.elevation}")
    }
  }
}

fn Diary.add_backsight(edit self, site: Site, height: Height) {
  @setups.push((site, height, none))
  @measure(:backsight)
}

fn Diary.measure(edit self, step: Step) {
  (site, height, _) = @setups[@setups.size - 1]
  var turn = if step == :backsight { 0 } else { @rows[@rows.size - 1].turn }
  if step == :bump_and_check { turn += 1 }
  readings: List<Text> = match step {
    // Finds may share an id.
    :find(typed) | :reshot(typed) => [
      typed.name,
      height.typed,
      typed.horizontal,
      typed.zenith,
      typed.distance,
    ]
    :blunder => ["{site.name}-peg", height.typed, "{turn}", "90", "15"]
    else => ["{site.name}-peg", height.typed, "{turn}", "90", "10"]
  }

  kind = match step {
    :find(_) => "find"
    :reshot(_) => "reshot"
    :backsight => "backsight"
    else => "check"
  }

  @record(kind, step, turn, readings)
}

fn Diary.record(edit self, kind: Str, step: Step, turn: Int, readings: List<Text>) {
  (site, _, _) = @setups[@setups.size - 1]
  @lines.push("{kind},{readings.join(",")},,,")
  @rows.push(Row { step, line: @lines.size, setup: @setups.size, site, turn, readings })
}

pub fn Row.is_find(self) -> Bool { @step is :find(_) | :reshot(_) }

fn Diary.checks_after(self, find: Row) -> List<Row> {
  @rows.filter(row => row.setup == find.setup and row.line > find.line and not row.is_find())
}

fn Diary.is_unsettled(self, row: Row) -> Bool { @setups[row.setup - 1].2 == :disagreeing }

pub fn Diary.is_doubtful(self, row: Row) -> Bool {
  match row.step {
    :find(_) | :reshot(_) => @status(row) == "doubtful"
    :free(_, _, _) => row.is_left_out or @is_unsettled(row)
    :blunder => not @is_unsettled(row)
    else => false
  }
}

pub fn Diary.status(self, find: Row) -> Str {
  if @is_unsettled(find) { return "doubtful" }
  before = @rows.last_where(row => row.line < find.line and not row.is_find())?.step
  after = @checks_after(find).first()?.step
  if before is some(:blunder) or after is some(:blunder | :bump_and_check) { return "doubtful" }
  if find.turn > 0 { "corrected" } else if after is none { "unchecked" } else { "good" }
}

fn Diary.reshots(self, find: Row) -> List<Row> {
  :find(typed) = find.step else return []
  later = @rows.filter(row => row.line > find.line)
  end = later.find_where(row => row.step == find.step) else later.size
  later[..end].filter(row => row.step == :reshot(typed))
}

fn Diary.placer(self, find: Row) -> Row? {
  if @status(find) != "doubtful" { return none }
  @reshots(find).last_where(row => row.setup == find.setup and @status(row) is "good" | "corrected")
}

// A find's note, given the one that it has if every reshot is logged as a find.
pub fn Diary.note(self, find: Row, plain: Str) -> Text {
  if @placer(find) is some(placer) {
    is_unchecked = @checks_after(placer).is_empty()
    warning = if is_unchecked { "; reshot: no check follows it in its setup" } else { "" }
    return "placed by its reshot on line {placer.line}{warning}"
  }

  last = @reshots(find).last() else return plain
  "{plain}{if plain.is_empty() { "" } else { "; " }}reshot on line {last.line}"
}

// A find's logged position, its status and its proposed position.
pub fn Diary.verdict(self, find: Row) -> List<Text> {
  turn = @checks_after(find).first_where(row => row.step != :blunder)?.turn else find.turn
  var cells = position(find.site, 0)
  cells.push(@status(find))
  if @placer(find) is some(placer) {
    cells.append(position(placer.site, placer.turn))
  } else if turn > 0 and not @is_unsettled(find) {
    cells.append(position(find.site, turn))
  } else {
    cells.append(["", "", ""])
  }

  cells
}

fn position(site: Site, turn: Int) -> List<Text> {
  angle = F64(turn).to_radians()
  [site.east + 4.0 * angle.cos(), 200.0 + 4.0 * angle.sin(), site.elevation].map(x => x.to_fixed(3))
}
