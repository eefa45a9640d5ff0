// A crew in the field, for tests. It knows where everything really is, and writes the log that its
// instrument would. Its arithmetic shares nothing with the program's.
import ../setups { Setup }
import ../survey_log

pub data Place { east: F64, north: F64, elevation: F64 }

pub table Marker | east: F64 | north: F64 | elevation: F64 {
  station        | 1000.0    | 2000.0     | 100.0
  wall           | 1000.0    | 2020.0     | 100.5
  rock           | 1015.0    | 1995.0     | 99.2
  post           | 988.0     | 1990.0     | 101.0
  near           | 1000.8    | 2000.6     | 100.1
}

pub type Target = Marker where it != :station

// Where a marker really is, or a place this many metres east and north of it.
pub fn Marker.place(self, east: F64 = 0.0, north: F64 = 0.0) -> Place {
  Place { east: @east + east, north: @north + north, elevation: @elevation }
}

// The place that's `metres` from a marker, towards this bearing.
pub fn Marker.towards(self, bearing: F64, metres: F64) -> Place {
  angle = bearing.to_radians()
  @place(metres * angle.sin(), metres * angle.cos())
}

// Another marker at this bearing from the station, which is just as far and as high as the wall.
pub fn twin_of_wall(bearing: F64) -> Place {
  Place { ..Marker.station.towards(bearing, 20.0), elevation: Marker.wall.elevation }
}

pub type Kind = backsight | fix | check | find | reshot

pub data Crew {
  rows: List<Text>,
  finds: List<Place> = [],
  instrument: Place = Place { east: 0.0, north: 0.0, elevation: 0.0 },
  zero: F64 = 0.0,
  pole: F64 = 1.5,
  typed_pole: F64 = 1.5,
  // The instrument reads in degrees if this is 360, and in gon if it's 400.
  full_circle: F64 = 360.0,
  // The prism is off by up to this many metres along each axis, differently on each row.
  wobble: F64 = 0.0,
  // How many metres the tripod has slid since it was set up, and had slid by each find.
  slid: F64 = 0.0,
  slid_by_find: List<F64> = [],
  // The latest sight that was really on its marker.
  last_view: View? = none,
  // The instrument's real elevation at each line that has a measurement.
  elevation_by_line: Map<Int, F64> = Map(),
}

// A crew that has set up and taken its backsight.
pub fn Crew.new() -> Crew {
  var crew = Crew.unpacked()
  crew.set_up()
  crew
}

// A crew that has only listed its markers. Any that are `mislisted` get those coordinates.
pub fn Crew.unpacked(mislisted: [(Marker, Place)] = []) -> Crew {
  var crew = Crew { rows: ["kind,id,height,horizontal,zenith,distance,east,north,elevation"] }
  wrong_places = Map.of_pairs(mislisted)
  for marker in Marker.all {
    crew.list_marker(marker.name, wrong_places.get(marker) else marker.place())
  }

  crew
}

pub fn Crew.list_marker(edit self, id: Str, place: Place) {
  @rows.push("marker,{id},,,,,{place.east},{place.north},{place.elevation}")
}

// The instrument's real height is always 1.55, and the backsight is always logged as the wall.
pub fn Crew.set_up(edit self, typed_height: F64 = 1.55, sighted: Place = Marker.wall.place()) {
  @instrument = Place { east: 1000.0, north: 2000.0, elevation: 101.55 }
  @zero = 37.0
  @slid = 0.0
  @rows.push("setup,station,{typed_height},,,,,,")
  @measure(:backsight, "wall", sighted)
  if sighted == Marker.wall.place() { @last_view = @view(:wall) }
}

// Stands the tripod on no marker, this far east and north of the station.
pub fn Crew.set_up_free(edit self, east: F64 = -3.0, north: F64 = 2.0, zero: F64 = 211.0) {
  @instrument = Place { east: 1000.0 + east, north: 2000.0 + north, elevation: 100.87 }
  @zero = zero
  @slid = 0.0
  @rows.push("free,P,,,,,,,")
}

// A crew that has just begun a free station, and has yet to fix it.
pub fn Crew.free() -> Crew {
  var crew = Crew.unpacked()
  crew.set_up_free()
  crew
}

pub fn Crew.fix(edit self, marker: Marker, slip: F64 = 0.0) { @sight(:fix, marker, slip) }

// `turn` is in degrees.
pub fn Crew.bump(edit self, turn: F64 = 0.0, east: F64 = 0.0, north: F64 = 0.0, up: F64 = 0.0) {
  @zero += turn
  @slid += east.hypot(north)
  @instrument.east += east
  @instrument.north += north
  @instrument.elevation += up
}

pub fn Crew.set_pole(edit self, real: F64, typed: F64) {
  @pole = real
  @typed_pole = typed
}

// `slip` is how far east of the marker the pole stands.
pub fn Crew.check(edit self, marker: Marker, slip: F64 = 0.0) { @sight(:check, marker, slip) }

pub type LeanMillimetres = Int where 30 <= it <= 190

// A check whose prism is `metres` from the marker, towards this bearing.
pub fn Crew.lean(edit self, marker: Marker, metres: F64, bearing: F64) {
  @measure(:check, marker.name, marker.towards(bearing, metres))
}

// Lists a new marker, this far east and north of the station, and checks it.
pub fn Crew.check_peg(edit self, east: F64, north: F64) {
  id = "peg{@rows.size}"
  place = Marker.station.place(east, north)
  @list_marker(id, place)
  @measure(:check, id, place)
}

pub fn Crew.misname(edit self, sighted: Place, logged: Marker) {
  @measure(:check, logged.name, sighted)
}

pub fn Crew.mistake_for_wall(edit self, bearing: F64) { @misname(twin_of_wall(bearing), :wall) }

// Each find is in a different place.
pub fn Crew.find(edit self) {
  n = F64(@finds.size % 20)
  place = Place { east: 992.0 + 0.9 * n, north: 2009.0 - 0.2 * n, elevation: 98.0 - 0.05 * n }
  @measure_find(:find, @finds.size + 1, place)
}

// Measures a find again. The first has the number 1.
pub fn Crew.reshoot(edit self, number: Int) { @measure_find(:reshot, number, @finds[number - 1]) }

fn Crew.measure_find(edit self, kind: Kind, number: Int, place: Place) {
  @finds.push(place)
  @slid_by_find.push(@slid)
  @measure(kind, "F{number}", place)
}

pub table Pole | height: F64 {
  short        | 1.3
  usual        | 1.5
  long         | 2.0
}

// One thing that may happen between two rounds of checks.
pub type Event =
  | nothing
  | new_pole(Pole)
  | mistyped_pole(Pole)
  | turn(Bool)
  | slide(Bool)
  | knock
  | new_setup

pub type Events = List<Event> where it.size <= 12

pub fn Event.is_bump(self) -> Bool { self is :turn(_) | :slide(_) | :knock }

pub fn Crew.undergo(edit self, event: Event) {
  match event {
    :nothing => {}
    :new_pole(pole) => @set_pole(pole.height, pole.height)
    :mistyped_pole(pole) => @set_pole(pole.height + 0.3, pole.height)
    :turn(is_clockwise) => @bump(turn: if is_clockwise { 0.4 } else { -0.3 })
    :slide(is_east) => if is_east { @bump(east: 0.04) } else { @bump(north: -0.05) }
    :knock => @bump(turn: 0.7, east: -0.02, north: 0.03, up: -0.025)
    :new_setup => @set_up()
  }
}

// Works a round for each event. A round has a find on either side of its event, and then checks two
// markers with a find between.
pub fn dig_on(take crew: Crew, events: [Event]) -> Crew {
  for event in events {
    crew.find()
    crew.undergo(event)
    crew.find()
    crew.check(:wall)
    crew.find()
    crew.check(:rock)
  }

  crew
}

pub fn dig(events: [Event], wobble: F64) -> Crew { dig_on(Crew { ..Crew(), wobble }, events) }

// Whether a bump moves a marker, as the instrument sees it, to where it was for an earlier crew.
pub fn brings_marker_back(before: Crew, after: Crew, earlier: [Crew]) -> Bool {
  Marker.all.any(marker => {
    seen = after.view(marker)
    not seen.agrees_with(before.view(marker))
      and earlier.any(crew => seen.agrees_with(crew.view(marker)))
  })
}

// Leaves out each bump that brings a marker back, since the checks then say that the tripod never
// moved.
pub fn without_returns(take crew: Crew, events: [Event]) -> List<Event> {
  var kept = List<Event>(), before_bumps = List<Crew>()
  for event in events {
    var changed = copy crew
    changed.undergo(event)
    if event.is_bump() and brings_marker_back(crew, changed, before_bumps) { continue }
    if event.is_bump() { before_bumps.push(crew) }
    if event == :new_setup { before_bumps.clear() }
    kept.push(event)
    crew = changed
  }

  kept
}

// Two markers that are nearer together than this look just like a turn.
pub type TwinBearing = Int where 11 <= it <= 349

pub data Misnaming { sighted: Target, logged: Target } where sighted != logged

// One thing that a crew with no routine may do next. A test that's about just some of these draws
// them by a `where`.
pub type Action =
  | find
  | check(Marker)
  | slip(Marker)
  | misname(Misnaming)
  | mistake_for_wall(TwinBearing)
  | undergo(Event)
  | large_knock
  | turn_and_check(is_large: Bool)

pub fn Action.is_sound_work(self) -> Bool { self is :find | :check(_) and self != :check(:station) }

pub fn Crew.perform(edit self, action: Action) {
  match action {
    :find => @find()
    :check(marker) => @check(marker)
    :slip(marker) => @check(marker, slip: 0.05)
    :misname(mistake) => @misname(mistake.sighted.place(), mistake.logged)
    :mistake_for_wall(bearing) => @mistake_for_wall(F64(bearing))
    :undergo(event) => @undergo(event)
    // The knocks stay short of 110 degrees, where the post would look just like the rock.
    :large_knock => if @zero < 100.0 { @bump(turn: 15.0, east: 0.05) }
    :turn_and_check(is_large) => {
      @bump(turn: if is_large { 15.0 } else { 2.0 })
      @check(:wall)
    }
  }
}

// What may happen before one check. A blunder is a check that's metres from the marker it names.
pub data Spell { new_pole: Pole?, sinks: Bool, turns: Bool, has_blunder: Bool, marker: Target }

pub type Spells = List<Spell> where it.size <= 12

// A crew whose tripod sinks 25 mm at a time and turns at most once, and whose poles are all typed
// rightly. It never changes poles just as the tripod sinks straight down, since that gives the very
// log that a mistyped pole would.
pub fn Crew.on_soft_ground(spells: [Spell], typed_height: F64) -> Crew {
  var crew = Crew.unpacked(), has_turned = false
  crew.set_up(typed_height)
  for spell in spells {
    turns = spell.turns and not has_turned
    crew.find()
    crew.bump(turn: if turns { 0.3 } else { 0.0 }, up: if spell.sinks { -0.025 } else { 0.0 })
    if turns { has_turned = true }
    if spell.new_pole is some(pole) and (turns or not spell.sinks) { crew.undergo(:new_pole(pole)) }
    crew.end_spell(spell)
  }

  crew.check(:wall)
  crew
}

pub fn Crew.end_spell(edit self, spell: Spell) {
  if spell.has_blunder { @check(:rock, slip: 5.0) }
  @find()
  @check(spell.marker)
}

pub fn Crew.log(self) -> Text { @rows.join("\n") + "\n" }

pub fn Crew.last_line(self) -> Int { @rows.size }

// The same crew, if it had left these lines of its log blank.
pub fn Crew.without(self, lines: [Int]) -> Crew {
  var crew = copy self
  for line in lines { crew.rows[line - 1] = "" }
  crew
}

// The same crew, if another had carried on in its log.
pub fn Crew.followed_by(self, other: Crew) -> Crew {
  Crew { ..self, rows: @rows + other.rows[1..] }
}

pub fn Crew.setups(self) -> List<Setup> { setups.split(survey_log.read(@log(), :degrees), 10) }

// How far a spot really is from the instrument, on the level.
pub fn Crew.range(self, east: F64, north: F64) -> F64 {
  (east - @instrument.east).hypot(north - @instrument.north)
}

// Where a marker is as the instrument sees it, to the right of its zero direction and along it.
pub fn Crew.view(self, marker: Marker) -> View {
  east = marker.east - @instrument.east
  north = marker.north - @instrument.north
  zero = @zero.to_radians()
  View {
    marker,
    right: east * zero.cos() - north * zero.sin(),
    ahead: east * zero.sin() + north * zero.cos(),
  }
}

pub data View { marker: Marker, right: F64, ahead: F64 }

// Whether a tripod that stood still could have given both views, each to within 10 mm.
pub fn View.agrees_with(self, other: View) -> Bool {
  real = (@marker.east - other.marker.east).hypot(@marker.north - other.marker.north)
  seen = (@right - other.right).hypot(@ahead - other.ahead)
  seen.is_near(real, 0.021)
}

fn Crew.sight(edit self, kind: Kind, marker: Marker, slip: F64) {
  @measure(kind, marker.name, marker.place(east: slip))
  if slip == 0.0 { @last_view = @view(marker) }
}

// Sights the pole on this place, and logs that under any kind and id.
pub fn Crew.measure(edit self, kind: Kind, id: Str, place: Place) {
  row = F64(@rows.size)
  east = place.east - @instrument.east + @wobble * (row * 1.7).sin()
  north = place.north - @instrument.north + @wobble * (row * 2.9).sin()
  up = place.elevation + @pole - @instrument.elevation + @wobble * (row * 4.3).sin()
  distance = (east * east + north * north + up * up).sqrt()
  horizontal = (90.0 - north.atan2(east).to_degrees() - @zero).floor_mod(360.0)
  zenith = (up / distance).acos().to_degrees()
  scale = @full_circle / 360.0
  angles = "{(horizontal * scale).to_fixed(4)},{(zenith * scale).to_fixed(4)}"
  @rows.push("{kind.name},{id},{@typed_pole.to_fixed(3)},{angles},{distance.to_fixed(4)},,,")
  @elevation_by_line[@last_line()] = @instrument.elevation
}
